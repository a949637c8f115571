#!/bin/sh
# Pins the bytes that four dens make, so that none changes by accident.
. "$(dirname "$0")/helpers.sh"

"$PROGRAM" > snakes.story

# Mary's snakes leap and rest.
"$PROGRAM" "$project/examples/mary.den" --wav mary.wav --svg mary.svg > mary.story

# This den has a softened opening and a finer thread.
printf 'G/\nG-\n' | "$PROGRAM" - --wav soft.wav --svg soft.svg > /dev/null

# This one all but fills the usual cloth.
python3 -c 'print("@/\n" * 13)' | "$PROGRAM" - --wav full.wav --svg full.svg > /dev/null

sha256sum --check --quiet <<'SUMS'
9596a6d0f214fd9c19139c3e27793fff815e7d847072284b03ec79f840f975d5  snakes.story
891aa5ce64d43af52193c1b31bca9d62062d0cd726d3ce1c0054b507ce5760f7  snakes.wav
d02b9a306f4d202d7c9bf7d14719600c72bd98c6b92019c68567582a5b9975e4  snakes.svg
1f5a9ccf65441604baec4a4fbe366ac7a646be6fa43356161f972b4b21945e0f  mary.story
b931880bb01c625f38384ba4190ac92148a3c8f388cbf0e244b8f5021ad4c57a  mary.wav
3523b8c76397c6bcfa1022226b179dcb4ffc49772562e86a09c3c6612a3a3771  mary.svg
c6c17219bbdf7cceda9ceadeee756b77d31153cb02c3f26e6e7a677a25093fd9  soft.wav
ed6bb21c62ab3f3e41f89f63ff23a089124141e98d46abfc87a9957a00784594  soft.svg
06275a6403c732bbcedabffc73c25400cd111afc6c816f77c516f9c619a53185  full.wav
54334ec67936062b60e72ace5fa127b4ffd28c609e667c98c2438db0f6d0cdb6  full.svg
SUMS

# The same den always makes the same files, whatever they're called.
"$PROGRAM" --wav again.wav --svg again.svg > again.story
cmp snakes.story again.story
cmp snakes.wav again.wav
cmp snakes.svg again.svg
