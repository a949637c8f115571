#!/bin/sh
# Runs the built program with and without --sun.
set -eu

cat > mary.den <<'DEN'
# Mary had a little lamb, over a bass and a plucked middle part.
e\\/ | e==- | d==- | eg=- | e\\/ | e=== | d=/\ | @--.
    G,-C- | G,-D. | C-G,- | C--.
        E.G= | E.C'. | D.G= | E--.
DEN

# The files of a den that leaps and rests are pinned, so that none changes by accident.
"$PROGRAM" mary.den --wav mary.wav --svg mary.svg > mary.story
sha256sum --check --quiet <<'SUMS'
1f5a9ccf65441604baec4a4fbe366ac7a646be6fa43356161f972b4b21945e0f  mary.story
b931880bb01c625f38384ba4190ac92148a3c8f388cbf0e244b8f5021ad4c57a  mary.wav
3523b8c76397c6bcfa1022226b179dcb4ffc49772562e86a09c3c6612a3a3771  mary.svg
SUMS

# Takes a time for --sun, the time that the story should end with, and the chord's tick. The chord
# and its echo last 56 ticks more.
check_mary() {
  "$PROGRAM" --sun "$1" mary.den > story
  { head -n 3 mary.story; echo "$2  all reach the sun"; } | cmp - story
  test "$(wc -c < snakes.wav)" -eq $((44 + ($3 + 56) * 7056 * 4))
}
check_mary 3:30 3:29 1312
check_mary 4:00 4:00 1504

# The time at which the chord falls anyway changes nothing.
check_mary 3:45 3:45 1408
cmp snakes.wav mary.wav
cmp snakes.svg mary.svg

"$PROGRAM" --sun 1:30 > story
cmp - story <<'STORY'
0:00  line 3  G//-\\\  wakes with the thaw
0:05  line 4  e\\\//  wakes with the thaw
0:10  line 5  d-///\\  is woken early by line 4
0:15  line 6  g\\-\//  wakes with the thaw
0:20  line 7  E///-\\  is woken early by line 6
0:25  line 8  g/\\\/  is woken early by line 7
1:29  all reach the sun
STORY

"$PROGRAM" --help > help
grep -qF -e '--sun M:SS' help
grep -qF 'With --sun 3:30' help
