#!/bin/sh
# Runs the built program, and has Python's own readers open what it writes.
set -eu

# Takes a WAV, its length in ticks of 0.16 s, an SVG and its number of snakes.
check_files() {
  python3 - "$@" <<'PYTHON'
import sys, wave
from xml.etree import ElementTree

wav, ticks, svg, snakes = sys.argv[1:]
with wave.open(wav) as sound:
    assert sound.getparams()[:4] == (2, 2, 44100, int(ticks) * 7056), sound.getparams()
    sound.setpos(sound.getnframes() - 1)
    assert len(sound.readframes(2)) == 4
ids = [element.get("id", "") for element in ElementTree.parse(svg).iter()]
assert sum(name.startswith("tongue-") for name in ids) == int(snakes)
PYTHON
}

"$PROGRAM" > story
grep -q '^1:11  all reach the sun$' story
check_files snakes.wav 504 snakes.svg 6

# The same den always makes the same files.
"$PROGRAM" --wav again.wav --svg again.svg > story
cmp snakes.wav again.wav
cmp snakes.svg again.svg

# These files are pinned, so that none changes by accident. The second den has a softened opening
# and a finer thread, and the third all but fills the usual cloth.
printf 'G/\nG-\n' | "$PROGRAM" - --wav soft.wav --svg soft.svg > /dev/null
python3 -c 'print("@/\n" * 13)' | "$PROGRAM" - --wav full.wav --svg full.svg > /dev/null
sha256sum --check --quiet <<'SUMS'
9596a6d0f214fd9c19139c3e27793fff815e7d847072284b03ec79f840f975d5  story
891aa5ce64d43af52193c1b31bca9d62062d0cd726d3ce1c0054b507ce5760f7  snakes.wav
d02b9a306f4d202d7c9bf7d14719600c72bd98c6b92019c68567582a5b9975e4  snakes.svg
c6c17219bbdf7cceda9ceadeee756b77d31153cb02c3f26e6e7a677a25093fd9  soft.wav
ed6bb21c62ab3f3e41f89f63ff23a089124141e98d46abfc87a9957a00784594  soft.svg
06275a6403c732bbcedabffc73c25400cd111afc6c816f77c516f9c619a53185  full.wav
54334ec67936062b60e72ace5fa127b4ffd28c609e667c98c2438db0f6d0cdb6  full.svg
SUMS

# A crowd, from standard input.
python3 -c 'print("@/-\n" * 100)' | "$PROGRAM" - --wav crowd.wav --svg crowd.svg > story
check_files crowd.wav 200 crowd.svg 100

# A tune of 64 beats, which takes seven and a half minutes to reach the sun.
python3 -c 'print("@" + "/-\\" * 21)' > long.den
"$PROGRAM" long.den --wav long.wav --svg long.svg > story
check_files long.wav 2872 long.svg 1

# The den is never overwritten, however it arrives and whatever else it's called.
echo '@/' > mine.den
ln -s mine.den soft.den
ln mine.den hard.den
for operand in mine.den soft.den -; do
  for option in --wav --svg; do
    for output in mine.den soft.den hard.den; do
      code=0
      "$PROGRAM" "$operand" "$option" "$output" < mine.den > story 2> refusal || code=$?
      test "$code" = 2
      grep -q 'is the den itself' refusal
      test "$(cat "$output")" = '@/'
    done
  done
done

# That goes for standard input whose file the command can't identify, too.
check_kept() {
  code=0
  "$PROGRAM" - --svg mine.den > story 2> refusal || code=$?
  test "$code" = 2
  test "$(tail -n 1 mine.den)" = '@/'
}
printf 'A heading\n@/\n' > mine.den
tail -n 1 mine.den | check_kept
{ read -r heading; check_kept; } < mine.den
echo '@/' > mine.den
check_kept <> mine.den

# Any other output is written, even if it's there already.
"$PROGRAM" - < mine.den > story
check_files snakes.wav 152 snakes.svg 1

# The sampler doesn't replace the sound through a link to a file that isn't there yet.
ln -s later.wav link.svg
code=0
"$PROGRAM" mine.den --wav later.wav --svg link.svg > story 2> refusal || code=$?
test "$code" = 2
check_files later.wav 152 snakes.svg 1

# Of any two names, those for one file are refused, and the rest get a file each.
mkdir names
ln -s names alias
ln -s one names/link
ln -s link names/chain
ln -s two names/other
for is_there in false true; do
  for wav in names/one alias/one names/link names/chain; do
    for svg in names/one alias/one names/link alias/chain names/other; do
      rm -f names/one names/two
      if $is_there; then touch names/one names/two; fi
      code=0
      "$PROGRAM" mine.den --wav "$wav" --svg "$svg" > story 2> refusal || code=$?
      if [ "$svg" = names/other ]; then
        test "$code" = 0
        check_files "$wav" 152 "$svg" 1
      else
        test "$code" = 2
        grep -q 'need a file each' refusal
        test ! -s names/one || cmp names/one snakes.wav
      fi
    done
  done
done

ln names/one names/hard
code=0
"$PROGRAM" mine.den --wav names/one --svg names/hard > story 2> refusal || code=$?
test "$code" = 2

# A sampler that's sent to standard output has nothing after it, and the story isn't lost.
"$PROGRAM" mine.den > told
"$PROGRAM" mine.den --svg /dev/stdout 2> story | cat > piped.svg
cmp piped.svg snakes.svg
cmp story told
for name in /dev/stdout /dev/fd/1 redirected.svg; do
  "$PROGRAM" mine.den --svg "$name" 2> story > redirected.svg
  cmp redirected.svg snakes.svg
  cmp story told
done

# The story stays on standard output if the sampler is only thrown away.
"$PROGRAM" mine.den --svg /dev/null 2> story > /dev/null
test ! -s story

# The sound may be thrown away too, and a sampler is added to whatever standard output has.
echo 'A heading' > log
"$PROGRAM" mine.den --wav /dev/null --svg /dev/stdout >> log 2> story
{ echo 'A heading'; cat snakes.svg; } | cmp - log

# So it is by another name for that stream, and to standard error.
echo 'A heading' > log
"$PROGRAM" mine.den --wav /dev/null --svg /dev/fd/3 >> log 3>&1 2> story
"$PROGRAM" mine.den --wav /dev/null --svg /dev/stderr 2>> log > story
{ echo 'A heading'; cat snakes.svg snakes.svg; } | cmp - log

# Any other way to such a file would replace it, even if standard output goes there too.
echo 'A heading' > log
ln -s log log.link
check_log_is_kept() {
  code=0
  "$PROGRAM" mine.den "$1" "$2" 2> refusal || code=$?
  test "$code" = 2
  grep -qF "$2" refusal
  test "$(cat log)" = 'A heading'
}
for option in --wav --svg; do
  for name in log log.link "/dev/..$PWD/log" /dev/fd/4/log; do
    check_log_is_kept "$option" "$name" 4< . >> log
  done
  check_log_is_kept "$option" /dev/fd/3 3>> log
  check_log_is_kept "$option" /dev/stdin < log
done

# If either output can't be saved, nothing is printed, and no file changes or appears.
mkdir -p pair/folder
cp snakes.wav snakes.svg pair
ln -s nodir/a pair/lost
ls -AR pair > listed
echo 'G' > other.den
check_refused() {
  code=0
  "$PROGRAM" - "$@" < other.den > story 2> refusal || code=$?
  test "$code" = 2
  grep -qF "$bad" refusal
  test ! -s story
  cmp pair/snakes.wav snakes.wav
  cmp pair/snakes.svg snakes.svg
  ls -AR pair | cmp - listed
}
for bad in pair/nodir/a pair/folder pair/folder/ pair/snakes.wav/a pair/lost /dev/nodir/a; do
  for wav in pair/snakes.wav pair/new /dev/null; do
    check_refused --wav "$wav" --svg "$bad"
  done
  for svg in pair/snakes.svg pair/new /dev/stdout /dev/fd/3; do
    check_refused --wav "$bad" --svg "$svg" 3<> pair/snakes.svg
  done
done

# A sound that outgrows its room fails late, and leaves even a sampler that's written in place.
bad=pair/snakes.wav
(
  trap '' XFSZ
  ulimit -f 1024
  check_refused --wav "$bad" --svg pair/snakes.svg
  check_refused --wav "$bad" --svg /dev/fd/3 3<> pair/snakes.svg
)

"$PROGRAM" --help > help
grep -q 'Each line of DEN is a snake' help
for lesson in 'that very note' '= strikes' '. rests' "' raises" ', lowers' 'Bars (|)'; do
  grep -qF "$lesson" help
done
