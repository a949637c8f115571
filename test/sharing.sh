#!/bin/sh
# Checks that two names for one file are refused, and that any other two get a file each.
. "$(dirname "$0")/helpers.sh"

# The sampler doesn't replace the sound through a link to a file that isn't there yet.
start_afresh
echo '@/' > my.den
ln -s later.wav link.svg
check_refused 'need a file each' my.den --wav later.wav --svg link.svg
check_wav later.wav 152

start_afresh
echo '@/' > my.den
touch one
ln one hard
check_refused 'need a file each' my.den --wav one --svg hard

# Every name here but names/other leads to names/one.
start_afresh
echo '@/' > my.den
"$PROGRAM" my.den --wav expected.wav > story
mkdir names
ln -s names alias
ln -s one names/link
ln -s link names/chain
ln -s two names/other
for is_there in false true; do
  for wav in names/one alias/one names/link names/chain; do
    for svg in names/one alias/one names/link alias/chain names/other; do
      rm -f names/one names/two
      if $is_there; then touch names/one names/two; fi
      if [ "$svg" = names/other ]; then
        "$PROGRAM" my.den --wav "$wav" --svg "$svg" > story
        check_wav "$wav" 152
        check_svg "$svg" 1
      else
        check_refused 'need a file each' my.den --wav "$wav" --svg "$svg"
        test ! -s names/one || cmp names/one expected.wav
      fi
    done
  done
done
