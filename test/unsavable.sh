#!/bin/sh
# Checks that if either output can't be saved, it's named, and no file changes or appears.
. "$(dirname "$0")/helpers.sh"

# Begins a check with a folder, out, that holds another den's outputs and some obstacles.
start_with_old_outputs() {
  start_afresh
  echo '@/' | "$PROGRAM" - --wav old.wav --svg old.svg > story
  mkdir -p out/folder
  cp old.wav old.svg out
  ln -s nodir/a out/lost
  ls -AR out > listed
  echo 'G' > my.den
}

# Takes the output that can't be saved, and the program's options.
check_nothing_changes() (
  unsavable=$1
  shift
  check_refused "$unsavable" - "$@" < my.den
  cmp out/old.wav old.wav
  cmp out/old.svg old.svg
  ls -AR out | cmp - listed
)

start_with_old_outputs
for bad in out/nodir/a out/folder out/folder/ out/old.wav/a out/lost /dev/nodir/a; do
  for wav in out/old.wav out/new /dev/null; do
    check_nothing_changes "$bad" --wav "$wav" --svg "$bad"
  done
  for svg in out/old.svg out/new /dev/stdout /dev/fd/3; do
    check_nothing_changes "$bad" --wav "$bad" --svg "$svg" 3<> out/old.svg
  done
done

# A sound that outgrows its room fails late, and leaves even a sampler that's written in place.
start_with_old_outputs
(
  trap '' XFSZ
  ulimit -f 1024
  check_nothing_changes out/old.wav --wav out/old.wav --svg out/old.svg
  check_nothing_changes out/old.wav --wav out/old.wav --svg /dev/fd/3 3<> out/old.svg
)
