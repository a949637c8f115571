#!/bin/sh
# Changes an output's name while the built program is making the sound.
set -eu

# Takes the command that makes the change. The program is held still for it, once its save has begun.
run_during() {
  rm -rf out
  mkdir out
  echo 'c/' > my.den
  "$PROGRAM" my.den --sun 4:00 --wav out/a.wav --svg out/a.svg > story 2> refusal &
  pid=$!
  until [ -n "$(ls -A out)" ]; do kill -0 "$pid"; done
  kill -STOP "$pid"
  "$@"
  kill -CONT "$pid"
  code=0
  wait "$pid" || code=$?
}

for name in out/a.wav out/a.svg; do
  run_during mv my.den "$name"
  test "$code" = 2
  test ! -s story
  grep -qF "$name" refusal
  test "$(cat "$name")" = 'c/'
done
