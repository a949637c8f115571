#!/bin/sh
# Changes what an output's name means while the built program is making the sound.
. "$(dirname "$0")/helpers.sh"

# Takes the output that should be refused, and the command that makes the change. The program is
# held still for that, once there's some sound in its hidden draft.
check_change_is_refused() {
  mkdir -p out
  echo 'c/' > my.den
  "$PROGRAM" my.den --sun 6:00 --wav out/a.wav --svg out/a.svg > story 2> refusal &
  pid=$!
  until test -s "$(echo out/.*.wav.*)"; do kill -0 "$pid"; done
  kill -STOP "$pid"
  sh -c "$2" || { kill -KILL "$pid"; exit 1; }
  kill -CONT "$pid"
  check_exits_with_2 wait "$pid"
  test ! -s story
  grep -qF "$1" refusal
  test "$(ls -A out)" = "$(ls out)"
}

for name in out/a.wav out/a.svg; do
  for change in 'mv my.den' 'ln my.den' 'ln -s ../my.den' 'cp my.den'; do
    start_afresh
    check_change_is_refused "$name" "$change $name"
    test "$(cat "$name")" = 'c/'
  done

  start_afresh
  check_change_is_refused "$name" "echo 'Things to try' > $name"
  test "$(cat "$name")" = 'Things to try'

  start_afresh
  check_change_is_refused "$name" "mkfifo $name"
  test -p "$name"
done

# The two outputs become one file.
start_afresh
check_change_is_refused out/a.wav "echo '<svg/>' > out/a.svg && ln -s a.svg out/a.wav"
test -L out/a.wav

# The den takes the place that the sound's name led to, and that name is turned elsewhere.
start_afresh
mkdir out
ln -s first.wav out/a.wav
check_change_is_refused out/a.wav 'mv my.den out/first.wav && ln -sf second.wav out/a.wav'
test "$(cat out/first.wav)" = 'c/'
