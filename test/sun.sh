#!/bin/sh
# Runs the built program with and without --sun.
. "$(dirname "$0")/helpers.sh"

start_afresh
cp "$project/examples/mary.den" .
"$PROGRAM" mary.den --wav mary.wav --svg mary.svg > mary.story

# Takes a time for --sun, the time that the story should end with, and the chord's tick. The chord
# and its echo last 56 ticks more.
check_mary() {
  "$PROGRAM" --sun "$1" mary.den > story
  { head -n 3 mary.story; echo "$2  all reach the sun"; } | cmp - story
  test "$(wc -c < snakes.wav)" -eq $((44 + ($3 + 56) * 7056 * 4))
}
check_mary 3:30 3:29 1312
check_mary 4:00 4:00 1504

# The time at which the chord falls anyway changes nothing.
check_mary 3:45 3:45 1408
cmp snakes.wav mary.wav
cmp snakes.svg mary.svg

start_afresh
"$PROGRAM" --sun 1:30 > story
cmp - story <<'STORY'
0:00  line 3  G//-\\\  wakes with the thaw
0:05  line 4  e\\\//  wakes with the thaw
0:10  line 5  d-///\\  is woken early by line 4
0:15  line 6  g\\-\//  wakes with the thaw
0:20  line 7  E///-\\  is woken early by line 6
0:25  line 8  g/\\\/  is woken early by line 7
1:29  all reach the sun
STORY
