#!/bin/sh
# Has other readers open the files that the built program writes, for small dens and large.
. "$(dirname "$0")/helpers.sh"

start_afresh
"$PROGRAM" > story
grep -q '^1:11  all reach the sun$' story
check_wav snakes.wav 504
check_svg snakes.svg 6

# Those files are replaced by the next den's.
echo '@/' > my.den
"$PROGRAM" - < my.den > story
check_wav snakes.wav 152
check_svg snakes.svg 1

# A crowd, from standard input.
start_afresh
python3 -c 'print("@/-\n" * 100)' | "$PROGRAM" - --wav crowd.wav --svg crowd.svg > story
check_wav crowd.wav 200
check_svg crowd.svg 100

# A tune of 64 beats, which takes seven and a half minutes to reach the sun.
start_afresh
python3 -c 'print("@" + "/-\\" * 21)' > long.den
"$PROGRAM" long.den --wav long.wav --svg long.svg > story
check_wav long.wav 2872
check_svg long.svg 1
