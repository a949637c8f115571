#!/bin/sh
# Checks that --help teaches how to write a den and how to use --sun.
. "$(dirname "$0")/helpers.sh"

"$PROGRAM" --help > help
for lesson in 'Each line of DEN is a snake' 'that very note' '= strikes' '. rests' "' raises" \
  ', lowers' 'Bars (|)' '--sun M:SS' 'With --sun 3:30'; do
  grep -qF -e "$lesson" help
done
