#!/bin/sh
# Runs README.md's first example as it's shown, and expects the story that's shown.
. "$(dirname "$0")/helpers.sh"

# Takes a language, and prints the block of README.md that's fenced as that.
fenced() {
  sed -n "/^\`\`\`$1\$/,/^\`\`\`\$/p" "$project/README.md" | sed '1d;$d'
}

mkdir tmp
ln -s "$PROGRAM" tmp/main
fenced sh > example.sh
sh -e example.sh > story
fenced text | cmp - story
check_wav snakes.wav 296
check_svg snakes.svg 3
