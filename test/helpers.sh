# What the scripts share. This has no #! line, so it isn't run by itself.
set -eu

project=$(cd "$(dirname "$0")/.." && pwd)
scratch=$PWD

# Moves to an empty folder, so that no check leans on a file that an earlier one left.
start_afresh() {
  cd "$scratch"
  rm -rf check
  mkdir check
  cd check
}

# Takes a command that should exit with 2, as the program does when it refuses an output.
check_exits_with_2() {
  code=0
  "$@" || code=$?
  test "$code" = 2
}

# Takes some of the message that's expected, and the program's arguments.
check_refused() (
  told=$1
  shift
  check_exits_with_2 "$PROGRAM" "$@" > story 2> refusal
  test ! -s story
  grep -qF -e "$told" refusal
)

# Takes a WAV and its length in ticks of 0.16 s, and has Python's own reader open it.
check_wav() {
  python3 - "$@" <<'PYTHON'
import sys, wave

with wave.open(sys.argv[1]) as sound:
    assert sound.getparams()[:4] == (2, 2, 44100, int(sys.argv[2]) * 7056), sound.getparams()
    sound.setpos(sound.getnframes() - 1)
    assert len(sound.readframes(2)) == 4
PYTHON
}

# Takes an SVG and its number of snakes, and has Python's own reader open it.
check_svg() {
  python3 - "$@" <<'PYTHON'
import sys
from xml.etree import ElementTree

ids = [element.get("id", "") for element in ElementTree.parse(sys.argv[1]).iter()]
assert sum(name.startswith("tongue-") for name in ids) == int(sys.argv[2])
PYTHON
}
