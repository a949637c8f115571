# Notes

## Open questions about the spec
None.

## Rules that must always hold
1. My tune keeps its shape at every speed, leaps and rests included. Each stage plays the same steps
   in the same rhythm, twice as fast as the stage before and an octave higher.
2. A snake wakes when the thaw reaches it, or earlier if a neighbour strikes its note, and for no
   other reason.
3. All the snakes reach the sun together, fully warm, on the closing chord. None falls silent on
   the way, but for its written rests.
4. Every stitch along a back is one note that I can hear, placed by its time and pitch, and every
   note has its stitch.
5. The music swells, judged by the times when some snake is sounding, and never clips.
6. A mistake in my den is pointed out by line and column, and nothing is written. A file of mine
   that isn't empty, a WAV or an SVG is never replaced, and nor is my den.
7. Nothing that I type as part of a snake is silently dropped. It's played, or it's pointed out by
   line and column.
8. A run that's refused for a missing folder, a folder's name or a lack of permission changes no
   file. A sticky folder's refusal is a last-moment failure, and isn't one of these. Nor is a
   sampler that only becomes unsavable during the run.
9. A rest is silent and bare. For all of its time, at every speed, its snake sounds no note, wakes
   nobody and has no back stitch.
10. Two spellings of the same notes and rests give the same WAV.
11. In a piece made with `--sun`, the chord falls within half a slow beat of my time.
12. Up to the earlier of the two chords, each snake has the same notes at the same times with
    `--sun` as without it.
13. Without `--sun`, every den gives the same story as before there was that option.
14. A snake that sings octaves above others never weakens its own pitch.
15. An earliest time that I'm told is accepted when I ask for it.

## Other rules that a user would notice
- A hold is a tie. It makes the note before it a beat longer, so that it's one sound and one stitch,
  even across a bar or a blank.
- Rests count in a repeat's length, even at its end. The cave's echo may ring through them.
- `F`, `B`, `f` or `b` within a tune is a mistake whose message names the scale's five notes.
- The story shows each snake as typed, from its head to its last mark. A bar is a mark.
- Neighbours are the snakes typed just above and just below, however deep they lie. A sleeper's note
  is its head's, in any octave, however it's spelled.
- The closing chord may cut a snake's last repeat short. Every other repeat is whole.
- Only the bright stripe down the middle of a back is notes. The satin on the flanks and the coiled
  tail fill out the body.
- The music ends louder than it began, both just before the chord and in it. It may dip on the way,
  and snakes that bask in unison can be louder than their chord. "Just before" is the last 2.56
  seconds' worth of sound, leaving out the times when every snake rests.
- Every note is played, but the echo, or the overtone of a snake that isn't whole octaves below, may
  thin its fundamental in passing.
- A pitch's strength is judged with both ears together. In the ear that's further from a snake, the
  echo may set it against snakes on the other side.
- A huge piece gets a huge sampler, with no less detail. Whether it scrolls, and its size in pixels,
  go by its `viewBox`, which is rounded to a tenth of a unit.
- The music begins when the thaw reaches the shallowest snake, so indenting every line changes
  nothing. A tab counts as four spaces.
- Blank lines and comments don't separate neighbours. A line may end with LF, CR LF or a lone CR.
- If the thaw and a neighbour would wake a snake on the same beat, the thaw gets the credit.
- Without `--sun`, the chord falls on the first slow beat by which every snake has basked for four
  repeats.
- A snake is fully warm once its last gliding repeat is over, rests included. The chord may fall on
  the very beat that the last snake becomes warm. A `--sun` whose slow beat is earlier exits with 1,
  and writes nothing.
- In the chord, the snakes take C, G and E by turns, resting or not, each at the nearest such pitch
  to its basking head that the organ has. The organ doubles them in the octaves below, so a lone
  snake ends on octaves of C.
- A tune is refused if it would fall below C0 when frozen or rise above C9 when warm. That's the
  compass of a great organ, and it keeps every note audible. The first mark that leaves it is the
  mistake, even if the next would come back, as in `C,,'`.
- A piece is refused if it's too long for a WAV, which holds about six and three quarter hours.
  With `--sun` that goes by my time, however many digits it has, and not by the den's usual length.
  The minutes that are told count the chord, and are rounded down.
- An opening that wouldn't be 2 dB softer than the ending, such as a unison, is softened until it
  is.
- Every piece has the same peak level, so the larger the crowd, the softer its first groan.
- A longer piece has a wider cloth. Rather than let a step of the scale fall below 12 units, the
  cloth grows taller, from 2,200 units up to 8,800, with the cliff, sun and border to fit. Only then
  do the snakes get slimmer. The sun stays round, so a taller cloth is wider too, and a short piece
  is stretched to reach past the sun's rim.
- A body is unbroken through a rest and across any leap. No thread reaches into a rest, and its bare
  back is over twice as long as any needle hole. For that, a den with a rest may get smaller holes,
  and a snake with a short note beside a rest may get a finer back thread.
- Bodies may overlap, but backs never cross, and no head hides a face. A snake that would overtake
  or crowd one above it begins lower.
- A tune that repeats a note, or ends on its head's pitch, may get a finer back thread, so that both
  stitches show.
- An output that is the den is refused, under any name. So is any other text file that has a snake
  on a line of its first megabyte, even one that a `#` touches, and any file that can't be read to
  find out. A line such as `a cage.` is a snake, even in a file that begins as an SVG does.
- Either output may replace an old WAV or an old SVG. Nothing may come before `<svg` or `<?xml`, not
  even a blank or a byte-order mark.
- A sampler is added to the file of standard output or error if it's named as `/dev/stdout`,
  `/dev/stderr` or `/dev/fd/N`. By any other name, as in `--svg log >> log`, it's an ordinary file.
- The same den always makes the same files. Each replaces its old file whole, the WAV first.
- Two outputs that are one file are refused. If that only shows once the WAV exists, as with a link
  that led to nothing, the WAV stays.
- With `--svg /dev/stdout`, who woke when is told on standard error. The sound can't go to a pipe.
