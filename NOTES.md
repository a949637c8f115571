# Notes

## Open questions about the spec
None.

## Rules that must always hold
1. My tune keeps its shape at every speed, leaps and rests included. Each stage plays the same steps
   in the same rhythm, twice as fast as the stage before and an octave higher. Two spellings of the
   same notes and rests give the same WAV.
2. A snake wakes when the thaw reaches it, or earlier if a neighbour strikes its note, and for no
   other reason.
3. All the snakes reach the sun together, fully warm, on the closing chord. None falls silent on
   the way, but for its written rests.
4. Every stitch along a back is one note that I can hear, placed by its time and pitch, and every
   note has its stitch. For all of a rest's time, at every speed, its snake sounds no note, wakes
   nobody and has no back stitch.
5. The music swells, judged by the times when some snake is sounding, and never clips.
6. A snake that sings octaves above others never weakens its own pitch, judged with both ears
   together.
7. Nothing that I type as part of a snake is silently dropped. It's played, or it's a mistake. A
   mistake in my den is pointed out by line and column, and nothing is written.
8. A file of mine that isn't empty, a WAV or an SVG is never replaced, and nor is my den. README.md
   lists the known gaps under "Limits".
9. A run that's refused for a missing folder, a folder's name or a lack of permission changes no
   file. That leaves out a refusal that only shows at the last moment, such as a sticky folder's, or
   that of a sampler that becomes unsavable during the run.
10. With `--sun`, the chord falls within half a slow beat of my time. Up to the earlier of the two
    chords, each snake has the same notes at the same times as without it. An earliest time that I'm
    told is accepted when I ask for it.

## Other rules that a user would notice
### The den and the story
- A line may end with LF, CR LF or a lone CR.
- The music begins when the thaw reaches the shallowest snake, so indenting every line changes
  nothing. A tab counts as four spaces.
- `F`, `B`, `f` or `b` within a tune is a mistake whose message names the scale's five notes.
- The first mark that leaves the compass is a mistake, even if the next would come back, as in
  `C,,'`. The compass keeps every note audible, from C0 when frozen to C9 when warm.
- Two snakes are neighbours however deep they lie, and whatever blank lines or comments come
  between them. A sleeper's note is its head's, however that's spelled.
- If the thaw and a neighbour would wake a snake on the same beat, the thaw gets the credit.
- The story shows each snake as typed, from its head to its last mark. A bar is a mark.

### Length and timing
- Rests count in a repeat's length, even at its end. So a snake is fully warm once its last gliding
  repeat is over, rests included. The chord may fall on the very beat that the last snake is warm.
- With `--sun`, whether a piece is too long goes by my time, however many digits it has, and not by
  the den's usual length. The minutes that are told count the chord, and are rounded down.

### The sound
- In the chord, the snakes take C, G and E by turns, resting or not. The organ doubles them in the
  octaves below, so a lone snake ends on octaves of C.
- The music ends louder than it began, both just before the chord and in it. An opening that
  wouldn't be 2 dB softer, such as a unison, is softened until it is. "Just before" is the last 2.56
  seconds' worth of sound, leaving out the times when every snake rests.
- The music may dip on the way, and snakes that bask in unison can be louder than their chord. Only
  the first slow beat counts as the opening, so a unison that enters just after it may be as loud as
  the last beats before the chord.
- Every piece has the same peak level, so the larger the crowd, the softer its first groan. There's
  no least level, and one snake over 300 sleepers opens at 65 dB below full scale.
- The cave's echo may ring through a rest. The echo, or the overtone of a snake that isn't whole
  octaves below, may thin a note's fundamental in passing.

### The sampler
- A longer piece has a wider cloth, with no less detail. Whether it scrolls, and its size in pixels,
  go by its `viewBox`, which is rounded to a tenth of a unit.
- Rather than let a step of the scale fall below 12 units, the cloth grows taller, from 2,200 units
  up to 8,800, with the cliff, sun and border to fit. Only then do the snakes get slimmer. The sun
  stays round, so a taller cloth is wider too, and a short piece is stretched to reach past its rim.
- A body is unbroken through a rest and across any leap. No thread reaches into a rest, and its bare
  back is over twice as long as any needle hole. For that, a den with a rest may get smaller holes.
- A snake may get a finer back thread, so that every stitch shows and every rest is bare. That's for
  a tune that repeats a note, ends on its head's pitch, or has a short note beside a rest.
- Bodies may overlap, but backs never cross, and no head hides a face. A snake that would overtake
  or crowd one above it begins lower.

### The files
- The same den always makes the same files. Each replaces its old file whole, the WAV first.
- An output that is the den is refused under any name. A text file holds a den if it has a snake on
  a line of its first megabyte, even one that a `#` touches. A line such as `a cage.` is a snake,
  even in a file that begins as an SVG does. A file that can't be read to find out is refused too.
- Either output may replace an old WAV or an old SVG. Nothing may come before `<svg` or `<?xml`, not
  even a blank or a byte-order mark.
- Two outputs that are one file are refused. If that only shows once the WAV exists, the WAV stays.
- A sampler is added to the file of standard output or error if it's named as `/dev/stdout`,
  `/dev/stderr` or `/dev/fd/N`. By any other name, as in `--svg log >> log`, it's an ordinary file.
- If the sampler goes to standard output, the story is told on standard error. The sound can't go
  to a pipe.
