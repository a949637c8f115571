# Music for Waking Snakes

Write short tunes as garter snakes in a frozen den. This command plays their spring emergence as an
organ canon (a WAV), and embroiders its score as a sampler (an SVG).

Build it with `stet build`, and then:

    tmp/main                 # the bundled example, as snakes.wav and snakes.svg
    tmp/main examples/narcisse.den --wav spring.wav --svg spring.svg
    tmp/main examples/mary.den --sun 3:30
    printf '%s\n' '@//-\' '    e\\/' | tmp/main -

It prints who woke when, and why. It exits with 1 for a den that can't be played, and with 2 for a
wrong option or a file that can't be read or written.

It replaces a file only if that's empty, begins as a WAV does, or begins with `<svg` or `<?xml`, and
never if it's the den or is text with a snake on any line. Otherwise it names the output, exits with
2 and changes no file. That goes for snakes.wav and snakes.svg too. A sampler that's sent to
`/dev/stdout` is added to whatever is there, unless that's a den.

A run can take minutes, so each output is judged again once its new file is whole and on the disk.
If it would now be refused, or it's a link that now leads elsewhere, it's kept and named, and the
command exits with 2. A new WAV stays if the sampler is refused so late. **One instant is
unguarded:** a file that takes an output's name between that last look and the rename that follows
it is still replaced. The look goes by name, so it also misses a file in an output's own folder, if
you've renamed that folder during the run and made another in its place.

If either output's folder is missing, or it's a folder itself, or you may not write there, both
outputs stay as they were. A failure that only shows at the last moment may still leave a new WAV
beside an old sampler, as when the disk fills, one output is a link to the other that led to
nothing, or a sticky folder won't let you replace someone else's file.

## Writing a den
Each line is a snake. This is the bundled example:

    G//-\\\
      e\\\//
         d-///\\
          g\\-\//
              E///-\\
                g/\\\/

And this is examples/mary.den, which has "Mary had a little lamb" over two accompanying snakes:

    e\\/ | e==- | d==- | eg=- | e\\/ | e=== | d=/\ | @--.
        G,-C- | G,-D. | C-G,- | C--.
            E.G= | E.C'. | D.G= | E--.

| Type | For |
|-|-|
| `C D E G A` | a head, which is the tune's first note. These five notes are the whole scale |
| `c d e g a` | a head an octave higher. `@` is the same as `c` |
| `/` and `\` | a note one step higher or lower |
| a letter or `@`, after the head | that very note |
| `'` and `,` | raising or lowering a letter or an `@` by an octave, heads included. Each touches its note or another of these two. The compass is from `C,` to `c'''` |
| `=` | striking the last note again |
| `.` | resting for a beat. After a rest, `/`, `\` and `=` go from the last note struck |
| `-` | holding the note or the rest for another beat |
| `\|`, a space or a tab | laying out a tune. They take no time, so `E\|-` is one held note |
| an indent | burying the snake. The thaw takes one slow beat, 2.56 seconds, to sink one space |
| `#` | a comment, to the end of the line. It begins the line, or follows a space or a tab. The scale has no sharps, so `C#` is a mistake |

A snake sings its tune once frozen, once stirring, twice crawling and four times gliding, and then
basks until the closing chord of C major. Each stage is twice as fast as the last, and an octave
higher. If it strikes the head note of a sleeper on the line above or below, in any octave, that
neighbour wakes on the next slow beat.

## Choosing when they reach the sun
The closing chord usually waits until every snake has basked for four repeats, which is 3:45 in
examples/mary.den. With `--sun M:SS`, it's struck on the slow beat nearest to your time instead,
counted from the start of the music. A time just halfway between two takes the later. The pace and
the wakings stay as they were, and the snakes bask for longer or for less.

A slow beat is 2.56 seconds, so the chord is within 1.28 seconds of your time. The story's last line
tells when it really falls, rounded down: `--sun 3:30` strikes it at 3:29.92, and prints `3:29`.

Write one or more digits of minutes, a colon, and two digits of seconds from 00 to 59. Anything else
is a wrong option. Every snake has to finish gliding before the chord, so a time that's too early
exits with 1 and tells you the earliest, which is 3:24 for Mary. To end sooner, shorten your tunes
or indent them less. A time after 405:39 exits with 1 too, since no WAV could hold the piece.
So does every time, for a den that can't be warm by then. You're told the minutes of its shortest
spring, or of yours if that's longer.

## Reading the sampler
Each snake pours from an icy hollow in the cliff to the sun, and deeper snakes begin lower. Each
yellow or cream stitch on its back is one note. The stitch spans the note's time, from left to
right, and its middle is at the note's pitch, measured in that snake's own lane. A bare stretch of
back, longer than the needle holes between stitches, is a rest. A red thread leads from a note to
the neighbour that it woke. Wide leaps or a crowd make the cloth taller, up to four times.

A browser fits the sampler to its window, unless the cloth is more than three times as wide as it's
tall. Then it opens at one pixel for two units, rounded up, and scrolls. Mary's is 5,978 by 1,100.

Beware that a huge piece gets a huge sampler. A thousand snakes make an SVG of about 330 MB, and the
longest wait makes one of about 600 MB, which takes 2 GB of memory. If a crowd waits that long, its
taller cliff takes about four times as much of both. The latest `--sun` gives Mary's three
snakes an SVG of 200 MB and a WAV of 4.3 GB, and more snakes make that SVG larger.

## What's proved, and what's tested
These are proved of the score, which is the list of notes that both files are made from:
- Every snake that was read repeats its tune, with no gap but its rests, from its waking to the
  closing chord. The steps, the leaps, the rests and the rhythm are the same at every stage, except
  that the chord may cut the last repeat short.
- For all of a rest's time, at every speed, its snake has no note to be sounded, to be stitched or
  to wake a neighbour. Only the chord cuts a rest short.
- Each stage is twice as fast as the one before and an octave higher. From one repeat to the next, a
  snake never cools or skips a stage.
- A snake wakes when the thaw reaches its depth, or earlier, one slow beat after a neighbour sings
  its head's note in any octave. It wakes for no other reason, and sleeps through neither.
- All the snakes begin and end their last note together, resting or not, and it's a C, an E or a G.
  That each takes the octave nearest to its own basking head, and that three snakes make the whole
  chord, is only tested.
- By then every snake is fully warm, and has sung all of its colder repeats whole.
- Without `--sun`, every snake has also basked for four whole repeats, and the chord falls on the
  first slow beat that allows this.
- With `--sun`, the chord falls on the slow beat nearest to your time, or the later of two as near.
- Up to the earlier of the two chords, each snake has the same notes at the same times with `--sun`
  as without it. That its note in the chord is the same too is only tested.
- A score is refused if its chord would end after the limit on length, or if `--sun` would strike it
  before every snake is warm, and for no other reason. That the limit is what a WAV can hold is only
  tested.
- If a score is refused as too early, the earliest time that comes with the refusal is accepted.
- When the organ asks what a snake is singing, it's given each note for all of that note's time, and
  no other.

It's also proved that the command writes no file until it has read a den, found no mistake in it and
made a score. If it knows which file the den is in, it first checks that the output isn't that file.
It checks again between syncing a draft and putting it in place. That every ordinary output is saved
by such a draft, and that a file's contents are judged rightly, is only tested.

No proof says that the den was read rightly, or that the sound, the sampler and the story are true
to the score. Nor do the proofs rule out a crash. These are only tested:
- **The den.** Reading it, pointing out a mistake's line and column, and knowing which file it came
  from, through links and `- < my.den` too. Each ASCII key that's typed into a snake is played or
  pointed out. Two spellings of a tune are read alike. An output that's text with a snake in it is
  refused, whichever den is played. Random dens, of up to twelve snakes and sixty marks in a tune,
  give the same score as a simple model that acts the spring out.
- **The story.** That it tells who woke when and why, and when the chord falls.
- **The sun's time.** Reading `M:SS` and passing it to the score, whether a refusal says too early
  or too long, the minutes that are told, and that no time before the earliest would do. Chosen dens
  are checked for their swell, their notes and their stitches, with the earliest sun and with a
  later one.
- **The organ.** It plays each snake of twelve, and the first and last of 130. A held note is
  unbroken, a repeated note is a new sound, and a rest is silent. Every two pipes that are octaves
  apart are in step at the upper one's pitch, and the echo doesn't set them against each other.
- **The finished WAV.** In eighteen dens, which between them use every pipe, each beat of each note
  has that note's frequency. In fifteen dens, a snake that's one to five octaves above as many as
  nine others adds to its own pitch at every stage. The example grows louder in each quarter, and 57
  other dens end louder than they began. Two that rest long before the chord still open audibly.
  These are measurements: in a crowd, or over a unison, an ear may not pick out a note that's there.
- **The finished SVG,** read in the order that it's painted, for random dens and crowds of forty.
  Each note has one back stitch, which spans its time but for the needle holes, has its middle at
  its pitch, and isn't covered there. No thread reaches into a rest, and backs never cross. Every
  snake begins in the cliff and ends in the sun, with both eyes showing. In a few chosen dens,
  bodies are whole through rests and the widest leap, and the scenery fits the tallest cloth. Cloths
  of random sizes get a size in pixels just when they're long enough to scroll.
- **The files.** They hold that sound and that sampler, and other readers open both. A file of
  random bytes is kept, as is one that only nearly begins as a WAV or an SVG does. A den is moved to
  each output's name before each file operation of a run, and is kept unless that output was already
  whole. Two names for one file are refused, and a sampler on standard output has nothing after it.
  An output that can't be saved, in any of sixteen ways, changes no file. Permissions are tried on a
  simulated disk. The bytes that four dens make are pinned.

Every sample is checked for clipping as it's written.
