# Music for Waking Snakes

This command turns a few short tunes into a piece of organ music and a picture of its score. You
write each tune as a garter snake, asleep in a frozen den. As the spring thaw sinks into the rock,
the snakes wake one by one and sing, slow and low at first, and then faster and higher as they warm.
They all reach the sun together, on a closing chord.

The music is saved as a WAV. The picture is an embroidered sampler, which is saved as an SVG.

## Play your first den
Run `stet build` in this folder, which makes the program tmp/main. Then write a den of three snakes,
and play it:

```sh
cat > my.den <<'END'
G//-\
  e\\/
      d-//
END
tmp/main my.den
```

It prints the story of who woke when, and why:

```text
0:00  line 1  G//-\  wakes with the thaw
0:05  line 2  e\\/  wakes with the thaw
0:10  line 3  d-//  is woken early by line 2
0:38  all reach the sun
```

It also writes two files. Play snakes.wav in any music player, and open snakes.svg in a browser.
Here are some other ways to run it, and `tmp/main --help` lists every option.

    tmp/main                                            # Play examples/narcisse.den.
    tmp/main my.den --wav spring.wav --svg spring.svg   # Choose the names of the files.
    tmp/main my.den --sun 1:00                          # Reach the sun after a minute.
    tmp/main - < my.den                                 # Read the den from standard input.

## Write a snake
Each line of a den is a snake. It begins with a head, which is its first note, and the marks after
that are the rest of its tune. So `G//-\` sings a G, rises twice, holds that note for a second beat,
and falls. Indenting a line buries that snake deeper, so that the thaw reaches it later.

| What you type | What it does |
|-|-|
| `C D E G A` | As a head, it's the tune's first note. These five notes are the whole scale. |
| `c d e g a` | These are the same notes an octave higher. `@` is the same as `c`. |
| `/` or `\` | It sings a note one step higher or lower. |
| a letter or `@`, after the head | It sings that very note. |
| `'` or `,` | It raises or lowers a letter or an `@` by an octave, even a head. It has to touch its note or another of these two marks. The compass is from `C,` to `c'''`. |
| `=` | It strikes the last note again. |
| `.` | It rests for a beat. After a rest, `/`, `\` and `=` go from the last note struck. |
| `-` | It holds the note or the rest for another beat. A held note is one sound and one stitch. |
| `\|`, a space or a tab | It lays out the tune and takes no time, so `E\|-` is one held note. |
| an indent | It buries the snake. The thaw takes one slow beat, which is 2.56 seconds, to sink one space. |
| `#` | It begins a comment, at the start of a line or after a space or a tab. The scale has no sharps, so `C#` is a mistake. |

For a longer den, examples/mary.den has "Mary had a little lamb" over two accompanying snakes:

    e\\/ | e==- | d==- | eg=- | e\\/ | e=== | d=/\ | @--.
        G,-C- | G,-D. | C-G,- | C--.
            E.G= | E.C'. | D.G= | E--.

A snake sings its tune once frozen, once stirring, twice crawling and four times gliding. It's then
fully warm, and basks until the closing chord of C major. Each stage is twice as fast as the last,
and an octave higher. If a snake strikes the head note of a sleeper on the line above or below, in
any octave, that neighbour wakes on the next slow beat.

## Choose when they reach the sun
The closing chord usually waits until every snake has basked for four repeats, which takes Mary
3:45. With `--sun 3:30`, it's struck on the slow beat nearest to that time instead, counted from the
start of the music. The pace and the wakings stay as they were, and the snakes bask for longer or
for less.

Every snake has to be fully warm before the chord. If your time is too early, you're told the
earliest, which is 3:24 for Mary. To end sooner than that, shorten your tunes or indent them less.

## Read the sampler
Each snake pours from an icy hollow in the cliff to the sun, and deeper snakes begin lower. Each
yellow or cream stitch on its back is one note, and the rest of its body is decoration. The stitch
spans the note's time, from left to right, and its middle is at the note's pitch, measured in that
snake's own lane. A bare stretch of back, longer than the needle holes between stitches, is a rest.
A red thread leads from a note to the neighbour that it woke. Wide leaps or a crowd make the cloth
up to four times as tall.

A browser fits the sampler to its window, unless the cloth is more than three times as wide as it's
tall. Then it opens at one pixel for two units, rounded up, and scrolls. Mary's is 5,978 by 1,100.

## What's proved, and what's only tested
The score is the list of notes that both files are made from. These rules are proved of it, for
every den:
- Every snake that was read repeats its tune, with no gap but its rests, from its waking to the
  closing chord. The steps, the leaps, the rests and the rhythm are the same at every stage, except
  that the chord may cut the last repeat short.
- For all of a rest's time, at every speed, its snake has no note to be sounded, to be stitched or
  to wake a neighbour. Only the chord cuts a rest short.
- Each stage is twice as fast as the one before and an octave higher. From one repeat to the next, a
  snake never cools or skips a stage.
- A snake wakes when the thaw reaches its depth, or earlier, one slow beat after a neighbour sings
  its head's note in any octave. It wakes for no other reason, and sleeps through neither.
- All the snakes begin and end their last note together, resting or not, and it's a C, an E or a G.
  That each takes the octave nearest to its own basking head, and that three snakes make the whole
  chord, is only tested.
- By then every snake is fully warm, and has sung all of its colder repeats whole.
- Without `--sun`, every snake has also basked for four whole repeats, and the chord falls on the
  first slow beat that allows this.
- With `--sun`, the chord falls on the slow beat nearest to your time, or the later of two as near.
- Up to the earlier of the two chords, each snake has the same notes at the same times with `--sun`
  as without it. That its note in the chord is the same too is only tested.
- A score is refused if its chord would end after the limit on length, or if `--sun` would strike it
  before every snake is warm, and for no other reason. That the limit is what a WAV can hold is only
  tested.
- If a score is refused as too early, the earliest time that comes with the refusal is accepted.
- When the organ asks what a snake is singing, it's given each note for all of that note's time, and
  no other.

It's also proved that the command writes no file until it has read a den, found no mistake in it and
made a score. If it knows which file the den is in, it first checks that the output isn't that file.
It checks again between syncing a draft and putting it in place. That every ordinary output is saved
by such a draft, and that a file's contents are judged rightly, is only tested.

No proof says that the den was read rightly, or that the sound, the sampler and the story are true
to the score. Nor do the proofs rule out a crash. These are only tested:
- **The den.** Tests check how it's read, that a mistake's line and column are pointed out, and that
  its file is known through links and `- < my.den` too. Each ASCII key that's typed into a snake is
  played or pointed out. Two spellings of a tune are read alike. An output that's text with a snake
  in it is refused, whichever den is played. Random dens, of up to twelve snakes and sixty marks in
  a tune, give the same score as a simple model that acts the spring out.
- **The story.** It tells who woke when and why, and when the chord falls. The first example on this
  page is run as it's shown.
- **The sun's time.** Tests check that `M:SS` is read and passed to the score, whether a refusal
  says too early or too long, the minutes that are told, and that no time before the earliest would
  do. Chosen dens are checked for their swell, their notes and their stitches, with the earliest sun
  and with a later one.
- **The organ.** It plays each snake of twelve, and the first and last of 130. A held note is
  unbroken, a repeated note is a new sound, and a rest is silent. Every two pipes that are octaves
  apart are in step at the upper one's pitch, and the echo doesn't set them against each other.
- **The finished WAV.** In eighteen dens, which between them use every pipe, each beat of each note
  has that note's frequency. In fifteen dens, a snake that's one to five octaves above as many as
  nine others adds to its own pitch at every stage. The example grows louder in each quarter, and 57
  other dens end louder than they began. Two that rest long before the chord still open audibly.
  These are measurements: in a crowd, or over a unison, an ear may not pick out a note that's there.
- **The finished SVG.** It's read in the order that it's painted, for random dens and crowds of
  forty. Each note has one back stitch, which spans its time but for the needle holes, has its
  middle at its pitch, and isn't covered there. No thread reaches into a rest, and backs never
  cross. Every snake begins in the cliff and ends in the sun, with both eyes showing. In a few
  chosen dens, bodies are whole through rests and the widest leap, and the scenery fits the tallest
  cloth. Cloths of random sizes get a size in pixels just when they're long enough to scroll.
- **The files.** They hold that sound and that sampler, and other readers open both. A file of
  random bytes is kept, as is one that only nearly begins as a WAV or an SVG does. A den is moved to
  each output's name before each file operation of a run, and is kept unless that output was already
  whole. Two names for one file are refused, and a sampler on standard output has nothing after it.
  An output that can't be saved, in any of sixteen ways, changes no file. Permissions are tried on a
  simulated disk. The bytes that four dens make are pinned.

Every sample is checked for clipping as it's written.

## The fine print
### Exit codes
The command exits with 1, and writes nothing, if the den can't be played, the piece is too long or
`--sun` is too early. It exits with 2 for a wrong option, or a file that can't be read or written.

### Times
For `--sun`, write one or more digits of minutes, a colon, and two digits of seconds from 00 to 59.
Anything else is a wrong option. If you give `--sun` twice, only the last one is read.

The chord is within 1.28 seconds of your time, and a time just halfway between two slow beats takes
the later. The story's last line tells when it really falls, rounded down. So `--sun 3:30` strikes
it at 3:29.92, and prints `3:29`.

A WAV holds about six and three quarter hours, and a longer piece is refused. That rules out any
time after 405:39, and every time for a den that can't be warm by then. You're told the minutes of
its shortest spring, or of yours if that's longer.

### Which files are replaced
An output replaces a file only if that's empty, begins as a WAV does, or begins with `<svg` or
`<?xml`. It never replaces the den, or text with a snake on any line. Otherwise the command names
the output, exits with 2 and changes no file. That goes for snakes.wav and snakes.svg too. A sampler
that's sent to `/dev/stdout` is added to whatever is there, unless that's a den.

If either output's folder is missing, or it's a folder itself, or you may not write there, both
outputs stay as they were. A failure that only shows at the last moment may still leave a new WAV
beside an old sampler. That can happen if the disk fills, if one output is a link to the other that
led to nothing, or if a sticky folder won't let you replace someone else's file.

A run can take minutes, so each output is judged again once its new file is whole and on the disk.
If it would now be refused, or it's a link that now leads elsewhere, it's kept and named, and the
command exits with 2. A new WAV stays if the sampler is refused so late.

### Limits
There are three ways that you could still lose a file.
- A file that takes an output's name in the instant between the last look and the rename that
  follows it is replaced.
- That look goes by name. If you rename an output's folder during a run and make another in its
  place, a file that has the output's name in the renamed folder is replaced.
- If standard output is opened on a file by `1<> file` or `1< file`, then `--svg /dev/stdout` writes
  over that file, unless it's a den. Use `>> file` to add to it.

The sound and the picture have two known flaws.
- At a few low pitches, the echo can set two snakes that stand far apart against each other in one
  ear alone. It doesn't with both ears together, or in mono.
- A red thread can be mostly hidden under the bodies, as when it leads from a long held note.

A huge piece gets a huge sampler, which a browser may take minutes to draw, and the command doesn't
warn you first.
- A thousand snakes make an SVG of about 330 MB.
- The longest wait makes one of about 600 MB, and takes 2 GB of memory.
- A waiting crowd costs about six times as much as that lone snake. `c` over 120 lines of `d`, each
  indented by 9,490, made 3.6 GB of SVG in 11.5 GB of memory.
- The latest `--sun` takes minutes to run, and gives Mary an SVG of 200 MB and a WAV of 4.3 GB.
- A late `--sun` costs far more for a crowd. With `--sun 60:00`, 42 snakes made about 400 MB of SVG
  in eight minutes and 1.5 GB of memory.

## Work on the program
src/main.stet has the command's steps. den.stet reads the snakes, score.stet composes the notes,
wav.stet records them and sampler.stet embroiders them. outputs.stet guards and saves both files.
NOTES.md has the rules that a change must keep. Check a change with `stet prove --thorough`, and
then `stet test --thorough --scripts`, which also runs the scripts in test/ on the built program.
