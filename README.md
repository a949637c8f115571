# Music for Waking Snakes

Write short tunes as garter snakes in a frozen den. This command plays their spring emergence as an
organ canon (a WAV), and embroiders its score as a sampler (an SVG).

Build it with `stet build`, and then:

    tmp/main                 # the bundled example, as snakes.wav and snakes.svg
    tmp/main examples/narcisse.den --wav spring.wav --svg spring.svg
    printf '%s\n' '@//-\' '    e\\/' | tmp/main -

It prints who woke when, and why. It exits with 1 for a den that can't be played, and with 2 for a
wrong option or a file that can't be read or written.

## Writing a den
Each line is a snake. This is the bundled example:

    G//-\\\
      e\\\//
         d-///\\
          g\\-\//
              E///-\\
                g/\\\/

| Type | For |
|-|-|
| `C D E G A` | a head, which is the tune's first note. These five notes are the whole scale |
| `c d e g a` | a head an octave higher. `@` is the same as `c` |
| `/` and `\` | a note one step higher or lower |
| `-` | holding the note for another beat |
| an indent | burying the snake. The thaw takes one slow beat, 2.56 seconds, to sink one space |
| `#` | a comment, to the end of the line |

A snake sings its tune once frozen, once stirring, twice crawling and four times gliding, and then
basks until the closing chord of C major. Each stage is twice as fast as the last, and an octave
higher. If it strikes the head note of a sleeper on the line above or below, in any octave, that
neighbour wakes on the next slow beat.

## Reading the sampler
Each snake pours from an icy hollow in the cliff to the sun, and deeper snakes begin lower. Each
yellow or cream stitch on its back is one note. The stitch spans the note's time, from left to
right, and its middle is at the note's pitch, measured in that snake's own lane. A red thread leads
from a note to the neighbour that it woke.

## What's proved, and what's tested
These are proved of the score, from which both files are made:
- Every snake that was read repeats its tune, with no gap, from its waking to the closing chord. The
  steps and the rhythm are the same at every stage, except that the chord may cut the last repeat
  short.
- Each stage is twice as fast as the one before and an octave higher. From one repeat to the next, a
  snake never cools or skips a stage.
- All the snakes begin and end their last note together, and it's a C, an E or a G.
- Given when the thaw reaches each snake, and how long each takes to strike a neighbour's note,
  every snake wakes at its earliest cause and no sooner. Working out those times is only tested.

These are only tested:
- Reading a den, and pointing out its mistakes. The den is never overwritten.
- The score matches a tick-by-tick model, and every snake is fully warm before the chord.
- The finished SVG has one back stitch for each note, at the note's time and pitch.
- Each note's frequency is in the organ's sound, the music swells, and other readers open both files.

Every sample is checked for clipping as it's written.
