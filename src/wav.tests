import random
import ./clock { Seconds }
import ./den
import ./listening { arrow_of }
import ./scale
import ./scribbles

const example: Str = embed "../examples/narcisse.den"

// A den's score, and the finished WAV of it.
data Recording { canon: Score, file: List<u8> }

fn recorded(text: Str, sun: Seconds? = none) -> Recording {
  canon = score.compose(den.parse(text), sun)
  var file = List<u8>()
  record(canon, bytes => file.extend(bytes))
  Recording { canon, file }
}

fn Recording.samples(self) -> List<Int> {
  @file[44..].chunks(2).map(pair => Int(i16.wrap(pair.le16(0) else panic("half a sample"))))
}

fn power(sound: [Int]) -> Int { sound.sum(sample => sample * sample) / sound.size }

test "the header gives the file's true size" {
  file = recorded("@").file
  expect file.starts_with("RIFF") and file.le32(4) == u32(file.size - 8)
  expect file[36..40] == "data".bytes and file.le32(40) == u32(file.size - 44)
}

// The last den's opening has to be softened.
test "one snake or a crowd peaks at nine tenths, and the echo dies before the end" {
  sound = recorded(each("@", "@\n".repeat(9), "G/\nG-")).samples()
  expect sound.map(sample => sample.abs()).max() == 29_490
  expect sound.last_items(200).all(sample => sample.abs() < 8)
}

test "the music swells, and the chord is its loudest part" {
  piece = recorded("G/\n d\n  e/")
  close = piece.canon.close * frames_per_tick * 2
  sound = piece.samples()
  two_seconds = 4 * frames_per_second
  loudness = [0, close / 2, close].map(from => power(sound[from..from + two_seconds]))
  expect 2 * loudness[0] < loudness[1] < loudness[2]
}

// Reads the left and right channels between two ticks of 0.16 seconds.
fn Recording.channels(self, from: Int, to: Int) -> List<List<F64>> {
  tick_bytes = 7056 * 4
  [0, 2].map(offset => @file[44 + from * tick_bytes..44 + to * tick_bytes].chunks(4).map(frame => {
    F64(i16.wrap(frame.le16(offset) else panic("part of a frame")))
  }))
}

// The root mean square of all the sound, for both ears together.
fn level(ears: [List<F64>]) -> F64 {
  ears.sum(ear => ear.sum(sample => sample * sample) / F64(ear.size)).sqrt()
}

// The root mean square of one pitch, for both ears together.
fn level_at(ears: [List<F64>], pitch: scale.Pitch) -> F64 {
  ears.sum(ear => 2.0 * arrow_of(ear, scale.hertz(pitch)).length().powi(2)).sqrt()
}

// A share of 1 is the whole level, divided among the snakes that are awake. An echo or another
// snake's overtone can thin a note for a moment, so one beat is asked for less than a whole song.
fn check_notes_are_heard(piece: Recording) {
  canon = piece.canon
  for voice in canon.voices {
    var shares = List<F64>()
    for note in voice.notes {
      for beat in 0..(note.end - note.start) / note.stage.beat_ticks {
        tick = note.start + beat * note.stage.beat_ticks
        ears = piece.channels(tick, tick + note.stage.beat_ticks)
        heard = level_at(ears, note.pitch)
        share = heard / level(ears) * F64(canon.voices.count(each => each.waking.tick <= tick))
        expect heard > 100.0 and share > 0.125

        // Above C7, much of a snake's part in the chord is in the many octaves that double it.
        if tick < canon.close or note.pitch <= 35 { shares.push(share) }
      }
    }

    expect shares.sum() / F64(shares.size) > 0.7
  }
}

test "every beat of every note of the example is in the finished WAV" {
  set_time_limit(120s)
  check_notes_are_heard(recorded(example))
}

test "the echo swallows no pitch, from the lowest pipe to the highest" {
  set_time_limit(120s)
  piece = recorded("C{`\`.repeat(5)}\nD///\na{"/".repeat(11)}")
  voices = piece.canon.voices
  expect Set.of(voices.flat_map(voice => voice.notes.map(note => note.pitch))).size == 46
  check_notes_are_heard(piece)
}

// In the first den, three snakes' overtones oppose the fourth's note. The second had the faintest
// beat of 150 random dens.
test "a note is still heard where other sounds work against it" {
  set_time_limit(120s)
  text =
    each("c---\nc---\nc---\nc", ["   D-", `  E\`, `  E\//\\`, `    A\\--\`, "     D--/"].join("\n"))
  check_notes_are_heard(recorded(text))
}

// How strong one pitch is between two ticks, measured against another.
fn balance(piece: Recording, from: Int, to: Int, pitch: scale.Pitch, against: scale.Pitch) -> F64 {
  ears = piece.channels(from, to)
  level_at(ears, pitch) / level_at(ears, against)
}

test "a snake that basks two octaves above a unison adds to its own pitch" {
  set_time_limit(120s)
  (high, low, low_pitch) = each(("c'\n", "C\n", 25), ("g\n", "G,\n", 23))
  (above, below) = each((3, 3), (2, 2))
  dens = [low.repeat(above) + high + low.repeat(below), low.repeat(above + below)]
  [with_it, without] = dens.map(
    text => balance(recorded(text, 30), 40, 192, low_pitch + 10, low_pitch)
  ) else panic("two dens")
  expect with_it > 1.5 * without
}

test "a snake that's any octaves above any crowd adds to its own pitch, at every stage" {
  set_time_limit(120s)
  octaves = each(1..=5)
  crowd = each(1, 4, 9)
  var rng = random.new(u64(10 * octaves + crowd))
  (head, place) = (rng.below(26 - 5 * octaves), rng.below(crowd + 1))
  var lines = List.filled(crowd, scribbles.Scribble { depth: 0, head, marks: [:hold] })
  without = recorded(scribbles.typed(lines))
  lines.insert(place, scribbles.Scribble { ..lines[0], head: head + 5 * octaves })
  with_it = recorded(scribbles.typed(lines))
  for stage, (from, to) in [(0, 32), (32, 48), (48, 64), (64, 80), (80, 96)] {
    low = head + 5 * stage
    high = low + 5 * octaves
    expect balance(with_it, from, to, high, low) > balance(without, from, to, high, low)
  }
}

test "the example swells from each quarter to the next, and then into the chord" {
  set_time_limit(120s)
  piece = recorded(example)
  canon = piece.canon
  edges = List.filled_by(5, quarter => quarter * canon.close / 4) + [canon.end()]
  levels = List.filled_by(5, i => level(piece.channels(edges[i], edges[i + 1])))
  expect levels.is_sorted() and levels[4] > 2.0 * levels[0]
}

// The level of the last sixteen ticks before the chord in which some snake has a note.
fn level_before_chord(piece: Recording) -> F64 {
  notes = piece.canon.voices.flat_map(voice => copy voice.notes)
  sounding = List
    .filled_by(piece.canon.close, tick => tick)
    .filter(tick => notes.any(note => note.start <= tick < note.end))
  (sounding.last_items(16).sum(tick => level(piece.channels(tick, tick + 1)).powi(2)) / 16.0).sqrt()
}

fn opening_level(piece: Recording) -> F64 { level(piece.channels(0, slow_beat)) }

fn check_swells(piece: Recording) {
  opening = opening_level(piece)
  expect level_before_chord(piece) > 1.2 * opening
  expect level(piece.channels(piece.canon.close, piece.canon.end())) > 1.2 * opening
}

// A level of 2,000 is about 27 dB below the loudest that a file could be.
fn check_opens_audibly(piece: Recording) { expect opening_level(piece) > 2000.0 }

// No snake joins in later here, so these dens swell least.
test "a lone snake or a unison ends louder than it began, whatever its head" {
  set_time_limit(120s)
  check_swells(recorded("{Char("CDEGAcdega"[each(0..10)])}\n".repeat(each(1, 2, 3))))
}

test "a drawn den swells, and all its notes are heard" {
  set_time_limit(120s)
  snakes = each(2..10)
  lines = scribbles.draw(u64(snakes), snakes, most_marks: 3, deepest: 6)
  piece = recorded(scribbles.typed(lines))
  check_swells(piece)
  check_notes_are_heard(piece)
}

test "six snakes that set out from one note end louder than they began" {
  set_time_limit(120s)
  check_swells(recorded([`G//-\/`, `G-/\-`, `G-/-/\-`, `G-/\\`, `G\/\/`, `G-//`].join("\n")))
}

// The loudest opening is a unison, and the softest ending is one in which its snakes have
// scattered.
test "a drawn den swells even if all its snakes begin together, on any one note" {
  set_time_limit(120s)
  head = each(0..10)
  lines = scribbles.draw(u64(head), snakes: 4 + 2 * head, most_marks: 3, deepest: 0)
  together = lines.map(line => scribbles.Scribble { ..line, head: 5 + head })
  check_swells(recorded(scribbles.typed(together)))
}

test "two spellings of the same notes and rests give the same WAV" {
  set_time_limit(120s)
  is_same = recorded("@/=-..\\\n  E.G").file == recorded("C' d | D'|- .-\tc |\n  e,./").file
  expect is_same
}

test "a piece that's all rest just before the chord opens audibly, and swells" {
  set_time_limit(120s)
  piece = recorded("c{".".repeat(31)}")
  check_opens_audibly(piece)
  check_swells(piece)
}

// The unison has to be softened, and the last sound before the chord comes long before it.
test "a unison that scatters into long rests opens audibly, and swells" {
  set_time_limit(120s)
  text = List.filled_by(4, i => "c{".".repeat(i)}{Char("dega"[i])}{".".repeat(16 + i)}").join("\n")
  piece = recorded(text)
  check_opens_audibly(piece)
  check_swells(piece)
}

test "a drawn den with leaps and rests swells, and all its notes are heard" {
  set_time_limit(120s)
  snakes = each(1..7)
  lines = scribbles.draw(u64(snakes), snakes, most_marks: 6, deepest: 3, style: :free)
  piece = recorded(scribbles.typed(lines))
  check_swells(piece)
  check_notes_are_heard(piece)
}

test "a drawn den swells and is heard, with the earliest sun or a later one" {
  set_time_limit(120s)
  snakes = each(1, 3, 5)
  text =
    scribbles.typed(scribbles.draw(u64(snakes), snakes, most_marks: 4, deepest: 3, style: :free))
  piece = recorded(text, sun: scribbles.earliest_sun(text) + each(0, 20))
  check_swells(piece)
  check_notes_are_heard(piece)
}

// In each of these the chord falls just as the gliding ends.
test "a piece with no basking before its chord opens audibly, and swells" {
  set_time_limit(120s)
  text = each("G/\nG-", "c.......")
  piece = recorded(text, scribbles.earliest_sun(text))
  check_opens_audibly(piece)
  check_swells(piece)
}
