import math { tau }
import random
import ./clock { Seconds }
import ./den
import ./scale
import ./scribbles

const example: Str = embed "../examples/narcisse.den"

fn recorded(text: Str, sun: Seconds? = none) -> List<u8> {
  var bytes = List<u8>()
  record(score.compose(den.parse(text), sun), piece => bytes.extend(piece))
  bytes
}

fn samples(file: [u8]) -> List<Int> {
  file[44..].chunks(2).map(pair => Int(i16.wrap(pair.le16(0) else panic("half a sample"))))
}

fn power(sound: [Int]) -> Int { sound.sum(sample => sample * sample) / sound.size }

test "the header gives the file's true size" {
  file = recorded("@")
  expect file.starts_with("RIFF") and file.le32(4) == u32(file.size - 8)
  expect file[36..40] == "data".bytes and file.le32(40) == u32(file.size - 44)
}

// The last den's opening has to be softened.
test "one snake or a crowd peaks at nine tenths, and the echo dies before the end" {
  sound = samples(recorded(each("@", "@\n".repeat(9), "G/\nG-")))
  expect sound.map(sample => sample.abs()).max() == 29_490
  expect sound.last_items(200).all(sample => sample.abs() < 8)
}

test "the music swells, and the chord is its loudest part" {
  text = "G/\n d\n  e/"
  close = score.compose(den.parse(text)).close * frames_per_tick * 2
  sound = samples(recorded(text))
  two_seconds = 4 * frames_per_second
  loudness = [0, close / 2, close].map(from => power(sound[from..from + two_seconds]))
  expect 2 * loudness[0] < loudness[1] < loudness[2]
}

// Reads the left and right channels of a finished file, between two ticks of 0.16 seconds.
fn channels(file: [u8], from: Int, to: Int) -> List<List<F64>> {
  tick_bytes = 7056 * 4
  [0, 2].map(offset => file[44 + from * tick_bytes..44 + to * tick_bytes].chunks(4).map(frame => {
    F64(i16.wrap(frame.le16(offset) else panic("part of a frame")))
  }))
}

// The root mean square of all the sound, for both ears together.
fn level(ears: [List<F64>]) -> F64 {
  ears.sum(ear => ear.sum(sample => sample * sample) / F64(ear.size)).sqrt()
}

// The same for one frequency, by Goertzel's filter.
fn level_at(ears: [List<F64>], hertz: F64) -> F64 {
  turn = 2.0 * (tau * hertz / 44_100.0).cos()
  ears
    .sum(ear => {
      var now = 0.0, before = 0.0
      for sample in ear { (now, before) = (sample + turn * now - before, now) }
      2.0 * (now * now + before * before - turn * now * before) / F64(ear.size).powi(2)
    })
    .sqrt()
}

// A share of 1 is the whole level, divided among the snakes that are awake. An echo or another
// snake's overtone can thin a note for a moment, so one beat is asked for less than a whole song.
fn check_notes_are_heard(text: Str, sun: Seconds? = none) {
  canon = score.compose(den.parse(text), sun)
  file = recorded(text, sun)
  for voice in canon.voices {
    var shares = List<F64>()
    for note in voice.notes {
      for beat in 0..(note.end - note.start) / note.stage.beat_ticks {
        tick = note.start + beat * note.stage.beat_ticks
        ears = channels(file, tick, tick + note.stage.beat_ticks)
        heard = level_at(ears, scale.hertz(note.pitch))
        share = heard / level(ears) * F64(canon.voices.count(each => each.waking.tick <= tick))
        expect heard > 100.0 and share > 0.125

        // Above C7, much of a snake's part in the chord is in the many octaves that double it.
        if tick < canon.close or note.pitch <= 35 { shares.push(share) }
      }
    }

    expect shares.sum() / F64(shares.size) > 0.7
  }
}

test "every beat of every note of the example is in the finished WAV" {
  set_time_limit(120s)
  check_notes_are_heard(example)
}

test "the echo swallows no pitch, from the lowest pipe to the highest" {
  set_time_limit(120s)
  text = "C{`\`.repeat(5)}\nD///\na{"/".repeat(11)}"
  voices = score.compose(den.parse(text)).voices
  expect Set.of(voices.flat_map(voice => voice.notes.map(note => note.pitch))).size == 46
  check_notes_are_heard(text)
}

// In the first den, three snakes' overtones oppose the fourth's note. The second had the faintest
// beat of 150 random dens.
test "a note is still heard where other sounds work against it" {
  set_time_limit(120s)
  check_notes_are_heard(
    each("c---\nc---\nc---\nc", ["   D-", `  E\`, `  E\//\\`, `    A\\--\`, "     D--/"].join("\n"))
  )
}

// How strong one pitch is between two ticks, measured against another.
fn balance(file: [u8], from: Int, to: Int, pitch: scale.Pitch, against: scale.Pitch) -> F64 {
  ears = channels(file, from, to)
  level_at(ears, scale.hertz(pitch)) / level_at(ears, scale.hertz(against))
}

test "a snake that basks two octaves above a unison adds to its own pitch" {
  set_time_limit(120s)
  (high, low, low_pitch) = each(("c'\n", "C\n", 25), ("g\n", "G,\n", 23))
  (above, below) = each((3, 3), (2, 2))
  dens = [low.repeat(above) + high + low.repeat(below), low.repeat(above + below)]
  [with_it, without] = dens.map(
    text => balance(recorded(text, 30), 40, 192, low_pitch + 10, low_pitch)
  ) else panic("two dens")
  expect with_it > 1.5 * without
}

test "a snake that's any octaves above any crowd adds to its own pitch, at every stage" {
  set_time_limit(120s)
  octaves = each(1..=5)
  crowd = each(1, 4, 9)
  var rng = random.new(u64(10 * octaves + crowd))
  (head, place) = (rng.below(26 - 5 * octaves), rng.below(crowd + 1))
  var lines = List.filled(crowd, scribbles.Scribble { depth: 0, head, marks: [:hold] })
  without = recorded(scribbles.typed(lines))
  lines.insert(place, scribbles.Scribble { ..lines[0], head: head + 5 * octaves })
  with_it = recorded(scribbles.typed(lines))
  for stage, (from, to) in [(0, 32), (32, 48), (48, 64), (64, 80), (80, 96)] {
    low = head + 5 * stage
    high = low + 5 * octaves
    expect balance(with_it, from, to, high, low) > balance(without, from, to, high, low)
  }
}

test "the example swells from each quarter to the next, and then into the chord" {
  set_time_limit(120s)
  canon = score.compose(den.parse(example))
  file = recorded(example)
  edges = List.filled_by(5, quarter => quarter * canon.close / 4) + [canon.end()]
  levels = List.filled_by(5, i => level(channels(file, edges[i], edges[i + 1])))
  expect levels.is_sorted() and levels[4] > 2.0 * levels[0]
}

// The level of the last sixteen ticks before the chord in which some snake has a note.
fn level_before_chord(canon: Score, file: [u8]) -> F64 {
  notes = canon.voices.flat_map(voice => copy voice.notes)
  sounding = List
    .filled_by(canon.close, tick => tick)
    .filter(tick => notes.any(note => note.start <= tick < note.end))
  (sounding.last_items(16).sum(tick => level(channels(file, tick, tick + 1)).powi(2)) / 16.0).sqrt()
}

// Returns the opening's level.
fn check_swells(text: Str, sun: Seconds? = none) -> F64 {
  canon = score.compose(den.parse(text), sun)
  file = recorded(text, sun)
  opening = level(channels(file, 0, slow_beat))
  expect level_before_chord(canon, file) > 1.2 * opening
  expect level(channels(file, canon.close, canon.end())) > 1.2 * opening
  opening
}

// No snake joins in later here, so these dens swell least.
test "a lone snake or a unison ends louder than it began, whatever its head" {
  set_time_limit(120s)
  _ = check_swells("{Char("CDEGAcdega"[each(0..10)])}\n".repeat(each(1, 2, 3)))
}

test "a drawn den swells, and all its notes are heard" {
  set_time_limit(120s)
  snakes = each(2..10)
  text = scribbles.typed(scribbles.draw(u64(snakes), snakes, most_marks: 3, deepest: 6))
  _ = check_swells(text)
  check_notes_are_heard(text)
}

test "six snakes that set out from one note end louder than they began" {
  set_time_limit(120s)
  _ = check_swells([`G//-\/`, `G-/\-`, `G-/-/\-`, `G-/\\`, `G\/\/`, `G-//`].join("\n"))
}

// The loudest opening is a unison, and the softest ending is one in which its snakes have
// scattered.
test "a drawn den swells even if all its snakes begin together, on any one note" {
  set_time_limit(120s)
  head = each(0..10)
  lines = scribbles.draw(u64(head), snakes: 4 + 2 * head, most_marks: 3, deepest: 0)
  _ = check_swells(scribbles.typed(lines.map(line => scribbles.Scribble {
    ..line,
    head: 5 + head,
  })))
}

test "two spellings of the same notes and rests give the same WAV" {
  set_time_limit(120s)
  is_same = recorded("@/=-..\\\n  E.G") == recorded("C' d | D'|- .-\tc |\n  e,./")
  expect is_same
}

// A level of 2,000 is about 27 dB below the loudest that a file could be.
test "a piece that's all rest just before the chord opens audibly, and swells" {
  set_time_limit(120s)
  expect check_swells("c{".".repeat(31)}") > 2000.0
}

// The unison has to be softened, and the last sound before the chord comes long before it.
test "a unison that scatters into long rests opens audibly, and swells" {
  set_time_limit(120s)
  text = List.filled_by(4, i => "c{".".repeat(i)}{Char("dega"[i])}{".".repeat(16 + i)}").join("\n")
  expect check_swells(text) > 2000.0
}

test "a drawn den with leaps and rests swells, and all its notes are heard" {
  set_time_limit(120s)
  snakes = each(1..7)
  text =
    scribbles.typed(scribbles.draw(u64(snakes), snakes, most_marks: 6, deepest: 3, style: :free))
  _ = check_swells(text)
  check_notes_are_heard(text)
}

test "a drawn den swells and is heard, with the earliest sun or a later one" {
  set_time_limit(120s)
  snakes = each(1, 3, 5)
  text =
    scribbles.typed(scribbles.draw(u64(snakes), snakes, most_marks: 4, deepest: 3, style: :free))
  sun = scribbles.earliest_sun(text) + each(0, 20)
  _ = check_swells(text, sun)
  check_notes_are_heard(text, sun)
}

// In each of these the chord falls just as the gliding ends.
test "a piece with no basking before its chord opens audibly, and swells" {
  set_time_limit(120s)
  text = each("G/\nG-", "c.......")
  expect check_swells(text, scribbles.earliest_sun(text)) > 2000.0
}
