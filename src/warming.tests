fn sung(text: Str, wakes: Int, close: Int) -> List<(Int, Int, Int)> {
  notes = sing(den.parse(text)[0].tune, wakes, close, chord_pitch: 30)
  notes.map(note => (note.start, note.end - note.start, Int(note.pitch)))
}

test "a snake doubles its speed and climbs an octave, until the chord cuts in" {
  expect sung("@/-", wakes: 16, close: 110) == [
    (16, 16, 10),
    (32, 32, 11),
    (64, 8, 15),
    (72, 16, 16),
    (88, 4, 20),
    (92, 8, 21),
    (100, 4, 20),
    (104, 6, 21),
    (110, 32, 30),
  ]
}

test "rests shorten with each stage, and count at the end of a repeat" {
  expect sung("c.a..", wakes: 0, close: 135) == [
    (0, 16, 10),
    (32, 16, 14),
    (80, 8, 15),
    (96, 8, 19),
    (120, 4, 20),
    (128, 4, 24),
    (135, 32, 30),
  ]
}

test "the way to the sun passes through every stage" {
  snake = den.parse("@--")[0]
  notes = sing(snake.tune, 0, ticks_to_sun(snake, basks: 4), chord_pitch: 30)
  before_chord = notes[..notes.size - 1]
  expect Stage.all.map(stage => Int(before_chord.count(note => note.stage == stage)))
    == [1, 1, 2, 4, 4]
}

test "a snake lands within two steps of its head" {
  head = each(5..15)
  expect (landing(head, each(Letter.all)) - (head + 20)).abs() <= 2
}

test "a snake at the top of the organ lands on a pipe that it has" {
  expect [23, 24, 25].map(head => Int(landing(head, :c))) == [45, 45, 45]
  expect [23, 24, 25].map(head => Int(landing(head, :e))) == [42, 42, 42]
  expect [23, 24, 25].map(head => Int(landing(head, :g))) == [43, 43, 43]
}
