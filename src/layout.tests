import ./den
import ./scribbles { Scribbles }

test "every note is on the cloth" (lines: Scribbles) {
  canon = score.compose(den.parse(scribbles.typed(lines)))
  layout = Layout.new(canon)
  for i, voice in canon.voices {
    for note in voice.notes {
      at = layout.place(i, note)
      expect first_tick_x < at.x < layout.x(canon.end())
      expect 480.0 < at.y < layout.height - 400.0
    }
  }
}

test "a deeper snake starts lower, whatever its line and its pitch" {
  canon = score.compose(den.parse("    a\nC\n  d"))
  layout = Layout.new(canon)
  starts = List.filled_by(3, i => layout.place(i, canon.voices[i].notes[0]).y)
  expect starts[1] < starts[2] < starts[0]
}

fn layout_of(text: Str) -> Layout { Layout.new(score.compose(den.parse(text))) }

test "the cloth grows taller rather than let a step fall below 12, until it's four times as tall" {
  line = each("c\n", "@/\n", "C,c'''\n")
  var before = layout_of(line)
  for snakes in 1..130 {
    layout = layout_of(line.repeat(snakes))
    expect before.height <= layout.height <= 8800.0 and layout.step <= before.step
    expect layout.step <= 12.0 or layout.height == 2200.0
    expect layout.step >= 12.0 or layout.height == 8800.0
    before = layout
  }

  expect before.step < 12.0
}
