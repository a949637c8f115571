import ./den
import ./scribbles { Scribbles }

test "every note is on the cloth" (lines: Scribbles) {
  canon = score.compose(den.parse(scribbles.typed(lines)))
  layout = Layout.new(canon)
  for i, voice in canon.voices {
    for note in voice.notes {
      at = layout.place(i, note)
      expect first_tick_x < at.x < layout.x(canon.end()) and field_top < at.y < field_bottom
    }
  }
}

test "a deeper snake starts lower, whatever its line and its pitch" {
  canon = score.compose(den.parse("    a\nC\n  d"))
  layout = Layout.new(canon)
  starts = List.filled_by(3, i => layout.place(i, canon.voices[i].notes[0]).y)
  expect starts[1] < starts[2] < starts[0]
}
