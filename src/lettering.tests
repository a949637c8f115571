import ./den

test "whatever can be typed in a snake can be stitched" {
  typed = Char(u8(each(0..256)))
  snakes = den.parse(each("{typed}", "@{typed}", "@{typed}/")) catch _ { return }
  expect snakes[0].spelling.char_list().all(letter => chart(letter) is not none)
}

test "each mark has a chart of its own" {
  marks = `CDEGAcdega@/\-',=.|`.char_list()
  charts = marks.filter_map(mark => chart(mark)).filter(rows => rows.has('x'))
  expect Set.of(charts.map(rows => copy rows)).size == marks.size
}
