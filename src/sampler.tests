// These tests read the stitches back out of the finished SVG.
import ./den
import ./scribbles { Scribbles }

fn read_stitch(text: Str) -> Stitch {
  text.split(' ').map(pair => {
    [x, y] = pair.split(',').filter_map(number => number.to_float()) else panic("not a point")
    point(x, y)
  })
}

// Returns the stitches of each path that's named `part`.
fn read_paths(svg: Str, part: Str) -> List<List<Stitch>> {
  svg.lines().filter(line => line.starts_with("<defs><path id=\"{part}-")).map(line => {
    path_data = line.split('"').get(3) else panic("a path with no data")
    path_data[1..].split('M').map(read_stitch)
  })
}

fn check_backs(text: Str) {
  canon = score.compose(den.parse(text))
  Layout { tick_width, step, .. } = Layout.new(canon)
  paths = read_paths(embroider(canon), "notes")
  expect paths.size == 2 * canon.voices.size
  for i, voice in canon.voices {
    stitches = (paths[2 * i] + paths[2 * i + 1]).sorted_by(stitch => stitch[0].x)
    expect stitches.size == voice.notes.size
    for at, note in voice.notes {
      stitch = stitches[at]
      (from, to) = (380.0 + tick_width * F64(note.start), 380.0 + tick_width * F64(note.end))
      expect stitch.all(each => from - 0.1 < each.x < to + 0.1)

      // The SVG's numbers are rounded to a tenth.
      middle = stitch[stitch.size / 2]
      expect middle.x.is_near((from + to) / 2.0, 0.06)
      expect (stitches[0][0].y - middle.y).is_near(
        step * F64(note.pitch - voice.snake.head()),
        0.11,
      )
    }
  }
}

test "each note has one stitch, placed by its time and pitch" (lines: Scribbles) {
  set_time_limit(120s)
  check_backs(scribbles.typed(lines))
}

test "so it is for a lone head, a crowd, and tunes that reach the ends of the organ" {
  check_backs(each("@", "@/\n".repeat(40), "@{"/".repeat(15)}\n@{`\`.repeat(10)}"))
}

test "a red thread leads from the note that wakes a neighbour" {
  canon = score.compose(den.parse("c//\n      e\n g"))
  [call] = read_paths(embroider(canon), "call") else panic("expected one thread")
  struck = Layout.new(canon).place(0, canon.voices[0].notes[2])
  expect (call[0][0] - struck).length() < 0.1
}

test "the scenery stays inside the border" {
  canon = score.compose(den.parse(each("@", "@/\n".repeat(40), "{" ".repeat(30)}d\nc")))
  svg = embroider(canon)
  width = svg.split('"').get(3)?.words().get(2)?.to_float() else panic("no viewBox")
  for part in ["petals", "grass", "knots", "ray", "letters", "tongue"] {
    points = read_paths(svg, part).flat_map(path => path.flat_map(stitch => stitch))
    expect points.size > 0
    expect points.all(at => 80.0 < at.x < width - 80.0 and 80.0 < at.y < layout.height - 80.0)
  }
}
