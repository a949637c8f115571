import ./scribbles { Scribble, Scribbles }

fn tones(text: Str) -> List<(Int, Int)> {
  parse(text)[0].tune.map(tone => (Int(tone.pitch), Int(tone.beats)))
}

test "scales rise, fall and hold" {
  expect tones(`@-//--\`) == [(10, 2), (11, 1), (12, 3), (11, 1)]
  expect parse(`@-//--\`)[0].beats() == 7
}

test "a head names the first note, and capitals are an octave lower" {
  heads = parse("C\nD\nE\nG\nA\nc\nd\ne\ng\na\n@").map(snake => Int(snake.head()))
  expect heads == [5, 6, 7, 8, 9, 10, 11, 12, 13, 14, 10]
}

test "a letter or an @ strikes that very note" {
  expect tones("EG-a@C/") == [(7, 1), (8, 2), (14, 1), (10, 1), (5, 1), (6, 1)]
  expect tones("cc") == [(10, 1), (10, 1)]
}

test "octave marks move a head or a named note, and take no time" {
  expect tones(`C,c'''-@,A'g',,\`) == [(0, 1), (25, 2), (5, 1), (14, 1), (8, 1), (7, 1)]
}

test "= strikes the last note again" {
  expect tones("E=-=/=c'=") == [(7, 1), (7, 2), (7, 1), (8, 1), (8, 1), (15, 1), (15, 1)]
}

test "a hold lengthens a note or a rest, and the marks after a rest go from the last note" {
  expect parse(`E-.-|-/.\..=.`)[0].tune == [
    Tone { pitch: 7, beats: 2, rest: 3 },
    Tone { pitch: 8, rest: 1 },
    Tone { pitch: 7, rest: 2 },
    Tone { pitch: 7, rest: 1 },
  ]
}

// Each note is spelled by a letter of the other case, and each rest by holding its first beat.
test "a tune is the same however it's spelled" (snake: Scribble) {
  tune = parse(snake.spelling())[0].tune
  var respelled = ""
  for Tone { pitch, beats, rest } in tune {
    respelled += if pitch < 10 {
      "{Char("cdega"[pitch % 5])}{",".repeat(2 - pitch / 5)}"
    } else {
      "{Char("CDEGA"[pitch % 5])}{"'".repeat(pitch / 5 - 1)}"
    }

    respelled += "|-".repeat(beats - 1)
    if rest > 0 { respelled += " ." + " -".repeat(rest - 1) }
  }

  expect parse(respelled)[0].tune == tune
}

test "bars and blanks take no time, and don't break a hold" {
  expect tones("E|-") == [(7, 2)]
  expect tones("E \t-|| / | # =") == [(7, 2), (8, 1)]
  expect parse("| E") fails Mistake.at(1, 1, :bad_head)
  expect parse("E|# a comment") fails Mistake.at(1, 3, :sharp)
}

test "an octave mark anywhere else is a mistake" {
  mark = each("'", ",")
  expect parse("c{each("/", `\`, "-", "=", ".", "|", " ", "\t")}{mark}") fails Mistake.at(
    1,
    3,
    :stray_octave,
  )
  expect parse("{mark}c") fails Mistake.at(1, 1, :bad_head)
}

test "the first mark that leaves the compass is the mistake" {
  expect parse("C,,'") fails Mistake.at(1, 3, :too_low)
  expect parse(`C,\/`) fails Mistake.at(1, 3, :too_low)
  expect parse("cd''',") fails Mistake.at(1, 5, :too_high)
  expect parse("c'''/") fails Mistake.at(1, 5, :too_high)
}

test "an F or a B is a mistake that names the scale's five notes" {
  expect parse("ed{each("F", "B", "f", "b")}") fails Mistake.at(1, 3, :off_scale)
  expect "{Mistake.at(1, 3, :off_scale)}".contains("C D E G A")
}

test "indenting buries a snake" {
  expect parse("@\n   @\n\t @").map(snake => Int(snake.depth)) == [0, 3, 5]
}

test "comments, blank lines and what editors add aren't snakes" {
  snakes = parse("\u{feff}# spring\r\n\r\n  g/  # a short one\r\n \t\n")
  expect snakes.size == 1
  expect snakes[0] is Snake { line: 3, depth: 2, spelling: "g/", .. }
}

test "a mistake has a line and a column" {
  expect parse("@/\n  //") fails Mistake.at(2, 3, :bad_head)
  expect parse("F/") fails Mistake.at(1, 1, :bad_head)
  expect parse(" @/é") fails Mistake.at(1, 4, :bad_mark)
  expect parse("@/ \tx/") fails Mistake.at(1, 5, :bad_mark)
  expect parse(each("", " \n", "# @//")) fails Mistake.no_snakes
}

test "a tune may reach the ends of the organ, but not pass them" {
  expect tones("@" + `\`.repeat(10)).last() == (0, 1)
  expect tones("@" + "/".repeat(15)).last() == (25, 1)
  expect parse("@" + `\`.repeat(11)) fails Mistake.at(1, 12, :too_low)
  expect parse("@" + "/".repeat(16)) fails Mistake.at(1, 17, :too_high)
}

fn beats_typed(spelling: Str) -> Int { spelling.bytes.count(mark => not "',| \t".has(mark)) }

test "any text is refused, or has a beat for each character of a snake that takes time" (
  before: Text,
  after: Text,
) {
  snakes = parse("{before}@/-{after}") catch _ { return }
  for snake in snakes { expect snake.beats() == beats_typed(snake.spelling) }
}

test "a stray character anywhere in a den is pointed out" (lines: Scribbles, row: u8, place: u8) {
  line = Int(row) % lines.size
  after_head = Int(place) % (lines[line].spelling().size + 1)
  column = lines[line].depth + after_head
  var text = scribbles.typed(lines)
  text.insert(scribbles.typed(lines[..line]).size + column, "é")
  slip: Slip = if after_head == 0 { :bad_head } else { :bad_mark }
  _ = parse(text) catch mistake {
    expect mistake == Mistake.at(line + 1, column + 1, slip)
    return
  }

  panic("the stray character was accepted")
}

test "a comment that ends with a carriage return doesn't swallow the snakes after it" {
  expect parse("c/  # the first\r  d/\r").map(snake => copy snake.spelling) == ["c/", "d/"]
}

table Ending | text: Str {
  lf         | "\n"
  cr_lf      | "\r\n"
  cr         | "\r"
}

test "every snake is read, with its line and depth, however lines end and whatever comments say" (
  lines: Scribbles,
  endings: [Ending; 7],
  comments: [Text?; 7],
) {
  var text = ""
  for i in 0..lines.size {
    text += scribbles.typed(lines[i..i + 1]).trim_suffix("\n")
    if comments[i] is some(comment) {
      text += if i % 2 == 0 { " #" } else { "\t#" }
      text += comment.replace("\n", "").replace("\r", "")
    }

    text += endings[i].text
  }

  snakes = parse(text)
  expect snakes == parse(scribbles.typed(lines)) and snakes.size == lines.size
  expect has_a_snake("# a heading{endings[0].text}{text}")
}

test "a # that touches a head or a mark is a mistake, unless there's an earlier one" {
  expect parse("C#//") fails Mistake.at(1, 2, :sharp)
  expect parse("e/# hi") fails Mistake.at(1, 3, :sharp)
  expect parse("G//-\n\n  e/# hi\n") fails Mistake.at(3, 5, :sharp)
  expect parse("C#// # a comment") fails Mistake.at(1, 2, :sharp)
  expect parse("F#/") fails Mistake.at(1, 1, :bad_head)
  expect parse("Cx#\nC#") fails Mistake.at(1, 2, :bad_mark)
  expect parse(`C\\\\\\#`) fails Mistake.at(1, 7, :too_low)
}

// The end of a line ends the snake, and so does a # after a blank, so those aren't typed into it.
test "any key that's typed into a snake is played, or is pointed out where it is" (
  lines: Scribbles,
  row: u8,
  place: u8,
) {
  line = Int(row) % lines.size
  (depth, spelling) = (lines[line].depth, lines[line].spelling())
  before = depth + 1 + Int(place) % spelling.size
  for code in 0..128 {
    key = u8(code)
    is_comment = key == '#' and spelling[before - depth - 1] is ' ' | '\t'
    if key is '\n' | '\r' | 0x0c or is_comment { continue }

    var text = scribbles.typed(lines)
    text.insert(scribbles.typed(lines[..line]).size + before, "{Char(key)}")
    snakes = parse(text) catch mistake {
      :at(at_line, column, slip) = mistake else panic("the den has snakes")

      // A key that's a mark can take a later note out of the organ's compass, or part an octave
      // mark from its note.
      is_later_note =
        `/\',@CDEGAcdega`.has(key) and slip is :too_high | :too_low and column > before
      is_parted = "/\\-=.| \t".has(key) and slip is :stray_octave and column == before + 2
      expect at_line == line + 1 and (column == before + 1 or is_later_note or is_parted)
      continue
    }

    expect snakes[line].beats() == beats_typed("{spelling}{Char(key)}")
    expect (snakes[line].tune == parse(spelling)[0].tune) == (key is '|' | ' ' | '\t')
  }
}

test "a snake with a # and anything else after it still marks its file as a den" (
  snake: Scribble,
  after: Text,
) {
  expect has_a_snake("{scribbles.typed([snake]).trim_end()}#{after}")
}

test "any text that can be played is known for a den" (snake: Scribble) {
  pieces = ["", "\u{feff}", " ", "\t", "\u{c}", "\r", "\n", "#"]
  for first in pieces {
    for second in pieces {
      for third in pieces {
        text = "{first}{second}{third}{scribbles.typed([snake])}"
        _ = parse(text) catch _ { continue }
        expect has_a_snake(text)
      }
    }
  }
}
