// Reads a den, which has a line of text for each snake.
import ./scale { Letter, steps_per_octave }

// A pitch as a snake first sings it, which leaves the organ room for a climb of four octaves.
pub type ColdPitch = Int where 0 <= it <= 5 * steps_per_octave
pub type Beats = Int where it >= 1

// A note sounds for `beats`, and is followed by `rest` beats of silence. A tune begins with a note,
// so every rest has one to follow, and all the spellings of a tune give the same tones.
pub data Tone { pitch: ColdPitch, beats: Beats = 1, rest: Size = 0 }
pub type Tune = List<Tone> where it.size > 0

pub data Snake {
  line: Int,
  depth: Size,
  spelling: Text,  // The head and the marks, as they were typed.
  tune: Tune,
}

// The snakes in the order of their lines, so that neighbours are next to each other.
pub type Den = List<Snake> where it.size > 0

pub table Slip | advice: LogLine {
  bad_head     | "a snake begins with a head: @, or one of C D E G A c d e g a"
  bad_mark     | "a scale is / to rise, \\ to fall, - to hold, = to repeat, . to rest, or a note's letter"
  off_scale    | "the scale's five notes are C D E G A, so it has no F or B"
  stray_octave | "an octave mark, ' or , has to touch a note's letter, an @ or another octave mark"
  sharp        | "the scale has no sharps, and a comment needs a space before it"
  too_low      | "the tune falls below the organ's lowest pipe"
  too_high     | "once it's warm, the tune would rise above the organ's highest pipe"
}

pub type Mistake = no_snakes | at(line: Int, column: Int, slip: Slip)

pub Mistake is Shown {
  fn text(self) -> LogLine {
    match self {
      :no_snakes => "the den has no snakes: try a line such as @//-\\"
      :at(line, column, slip) => "line {line}, column {column}: {slip.advice}"
    }
  }
}

const tab_depth = 4

pub fn Snake.head(self) -> ColdPitch { @tune[0].pitch }

pub fn Snake.beats(self) -> Int { @tune.sum(tone => tone.beats + tone.rest) }

fn named_pitch(name: Char) -> ColdPitch? {
  if name == '@' { return Letter.c.in_octave(2) }
  letter = try Letter.from_name("{name.lower_ascii()}")
  letter.in_octave(if name is 'A'..='Z' { 1 } else { 2 })
}

fn moved(pitch: ColdPitch, steps: Int) -> ColdPitch {
  ColdPitch.of(pitch + steps) else fail if steps > 0 { Slip.too_high } else { Slip.too_low }
}

// Adds one mark to the tune so far. `before` is the character that it touches.
fn add_mark(edit tune: Tune, mark: Char, before: Char) {
  last = tune.size - 1
  match mark {
    '/' => tune.push(Tone { pitch: moved(tune[last].pitch, 1) })
    '\\' => tune.push(Tone { pitch: moved(tune[last].pitch, -1) })
    '=' => tune.push(Tone { pitch: tune[last].pitch })
    '-' if tune[last].rest == 0 => tune[last].beats += 1
    '-' | '.' => tune[last].rest += 1
    '|' | ' ' | '\t' => {}
    '\'' | ',' => {
      if before is not '\'' | ',' and named_pitch(before) is none { fail Slip.stray_octave }
      octave = if mark == ',' { -steps_per_octave } else { steps_per_octave }
      tune[last].pitch = moved(tune[last].pitch, octave)
    }
    '#' => fail Slip.sharp
    'F' | 'B' | 'f' | 'b' => fail Slip.off_scale
    else => tune.push(Tone { pitch: named_pitch(mark) else fail Slip.bad_mark })
  }
}

// `indent` is how many characters come before the head, which is the first of `marks`.
fn parse_tune(marks: [Char], line: Int, indent: Size) -> Tune {
  require marks.size > 0

  head = named_pitch(marks[0]) else fail Mistake.at(line, indent + 1, :bad_head)
  var tune: Tune = [Tone { pitch: head }]
  for at in 1..marks.size {
    add_mark(edit tune, marks[at], before: marks[at - 1]) catch slip {
      fail Mistake.at(line, indent + at + 1, slip)
    }
  }

  tune
}

// A line may end with LF, CR LF or a lone CR.
fn lines_of(text: Str) -> List<Str> {
  text.trim_prefix("\u{feff}").lines().flat_map(line => line.split('\r').list())
}

// A # begins a comment only at the start of its line, or after a space or a tab.
fn without_comment(line: Str) -> Str {
  for at, byte in line.bytes {
    if byte == '#' and (at == 0 or line[at - 1] is ' ' | '\t') { return line[..at] }
  }

  line
}

// `written` is a line without its comment. Returns none if it's blank.
fn parse_line(written: Str, line: Int) -> Snake? {
  spelling = written.trim()
  if spelling.is_empty() { return none }

  indent = written.size - written.trim_start().size
  depth = written.bytes[..indent].sum(blank => if blank == '\t' { tab_depth } else { 1 })
  Snake { line, depth, spelling, tune: parse_tune(spelling.char_list(), line, indent) }
}

pub fn parse(text: Str) -> Den {
  var snakes = List<Snake>()
  for index, line in lines_of(text) {
    if parse_line(without_comment(line), index + 1) is some(snake) { snakes.push(snake) }
  }

  Den.of(snakes) else fail Mistake.no_snakes
}

// Whether any line is a snake, up to its first #. So a draft counts, though its other lines have
// mistakes, or its comment lacks a space.
pub fn has_a_snake(text: Str) -> Bool {
  for index, line in lines_of(text) {
    (written, _) = line.cut('#')
    snake = parse_line(written, index + 1) catch _ { continue }
    if snake is not none { return true }
  }

  false
}
