// Dens for generated tests.
import random { Rng }
import ./clock { Seconds }
import ./den
import ./score

type Depth = Int where 0 <= it <= 60
pub type Pitch = Int where 0 <= it <= 25  // Steps above the lowest note that can be written.
type Marks = List<Mark> where it.size <= 60

pub type Mark = rise | fall | hold | leap(Pitch) | again | rest | bar | space | tab

pub fn Mark.text(self) -> Text {
  match self {
    :rise => "/"
    :fall => "\\"
    :hold => "-"
    :leap(pitch) => name(pitch)
    :again => "="
    :rest => "."
    :bar => "|"
    :space => " "
    :tab => "\t"
  }
}

pub fn Mark.takes_time(self) -> Bool { self is not :bar | :space | :tab }

fn name(pitch: Pitch) -> Text {
  if pitch < 5 { return "{Char("CDEGA"[pitch])}," }
  if pitch < 10 { return "{Char("CDEGA"[pitch - 5])}" }
  "{Char("cdega"[pitch % 5])}{"'".repeat(pitch / 5 - 2)}"
}

pub data Scribble { depth: Depth, head: Pitch, marks: Marks } where is_playable(head, marks)
pub type Scribbles = List<Scribble> where 1 <= it.size <= 7

// A tune that leaves the organ's compass is refused, which den.tests tries.
fn is_playable(head: Pitch, marks: [Mark]) -> Bool {
  var pitch = Int(head)
  for mark in marks {
    if mark is :rise { pitch += 1 }
    if mark is :fall { pitch -= 1 }
    if mark is :leap(to) { pitch = to }
    if pitch < 0 or pitch > 25 { return false }
  }

  true
}

// A den in the `steps` style only rises, falls and holds, from a head with no octave mark.
pub type Style = steps | free

fn draw_mark(edit rng: Rng, style: Style) -> Mark {
  var kinds: List<Mark> = [:rise, :fall, :hold]
  if style is :free {
    kinds += [:leap(rng.below(26)), :again, :rest, :bar, :space, :tab]
  }

  kinds[rng.below(kinds.size)]
}

// Generated lists lean toward the small, so this draws evenly up to the limits, from a seed.
pub fn draw(
  seed: u64,
  snakes: Size,
  most_marks: Size,
  deepest: Depth,
  style: Style = :steps,
) -> List<Scribble> {
  var rng = random.new(seed)
  List.filled_by(snakes, _ => {
    head = if style is :free { rng.below(26) } else { 5 + rng.below(10) }
    length = rng.below(most_marks + 1)
    var marks = List<Mark>()
    while marks.size < length {
      longer = marks + [draw_mark(edit rng, style)]
      if is_playable(head, longer) { marks = longer }
    }

    Scribble { depth: rng.below(deepest + 1), head, marks }
  })
}

pub fn Scribble.spelling(self) -> Text { name(@head) + @marks.map(mark => mark.text()).join("") }

pub fn Scribble.beats(self) -> Int { 1 + @marks.count(mark => mark.takes_time()) }

pub fn typed(scribbles: [Scribble]) -> Text {
  scribbles.map(line => "{" ".repeat(line.depth)}{line.spelling()}\n").join("")
}

// The time that's told when a sun is refused as too early for this den.
pub fn earliest_sun(text: Str) -> Seconds {
  _ = score.compose(den.parse(text), sun: 0) catch score.TooEarly(e) { return e.earliest }
  panic("no snake is warm as the music begins")
}
