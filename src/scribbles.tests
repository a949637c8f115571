// Dens for generated tests.
import random

type Depth = Int where 0 <= it <= 60
type Head = Int where 0 <= it <= 9
type Marks = List<Mark> where it.size <= 60

pub table Mark | text: Str {
  rise         | "/"
  fall         | "\\"
  hold         | "-"
}

pub data Scribble { depth: Depth, head: Head, marks: Marks } where is_playable(head, marks)
pub type Scribbles = List<Scribble> where 1 <= it.size <= 7

// A tune that leaves the organ's compass is refused, which den.tests tries.
fn is_playable(head: Head, marks: [Mark]) -> Bool {
  var pitch = 5 + head
  for mark in marks {
    if mark is :rise { pitch += 1 }
    if mark is :fall { pitch -= 1 }
    if pitch < 0 or pitch > 25 { return false }
  }

  true
}

// Generated lists lean toward the small, so this draws evenly up to the limits, from a seed.
pub fn draw(seed: u64, snakes: Size, most_marks: Size, deepest: Depth) -> List<Scribble> {
  var rng = random.new(seed)
  List.filled_by(snakes, _ => {
    head = rng.below(10)
    length = rng.below(most_marks + 1)
    var marks = List<Mark>()
    while marks.size < length {
      longer = marks + [Mark.all[rng.below(3)]]
      if is_playable(head, longer) { marks = longer }
    }

    Scribble { depth: rng.below(deepest + 1), head, marks }
  })
}

pub fn typed(scribbles: [Scribble]) -> Text {
  var text = ""
  for Scribble { depth, head, marks } in scribbles {
    scales = marks.map(mark => mark.text).join("")
    text += "{" ".repeat(depth)}{Char("CDEGAcdega"[head])}{scales}\n"
  }

  text
}
