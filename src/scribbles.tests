// Small dens for generated tests.

type Depth = Int where 0 <= it <= 12
type Head = Int where 0 <= it <= 9
type Marks = List<Mark> where it.size <= 5

pub table Mark | text: Str {
  rise         | "/"
  fall         | "\\"
  hold         | "-"
}

pub data Scribble { depth: Depth, head: Head, marks: Marks }
pub type Scribbles = List<Scribble> where 1 <= it.size <= 7

pub fn typed(scribbles: [Scribble]) -> Text {
  var text = ""
  for Scribble { depth, head, marks } in scribbles {
    scales = marks.map(mark => mark.text).join("")
    text += "{" ".repeat(depth)}{Char("CDEGAcdega"[head])}{scales}\n"
  }

  text
}
