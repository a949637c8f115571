// Cross-stitch: the letters of the title and of the tunes, and the border.
import ./cloth { Cloth, Point, Stitch, point }

// A letter is five squares wide and seven high, and is followed by a blank square.
pub const squares_per_letter = 6.0

table chart(letter: Char) -> Str? {
  'A'         => ".xxx. x...x x...x xxxxx x...x x...x x...x"
  'C'         => ".xxx. x...x x.... x.... x.... x...x .xxx."
  'D'         => "xxxx. x...x x...x x...x x...x x...x xxxx."
  'E'         => "xxxxx x.... x.... xxxx. x.... x.... xxxxx"
  'F'         => "xxxxx x.... x.... xxxx. x.... x.... x...."
  'G'         => ".xxx. x...x x.... x.xxx x...x x...x .xxx."
  'I'         => ".xxx. ..x.. ..x.. ..x.. ..x.. ..x.. .xxx."
  'K'         => "x...x x..x. x.x.. xx... x.x.. x..x. x...x"
  'M'         => "x...x xx.xx x.x.x x.x.x x...x x...x x...x"
  'N'         => "x...x xx..x xx..x x.x.x x..xx x..xx x...x"
  'O'         => ".xxx. x...x x...x x...x x...x x...x .xxx."
  'R'         => "xxxx. x...x x...x xxxx. x.x.. x..x. x...x"
  'S'         => ".xxxx x.... x.... .xxx. ....x ....x xxxx."
  'U'         => "x...x x...x x...x x...x x...x x...x .xxx."
  'W'         => "x...x x...x x...x x.x.x x.x.x xx.xx x...x"
  'a'         => "..... ..... .xxx. ....x .xxxx x...x .xxxx"
  'c'         => "..... ..... .xxxx x.... x.... x.... .xxxx"
  'd'         => "....x ....x .xxxx x...x x...x x...x .xxxx"
  'e'         => "..... ..... .xxx. x...x xxxxx x.... .xxxx"
  'g'         => "..... ..... .xxxx x...x x...x .xxxx ....x .xxx."
  '@'         => ".xxx. x...x x.xxx x.x.x x.xxx x.... .xxx."
  '/'         => "..... ....x ...x. ..x.. .x... x.... ....."
  '\\'        => "..... x.... .x... ..x.. ...x. ....x ....."
  '-'         => "..... ..... ..... xxxxx ..... ..... ....."
  '\''        => "..x.. ..x.. .x..."
  ','         => "..... ..... ..... ..... ..... .xx.. .xx.. ..x.. .x..."
  '='         => "..... ..... xxxxx ..... xxxxx ..... ....."
  '.'         => "..... ..... ..... ..... ..... .xx.. .xx.."
  '|'         => "..x.. ..x.. ..x.. ..x.. ..x.. ..x.. ..x.. ..x.."
  ' ' or '\t' => ""
  else        => none
}

fn add_cross(edit stitches: List<Stitch>, corner: Point, square: F64) {
  (near, far) = (0.15 * square, 0.85 * square)
  stitches.push([corner + point(near, near), corner + point(far, far)])
  stitches.push([corner + point(near, far), corner + point(far, near)])
}

fn add_chart(edit stitches: List<Stitch>, rows: Str, corner: Point, square: F64) {
  for y, row in rows.words().list() {
    for x, mark in row.bytes {
      if mark == 'x' {
        add_cross(edit stitches, corner + point(F64(x), F64(y)).scale(square), square)
      }
    }
  }
}

pub fn write(edit linen: Cloth, text: Str, colour: Str, corner: Point, square: F64) {
  var stitches = List<Stitch>()
  for i, letter in text.char_list() {
    rows = chart(letter) else panic("every letter of the title and of a snake has a chart")
    add_chart(
      edit stitches,
      rows,
      corner + point(F64(i) * squares_per_letter * square, 0.0),
      square,
    )
  }

  linen.sew("letters", colour, 0.36 * square, stitches)
}

// A row of diamonds runs round the cloth, red and green by turns.
pub fn sew_border(edit linen: Cloth) {
  (inset, square) = (28.0, 9.0)
  far = point(linen.width - inset - 5.0 * square, linen.height - inset - 5.0 * square)
  corners = [point(inset, inset), point(far.x, inset), far, point(inset, far.y)]
  var red = List<Stitch>(), green = List<Stitch>()
  for side, from in corners {
    to = corners[(side + 1) % 4]
    pairs = ((to - from).length() / (12.0 * square)).to_int_clamped()
    for i in 0..pairs {
      add_chart(
        edit red,
        "..x.. .xxx. xx.xx .xxx. ..x..",
        from.mix(to, F64(i) / F64(pairs)),
        square,
      )
      add_chart(
        edit green,
        "..... .x.x. ..x.. .x.x.",
        from.mix(to, (F64(i) + 0.5) / F64(pairs)),
        square,
      )
    }
  }

  linen.sew("border", "#a8352b", 0.36 * square, red)
  linen.sew("border", "#3f7045", 0.36 * square, green)
}
