// Embroidery in SVG: linen, and threads that stand a little proud of it.
import markup
import vectors { Vec2 }

pub type Point = Vec2<F64>

// One length of thread, as the points that it passes through.
pub type Stitch = List<Point>

pub type Cloth { pub readonly width: F64, pub readonly height: F64, layers: List<Html> = [] }

pub fn Cloth.new(width: F64, height: F64) -> Cloth { Cloth { width, height } }

pub fn point(x: F64, y: F64) -> Point { Point { x, y } }

pub fn around(centre: Point, radius: F64, angle: F64) -> Point {
  centre + point(angle.cos(), angle.sin()).scale(radius)
}

fn number(value: F64) -> Text { value.to_fixed(1).trim_suffix(".0") }

fn path_data(stitches: [Stitch]) -> Text {
  var text = ""
  for stitch in stitches {
    for i, at in stitch {
      text += "{if i == 0 { "M" } else { " " }}{number(at.x)},{number(at.y)}"
    }
  }

  text
}

// Each thread is drawn three times: its shadow, its colour and its sheen. `part` names it in the
// SVG.
pub fn Cloth.sew(edit self, part: Literal, colour: Str, width: F64, stitches: [Stitch]) {
  if stitches.is_empty() { return }
  layer = @layers.size
  (full, quarter) = (width.to_fixed(3), (width / 4.0).to_fixed(3))
  @layers.push("""
    <defs><path id="{part}-{layer}" d="{path_data(stitches)}"/></defs>
    <use href="#{part}-{layer}" stroke="#1d140c" stroke-opacity=".35" stroke-width="{full}" x="{quarter}" y="{quarter}"/>
    <use href="#{part}-{layer}" stroke="{colour}" stroke-width="{full}"/>
    <use href="#{part}-{layer}" stroke="#fff" stroke-opacity=".2" stroke-width="{quarter}" x="-{quarter}" y="-{quarter}"/>

    """)
}

// A French knot is a tight loop of thread, and each is turned a different way.
pub fn Cloth.knot(edit self, colour: Str, size: F64, places: [Point]) {
  loops =
    places.map(at => List.filled_by(6, i => around(at, size / 4.0, at.x + at.y + 1.1 * F64(i))))
  @sew("knots", colour, 0.4 * size, loops)
}

// Lays down a piece of felt, so that no linen shows between the stitches that go over it.
pub fn Cloth.patch(edit self, colour: Str, outline: [Point]) {
  @layers.push("<path fill=\"{colour}\" d=\"{path_data([outline])}Z\"/>\n")
}

// A length as the SVG gives it, so that what's rounded off can't add a pixel.
fn tenths(length: F64) -> Int {
  length.to_fixed(1).replace(".", "").to_int() else panic("a length is finite")
}

// A browser fits an SVG to its window unless it has a size in pixels, and a long cloth would then
// be too small to read. So it gets one pixel for two units, and scrolls. Any other has none.
fn Cloth.pixels_if_long(self) -> (Int?, Int?) {
  (width, height) = (tenths(@width), tenths(@height))
  if width > 3 * height { (width.ceil_div(20), height.ceil_div(20)) } else { (none, none) }
}

pub fn Cloth.svg(self, title: Str) -> Text {
  (width, height) = (number(@width), number(@height))

  // Html leaves out an attribute whose value is none, so most cloths get no width or height here.
  (pixels_wide, pixels_high) = @pixels_if_long()
  page: Html = """
    <svg xmlns="http://www.w3.org/2000/svg" viewBox="0 0 {width} {height}" width="{pixels_wide}" height="{pixels_high}">
    <title>{title}</title>
    <pattern id="linen" width="12" height="12" patternUnits="userSpaceOnUse">
    <path d="M0,3h6M6,9h6" stroke="#f7f0de" stroke-width="4"/>
    <path d="M9,0v6M3,6v6" stroke="#e5d9bd" stroke-width="4"/>
    </pattern>
    <rect width="{width}" height="{height}" fill="#eee4cc"/>
    <rect width="{width}" height="{height}" fill="url(#linen)"/>
    <g fill="none" stroke-linecap="round" stroke-linejoin="round">
    {@layers}</g>
    </svg>

    """
  page.xml()
}

expect path_data([[point(1.0, 2.26), point(30.0, 4.0)], [point(5.0, 6.0)]]) == "M1,2.3 30,4M5,6"
