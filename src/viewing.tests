// Reads a finished SVG as a viewer would paint it, so that tests can ask what's seen at a point. It
// panics at any element or attribute that it doesn't know, since that might hide or move a stitch.
import ./cloth { Point, point }

// One opaque thread, or a patch of felt, whose `part` is "patch". Threads that are painted by one
// element have the same `layer`.
pub data Shape { part: Text, layer: Int, colour: Text, width: F64, points: List<Point> }

pub type Picture {
  pub readonly size: Point,
  pub readonly shapes: List<Shape> = [],  // From the back to the front.
  columns: Map<Int, List<Int>> = Map(),   // The shapes that reach into each upright strip.
}

fn column(x: F64) -> Int { (x / 16.0).floor().to_int() else panic("a place is finite") }

fn number(text: Str?) -> F64 { text?.to_float() else panic("not a number") }

fn read_path(text: Str) -> List<List<Point>> {
  text.trim_prefix("M").trim_suffix("Z").split('M').map(stitch => stitch.split(' ').map(pair => {
    (x, y) = pair.cut(',')
    point(number(x), number(y))
  }))
}

pub fn view(svg: Str) -> Picture {
  (head, some(rest)) = svg.cut_text(
    `<g fill="none" stroke-linecap="round" stroke-linejoin="round">`
  ) else panic("no threads")
  layers = rest.strip_suffix("</g>\n</svg>\n") else panic("something lies over the threads")
  ["0", "0", wide, high] = (head.split('"').get(3) else "").words().list() else panic("no viewBox")
  var picture = Picture { size: point(number(wide), number(high)) }, defined = Map<Text, Text>()
  for line in layers.trim().lines() {
    match line.split('"').list() {
      ["<defs><path id=", id, " d=", path, "/></defs>"] => {
        if defined.has("#{id}") { panic("two paths have one id") }
        defined["#{id}"] = path
      }
      ["<path fill=", colour, " d=", path, "/>"] => picture.paint("patch", colour, 0.0, path)
      ["<use href=", id, " stroke=", colour, " stroke-width=", width, "/>"] => {
        path = defined.get(id) else panic("no path has that id")
        picture.paint(id[1..].cut('-').0, colour, number(width), path)
      }
      [
        "<use href=",
        _,
        " stroke=",
        _,
        " stroke-opacity=",
        opacity,
        " stroke-width=",
        _,
        " x=",
        _,
        " y=",
        _,
        "/>",
      ] => {
        if number("0{opacity}") > 0.5 { panic("a shadow or a sheen hides what's under it") }
      }
      else => panic("an element that this viewer can't paint")
    }
  }

  picture
}

fn Picture.paint(edit self, part: Str, colour: Str, width: F64, path: Str) {
  layer = @shapes.size
  for points in read_path(path) {
    reached = points.map(at => at.x).sorted_by(x => x)
    for strip in column(reached[0] - width)..=column(reached[reached.size - 1] + width) {
      @columns.get_or_insert(strip, []).push(@shapes.size)
    }

    @shapes.push(Shape { part, layer, colour, width, points })
  }
}

pub fn Picture.shapes_of(self, part: Str) -> List<Shape> {
  @shapes.filter(shape => shape.part == part)
}

// Returns the same shapes, in a list for each layer.
pub fn Picture.layers_of(self, part: Str) -> List<List<Shape>> {
  @shapes_of(part).group_by(shape => shape.layer).values()
}

fn Picture.near(self, at: Point) -> List<Int> {
  if not (0.0 < at.x < @size.x and 0.0 < at.y < @size.y) { return [] }
  @columns.get(column(at.x)) else []
}

// Returns the positions in `shapes` of all that are painted at this point.
pub fn Picture.stack_at(self, at: Point) -> List<Int> {
  @near(at).filter(i => @shapes[i].covers(at))
}

// Returns the last of those, which is the one that's seen.
pub fn Picture.seen_at(self, at: Point) -> Int? { @near(at).last_where(i => @shapes[i].covers(at)) }

pub fn Shape.covers(self, at: Point) -> Bool {
  if @part == "patch" { return is_inside(@points, at) }
  for i in 1..@points.size {
    if distance_to_line(at, @points[i - 1], @points[i]) < @width / 2.0 { return true }
  }

  false
}

fn distance_to_line(at: Point, from: Point, to: Point) -> F64 {
  run = to - from
  along = if from == to { 0.0 } else { (at - from).dot(run) / run.dot(run) }
  (at - from.mix(to, along.clamp(0.0, 1.0))).length()
}

// SVG fills wherever the outline winds around a point.
fn is_inside(outline: [Point], at: Point) -> Bool {
  var turns = 0
  for i, from in outline {
    to = outline[(i + 1) % outline.size]
    if (from.y <= at.y) != (to.y <= at.y)
        and from.mix(to, (at.y - from.y) / (to.y - from.y)).x > at.x {
      turns += if to.y > from.y { 1 } else { -1 }
    }
  }

  turns != 0
}

test "what's sewn later lies over what was sewn before" {
  var linen = cloth.Cloth.new(100.0, 100.0)
  linen.sew("under", "#f00", 4.0, [[point(10.0, 50.0), point(110.0, 50.0)]])
  linen.patch("#0f0", [point(30.0, 30.0), point(70.0, 30.0), point(50.0, 70.0)])
  picture = view(linen.svg("a trial"))
  expect picture.shapes.map(shape => shape.colour) == ["#f00", "#0f0"]
  expect picture.stack_at(point(50.0, 51.0)) == [0, 1]
  expect picture.seen_at(point(50.0, 51.0)) == 1
  expect picture.stack_at(point(each(9.0, 35.0, 65.0), 51.0)) == [0]
  expect picture.stack_at(each(point(20.0, 53.0), point(105.0, 50.0))).is_empty()
}
