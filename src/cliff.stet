// The limestone: beds of French knots under snow, with an icy hollow for each snake.
import math { tau }
import random { Rng }
import ./cloth { Cloth, Point, point }
import ./layout { margin, usual_ground }

const greys: [Str] = ["#b9bab6", "#a3a6a6", "#8f9396", "#7c8187", "#6a7078", "#5a6069"]
const knot_size = 17.0
const row_height = 15.0

// The title needs the sky above this.
const highest_summit = 390.0

// One layer of rock, which runs from the left margin to `face`, in a cliff that stands on `ground`.
data Bed { top: F64, rows: Int, face: F64, ground: F64 }

fn Bed.bottom(self) -> F64 { @top + row_height * F64(@rows) + 5.0 }

// How far a bed may jut out beyond the one above. A taller cliff has more beds, and heads nearer to
// its foot, so it's steeper, or it would reach the head of a snake that wakes late.
fn most_jut(ground: F64) -> F64 {
  // The usual cloth had this jut before cloths could grow, and keeps it so that its samplers don't
  // change. A taller one starts from half as much, since 60 there lets the rock reach some heads.
  if ground == usual_ground { return 60.0 }

  30.0 * (usual_ground - highest_summit) / (ground - highest_summit)
}

// Each bed covers the hollows that are in it, and bears the whole of the bed above.
fn lay_beds(hollows: [Point], ground: F64, edit rng: Rng) -> List<Bed> {
  highest = hollows.min_by(hollow => hollow.y) else panic("a den has a snake")
  var beds = List<Bed>(), face = 0.0, top = max(highest.y - 600.0, highest_summit)
  while top < ground - row_height {
    for hollow in hollows {
      face = max(face, hollow.x + 230.0 - 2.0 * max(hollow.y - top - 230.0, 0.0))
    }

    face = max(face, highest.x) + most_jut(ground) * rng.float()
    rows_left = ((ground - top) / row_height).to_int_clamped()
    bed = Bed { top, rows: min(3 + rng.below(9), rows_left), face, ground }
    top = bed.bottom()
    beds.push(bed)
  }

  beds
}

// Bends level beds and upright joints, which would look like a wall. The edges at the margin and
// the ground stay put.
fn folded(at: Point, ground: F64) -> Point {
  sideways = 26.0 * (at.y / 47.0 + at.x / 130.0).sin() + 8.0 * (at.y / 17.0).sin()
  down = 30.0 * (at.x / 190.0 + at.y / 310.0).sin() + 9.0 * (at.x / 61.0 - at.y / 140.0).sin()
  at + point(sideways * min((at.x - margin) / 250.0, 1.0), down * min((ground - at.y) / 300.0, 1.0))
}

// Returns the knots of one block, whose corners are worn away.
fn Bed.block(self, left: F64, right: F64, edit rng: Rng) -> List<Point> {
  var knots = List<Point>()
  for row in 0..@rows {
    worn = 7.0 + rng.float() * if row == 0 or row == @rows - 1 { 24.0 } else { 8.0 }
    var x = left + worn
    while x < right - worn {
      knots.push(point(x, @top + 7.0 + row_height * F64(row) + 6.0 * rng.float()))
      x += knot_size - 3.0 + 3.0 * rng.float()
    }
  }

  knots
}

fn Bed.outline(self) -> List<Point> {
  corners = [
    point(margin, @top),
    point(@face - 10.0, @top),
    point(@face - 10.0, @bottom() + 2.0),
    point(margin, @bottom() + 2.0),
  ]
  var outline = List<Point>()
  for side in 0..3 {
    pieces = ((corners[side + 1] - corners[side]).length() / row_height).to_int_clamped()
    for i in 0..=pieces {
      outline.push(folded(corners[side].mix(corners[side + 1], F64(i) / F64(pieces)), @ground))
    }
  }

  outline
}

// Each block has its own grey, and is shaded toward its foot.
fn Bed.sew(self, edit linen: Cloth, lightest: Int, edit rng: Rng) {
  linen.patch("#4b5058", @outline())
  var by_shade = List.filled(greys.size, List<Point>()), left = margin
  while left < @face {
    joint = left + 110.0 + 480.0 * rng.float()
    right = if joint > @face - 90.0 { @face } else { joint }
    shade = lightest + rng.below(3)
    for knot in @block(left, right, edit rng) {
      is_shaded = rng.chance((knot.y - @top) / (@bottom() - @top))
      by_shade[if is_shaded { shade + 1 } else { shade }].push(folded(knot, @ground))
    }

    left = right
  }

  for shade, knots in by_shade { linen.knot(greys[shade], knot_size, knots) }
}

fn Bed.sew_snow(self, edit linen: Cloth, from_x: F64, rows: Int, edit rng: Rng) {
  var knots = List<Point>()
  for row in 0..rows {
    var x = from_x
    while x < @face - 12.0 - 22.0 * F64(row) {
      knots.push(folded(point(x, @top + 8.0 - 11.0 * F64(row) - 4.0 * rng.float()), @ground))
      x += 13.0
    }
  }

  linen.knot("#eef7ff", knot_size, knots)
}

fn sew_hollow(edit linen: Cloth, centre: Point, radius: F64) {
  rim = List.filled_by(30, i => cloth.around(centre, radius, tau * F64(i) / 30.0))
  linen.patch("#c4dbe8", rim)
  linen.knot("#eef7ff", radius / 4.5, rim)
}

// Returns the x at which the foot of the cliff ends. The rock darkens with depth.
pub fn sew(edit linen: Cloth, ground: F64, hollows: [Point], hollow_radius: F64) -> F64 {
  var rng = random.new(4)
  beds = lay_beds(hollows, ground, edit rng)
  for i, bed in beds { bed.sew(edit linen, 3 * i / beds.size, edit rng) }
  beds[0].sew_snow(edit linen, margin + 8.0, 4, edit rng)
  for i in 1..beds.size { beds[i].sew_snow(edit linen, beds[i - 1].face, 2, edit rng) }
  for hollow in hollows { sew_hollow(edit linen, hollow, hollow_radius) }
  beds[beds.size - 1].face
}

test "every snake begins well inside the rock" (first: (u16, u8), others: List<(u16, u8)>) {
  (ground, spacing) = each((usual_ground, 5.0), (8560.0, 31.0))
  hollows = (others + [first]).map(((x, y)) => point(380.0 + F64(x), 400.0 + spacing * F64(y)))
  var rng = random.new(4)
  beds = lay_beds(hollows, ground, edit rng)
  for hollow in hollows {
    expect beds.any(bed => bed.top <= hollow.y <= bed.bottom() and hollow.x + 200.0 < bed.face)
  }
}

// The shortest snake is 600 units long, and a fold moves the rock by up to 34.
test "a taller cliff stops short of the heads, however late the snakes wake" {
  for added in 1..=600 {
    (ground, hollow) = (usual_ground + 11.0 * F64(added), point(9000.0, 500.0 + F64(added)))
    var rng = random.new(4)
    expect lay_beds([hollow], ground, edit rng).all(bed => bed.face + 34.0 < hollow.x + 600.0)
  }
}
