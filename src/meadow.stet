// Grass and flowers, which grow taller from the foot of the cliff toward the sun.
import math { pi, tau }
import random { Rng }
import ./cloth { Cloth, Point, Stitch, around, point }
import ./layout { margin }

const petal_colours: [Str] = ["#8f6bc0", "#e2a72b", "#d4607a", "#5f8fcf"]

// A leaf or a petal: threads that bow out between its two ends.
fn leaf(base: Point, tip: Point) -> List<Stitch> {
  across = (tip - base).perpendicular()
  [-0.2, 0.2, -0.1, 0.1, 0.0].map(bow => List.filled_by(7, i => {
    along = F64(i) / 6.0
    base.mix(tip, along) + across.scale(bow * (pi * along).sin())
  }))
}

fn stalk(root: Point, height: F64, lean: F64) -> Stitch {
  List.filled_by(7, i => root + point(lean * F64(i * i) / 36.0, -F64(i) / 6.0).scale(height))
}

fn sew_flower(edit linen: Cloth, root: Point, height: F64, colour: Str, edit rng: Rng) {
  stem = stalk(root, height, 0.3 * (rng.float() - 0.5))
  size = 14.0 + height / 7.0
  leaves = leaf(stem[1], around(stem[1], 1.5 * size, -2.4))
    + leaf(stem[2], around(stem[2], 1.4 * size, -0.7))
  linen.sew("stem", "#4d8443", 5.5, leaves + [stem])

  bloom = stem[stem.size - 1]
  turn = rng.float()
  var petals = List<Stitch>()
  for i in 0..7 {
    petals += leaf(bloom, around(bloom, size, turn + tau * F64(i) / 7.0))
  }

  linen.sew("petals", colour, size / 9.0, petals)
  linen.knot("#ffe58a", size / 2.0, [bloom])
}

// `clearance` says how tall a flower at some x may grow without touching a snake.
pub fn sew(edit linen: Cloth, ground: F64, cliff_foot: F64, clearance: fn(F64) -> F64) {
  var rng = random.new(5)
  right = linen.width - margin - 20.0
  var x = cliff_foot + 110.0, flowers = 0
  while x < right - 70.0 {
    warmth = (x - cliff_foot) / (right - cliff_foot)
    height = min(70.0 + 380.0 * warmth * (0.35 + 0.65 * rng.float()), clearance(x))
    sew_flower(
      edit linen,
      point(x, ground),
      height,
      petal_colours[flowers % petal_colours.size],
      edit rng,
    )
    x += 85.0 + 60.0 * rng.float()
    flowers += 1
  }

  for green in ["#3f7045", "#7aa650"] {
    var blades = List<Stitch>(), root = point(margin + 10.0, ground + 8.0)
    while root.x < right {
      tallest = if root.x < cliff_foot { 14.0 } else { 48.0 }
      blades.push(stalk(root, 18.0 + tallest * rng.float(), rng.float() - 0.5))
      root.x += 7.0 + 10.0 * rng.float()
    }

    linen.sew("grass", green, 4.5, blades)
  }
}
