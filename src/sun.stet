// The sun, which is sewn wide enough to hold every head.
import math { tau }
import ./cloth { Cloth, Point, Stitch, around, point }
import ./layout { Layout }

// The rays are `ray_scale` times their usual size, and none goes below `ground`.
pub data Sun { centre: Point, radius: F64, ray_scale: F64, ground: F64 }

const golds: [Str] = ["#fff0a8", "#fee27c", "#fbd055", "#f6ba3a", "#efa02c"]
const ray_length = 190.0

// The heads are all at one x, since the chord ends together.
pub fn Sun.around_heads(plan: Layout, heads: [Point]) -> Sun {
  heights = heads.map(head => head.y).sorted_by(y => y)
  (top, bottom) = (heights[0], heights[heights.size - 1])
  Sun {
    centre: point(heads[0].x, (top + bottom) / 2.0),
    radius: max(260.0, (bottom - top) / 2.0 + 90.0),
    ray_scale: plan.height / layout.usual_height,
    ground: plan.ground(),
  }
}

pub fn Sun.right_edge(self) -> F64 { @centre.x + @radius + @ray_scale * ray_length }

// Rings of long-and-short stitch, which blend into one another.
fn Sun.sew_disc(self, edit linen: Cloth) {
  linen.patch("#e9b23f", List.filled_by(60, i => around(@centre, @radius, tau * F64(i) / 60.0)))
  band = @radius / F64(golds.size)
  for ring, gold in reverse golds {
    count = 80 * (ring + 1)
    var stitches = List<Stitch>()
    for i in 0..count {
      angle = tau * F64(i) / F64(count)
      longer = if i % 2 == 0 and ring < golds.size - 1 { 0.35 } else { 0.0 }
      (from, to) = (band * F64(ring), band * (F64(ring + 1) + longer))
      stitches.push([around(@centre, from, angle), around(@centre, to, angle)])
    }

    linen.sew("sun", gold, @radius / 72.0, stitches)
  }

  linen.knot(
    "#dd7a22",
    @radius / 24.0,
    List.filled_by(140, i => around(@centre, @radius, tau * F64(i) / 140.0)),
  )
}

// Each ray is a fan of threads that meet at its tip.
fn Sun.sew_rays(self, edit linen: Cloth, colour: Str, length: F64, turn: F64) {
  var stitches = List<Stitch>()
  for ray in 0..20 {
    angle = tau * (F64(ray) + turn) / 20.0
    tip = around(@centre, @radius + @ray_scale * length, angle)
    if tip.y > @ground { continue }
    for thread in -4..=4 {
      base = around(@centre, @radius + @ray_scale * 22.0, angle + 0.015 * F64(thread))
      stitches.push([base, tip])
    }
  }

  linen.sew("ray", colour, @ray_scale * 6.0, stitches)
}

pub fn Sun.sew(self, edit linen: Cloth) {
  @sew_rays(edit linen, "#f3b838", ray_length, turn: 0.0)
  @sew_rays(edit linen, "#e5862a", 0.6 * ray_length, turn: 0.5)
  @sew_disc(edit linen)
}
