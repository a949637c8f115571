// Embroiders a snake: a coiled tail, satin flanks, a head, and a stitch on its back for each note.
import math { pi }
import ./cloth { Cloth, Point, Stitch, point }
import ./layout { Layout }
import ./warming { Note }

pub table Morph | skin: Str | side: Str | fleck: Str {
  red_sided     | "#22302a" | "#9fb46a" | "#d8432b"
  puget         | "#1f3358" | "#69b3c9" | "#3f7fc0"
  flame         | "#6a1f1c" | "#e8893c" | "#c4402a"
  meadow        | "#24502f" | "#a7c456" | "#5d9440"
  plum          | "#42234f" | "#c98bb4" | "#94468c"
  coast         | "#134a4c" | "#67c2a8" | "#e0693a"
}

pub fn morph(voice: Int) -> Morph { Morph.all[voice % Morph.all.size] }

// `spine` has the place of each note.
pub type Body { spine: List<Point>, from_x: F64, to_x: F64, step: F64, morph: Morph }

// One side of a rib. The dark skin meets the pale side stripe at `seam`.
data Flank { seam: Point, edge: Point }

// One row of satin across the body.
data Rib { middle: Point, flanks: [Flank; 2] }

const seam_share = 0.7
const ribs_per_step = 3.4

fn even_rib(middle: Point, reach: Point) -> Rib {
  flanks = [
    Flank { seam: middle + reach.scale(seam_share), edge: middle + reach },
    Flank { seam: middle - reach.scale(seam_share), edge: middle - reach },
  ]
  Rib { middle, flanks }
}

pub fn Body.new(plan: Layout, voice: Int, notes: [Note]) -> Body {
  Body {
    spine: notes.map(note => plan.place(voice, note)),
    from_x: plan.x(notes[0].start),
    to_x: plan.x(notes[notes.size - 1].end),
    step: plan.step,
    morph: morph(voice),
  }
}

// The spine is level where the tune turns, so that it never overshoots a pitch.
fn Body.slope_at_note(self, i: Int) -> F64 {
  if i == 0 or i == @spine.size - 1 { return 0.0 }
  (before, after) = (@spine[i] - @spine[i - 1], @spine[i + 1] - @spine[i])
  if before.y * after.y <= 0.0 { 0.0 } else { 2.0 / (before.x / before.y + after.x / after.y) }
}

// Follows a smooth curve through the places of the notes.
pub fn Body.spine_at(self, x: F64) -> Point {
  next = @spine.partition_point(place => place.x <= x)
  if next == 0 { return point(x, @spine[0].y) }
  if next == @spine.size { return point(x, @spine[next - 1].y) }

  span = @spine[next] - @spine[next - 1]
  done = (x - @spine[next - 1].x) / span.x
  left = 1.0 - done
  bend = done * left * (left * @slope_at_note(next - 1) - done * @slope_at_note(next))
  point(x, @spine[next - 1].y + span.y * done * done * (1.0 + 2.0 * left) + span.x * bend)
}

pub fn Body.coil_centre(self) -> Point { point(@from_x, @spine[0].y + 2.7 * @step) }

pub fn Body.head_centre(self) -> Point { @spine_at(@to_x + 2.0 * @step) }

fn Body.tail_ribs(self) -> List<Rib> {
  count = 84
  List.filled_by(count, i => {
    grown = (F64(i) / F64(count)).pow(0.72)
    outward = cloth.around(point(0.0, 0.0), @step, -pi / 2.0 - (1.0 - grown) * 3.0 * pi)
    even_rib(
      @coil_centre() + outward.scale(0.35 + 2.35 * grown),
      outward.scale(0.08 + 0.87 * grown * grown),
    )
  })
}

// Sweeps an upright oval along the spine, and returns how far it reaches at `x`, upward if `side`
// is -1 and downward if it's 1. That rounds the ripples, and keeps the body stout in a leap.
fn Body.swept_to(self, x: F64, radius: F64, side: F64) -> Point {
  var farthest = -F64.infinity()
  for i in -12..=12 {
    across = F64(i) / 12.0
    centre = @spine_at(x + 0.5 * radius * across)
    farthest = max(farthest, side * centre.y + radius * (1.0 - across * across).sqrt())
  }

  point(x, side * farthest)
}

fn Body.flank(self, x: F64, radius: F64, side: F64) -> Flank {
  Flank { seam: @swept_to(x, seam_share * radius, side), edge: @swept_to(x, radius, side) }
}

// These ribs stand upright, as in flame stitch, so that the tightest ripples don't tangle them.
fn Body.trunk_ribs(self) -> List<Rib> {
  length = @to_x - @from_x
  count = (length / @rib_spacing()).ceil().to_int() else panic("a snake's length is finite")
  List.filled_by(count + 1, i => {
    along = F64(i) / F64(count)
    x = @from_x + length * along
    radius = @step * (0.95 + 0.8 * (pi * along.pow(0.6)).sin() + 0.25 * along)
    Rib { middle: @spine_at(x), flanks: [@flank(x, radius, -1.0), @flank(x, radius, 1.0)] }
  })
}

// In a great crowd, finer satin than this would add bulk to the file and nothing to the picture.
fn Body.rib_spacing(self) -> F64 { max(@step / ribs_per_step, 2.0) }

fn Body.sew_satin(self, edit linen: Cloth, ribs: [Rib], is_flecked: Bool) {
  var sides = List<Stitch>(), skin = List<Stitch>(), flecks = List<Stitch>()
  for i, rib in ribs {
    skin.push([rib.flanks[0].seam, rib.flanks[1].seam])
    for Flank { seam, edge } in rib.flanks {
      sides.push([seam, edge])
      inward =
        (rib.middle - seam).normalize_or_zero().scale(min((rib.middle - seam).length(), @step))
      if is_flecked and i % 5 < 2 {
        flecks.push([seam + inward.scale(0.2), seam + inward.scale(0.5)])
      }
    }
  }

  outline = ribs.map(rib => rib.flanks[0].edge) + ribs.reversed().map(rib => rib.flanks[1].edge)
  linen.patch(@morph.skin, outline)
  thread = 0.85 * @step / ribs_per_step
  linen.sew("satin", @morph.side, thread, sides)
  linen.sew("satin", @morph.skin, thread, skin)
  linen.sew("satin", @morph.fleck, thread, flecks)
}

fn Body.sew_head(self, edit linen: Cloth) {
  neck = @spine_at(@to_x)
  forks: List<Stitch> = [-0.7, 0.7].map(side => {
    [point(5.4, 0.0), point(7.2, 0.0), point(8.4, side)].map(at => neck + at.scale(@step))
  })

  linen.sew("tongue", "#c2241f", 0.3 * @step, forks)

  // The head is an egg, whose blunt end overlaps the neck.
  ribs = List.filled_by(20, i => {
    along = (F64(i) + 1.5) / 21.0
    radius = 2.15 * @step * (pi * along.pow(0.8)).sin().sqrt()
    even_rib(neck + point(F64(i) * @step / ribs_per_step, 0.0), point(0.0, radius))
  })

  @sew_satin(edit linen, ribs, is_flecked: false)

  for side in [-1.0, 1.0] {
    eye = [point(3.2, side), point(3.35, side * 0.96)].map(at => neck + at.scale(@step))
    linen.sew("eye", "#fff3c9", 0.95 * @step, [eye])
    linen.sew("eye", "#14100c", 0.52 * @step, [eye])
  }
}

pub fn Body.sew(self, edit linen: Cloth) {
  @sew_satin(edit linen, @tail_ribs() + @trunk_ribs(), is_flecked: true)
  @sew_head(edit linen)
}

// A stitch runs along the spine, from `before` its note's middle to `after` it.
fn Body.back_stitch(self, middle: Point, note_width: F64, before: F64, after: F64) -> Stitch {
  pieces = if note_width < 2.0 * @step { 3 } else { 8 }
  List.filled_by(2 * pieces + 1, i => {
    @spine_at(middle.x + F64(i - pieces) / F64(pieces) * if i < pieces { before } else { after })
  })
}

// How far along the spine a stitch stops from the next note. A rest may be just one tick wide, so
// on a cloth that has rests, only a third of a tick shows between two threads' round ends.
fn needle_reach(plan: Layout, thread: F64) -> F64 {
  usual = 0.36 * plan.step
  if plan.has_rests { min(usual, thread / 2.0 + plan.tick_width / 6.0) } else { usual }
}

// The gap is measured along the spine, so it's narrower where that's steep.
fn Body.needle_gap(self, x: F64, note_width: F64, reach: F64) -> F64 {
  stretch = (@spine_at(x + 0.5) - @spine_at(x - 0.5)).length()
  min(reach / stretch, 0.3 * note_width)
}

// A thread's round end stays out of a rest, even once its place is rounded to a tenth.
fn rest_gap(thread: F64) -> F64 { thread / 2.0 + 0.06 }

fn has_rest_before(notes: [Note], i: Int) -> Bool {
  0 < i < notes.size and notes[i - 1].end < notes[i].start
}

// Where a quick note is repeated, a full thread's round end would cover the stitch next to it. And
// a quick note beside a rest needs room for that end within its own time.
fn Body.back_thread(self, plan: Layout, notes: [Note]) -> F64 {
  var width = 0.46 * @step
  for i in 1..@spine.size {
    width = min(width, 0.8 * (@spine[i] - @spine[i - 1]).length())
    if has_rest_before(notes, i) {
      ticks = min(notes[i - 1].end - notes[i - 1].start, notes[i].end - notes[i].start)
      width = min(width, 0.65 * plan.tick_width * F64(ticks))
    }
  }

  width
}

// A stitch lasts as long as its note sounds, less a gap at each end. The stitches alternate between
// two yellows, which keeps the quickest of them apart.
pub fn Body.sew_back(self, edit linen: Cloth, plan: Layout, notes: [Note]) {
  thread = @back_thread(plan, notes)
  reach = needle_reach(plan, thread)
  var stitches = [List<Stitch>(), List<Stitch>()]
  for i, note in notes {
    (middle, width) = (@spine[i], plan.x(note.end) - plan.x(note.start))
    var before = @needle_gap(middle.x - width / 2.0, width, reach)
    var after = @needle_gap(middle.x + width / 2.0, width, reach)
    if has_rest_before(notes, i) { before = rest_gap(thread) }
    if has_rest_before(notes, i + 1) { after = rest_gap(thread) }
    stitches[i % 2].push(@back_stitch(middle, width, width / 2.0 - before, width / 2.0 - after))
  }

  linen.sew("notes", "#ffd23f", thread, stitches[0])
  linen.sew("notes", "#fff6cf", thread, stitches[1])
}
