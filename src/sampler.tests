// These tests read the stitches back out of the finished SVG.
import ./clock { Seconds }
import ./den
import ./scribbles { Scribbles }
import ./viewing { Picture, Shape }

const rock = "#4b5058"
const ice = "#c4dbe8"

// A den's score and layout, with its sampler as a viewer would paint it.
data Sewn { canon: Score, plan: Layout, picture: Picture }

fn sewn(text: Str, sun: Seconds? = none) -> Sewn {
  canon = score.compose(den.parse(text), sun)
  Sewn { canon, plan: Layout.new(canon), picture: viewing.view(embroider(canon)) }
}

// Returns each snake's back stitches, from left to right. A back has a layer for each yellow.
fn Sewn.backs(self) -> List<List<Shape>> {
  layers = @picture.layers_of("notes")
  expect layers.size == 2 * @canon.voices.size
  layers.chunks(2).map(pair => (pair[0] + pair[1]).sorted_by(stitch => stitch.points[0].x))
}

fn check_backs_are_placed(piece: Sewn) {
  Layout { tick_width, step, .. } = piece.plan
  for i, back in piece.backs() {
    (voice, stitches) = (piece.canon.voices[i], back.map(stitch => copy stitch.points))
    expect stitches.size == voice.notes.size
    for at, note in voice.notes {
      stitch = stitches[at]
      (from, to) = (380.0 + tick_width * F64(note.start), 380.0 + tick_width * F64(note.end))
      expect stitch.all(each => from - 0.1 < each.x < to + 0.1)

      // It runs forward for all that time, but for a needle hole at each end.
      hole = min(0.4 * step, (to - from) / 3.0) + 0.06
      expect stitch[0].x < from + hole and stitch[stitch.size - 1].x > to - hole
      expect stitch.map(each => each.x).is_sorted()

      // The SVG's numbers are rounded to a tenth.
      middle = stitch[stitch.size / 2]
      expect middle.x.is_near((from + to) / 2.0, 0.06)
      expect (stitches[0][0].y - middle.y).is_near(
        step * F64(note.pitch - voice.snake.head()),
        0.11,
      )
    }
  }
}

test "each note has one stitch, placed by its time and pitch" (lines: Scribbles) {
  set_time_limit(120s)
  check_backs_are_placed(sewn(scribbles.typed(lines)))
}

test "each note has its stitch for a lone head, in a crowd, and at the ends of the organ" {
  check_backs_are_placed(sewn(each("@", "@/\n".repeat(40), "@{"/".repeat(15)}\n@{`\`.repeat(10)}")))
}

// Looks at the place of each note, and expects to see a stitch of its own there, on its own snake.
fn check_backs_are_seen(piece: Sewn) {
  Sewn { canon, plan, picture } = piece
  var seen = Set<Int>()
  for i, voice in canon.voices {
    for note in voice.notes {
      place = plan.place(i, note)
      stack = picture.stack_at(place)
      top = stack.last() else panic("a note's place is bare")
      stitch = picture.shapes[top]
      expect stitch.part == "notes" and stitch.colour is "#ffd23f" | "#fff6cf"
      expect (stitch.points[stitch.points.size / 2] - place).length() < 0.1
      expect 0.2 * plan.step < stitch.width < plan.step
      expect stack.any(under => picture.shapes[under].colour == body.morph(i).skin)
      seen.add(top)

      // More than a sliver of it shows.
      for aside in [point(-0.3, 0.0), point(0.3, 0.0), point(0.0, -0.3), point(0.0, 0.3)] {
        expect picture.seen_at(place + aside.scale(stitch.width)) == top
      }
    }
  }

  expect seen.size == canon.voices.sum(voice => voice.notes.size)
  expect seen.size == picture.shapes_of("notes").size
}

test "each note's stitch is seen" (lines: Scribbles) {
  set_time_limit(120s)
  check_backs_are_seen(sewn(scribbles.typed(lines)))
}

test "the stitches of a quick repeated note don't hide one another" {
  check_backs_are_seen(sewn(each("c\n d-------", "         C\nD/\\")))
}

test "a quick snake under a slow one doesn't lose its stitches" {
  check_backs_are_seen(sewn(each(" c-\nd-------", "d-------\n c-", " c/\nd-------")))
}

test "stitches are placed and seen in a crowd, and along long tunes" {
  set_time_limit(120s)
  lines = each(
    scribbles.draw(1, snakes: 40, most_marks: 4, deepest: 8),
    scribbles.draw(2, snakes: 5, most_marks: 60, deepest: 60),
    scribbles.draw(4, snakes: 30, most_marks: 4, deepest: 8, style: :free),
    scribbles.draw(5, snakes: 3, most_marks: 60, deepest: 60, style: :free),
  )
  piece = sewn(scribbles.typed(lines))
  check_backs_are_placed(piece)
  check_backs_are_seen(piece)
  check_rests_are_bare(piece)
  check_backs_stay_apart(piece.canon)
}

test "each repeated note's stitch is seen, even when basking, and next to the widest leap" {
  piece = sewn(each("c=======", "E==-=.=", "C,=c'''==C,", "c'''C,\nc'''.C,."))
  check_backs_are_placed(piece)
  check_backs_are_seen(piece)
}

// No thread reaches into a rest, even with its round end. So a rest leaves at least a tick of bare
// back, and no needle hole on any snake is half as long.
fn check_rests_are_bare(piece: Sewn) {
  Sewn { canon, plan, .. } = piece
  if canon.voices.all(voice => not voice.snake.spelling.has('.')) { return }

  for snake, stitches in piece.backs() {
    voice = canon.voices[snake]
    for i in 1..voice.notes.size {
      (ends, begins) =
        (stitches[i - 1].points.last() else panic("no thread"), stitches[i].points[0])
      (from, to) = (voice.notes[i - 1].end, voice.notes[i].start)
      thread = stitches[i].width
      if from == to {
        expect (begins - ends).length() - thread < plan.tick_width / 2.0
      } else {
        expect ends.x + thread / 2.0 <= plan.x(from) and plan.x(to) <= begins.x - thread / 2.0
      }
    }
  }
}

test "a rest is bare, and can be told from a needle hole" (lines: Scribbles) {
  set_time_limit(120s)
  text = scribbles.typed(lines)
  if text.has('.') { check_rests_are_bare(sewn(text)) }  // Sewing is slow, so skip the others.
}

test "a rest is bare between quick notes on one pitch, beside a long note, and on a narrow cloth" {
  check_rests_are_bare(
    sewn(each("c.", "c.=.==.=", "c------.\nd/", "c--.--a--", "C,.c'''=.C,c'''-"))
  )
}

// Follows each spine from its tail to its head, on that snake's own felt.
fn check_bodies_are_whole(piece: Sewn) {
  Sewn { canon, plan, picture } = piece
  skins = body.Morph.all.map(morph => morph.skin)

  // Each snake has one piece of felt for its body, and then one for its head.
  felts = picture.shapes_of("patch").filter(felt => skins.has(felt.colour))
  expect felts.size == 2 * canon.voices.size
  for i, voice in canon.voices {
    snake = Body.new(plan, i, voice.notes)
    for quarter in 4 * voice.waking.tick + 1..4 * canon.end() {
      expect felts[2 * i].covers(snake.spine_at(plan.x(0) + plan.tick_width * F64(quarter) / 4.0))
    }
  }
}

test "a body is whole through a rest, and across the widest leap" {
  set_time_limit(120s)
  check_bodies_are_whole(sewn(each("c...............", "C,c'''", "c'''C,.c'''--C,\n C,.c'''")))
}

test "snakes that are slimmed on the tallest cloth keep their stitches, rests and faces" {
  set_time_limit(120s)
  piece = sewn("C,c'''=.\n".repeat(45))
  expect piece.plan.step < 6.0
  check_backs_are_placed(piece)
  check_backs_are_seen(piece)
  check_rests_are_bare(piece)
  check_backs_stay_apart(piece.canon)
  check_snakes_end_in_sun(piece)
  check_faces_are_seen(piece)
}

// This follows the spines, so it needs no picture.
fn check_backs_stay_apart(canon: Score) {
  plan = Layout.new(canon)
  lanes = List.filled_by(canon.voices.size, i => i).sorted_by(i => canon.voices[i].snake.depth)
  bodies = lanes.map(i => Body.new(plan, i, canon.voices[i].notes))
  for half in 0..2 * canon.end() {
    var above = 0.0
    for at, snake in bodies {
      if half < 2 * canon.voices[lanes[at]].waking.tick { continue }
      y = snake.spine_at(plan.x(0) + plan.tick_width * F64(half) / 2.0).y
      expect y > above + 0.99 * plan.step
      above = y
    }
  }
}

test "backs never cross" (lines: Scribbles) {
  check_backs_stay_apart(score.compose(den.parse(scribbles.typed(lines))))
}

test "a quick snake doesn't cross a slow one that's resting" {
  check_backs_stay_apart(score.compose(den.parse("C,{".".repeat(30)}\n c'''")))
}

// Returns the name of each part that's painted at this point, from the back to the front.
fn parts_at(picture: Picture, at: Point) -> List<Text> {
  picture.stack_at(at).map(i => picture.shapes[i].part)
}

fn check_snakes_end_in_sun(piece: Sewn) {
  Sewn { canon, plan, picture } = piece
  first_gold = picture.shapes.find_where(shape => shape.part == "sun") else panic("no sun")
  last_gold = picture.shapes.find_last_where(shape => shape.part == "sun") else panic("no sun")

  // The gold is sewn on a disc of felt, and much of it shows.
  disc = picture.shapes[first_gold - 1]
  gold = picture.shapes_of("sun").map(shape => shape.points[0].mix(shape.points[1], 0.5))
  expect gold.all(at => disc.covers(at))
  expect gold.count(at => parts_at(picture, at).last() == "sun") > gold.size / 4

  // Each back ends in the sun, with the stitch for the chord.
  chord_x = plan.x(canon.close)
  chords = picture.shapes_of("notes").filter(stitch => stitch.points[0].x >= chord_x)
  expect chords.size == canon.voices.size
  expect chords.all(chord => disc.covers(chord.points[chord.points.size - 1]))

  // So does each head, which has two eyes of two threads each, and lies over the gold.
  eyes = picture.shapes_of("eye").map(eye => eye.points[0])
  expect eyes.size == 4 * canon.voices.size
  for at in eyes {
    expect disc.covers(at)
    expect picture.seen_at(at) is some(top) and top > last_gold

    // The cliff is sewn over the sun, and mustn't reach this far.
    expect not picture.stack_at(at).any(under => picture.shapes[under].colour == rock)
  }
}

test "snakes that wake just before the chord get clear of the cliff" {
  set_time_limit(120s)
  check_snakes_end_in_sun(sewn("c\n" + "{" ".repeat(20)}d\n".repeat(each(15, 40, 120))))
}

test "every snake ends in the sun" (lines: Scribbles) {
  set_time_limit(120s)
  check_snakes_end_in_sun(sewn(scribbles.typed(lines)))
}

test "snakes end in the sun in a crowd, after a long wait, and from the ends of the organ" {
  check_snakes_end_in_sun(
    sewn(each("@/\n".repeat(40), "c\n{" ".repeat(100)}d", "@{`\`.repeat(10)}\n@{"/".repeat(15)}"))
  )
}

test "every snake begins in a hollow of the cliff" (lines: Scribbles) {
  set_time_limit(120s)
  Sewn { canon, plan, picture } = sewn(scribbles.typed(lines))
  for i, voice in canon.voices {
    start = point(plan.x(voice.waking.tick), plan.place(i, voice.notes[0]).y)
    under = picture.stack_at(start).map(shape => picture.shapes[shape].colour)
    expect under.has(rock) and under.last_where(colour => colour == rock or colour == ice) == ice
  }
}

test "a red thread leads from the note that wakes a neighbour" {
  Sewn { canon, plan, picture } = sewn("c//\n      e\n g")
  [call] = picture.layers_of("call") else panic("expected one thread")
  struck = plan.place(0, canon.voices[0].notes[2])
  expect (call[0].points[0] - struck).length() < 0.1

  // It stops within one gap of the running stitch from the sleeper's coil.
  coil = Body.new(plan, 1, canon.voices[1].notes).coil_centre()
  expect (call[call.size - 1].points[1] - coil).length() < 14.0
}

fn check_scenery(piece: Sewn) {
  picture = piece.picture
  (width, height) = (picture.size.x, picture.size.y)
  for part in ["petals", "grass", "knots", "sun", "ray", "letters", "tongue", "satin"] {
    points = picture.shapes_of(part).flat_map(shape => copy shape.points)
    expect points.size > 0
    expect points.all(at => 80.0 < at.x < width - 80.0 and 80.0 < at.y < height - 80.0)

    // The cliff and the grass stand on the ground, and the tunes are spelled out under it.
    lowest = points.max_by(at => at.y)?.y else panic("there are points")
    if part is "knots" | "grass" { expect lowest.is_near(height - 240.0, 30.0) }
    if part == "letters" { expect lowest > height - 200.0 }
  }

  border = picture.shapes_of("border").map(shape => shape.points[0])
  expect border.all(at => min(min(at.x, width - at.x), min(at.y, height - at.y)) < 80.0)
  expect border.any(at => at.x > width - 80.0 and at.y > height - 80.0)
}

test "the scenery stays inside the border" {
  check_scenery(sewn(each("@", "@/\n".repeat(40), "{" ".repeat(30)}d\nc")))
}

test "the scenery fits with heads at the ends of the organ, and on the tallest cloth" {
  set_time_limit(120s)
  check_scenery(
    sewn(each("g''C,", "C,c'''", "g''\n c'''C,", "C,c'''\n".repeat(5), "c\n".repeat(120)))
  )
}

fn check_faces_are_seen(piece: Sewn) {
  picture = piece.picture
  for i, shape in picture.shapes {
    if shape.part == "eye" and shape.colour == "#14100c" {
      expect picture.seen_at(shape.points[0]) == i
    }
  }
}

test "a head doesn't hide the face of the snake above it" {
  check_faces_are_seen(sewn("c\n c\n  c"))
}

test "both eyes of every snake are seen" (lines: Scribbles) {
  set_time_limit(120s)
  check_faces_are_seen(sewn(scribbles.typed(lines)))
}

test "both eyes of every snake are seen in a crowd" {
  set_time_limit(120s)
  check_faces_are_seen(
    sewn(scribbles.typed(scribbles.draw(3, snakes: 40, most_marks: 1, deepest: 8)))
  )
}

test "the stitches, the faces and the sun follow a chord that's as early as can be, or late" {
  set_time_limit(120s)
  text = each(
    "c",
    "c.......",
    "c-------\n d/.",
    scribbles.typed(scribbles.draw(6, snakes: 6, most_marks: 12, deepest: 8, style: :free)),
  )
  piece = sewn(text, sun: scribbles.earliest_sun(text) + each(0, 60))
  check_backs_are_placed(piece)
  check_backs_are_seen(piece)
  check_rests_are_bare(piece)
  check_backs_stay_apart(piece.canon)
  check_snakes_end_in_sun(piece)
  check_faces_are_seen(piece)
}

const mary: Str = embed "../examples/mary.den"

test "Mary's sampler opens large enough to read, and scrolls" {
  set_time_limit(120s)
  svg = embroider(score.compose(den.parse(mary)))
  expect svg.cut('\n').0
    == `<svg xmlns="http://www.w3.org/2000/svg" viewBox="0 0 11955.4 2200" width="5978" height="1100">`
}
