// The embroidered score, from the back of the picture to the front.
import ./body { Body }
import ./cliff
import ./cloth { Cloth, Point, Stitch, point }
import ./layout { Layout }
import ./lettering
import ./meadow
import ./score { Score }
import ./sun { Sun }
import ./warming { slow_beat }

const title = "Music for Waking Snakes"

// If a neighbour woke this voice, returns the place of the note that did it.
fn waking_call(canon: Score, plan: Layout, voice: Int) -> Point? {
  waking = canon.voices[voice].waking
  :neighbour(singer) = waking.cause else return none
  note = canon.voices[singer].note_at(waking.tick - slow_beat) else panic("the singer was awake")
  plan.place(singer, note)
}

fn running_stitch(from: Point, to: Point) -> List<Stitch> {
  length = (to - from).length()
  var stitches = List<Stitch>(), done = 0.0
  while done < length {
    stitches.push([from.mix(to, done / length), from.mix(to, min((done + 14.0) / length, 1.0))])
    done += 27.0
  }

  stitches
}

// Spells out the den in one row under the grass, each tune in its snake's colour.
fn sew_tunes(edit linen: Cloth, ground: F64, canon: Score) {
  gap = 3
  letters = F64(canon.voices.sum(voice => voice.snake.spelling.size + gap) - gap)
  letter_width = min(66.0, (linen.width - 3.0 * layout.margin) / letters)
  var corner = point((linen.width - letters * letter_width) / 2.0, ground + 45.0)
  for i, voice in canon.voices {
    spelling = voice.snake.spelling
    lettering.write(
      edit linen,
      spelling,
      body.morph(i).skin,
      corner,
      letter_width / lettering.squares_per_letter,
    )
    corner.x += F64(spelling.size + gap) * letter_width
  }
}

fn room_below(bodies: [Body], ground: F64, x: F64) -> F64 {
  var room = ground
  for snake in bodies { room = min(room, ground - snake.spine_at(x).y) }
  room
}

pub fn embroider(canon: Score) -> Text {
  plan = Layout.new(canon)
  bodies = List.filled_by(canon.voices.size, i => Body.new(plan, i, canon.voices[i].notes))
  daylight = Sun.around_heads(plan, bodies.map(snake => snake.head_centre()))
  var linen = Cloth.new(daylight.right_edge() + 1.3 * layout.margin, plan.height)
  ground = plan.ground()
  daylight.sew(edit linen)
  hollows = bodies.map(snake => snake.coil_centre())
  cliff_foot = cliff.sew(edit linen, ground, hollows, 4.0 * plan.step)
  meadow.sew(edit linen, ground, cliff_foot, x => 0.65 * room_below(bodies, ground, x))
  for i, snake in bodies {
    call = waking_call(canon, plan, i) else continue
    linen.sew("call", "#e0261c", 0.5 * plan.step, running_stitch(call, snake.coil_centre()))
  }

  for snake in bodies { snake.sew(edit linen) }

  // The notes go on last, so that none is hidden where two bodies overlap.
  for i, snake in bodies { snake.sew_back(edit linen, plan, canon.voices[i].notes) }

  lettering.write(edit linen, title.upper_ascii(), "#a8352b", point(170.0, 170.0), square: 15.0)
  sew_tunes(edit linen, ground, canon)
  lettering.sew_border(edit linen)
  linen.svg(title)
}
