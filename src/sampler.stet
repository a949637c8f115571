// The embroidered score, from the back of the picture to the front.
import ./body { Body }
import ./cliff
import ./cloth { Cloth, Point, Stitch }
import ./layout { Layout }
import ./score { Score }
import ./sun { Sun }
import ./warming { slow_beat }

// If a neighbour woke this voice, returns the place of the note that did it.
fn waking_call(canon: Score, plan: Layout, voice: Int) -> Point? {
  waking = canon.voices[voice].waking
  :neighbour(singer) = waking.cause else return none
  note = canon.voices[singer].note_at(waking.tick - slow_beat) else panic("the singer was awake")
  plan.place(singer, note)
}

fn running_stitch(from: Point, to: Point) -> List<Stitch> {
  length = (to - from).length()
  var stitches = List<Stitch>(), done = 0.0
  while done < length {
    stitches.push([from.mix(to, done / length), from.mix(to, min((done + 14.0) / length, 1.0))])
    done += 27.0
  }

  stitches
}

pub fn embroider(canon: Score) -> Text {
  plan = Layout.new(canon)
  bodies = List.filled_by(canon.voices.size, i => Body.new(plan, i, canon.voices[i].notes))
  daylight = Sun.around_heads(bodies.map(snake => snake.head_centre()))
  var linen = Cloth.new(daylight.right_edge() + 1.3 * layout.margin, layout.height)
  daylight.sew(edit linen)
  _ = cliff.sew(edit linen, bodies.map(snake => snake.coil_centre()), 4.0 * plan.step)
  for i, snake in bodies {
    call = waking_call(canon, plan, i) else continue
    linen.sew("call", "#e0261c", 0.5 * plan.step, running_stitch(call, snake.coil_centre()))
  }

  for snake in bodies { snake.sew(edit linen) }

  // The notes go on last, so that none is hidden where two snakes cross.
  for i, snake in bodies { snake.sew_back(edit linen, plan, canon.voices[i].notes) }
  linen.svg("Music for Waking Snakes")
}
