// The embroidered score, from the back of the picture to the front.
import ./body { Body }
import ./cloth { Cloth }
import ./layout { Layout }
import ./score { Score }

pub fn embroider(canon: Score) -> Text {
  plan = Layout.new(canon)
  bodies = List.filled_by(canon.voices.size, i => Body.new(plan, i, canon.voices[i].notes))
  var linen = Cloth.new(plan.width, layout.height)
  for snake in bodies { snake.sew(edit linen) }

  // The notes go on last, so that none is hidden where two snakes cross.
  for i, snake in bodies { snake.sew_back(edit linen, plan, canon.voices[i].notes) }
  linen.svg("Music for Waking Snakes")
}
