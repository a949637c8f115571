// Tells who woke when and why, so that a composer can see what to change.
import ./clock
import ./score { Score }
import ./warming { tick_ms }

fn time_of(tick: Int) -> Text { clock.show(tick * tick_ms / 1000) }

pub fn tell(score: Score) -> Text {
  var story = ""
  for voice in score.voices.sorted_by(each => each.waking.tick) {
    why = match voice.waking.cause {
      :thaw => "wakes with the thaw"
      :neighbour(i) => "is woken early by line {score.voices[i].snake.line}"
    }

    story += "{time_of(voice.waking.tick)}  line {voice.snake.line}  {voice.snake.spelling}  {why}\n"
  }

  story + "{time_of(score.close)}  all reach the sun"
}

expect time_of(400) == "1:04"
