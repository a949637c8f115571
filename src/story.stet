// Tells who woke when and why, so that a composer can see what to change.
import ./score { Score }
import ./warming { tick_ms }

fn clock(tick: Int) -> Text {
  seconds = tick * tick_ms / 1000
  "{seconds / 60}:{(seconds % 60).zero_pad(2)}"
}

pub fn tell(score: Score) -> Text {
  var story = ""
  for voice in score.voices.sorted_by(each => each.waking.tick) {
    why = match voice.waking.cause {
      :thaw => "wakes with the thaw"
      :neighbour(i) => "is woken early by line {score.voices[i].snake.line}"
    }

    story += "{clock(voice.waking.tick)}  line {voice.snake.line}  {voice.snake.spelling}  {why}\n"
  }

  story + "{clock(score.close)}  all reach the sun"
}

expect clock(400) == "1:04"
