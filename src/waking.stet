// When each snake wakes. The thaw and a neighbour both wake it on a slow beat, so that all the
// snakes keep one pulse.
import ./den { Den, Snake }
import ./scale
import ./warming { beats_in, slow_beat }

// A neighbour is named by its position in the den.
pub type Cause = thaw | neighbour(Int)
pub data Waking { tick: Int, cause: Cause }

// How long after its own waking a snake would wake its neighbour.
type Delay = Int where it > 0

// All that could wake one snake.
data Alarms { thaw: Int, from_previous: Delay?, from_next: Delay? }

// Whether `pitch` is the sleeper's head note, in any octave.
pub spec fn is_its_note(sleeper: Snake, pitch: Int) -> Bool {
  (pitch - sleeper.tune[0].pitch) % 5 == 0
}

// The ticks from a singer's waking until it first strikes the sleeper's note, if it ever does.
pub spec fn first_call(singer: Snake, sleeper: Snake) -> Int? {
  struck = try singer.tune.find_where(tone => is_its_note(sleeper, tone.pitch))
  slow_beat * beats_in(singer.tune[..struck])
}

// The sleeper wakes one slow beat after its note is struck. A tune has the same letters in every
// round, so only the first round, which is frozen, can wake anyone.
fn delay(singer: Snake, sleeper: Snake) -> Delay? {
  claim (result is none) == (first_call(singer, sleeper) is none)
  claim if result is some(ticks) and first_call(singer, sleeper) is some(call) {
    ticks == call + slow_beat
  }

  letter = scale.letter(sleeper.head())
  struck = try singer.tune.find_where(tone => scale.letter(tone.pitch) == letter)
  (singer.tune[..struck].sum(tone => tone.beats + tone.rest) + 1) * slow_beat
}

// Whether the cause that's given for snake `i` would wake it at just the tick that's given.
spec fn has_true_cause(alarms: [Alarms], wakings: [Waking], i: Int) -> Bool {
  require alarms.size == wakings.size, 0 <= i < wakings.size

  match wakings[i].cause {
    :thaw => wakings[i].tick == alarms[i].thaw
    :neighbour(j) => 0 <= j < wakings.size
      and wakings[i].tick < alarms[i].thaw
      and ((j == i - 1
          and alarms[i].from_previous is some(ticks)
          and wakings[i].tick == wakings[j].tick + ticks)
        or (j == i + 1
          and alarms[i].from_next is some(ticks)
          and wakings[i].tick == wakings[j].tick + ticks))
  }
}

spec fn is_up_in_time(sleeper: Waking, singer: Waking, after: Delay?) -> Bool {
  if after is some(ticks) { sleeper.tick <= singer.tick + ticks } else { true }
}

// A chain of early wakings runs only one way, so one sweep down and one up find them all.
fn earliest(alarms: [Alarms]) -> List<Waking> {
  claim result.size == alarms.size

  // No snake wakes without a reason.
  claim every i in 0..result.size { has_true_cause(alarms, result, i) }
  claim if alarms.all(alarm => alarm.thaw >= 0) { result.all(waking => waking.tick >= 0) }

  // No snake sleeps through the thaw, or through a neighbour's call.
  claim every i in 0..result.size { result[i].tick <= alarms[i].thaw }
  claim every i in 1..result.size {
    is_up_in_time(result[i], result[i - 1], alarms[i].from_previous)
      and is_up_in_time(result[i - 1], result[i], alarms[i - 1].from_next)
  }

  var wakings = alarms.map(alarm => Waking { tick: alarm.thaw, cause: :thaw })
  for next in 1..alarms.size {
    invariant every i in next..alarms.size { wakings[i].cause == :thaw }

    rouse(edit wakings, next, next - 1, alarms[next].from_previous)
  }

  for next in reverse 1..alarms.size {
    invariant every i in 0..next - 1 { wakings[i].cause != :neighbour(i + 1) }
    invariant every i in 1..alarms.size {
      is_up_in_time(wakings[i], wakings[i - 1], alarms[i].from_previous)
        and (i < next or is_up_in_time(wakings[i - 1], wakings[i], alarms[i - 1].from_next))
    }

    rouse(edit wakings, next - 1, next, alarms[next - 1].from_next)
  }

  wakings
}

fn rouse(edit wakings: [Waking], sleeper: Int, singer: Int, after: Delay?) {
  ticks = after else return
  tick = wakings[singer].tick + ticks
  if tick < wakings[sleeper].tick {
    wakings[sleeper] = Waking { tick, cause: :neighbour(singer) }
  }
}

// The music begins as the thaw reaches the shallowest snake, and it sinks one space in a slow beat.
pub spec fn thaw_reaches(snake: Snake, snakes: [Snake]) -> Int {
  (snake.depth - (snakes.map(each => each.depth).min() else 0)) * slow_beat
}

// Whether snake `i` wakes just when its cause says, and no later than any other cause would wake
// it.
pub spec fn is_woken_by_rule(snakes: [Snake], wakings: [Waking], i: Int) -> Bool {
  require snakes.size == wakings.size, 0 <= i < snakes.size

  tick = wakings[i].tick
  has_cause = match wakings[i].cause {
    :thaw => tick == thaw_reaches(snakes[i], snakes)
    :neighbour(j) => tick < thaw_reaches(snakes[i], snakes)
      and 0 <= j < snakes.size
      and (j == i - 1 or j == i + 1)
      and first_call(snakes[j], snakes[i]) is some(call)
      and tick == wakings[j].tick + call + slow_beat
  }

  has_cause and every j in 0..snakes.size {
    if (j == i - 1 or j == i + 1) and first_call(snakes[j], snakes[i]) is some(call) {
      tick <= wakings[j].tick + call + slow_beat
    }
  }
}

pub fn wake(snakes: Den) -> List<Waking> {
  claim result.size == snakes.size
  claim every i in 0..snakes.size { result[i].tick >= 0 and is_woken_by_rule(snakes, result, i) }

  shallowest = snakes.map(snake => snake.depth).min() else panic("a den has a snake")
  earliest(List.filled_by(snakes.size, i => Alarms {
    thaw: (snakes[i].depth - shallowest) * slow_beat,
    from_previous: if i > 0 { delay(snakes[i - 1], snakes[i]) } else { none },
    from_next: if i + 1 < snakes.size { delay(snakes[i + 1], snakes[i]) } else { none },
  }))
}
