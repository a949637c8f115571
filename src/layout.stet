// Where the notes fall on the cloth. Time runs to the right and pitch runs upward, on scales that
// all the snakes share. Each snake has a lane of its own, and deeper snakes have lower lanes.
import ./cloth { Point, point }
import ./scale
import ./score { Score, Voice }
import ./warming { Note, Stage }

pub const height = 2200.0
pub const margin = 100.0
pub const ground = 1960.0

const field_top = 480.0
const field_bottom = 1800.0
const first_tick_x = 380.0
const narrowest_tick = 7.5
const narrowest_score = 2400.0
const tallest_step = 24.0
const steps_between_lanes = 5
const steps_climbed = Stage.basking.octaves_up * scale.steps_per_octave

pub data Layout {
  tick_width: F64,
  step: F64,             // The height of one step of the scale. It sets the size of the snakes too.
  baselines: List<F64>,  // For each voice, where pitch 0 would be.
}

fn lowest_and_highest(voice: Voice) -> (Int, Int) {
  pitches = voice.snake.tune.map(tone => Int(tone.pitch)).sorted()
  (pitches[0], pitches[pitches.size - 1])
}

// The cloth grows wider for a long piece, and the snakes grow slimmer in a crowded den.
pub fn Layout.new(score: Score) -> Layout {
  ranges = score.voices.map(lowest_and_highest)
  steps = steps_climbed + ranges.sum(((low, high)) => high - low + steps_between_lanes)
  step = min(tallest_step, (field_bottom - field_top) / F64(steps))

  var baselines = List.filled(ranges.size, 0.0)
  var lane_top = (field_top + field_bottom - step * F64(steps - steps_between_lanes)) / 2.0
  for i in List.filled_by(ranges.size, at => at).sorted_by(at => score.voices[at].snake.depth) {
    (low, high) = ranges[i]
    baselines[i] = lane_top + step * F64(high + steps_climbed)
    lane_top += step * F64(high - low + steps_between_lanes)
  }

  tick_width = max(narrowest_tick, narrowest_score / F64(score.end()))
  Layout { tick_width, step, baselines }
}

pub fn Layout.x(self, tick: Int) -> F64 { first_tick_x + @tick_width * F64(tick) }

// Returns the middle of a note's stitch.
pub fn Layout.place(self, voice: Int, note: Note) -> Point {
  point((@x(note.start) + @x(note.end)) / 2.0, @baselines[voice] - @step * F64(note.pitch))
}
