// Where the notes fall on the cloth. Time runs to the right and pitch runs upward, on scales that
// all the snakes share. Each snake has a lane of its own, and deeper snakes have lower lanes.
import ./cloth { Point, point }
import ./scale
import ./score { Score, Voice }
import ./warming { Note, Stage }

pub const height = 2200.0
pub const margin = 100.0
pub const ground = 1960.0

const field_top = 480.0
const field_bottom = 1800.0
const first_tick_x = 380.0
const narrowest_tick = 7.5
const narrowest_score = 2400.0
const tallest_step = 24.0
const steps_between_lanes = 5
const steps_between_heads = 4
const steps_climbed = Stage.basking.octaves_up * scale.steps_per_octave

pub data Layout {
  tick_width: F64,
  step: F64,             // The height of one step of the scale. It sets the size of the snakes too.
  baselines: List<F64>,  // For each voice, where pitch 0 would be.
  has_rests: Bool,
}

fn lowest_and_highest(voice: Voice) -> (Int, Int) {
  pitches = voice.snake.tune.map(tone => Int(tone.pitch)).sorted()
  (pitches[0], pitches[pitches.size - 1])
}

// The tick at which note `at` and any rest after it are over.
fn rested_by(notes: [Note], at: Size) -> Int { notes.get(at + 1)?.start else notes[at].end }

// Through note `at` and its rest, a back curves between that pitch and those on either side.
fn curve_range(notes: [Note], at: Size) -> (Int, Int) {
  (before, after) = (notes[max(at - 1, 0)].pitch, notes[min(at + 1, notes.size - 1)].pitch)
  (min(notes[at].pitch, min(before, after)), max(notes[at].pitch, max(before, after)))
}

// Returns each voice's baseline and the height of all the lanes, in steps down from the top. If a
// snake would overtake one above it, its lane is lowered until their backs are a step apart, since
// one's stitches would hide the other's. Their heads are kept further apart, for their faces' sake.
fn stack_lanes(score: Score) -> (List<Int>, Int) {
  voices = score.voices
  var baselines = List.filled(voices.size, 0), lane_top = 0
  var free_from = List.filled(score.end(), 0)  // At each tick, the step below the backs so far.
  var next_head = 0                            // The highest step that's free for a head.
  for i in List.filled_by(voices.size, at => at).sorted_by(at => voices[at].snake.depth) {
    notes = voices[i].notes
    (low, high) = lowest_and_highest(voices[i])
    chord_pitch = notes[notes.size - 1].pitch
    var baseline = max(lane_top + high + steps_climbed, next_head + chord_pitch)
    for at, note in notes {
      (_, crest) = curve_range(notes, at)
      for tick in note.start..rested_by(notes, at) {
        baseline = max(baseline, free_from[tick] + crest)
      }
    }

    for at, note in notes {
      (trough, _) = curve_range(notes, at)
      for tick in note.start..rested_by(notes, at) { free_from[tick] = baseline - trough + 1 }
    }

    baselines[i] = baseline
    next_head = baseline - chord_pitch + steps_between_heads
    lane_top = baseline - low - steps_climbed + steps_between_lanes
  }

  (baselines, lane_top - steps_between_lanes + steps_climbed)
}

// The cloth grows wider for a long piece, and the snakes grow slimmer in a crowded den.
pub fn Layout.new(score: Score) -> Layout {
  (lanes, steps) = stack_lanes(score)
  step = min(tallest_step, (field_bottom - field_top) / F64(steps + steps_between_lanes))
  top = (field_top + field_bottom - step * F64(steps)) / 2.0
  baselines = lanes.map(baseline => top + step * F64(baseline))
  tick_width = max(narrowest_tick, narrowest_score / F64(score.end()))
  has_rests = score.voices.any(voice => voice.snake.tune.any(tone => tone.rest > 0))
  Layout { tick_width, step, baselines, has_rests }
}

pub fn Layout.x(self, tick: Int) -> F64 { first_tick_x + @tick_width * F64(tick) }

// Returns the middle of a note's stitch.
pub fn Layout.place(self, voice: Int, note: Note) -> Point {
  point((@x(note.start) + @x(note.end)) / 2.0, @baselines[voice] - @step * F64(note.pitch))
}
