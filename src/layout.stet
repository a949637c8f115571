// Where the notes fall on the cloth. Time runs to the right and pitch runs upward, on scales that
// all the snakes share. Each snake has a lane of its own, and deeper snakes have lower lanes.
import ./cloth { Point, point }
import ./scale
import ./score { Score, Voice }
import ./warming { Note, Stage }

pub const margin = 100.0
pub const usual_height = 2200.0
pub const usual_ground = 1960.0

// The field is the part of the cloth that the lanes share.
const usual_field_top = 480.0
const usual_field_height = 1320.0

// A taller cloth adds a tenth as much sky as field, so this makes it four times the usual height.
const most_added_field = 6000.0

const first_tick_x = 380.0
const narrowest_tick = 7.5
const narrowest_score = 2400.0
const tallest_step = 24.0
const shortest_step = 12.0  // Until the cloth can grow no taller.
const steps_between_lanes = 5
const steps_between_heads = 4
const steps_climbed = Stage.basking.octaves_up * scale.steps_per_octave

pub data Layout {
  height: F64,
  tick_width: F64,
  step: F64,             // The height of one step of the scale. It sets the size of the snakes too.
  baselines: List<F64>,  // For each voice, where pitch 0 would be.
  has_rests: Bool,
}

fn lowest_and_highest(voice: Voice) -> (Int, Int) {
  pitches = voice.snake.tune.map(tone => Int(tone.pitch)).sorted()
  (pitches[0], pitches[pitches.size - 1])
}

// The tick at which note `at` and any rest after it are over.
fn rested_by(notes: [Note], at: Size) -> Int { notes.get(at + 1)?.start else notes[at].end }

// Through note `at` and its rest, a back curves between that pitch and those on either side.
fn curve_range(notes: [Note], at: Size) -> (Int, Int) {
  (before, after) = (notes[max(at - 1, 0)].pitch, notes[min(at + 1, notes.size - 1)].pitch)
  (min(notes[at].pitch, min(before, after)), max(notes[at].pitch, max(before, after)))
}

// Returns each voice's baseline and the height of all the lanes, in steps down from the top. If a
// snake would overtake one above it, its lane is lowered until their backs are a step apart, since
// one's stitches would hide the other's. Their heads are kept further apart, for their faces' sake.
fn stack_lanes(score: Score) -> (List<Int>, Int) {
  voices = score.voices
  var baselines = List.filled(voices.size, 0), lane_top = 0
  var free_from = List.filled(score.end(), 0)  // At each tick, the step below the backs so far.
  var next_head = 0                            // The highest step that's free for a head.
  for i in List.filled_by(voices.size, at => at).sorted_by(at => voices[at].snake.depth) {
    notes = voices[i].notes
    (low, high) = lowest_and_highest(voices[i])
    chord_pitch = notes[notes.size - 1].pitch
    var baseline = max(lane_top + high + steps_climbed, next_head + chord_pitch)
    for at, note in notes {
      (_, crest) = curve_range(notes, at)
      for tick in note.start..rested_by(notes, at) {
        baseline = max(baseline, free_from[tick] + crest)
      }
    }

    for at, note in notes {
      (trough, _) = curve_range(notes, at)
      for tick in note.start..rested_by(notes, at) { free_from[tick] = baseline - trough + 1 }
    }

    baselines[i] = baseline
    next_head = baseline - chord_pitch + steps_between_heads
    lane_top = baseline - low - steps_climbed + steps_between_lanes
  }

  (baselines, lane_top - steps_between_lanes + steps_climbed)
}

// The cloth grows wider for a long piece, and taller for a crowd or wide leaps. Once it's as tall
// as it may be, the snakes grow slimmer.
pub fn Layout.new(score: Score) -> Layout {
  (lanes, steps) = stack_lanes(score)
  steps_in_field = F64(steps + steps_between_lanes)
  added_field = (shortest_step * steps_in_field - usual_field_height).clamp(0.0, most_added_field)
  added_sky = added_field / 10.0  // For the longer rays of a larger sun.
  (field_top, field_height) = (usual_field_top + added_sky, usual_field_height + added_field)
  step = min(tallest_step, field_height / steps_in_field)
  top = (2.0 * field_top + field_height - step * F64(steps)) / 2.0
  baselines = lanes.map(baseline => top + step * F64(baseline))

  // The sun's radius grows by up to half of the added field, and a short piece has to reach past
  // it.
  tick_width = max(narrowest_tick, (narrowest_score + added_field / 2.0) / F64(score.end()))
  has_rests = score.voices.any(voice => voice.snake.tune.any(tone => tone.rest > 0))
  Layout { height: usual_height + added_sky + added_field, tick_width, step, baselines, has_rests }
}

pub fn Layout.ground(self) -> F64 { @height - (usual_height - usual_ground) }

pub fn Layout.x(self, tick: Int) -> F64 { first_tick_x + @tick_width * F64(tick) }

// Returns the middle of a note's stitch.
pub fn Layout.place(self, voice: Int, note: Note) -> Point {
  point((@x(note.start) + @x(note.end)) / 2.0, @baselines[voice] - @step * F64(note.pitch))
}
