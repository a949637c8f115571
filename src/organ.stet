// An organ with a pipe for each pitch. Its low pipes are growling reeds, and its high ones are
// flutes with a bright mixture.
import math { pi, tau }
import ./scale { Pitch, steps_per_octave }
import ./score { Score }
import ./warming { Note, Stage, tick_ms }

pub const frames_per_second = 44_100
pub const frames_per_tick = frames_per_second * tick_ms / 1000

pub data Frame { left: F64 = 0.0, right: F64 = 0.0 }

// `wave` is one cycle, and then its first sample again.
type Pipe { cycles_per_frame: F64, wave: List<F64> }
pub type Organ { pipes: List<Pipe> }

const wave_size = 2048
const highest_partial_hertz = 16_000.0

table flute_strength(partial: Int) -> F64 {
  1      => 1.0
  2      => 0.4
  3 or 4 => 0.18
  6 or 8 => 0.08
  else   => 0.0
}

// A small speaker can't play a frozen snake's fundamental, so the reed's overtones carry the note.
fn partial_strength(partial: Int, fundamental: F64) -> F64 {
  hertz = fundamental * F64(partial)
  if hertz > highest_partial_hertz { return 0.0 }
  reed = 1.5 / F64(partial).sqrt() / (1.0 + (hertz / 450.0).powi(2))
  flute = flute_strength(partial) / (1.0 + (hertz / 7000.0).powi(2))
  reed + flute
}

// A partial that's whole octaves above the fundamental is some higher pipe's own pitch, so it keeps
// in step with that pipe. The rest are out of step, which keeps the peaks low.
table partial_phase(partial: Int) -> F64 {
  1 or 2 or 4 or 8 or 16 or 32 => 0.0
  else                         => F64((partial - 1) * (partial - 1))
}

// Every pipe has the same power.
fn Pipe.new(pitch: Pitch) -> Pipe {
  hertz = scale.hertz(pitch)
  strengths = List.filled_by(40, i => partial_strength(i + 1, hertz))
  total = strengths.sum(strength => strength * strength).sqrt()
  var wave = List.filled(wave_size + 1, 0.0)
  for i, strength in strengths {
    phase = partial_phase(i + 1)
    for at, edit sample in wave {
      sample += strength / total * (tau * F64((i + 1) * at) / F64(wave_size) + phase).sin()
    }
  }

  Pipe { cycles_per_frame: hertz / F64(frames_per_second), wave }
}

fn Pipe.wave_at(self, cycles: F64) -> F64 {
  place = (cycles - cycles.floor()) * F64(wave_size)
  at = place.floor().to_int() else panic("a phase is finite")
  @wave[at] + (@wave[at + 1] - @wave[at]) * (place - F64(at))
}

// The phase counts from the start of the piece and not of the note, so that two snakes on one pitch
// can't cancel each other. A softer rank that's tuned a little sharp makes the sound shimmer.
fn Pipe.sample(self, frame: Int) -> F64 {
  cycles = F64(frame) * @cycles_per_frame
  @wave_at(cycles) + 0.22 * @wave_at(cycles * 1.0035)
}

pub fn Organ.new() -> Organ {
  Organ { pipes: List.filled_by(scale.highest_pitch + 1, pitch => Pipe.new(pitch)) }
}

// Big pipes take longer to speak and to fall silent.
table speech_seconds(stage: Stage) -> F64 {
  :frozen   => 0.22
  :stirring => 0.09
  :crawling => 0.04
  :gliding  => 0.02
  :basking  => 0.012
}

// The ear favours high notes, so they're played softer, or they'd drown the late risers.
fn loudness(pitch: Pitch) -> F64 { 1.0 - 0.011 * F64(pitch) }

// A note rises from silence and returns to it within its own time, so it never clicks.
fn envelope(note: Note, frame: Int, speech: F64) -> F64 {
  from_edge = min(frame - note.start * frames_per_tick, note.end * frames_per_tick - frame)
  open = min(F64(from_edge) / (speech * F64(frames_per_second)), 1.0)
  open * (2.0 - open)
}

// In the closing chord a snake is coupled to the octaves below it, which brings back the bass.
// Thirds and fifths stop sooner than the root, since they'd muddy the bottom.
fn coupled_pitches(pitch: Pitch) -> List<Pitch> {
  letter = scale.letter(pitch)
  lowest = match letter {
    :c => 1
    :g => 2
    else => 3
  }

  var pitches = List<Pitch>()
  for octave in lowest..pitch / steps_per_octave { pitches.push(letter.in_octave(octave)) }
  pitches
}

// The coupled octaves are in step, so they add up. Every piece has the same peak, and a louder
// chord would push all that comes before it down. This was chosen by measurement to keep the swell.
const coupled_loudness = 0.24

// Returns one tick of sound. The snakes stand from left to right in the order of their lines.
pub fn Organ.play(self, score: Score, tick: Int) -> List<Frame> {
  var frames = List.filled(frames_per_tick, Frame {})
  first_frame = tick * frames_per_tick
  for i, voice in score.voices {
    note = voice.note_at(tick) else continue
    is_chord = tick >= score.close
    coupled = if is_chord { coupled_pitches(note.pitch) } else { [] }
    speech = speech_seconds(if is_chord { :stirring } else { note.stage })
    side = pi / 2.0 * (0.2 + 0.6 * (F64(i) + 0.5) / F64(score.voices.size))
    (left, right) = (side.cos(), side.sin())
    for at, edit frame in frames {
      now = first_frame + at
      sound = loudness(note.pitch) * @pipes[note.pitch].sample(now)
        + coupled_loudness * coupled.sum(pitch => @pipes[pitch].sample(now))
      level = sound * envelope(note, now, speech) * swell(score, now)
      frame.left += level * left
      frame.right += level * right
    }
  }

  frames
}

// The swell box opens steadily through the whole piece.
fn swell(score: Score, frame: Int) -> F64 {
  0.4 + 0.6 * F64(frame) / F64(score.end() * frames_per_tick)
}
