// The major pentatonic scale on C. It has no semitones, so any tunes sound well together.

pub const steps_per_octave = 5
pub const highest_pitch = 9 * steps_per_octave

// Steps of the scale above C0. The range is that of a great organ, from 16 Hz to C9 at 8,372 Hz.
pub type Pitch = Int where 0 <= it <= highest_pitch

pub table Letter | semitones: Int {
  c              | 0
  d              | 2
  e              | 4
  g              | 7
  a              | 9
}

pub fn letter(pitch: Pitch) -> Letter { Letter.all[pitch % steps_per_octave] }

// The organ's top octave has only its C.
pub fn Letter.highest_octave(self) -> Int { (highest_pitch - Int(self)) / steps_per_octave }

pub fn Letter.in_octave(self, octave: Int) -> Pitch {
  require 0 <= octave <= @highest_octave()

  octave * steps_per_octave + Int(self)
}

expect Letter.g.in_octave(1) == 8
expect letter(8) == :g

pub fn hertz(pitch: Pitch) -> F64 {
  semitones_above_a4 = 12 * (pitch / steps_per_octave - 4) + letter(pitch).semitones - 9
  440.0 * (F64(semitones_above_a4) / 12.0).exp2()
}

expect hertz(Letter.a.in_octave(4)) == 440.0
expect hertz(Letter.c.in_octave(0)).is_near(16.352, 0.001)

expect Letter.all.map(each => hertz(each.in_octave(4)).to_fixed(1))
  == ["261.6", "293.7", "329.6", "392.0", "440.0"]
