// The major pentatonic scale on C. It has no semitones, so any tunes sound well together.

pub const steps_per_octave = 5

// Steps of the scale above C0. The range is that of a great organ, from 16 Hz to C9 at 8,372 Hz.
pub type Pitch = Int where 0 <= it <= 9 * steps_per_octave

pub table Letter | semitones: Int {
  c              | 0
  d              | 2
  e              | 4
  g              | 7
  a              | 9
}

pub fn letter(pitch: Pitch) -> Letter { Letter.all[pitch % steps_per_octave] }

pub fn Letter.in_octave(self, octave: Int) -> Pitch {
  require 0 <= octave <= 8

  octave * steps_per_octave + Int(self)
}

expect Letter.g.in_octave(1) == 8
expect letter(8) == :g
