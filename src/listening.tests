// Measures one frequency of a sound, for the tests of the organ and of the finished WAV.
import math { pi, tau }
import vectors { Vec2 }

const samples_per_second = 44_100.0

// Returns an arrow with that frequency's phase and half of its amplitude, by Goertzel's filter. Two
// sounds of one length add to each other there, however loud either is, if their arrows are less
// than a right angle apart.
pub fn arrow_of(sound: [F64], hertz: F64) -> Vec2<F64> {
  angle = tau * hertz / samples_per_second
  turn = 2.0 * angle.cos()
  var now = 0.0, before = 0.0
  for sample in sound { (now, before) = (sample + turn * now - before, now) }
  Vec2 { x: now - before * angle.cos(), y: before * angle.sin() }.scale(1.0 / F64(sound.size))
}

// Fades a sound in and out, so that its other frequencies don't leak into the one that's measured.
pub fn tapered(sound: [F64]) -> List<F64> {
  List.filled_by(sound.size, at => sound[at] * (pi * F64(at) / F64(sound.size)).sin().powi(2))
}

test "an arrow has half of a tone's amplitude, turns with its phase, and ignores other tones" {
  hertz = each(16.0, 440.0, 8372.0)
  [tone, ahead] = [0.0, 1.0].map(phase => {
    List.filled_by(44_100, at => 6.0 * (tau * hertz * F64(at) / 44_100.0 + phase).sin())
  }) else panic("two tones")

  expect arrow_of(tone, hertz).length().is_near(3.0, 1e-6)
  expect arrow_of(tone, hertz).dot(arrow_of(ahead, hertz)).is_near(9.0 * (1.0).cos(), 1e-6)
  expect arrow_of(tapered(tone), hertz + 100.5).length() < 1e-6
}
