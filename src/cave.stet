// The echo of a limestone cave: eight delay lines that feed one another.
import ./organ { Frame, frames_per_second }

// The time that an echo takes to fall by 60 dB.
const decay_seconds = 3.2

// An echo is dropped at 600 dB below a pipe. In a long rest it would otherwise sink to subnormal
// floats and stay there, which makes the recording many times slower.
const faintest = 1e-30

// Primes, so that no two passages ring at the same pitches.
const passage_frames: [Int] = [1327, 1637, 1951, 2311, 2689, 3079, 3499, 3989]

type Passage { air: List<F64>, at: Size = 0, kept: F64, muffled: F64 = 0.0 }
pub type Cave { passages: List<Passage> }

pub fn Cave.new() -> Cave {
  Cave {
    passages: passage_frames.map(frames => Passage {
      air: List.filled(frames, 0.0),
      kept: (0.001).pow(F64(frames) / F64(frames_per_second) / decay_seconds),
    }),
  }
}

pub fn Cave.echo(edit self, dry: Frame) -> Frame {
  for edit passage in @passages {
    passage.muffled += 0.7 * (passage.air[passage.at] * passage.kept - passage.muffled)
    if passage.muffled.abs() < faintest { passage.muffled = 0.0 }
  }

  // Taking twice the mean from each passage mixes them without adding energy.
  shared = 2.0 * @passages.sum(passage => passage.muffled) / F64(@passages.size)
  var heard = dry
  for i, edit passage in @passages {
    is_left = i % 2 == 0
    passage.air[passage.at] = passage.muffled - shared + if is_left { dry.left } else { dry.right }
    passage.at = (passage.at + 1) % passage.air.size
    wet = passage.muffled * if i % 4 < 2 { 0.13 } else { -0.13 }
    if is_left { heard.left += wet } else { heard.right += wet }
  }

  heard
}

test "a clap on one side echoes on the other, and dies away" {
  var cave = Cave.new()
  expect cave.echo(Frame { left: 1.0 }) == Frame { left: 1.0 }

  var energy = [0.0; 4]
  for frame in 0..4 * frames_per_second {
    energy[frame / frames_per_second] += cave.echo(Frame {}).right.powi(2)
  }

  expect energy[0] > 0.001
  expect energy[3] < energy[0] / 100_000.0
}

// A rest may last for hours, and sums of the very smallest floats are many times slower.
test "an echo ends in true silence" {
  set_time_limit(120s)
  var cave = Cave.new()
  _ = cave.echo(Frame { left: 1.0 })
  for _ in 0..40 * frames_per_second { _ = cave.echo(Frame {}) }
  expect cave.passages.all(passage => passage.muffled == 0.0 and passage.air.all(air => air == 0.0))
}
