// Records the organ in its cave as a 16-bit stereo WAV.
import ./cave { Cave }
import ./organ { Frame, Organ, frames_per_second, frames_per_tick }
import ./score { Score }
import ./warming { slow_beat }

const frame_bytes = 4
const echo_ticks = 24
const headroom = 0.9

// A piece ends at least this many times as loud as it began, which is about 2 dB.
const least_swell = 1.25

// A WAV's size, less its first 8 bytes, has to fit in 32 bits.
pub const longest_score_ticks = (0xffff_ffff - 36) / (frames_per_tick * frame_bytes) - echo_ticks

fn header(frames: Int) -> List<u8> {
  var bytes = copy "RIFF".bytes
  bytes.put_le32(u32(36 + frames * frame_bytes))
  bytes.extend("WAVEfmt ")
  bytes.put_le32(16)  // The size of this chunk.
  bytes.put_le16(1)   // Plain PCM.
  bytes.put_le16(2)   // Channels.
  bytes.put_le32(frames_per_second)
  bytes.put_le32(frames_per_second * frame_bytes)
  bytes.put_le16(frame_bytes)
  bytes.put_le16(16)  // Bits in a sample.
  bytes.extend("data")
  bytes.put_le32(u32(frames * frame_bytes))
  bytes
}

// The first slow beat is played at `opening` times its level. The level then rises steadily, and is
// whole for the last slow beat before the chord.
fn fade_in(score: Score, opening: F64, frame: Int) -> F64 {
  risen = (F64(frame) / F64(frames_per_tick) - F64(slow_beat)) / F64(score.close - 2 * slow_beat)
  opening + (1.0 - opening) * risen.clamp(0.0, 1.0)
}

fn perform<E>(score: Score, opening: F64, listen: fn([Frame]) fails E) {
  instrument = Organ.new()
  var room = Cave.new()
  for tick in 0..score.end() + echo_ticks {
    var frames = instrument.play(score, tick).map(frame => room.echo(frame))
    for at, edit frame in frames {
      gain = fade_in(score, opening, tick * frames_per_tick + at)
      frame = Frame { left: gain * frame.left, right: gain * frame.right }
    }

    listen(frames)
  }
}

// `energies` has the sum of the squared samples of each tick.
data Rehearsal { peak: F64 = 0.0, energies: List<F64> = [] }

fn rehearse(score: Score, opening: F64) -> Rehearsal {
  var heard = Rehearsal {}
  perform(score, opening, frames => {
    for frame in frames {
      heard.peak = max(heard.peak, max(frame.left.abs(), frame.right.abs()))
    }

    heard.energies.push(frames.sum(frame => frame.left * frame.left + frame.right * frame.right))
  })

  heard
}

fn Rehearsal.level(self, from: Int, to: Int) -> F64 {
  (@energies[from..to].sum() / F64(to - from)).sqrt()
}

// The swell box can't outweigh every opening, since a unison is louder than the same snakes once
// they've scattered. Returns how much of its level the opening may keep.
fn Rehearsal.opening_allowed(self, score: Score) -> F64 {
  ending = min(@level(score.close - slow_beat, score.close), @level(score.close, score.end()))
  min(ending / (least_swell * @level(0, slow_beat)), 1.0)
}

fn encode(level: F64) -> u16 {
  u16.wrap((level * 32_767.0).round().to_int(-32_767, 32_767) else panic("the sound would clip"))
}

// The piece is rehearsed to find its swell and its peak, so that it's never all in memory.
pub fn record<E>(score: Score, add: fn([u8]) fails E) {
  require score.end() <= longest_score_ticks

  plain = rehearse(score, opening: 1.0)
  opening = plain.opening_allowed(score)
  peak = if opening < 1.0 { rehearse(score, opening).peak } else { plain.peak }

  add(header((score.end() + echo_ticks) * frames_per_tick))
  perform(score, opening, frames => {
    var bytes = List<u8>()
    for frame in frames {
      bytes.put_le16(encode(frame.left / peak * headroom))
      bytes.put_le16(encode(frame.right / peak * headroom))
    }

    add(bytes)
  })
}

test "the longest score just fits in a header" {
  size = header((longest_score_ticks + echo_ticks) * frames_per_tick).le32(4)
  expect size is some(bytes) and Int(bytes) + frames_per_tick * frame_bytes > 0xffff_ffff
}
