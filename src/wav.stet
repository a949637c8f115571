// Records the organ in its cave as a 16-bit stereo WAV.
import ./cave { Cave }
import ./organ { Frame, Organ, frames_per_second, frames_per_tick }
import ./score { Score }

const frame_bytes = 4
const echo_ticks = 24
const headroom = 0.9

// A WAV's size, less its first 8 bytes, has to fit in 32 bits.
pub const longest_score_ticks = (0xffff_ffff - 36) / (frames_per_tick * frame_bytes) - echo_ticks

fn header(frames: Int) -> List<u8> {
  var bytes = copy "RIFF".bytes
  bytes.put_le32(u32(36 + frames * frame_bytes))
  bytes.extend("WAVEfmt ")
  bytes.put_le32(16)  // The size of this chunk.
  bytes.put_le16(1)   // Plain PCM.
  bytes.put_le16(2)   // Channels.
  bytes.put_le32(frames_per_second)
  bytes.put_le32(frames_per_second * frame_bytes)
  bytes.put_le16(frame_bytes)
  bytes.put_le16(16)  // Bits in a sample.
  bytes.extend("data")
  bytes.put_le32(u32(frames * frame_bytes))
  bytes
}

fn perform<E>(score: Score, listen: fn([Frame]) fails E) {
  instrument = Organ.new()
  var room = Cave.new()
  for tick in 0..score.end() + echo_ticks {
    listen(instrument.play(score, tick).map(frame => room.echo(frame)))
  }
}

fn encode(level: F64) -> u16 {
  u16.wrap((level * 32_767.0).round().to_int(-32_767, 32_767) else panic("the sound would clip"))
}

// The piece is performed twice, the first time to find its peak, so that it's never all in memory.
pub fn record<E>(score: Score, add: fn([u8]) fails E) {
  require score.end() <= longest_score_ticks

  var peak = 0.0
  perform(score, frames => {
    for frame in frames { peak = max(peak, max(frame.left.abs(), frame.right.abs())) }
  })

  add(header((score.end() + echo_ticks) * frames_per_tick))
  perform(score, frames => {
    var bytes = List<u8>()
    for frame in frames {
      bytes.put_le16(encode(frame.left / peak * headroom))
      bytes.put_le16(encode(frame.right / peak * headroom))
    }

    add(bytes)
  })
}

test "the longest score just fits in a header" {
  size = header((longest_score_ticks + echo_ticks) * frames_per_tick).le32(4)
  expect size is some(bytes) and Int(bytes) + frames_per_tick * frame_bytes > 0xffff_ffff
}
