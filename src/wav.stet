// Records the organ in its cave as a 16-bit stereo WAV.
import ./cave { Cave }
import ./organ { Frame, Organ, frames_per_second, frames_per_tick }
import ./score { Score }
import ./warming { slow_beat }

const frame_bytes = 4
const echo_ticks = 24
const headroom = 0.9

// A piece ends at least this many times as loud as it began, which is about 2 dB.
const least_swell = 1.25

// A WAV's size, less its first 8 bytes, has to fit in 32 bits.
pub const longest_score_ticks = (0xffff_ffff - 36) / (frames_per_tick * frame_bytes) - echo_ticks

fn header(frames: Int) -> List<u8> {
  var bytes = copy "RIFF".bytes
  bytes.put_le32(u32(36 + frames * frame_bytes))
  bytes.extend("WAVEfmt ")
  bytes.put_le32(16)  // The size of this chunk.
  bytes.put_le16(1)   // Plain PCM.
  bytes.put_le16(2)   // Channels.
  bytes.put_le32(frames_per_second)
  bytes.put_le32(frames_per_second * frame_bytes)
  bytes.put_le16(frame_bytes)
  bytes.put_le16(16)  // Bits in a sample.
  bytes.extend("data")
  bytes.put_le32(u32(frames * frame_bytes))
  bytes
}

// Returns the last slow beat's worth of ticks before the chord in which some snake is sounding, in
// order. There are always enough, since a snake's first note alone has that many.
fn last_sounding(score: Score) -> List<Int> {
  var ticks = List<Int>(), tick = score.close
  while ticks.size < slow_beat {
    tick -= 1
    if score.voices.any(voice => voice.note_at(tick) is not none) { ticks.push(tick) }
  }

  ticks.reversed()
}

// The first slow beat is played at `opening` times its level. The level then rises steadily, and is
// whole from the tick `whole_from`.
data Fade { opening: F64, whole_from: Int }

fn Fade.gain(self, frame: Int) -> F64 {
  risen = (F64(frame) / F64(frames_per_tick) - F64(slow_beat)) / F64(@whole_from - slow_beat)
  @opening + (1.0 - @opening) * risen.clamp(0.0, 1.0)
}

fn perform<E>(score: Score, fade: Fade, listen: fn([Frame]) fails E) {
  instrument = Organ.new()
  var room = Cave.new()
  for tick in 0..score.end() + echo_ticks {
    var frames = instrument.play(score, tick).map(frame => room.echo(frame))
    for at, edit frame in frames {
      gain = fade.gain(tick * frames_per_tick + at)
      frame = Frame { left: gain * frame.left, right: gain * frame.right }
    }

    listen(frames)
  }
}

// `energies` has the sum of the squared samples of each tick.
data Rehearsal { peak: F64 = 0.0, energies: List<F64> = [] }

fn rehearse(score: Score, fade: Fade) -> Rehearsal {
  var heard = Rehearsal {}
  perform(score, fade, frames => {
    for frame in frames {
      heard.peak = max(heard.peak, max(frame.left.abs(), frame.right.abs()))
    }

    heard.energies.push(frames.sum(frame => frame.left * frame.left + frame.right * frame.right))
  })

  heard
}

fn level_of(energies: [F64]) -> F64 { (energies.sum() / F64(energies.size)).sqrt() }

// The swell box can't outweigh every opening, since a unison is louder than the same snakes once
// they've scattered. Returns how much of its level the opening may keep.
fn Rehearsal.opening_allowed(self, score: Score, before_chord: [Int]) -> F64 {
  ending = min(
    level_of(before_chord.map(tick => @energies[tick])),
    level_of(@energies[score.close..score.end()]),
  )
  min(ending / (least_swell * level_of(@energies[..slow_beat])), 1.0)
}

fn encode(level: F64) -> u16 {
  u16.wrap((level * 32_767.0).round().to_int(-32_767, 32_767) else panic("the sound would clip"))
}

// The piece is rehearsed to find its swell and its peak, so that it's never all in memory.
pub fn record<E>(score: Score, add: fn([u8]) fails E) {
  require score.end() <= longest_score_ticks

  before_chord = last_sounding(score)
  unfaded = Fade { opening: 1.0, whole_from: before_chord[0] }
  plain = rehearse(score, unfaded)
  fade = Fade { ..unfaded, opening: plain.opening_allowed(score, before_chord) }
  peak = if fade.opening < 1.0 { rehearse(score, fade).peak } else { plain.peak }

  add(header((score.end() + echo_ticks) * frames_per_tick))
  perform(score, fade, frames => {
    var bytes = List<u8>()
    for frame in frames {
      bytes.put_le16(encode(frame.left / peak * headroom))
      bytes.put_le16(encode(frame.right / peak * headroom))
    }

    add(bytes)
  })
}

test "the longest score just fits in a header" {
  size = header((longest_score_ticks + echo_ticks) * frames_per_tick).le32(4)
  expect size is some(bytes) and Int(bytes) + frames_per_tick * frame_bytes > 0xffff_ffff
}
