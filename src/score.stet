// The whole canon. The sound and the sampler are both made from this one list of notes.
part proofs/score

import ./clock { Seconds, TooLong }
import ./den { Den, Snake }
import ./scale { Letter }
import ./waking { Waking, is_its_note }
import ./warming { Note, chord_ticks, slow_beat }

// A voice's last note is its part in the closing chord.
pub data Voice { snake: Snake, waking: Waking, notes: List<Note> }

pub type Score {
  pub readonly voices: List<Voice>,
  pub readonly close: Int,  // The tick at which the closing chord is struck.
}
  // Every snake sings its tune from its waking, and they all strike the closing chord together.
  claim every voice in @voices {
    warming.is_song(voice.notes, voice.snake.tune, voice.waking.tick, @close)
      and scale.letter(voice.notes[voice.notes.size - 1].pitch) is :c | :e | :g
  }

  // Every snake is fully warm by then.
  claim every voice in @voices { warming.has_warmed(voice.notes, voice.snake.tune) }

  // A snake wakes with the thaw, or earlier at a note that a neighbour really sings in this score.
  claim every i in 0..@voices.size { wakes_for_a_reason(@voices, i) }

  // No snake sleeps through its note, in any round of either neighbour's song.
  claim every i in 1..@voices.size {
    heeds(@voices[i], @voices[i - 1]) and heeds(@voices[i - 1], @voices[i])
  }

spec fn wakes_for_a_reason(voices: [Voice], i: Int) -> Bool {
  require 0 <= i < voices.size

  sleeper = voices[i]
  thaw = waking.thaw_reaches(sleeper.snake, voices.map(voice => voice.snake))
  match sleeper.waking.cause {
    :thaw => sleeper.waking.tick == thaw
    :neighbour(j) => sleeper.waking.tick < thaw
      and 0 <= j < voices.size
      and (j == i - 1 or j == i + 1)
      and is_woken_by(sleeper, voices[j])
  }
}

spec fn is_woken_by(sleeper: Voice, singer: Voice) -> Bool {
  any note in singer.notes {
    is_its_note(sleeper.snake, note.pitch) and sleeper.waking.tick == note.start + slow_beat
  }
}

spec fn heeds(sleeper: Voice, singer: Voice) -> Bool {
  every note in singer.notes {
    if is_its_note(sleeper.snake, note.pitch) { sleeper.waking.tick <= note.start + slow_beat }
  }
}

// The snakes take these in turn, so that any three make a whole chord.
const chord: [Letter] = [:c, :g, :e]

// Some snake wouldn't be fully warm at the chord, unless the sun's time were `earliest` or later.
pub data TooEarly { earliest: Seconds }

const slow_beat_ms = slow_beat * warming.tick_ms

// Whether `tick` is the slow beat that's nearest to `time`, or the later of two as near. It has its
// own numbers, so that a slip in the code's constants can't change the claims too.
spec fn is_nearest_slow_beat(tick: Int, time: Seconds) -> Bool {
  ticks_per_slow_beat = 16
  ms_per_tick = 160
  half_a_slow_beat_ms = 1280
  late_ms = ms_per_tick * tick - 1000 * time
  tick % ticks_per_slow_beat == 0 and -half_a_slow_beat_ms < late_ms <= half_a_slow_beat_ms
}

fn nearest_slow_beat(time: Seconds) -> Int {
  claim is_nearest_slow_beat(result, time)

  (1000 * time + slow_beat_ms / 2) / slow_beat_ms * slow_beat
}

// The first time whose nearest slow beat is no earlier than the one at `tick`.
fn first_time_for(tick: Int) -> Seconds {
  require tick >= slow_beat

  (tick * warming.tick_ms - slow_beat_ms / 2).ceil_div(1000)
}

// Unless the sun's time is given, even the last snake to warm has this many rounds of basking.
const usual_basks = 4

// The first slow beat by which this snake is fully warm, and has basked for `basks` rounds.
spec fn ready_at(snake: Snake, woken: Waking, basks: Int) -> Int {
  (woken.tick + warming.way_to_sun(snake.tune, basks)).ceil_div(slow_beat) * slow_beat
}

fn all_ready_at(snakes: Den, wakings: [Waking], basks: Size) -> Int {
  require wakings.size == snakes.size, wakings.all(woken => woken.tick >= 0)
  claim every i in 0..snakes.size { ready_at(snakes[i], wakings[i], basks) <= result }
  claim any i in 0..snakes.size { ready_at(snakes[i], wakings[i], basks) == result }

  var ready = 0
  spec var latest = 0
  for i, snake in snakes {
    invariant ready == if i == 0 { 0 } else { ready_at(snakes[latest], wakings[latest], basks) }

    spec latest = if ready_at(snake, wakings[i], basks) >= ready { i } else { latest }
    ready = max(ready, (wakings[i].tick + warming.ticks_to_sun(snake, basks)).round_up(slow_beat))
  }

  ready
}

fn closing_tick(snakes: Den, wakings: [Waking], sun: Seconds?, max_ticks: Int) -> Int {
  ready = all_ready_at(snakes, wakings, basks: if sun is none { usual_basks } else { 0 })
  close = if sun is some(time) { nearest_slow_beat(time) } else { ready }

  // Length comes first, since a later time is no use to a den whose shortest spring won't fit.
  ticks = max(close, ready) + chord_ticks
  if ticks > max_ticks {
    fail TooLong { minutes: "{ticks * warming.tick_ms / 60_000}" }
  }

  if close < ready { fail TooEarly { earliest: first_time_for(ready) } }
  close
}

spec fn are_all_warm_by(snakes: Den, tick: Int) -> Bool {
  every i in 0..snakes.size {
    waking.wake(snakes)[i].tick + warming.way_to_sun(snakes[i].tune, basks: 0) <= tick
  }
}

// Whether the chord for this time would end within the limit, and find every snake fully warm.
spec fn is_fit_for_sun(time: Seconds, snakes: Den, max_ticks: Int) -> Bool {
  close = nearest_slow_beat(time)
  close + chord_ticks <= max_ticks and are_all_warm_by(snakes, close)
}

// `sun` is when the closing chord should fall, if the composer has said.
pub fn compose(snakes: Den, sun: Seconds? = none, max_ticks: Int = Int.max_value()) -> Score {
  // No snake is left out, and the sun's time has no say in the wakings.
  claim if succeeds {
    result.voices.size == snakes.size and every i in 0..snakes.size {
      result.voices[i].snake == snakes[i] and result.voices[i].waking == waking.wake(snakes)[i]
    }
  }

  // With no time given, the chord falls on the first slow beat by which every snake has basked for
  // four whole rounds.
  claim if succeeds and sun is none {
    every voice in result.voices { warming.has_basked(voice.notes, voice.snake.tune) }
      and every voice in result.voices {
        ready_at(voice.snake, voice.waking, basks: 4) <= result.close
      }
      and any voice in result.voices {
        ready_at(voice.snake, voice.waking, basks: 4) == result.close
      }
  }

  // With one, it falls on the slow beat that's nearest to that time.
  claim if succeeds and sun is some(time) { is_nearest_slow_beat(result.close, time) }

  claim if succeeds { result.end() <= max_ticks }

  // With no time given, a den is refused only if one of its snakes couldn't finish in time.
  claim if fails and sun is none {
    fails TooLong and any i in 0..snakes.size {
      ready_at(snakes[i], waking.wake(snakes)[i], basks: 4) + chord_ticks > max_ticks
    }
  }

  // A time is refused only if its chord would end too late, or find a snake that isn't yet warm.
  claim if fails and sun is some(time) { not is_fit_for_sun(time, snakes, max_ticks) }

  // The earliest time that's told has neither fault, so it isn't refused in its turn.
  claim if fails TooEarly(told) { is_fit_for_sun(told.earliest, snakes, max_ticks) }

  wakings = waking.wake(snakes)
  close = closing_tick(snakes, wakings, sun, max_ticks)

  var voices = List<Voice>()
  for i, snake in snakes {
    chord_pitch = warming.landing(snake.head(), chord[i % chord.size])
    notes = warming.sing(snake.tune, wakings[i].tick, close, chord_pitch)
    proof warming.warms_in_time(notes, snake.tune, wakings[i].tick, close)
    proof warming.basks_in_time(notes, snake.tune, wakings[i].tick, close)
    voices.push(Voice { snake, waking: wakings[i], notes })
  }

  proof wakings_are_heard(voices, snakes, wakings, close)
  Score { voices, close }
}

// `compose` gives a den the same snakes and wakings whatever the sun's time. So a note that one of
// its scores begins before both chords is in the other too, and only a chord can cut either short.
pub proof fn notes_agree_until_a_chord(one: Score, other: Score, voice: Int, note: Int) {
  require 0 <= voice < one.voices.size, voice < other.voices.size
  require one.voices[voice].snake == other.voices[voice].snake
  require one.voices[voice].waking == other.voices[voice].waking
  require 0 <= note < one.voices[voice].notes.size
  require one.voices[voice].notes[note].start < min(one.close, other.close)
  claim note < other.voices[voice].notes.size
    and warming.is_same_until(
      one.voices[voice].notes[note],
      other.voices[voice].notes[note],
      min(one.close, other.close),
    )

  Voice { snake, waking: woken, notes } = one.voices[voice]
  warming.songs_agree(
    notes,
    other.voices[voice].notes,
    snake.tune,
    woken.tick,
    one.close,
    other.close,
    note,
  )
}

pub fn Score.end(self) -> Int { @close + chord_ticks }

pub fn Voice.note_at(self, tick: Int) -> Note? {
  claim if result is some(found) { @notes.has(found) and found.start <= tick < found.end }

  note = try @notes.get(@notes.partition_point(each => each.end <= tick))
  if note.start <= tick { note } else { none }
}

// The organ asks `note_at` what to play, so it's given each note for the whole of its time.
pub proof fn every_note_is_found(score: Score, voice: Int, note: Int, tick: Int) {
  require 0 <= voice < score.voices.size, 0 <= note < score.voices[voice].notes.size
  require score.voices[voice].notes[note].start <= tick < score.voices[voice].notes[note].end
  claim score.voices[voice].note_at(tick) == score.voices[voice].notes[note]

  singer = score.voices[voice]
  warming.notes_are_in_order(singer.notes, singer.snake.tune, singer.waking.tick, score.close)
}

// For all of a written rest, at any speed, the organ is given nothing to play for that snake, and
// no note begins that could wake a neighbour or be stitched. Only the chord cuts a rest short.
pub proof fn every_rest_is_silent(score: Score, voice: Int, note: Int, tick: Int) {
  require 0 <= voice < score.voices.size, 0 <= note < score.voices[voice].notes.size
  require tick < score.close and is_in_rest_after(score.voices[voice], note, tick)
  claim score.voices[voice].note_at(tick) is none
  claim every other in score.voices[voice].notes { other.end <= tick or tick < other.start }

  singer = score.voices[voice]
  warming.notes_are_in_order(singer.notes, singer.snake.tune, singer.waking.tick, score.close)
}

spec fn is_in_rest_after(singer: Voice, note: Int, tick: Int) -> Bool {
  require 0 <= note < singer.notes.size

  (sung, tone) = (singer.notes[note], singer.snake.tune[note % singer.snake.tune.size])
  beat = sung.stage.beat_ticks
  tone.beats * beat <= tick - sung.start < (tone.beats + tone.rest) * beat
}
