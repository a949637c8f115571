// The whole canon. The sound and the sampler are both made from this one list of notes.
import ./den { Den, Snake }
import ./scale { Letter }
import ./waking { Waking }
import ./warming { Note, chord_ticks, slow_beat }

// A voice's last note is its part in the closing chord.
pub data Voice { snake: Snake, waking: Waking, notes: List<Note> }

pub type Score {
  pub readonly voices: List<Voice>,
  pub readonly close: Int,  // The tick at which the closing chord is struck.
}
  // Every snake sings its tune from its waking, and they all strike the closing chord together.
  claim every voice in @voices {
    warming.is_song(voice.notes, voice.snake.tune, voice.waking.tick, @close)
      and scale.letter(voice.notes[voice.notes.size - 1].pitch) is :c | :e | :g
  }

  // Every snake is fully warm by then, and has basked for four whole rounds.
  claim every voice in @voices { warming.has_basked(voice.notes, voice.snake.tune) }

// The snakes take these in turn, so that any three make a whole chord.
const chord: [Letter] = [:c, :g, :e]

pub data TooLong { ticks: Int }

pub fn TooLong.minutes(self) -> Int { @ticks * warming.tick_ms / 60_000 }

pub fn compose(snakes: Den, max_ticks: Int = Int.max_value()) -> Score {
  // No snake is left out.
  claim if succeeds {
    result.voices.size == snakes.size
      and every i in 0..snakes.size { result.voices[i].snake == snakes[i] }
  }

  claim if succeeds { result.end() <= max_ticks }

  wakings = waking.wake(snakes)
  var close = 0
  for i, snake in snakes {
    close = max(close, (wakings[i].tick + warming.ticks_to_sun(snake)).round_up(slow_beat))
  }

  if close + chord_ticks > max_ticks { fail TooLong { ticks: close + chord_ticks } }

  var voices = List<Voice>()
  for i, snake in snakes {
    chord_pitch = warming.landing(snake.head(), chord[i % chord.size])
    notes = warming.sing(snake.tune, wakings[i].tick, close, chord_pitch)
    proof warming.basks_in_time(notes, snake.tune, wakings[i].tick, close)
    voices.push(Voice { snake, waking: wakings[i], notes })
  }

  Score { voices, close }
}

pub fn Score.end(self) -> Int { @close + chord_ticks }

pub fn Voice.note_at(self, tick: Int) -> Note? {
  note = try @notes.get(@notes.partition_point(each => each.end <= tick))
  if note.start <= tick { note } else { none }
}
