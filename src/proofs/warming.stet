// What follows from `is_song`, for a snake that has time to reach the sun.
part of warming

// For each beat of a tune, the ticks that pass before this round begins.
spec fn ticks_before(round: Int) -> Int {
  match round {
    0 => 0
    1..=2 => 8 + 8 * round
    3..=4 => 16 + 4 * round
    5..=8 => 24 + 2 * round
    else => 32 + round
  }
}

// Until the sun nothing is cut short, so a round's tones begin just where its beats add up to.
proof fn tone_begins(notes: [Note], tune: Tune, wakes: Int, close: Int, round: Int, tone: Int) {
  require is_song(notes, tune, wakes, close),
    wakes + ticks_before(round + 1) * beats_in(tune) <= close
  require 0 <= round < 12, 0 <= tone <= tune.size
  decreases (round, tone)
  claim round * tune.size + tone < notes.size
  claim notes[round * tune.size + tone].start
    == wakes
      + ticks_before(round) * beats_in(tune)
      + stage_in(round).beat_ticks * beats_in(tune[..tone])

  if tone > 0 {
    tone_begins(notes, tune, wakes, close, round, tone - 1)

    // The note before is this round's previous tone, and it ends before the chord could cut it.
    at = round * tune.size + tone - 1
    prove at / tune.size == round and at % tune.size == tone - 1  // So `is_song` gives its length.
    prove ticks_before(round) * beats_in(tune) + stage_in(round).beat_ticks * beats_in(tune[..tone])
      <= ticks_before(round + 1) * beats_in(tune)
  } else if round > 0 {
    tone_begins(notes, tune, wakes, close, round - 1, tune.size)
  }
}

// Rounds count from 0, so the eight colder ones are over at the end of round 7.
pub proof fn warms_in_time(notes: [Note], tune: Tune, wakes: Int, close: Int) {
  require is_song(notes, tune, wakes, close), wakes + way_to_sun(tune, basks: 0) <= close
  claim has_warmed(notes, tune)

  tone_begins(notes, tune, wakes, close, round: 7, tone: tune.size)
}

// Given the time, a snake basks from the end of round 7 to the end of round 11.
pub proof fn basks_in_time(notes: [Note], tune: Tune, wakes: Int, close: Int) {
  require is_song(notes, tune, wakes, close)
  claim if wakes + way_to_sun(tune, basks: 4) <= close { has_basked(notes, tune) }

  if wakes + way_to_sun(tune, basks: 4) <= close {
    warms_in_time(notes, tune, wakes, close)
    tone_begins(notes, tune, wakes, close, round: 11, tone: tune.size)
  }
}

pub proof fn first_round_is_slow(notes: [Note], tune: Tune, wakes: Int, close: Int, tone: Int) {
  require is_song(notes, tune, wakes, close), wakes + way_to_sun(tune, basks: 0) <= close
  require 0 <= tone < tune.size
  claim tone < notes.size - 1 and notes[tone].start == wakes + slow_beat * beats_in(tune[..tone])

  tone_begins(notes, tune, wakes, close, 0, tone)
}

pub proof fn notes_are_in_order(notes: [Note], tune: Tune, wakes: Int, close: Int) {
  require is_song(notes, tune, wakes, close)
  claim every j in 0..notes.size {
    every i in 0..j { notes[i].start < notes[i].end <= notes[j].start }
  }
}

pub proof fn songs_agree(
  one: [Note],
  other: [Note],
  tune: Tune,
  wakes: Int,
  close: Int,
  other_close: Int,
  at: Int,
) {
  require is_song(one, tune, wakes, close), is_song(other, tune, wakes, other_close)
  require 0 <= at < one.size, one[at].start < min(close, other_close)
  decreases at
  claim at < other.size - 1 and is_same_until(one[at], other[at], min(close, other_close))

  if at > 0 {
    songs_agree(one, other, tune, wakes, close, other_close, at - 1)
  }
}
