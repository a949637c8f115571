// What one snake sings, from its waking to the end of the closing chord. Time is counted in ticks,
// and a tick is one beat of the warmest snake.
part proofs/warming

import ./den { ColdPitch, Snake, Tone, Tune }
import ./scale { Letter, Pitch, steps_per_octave }

pub table Stage | beat_ticks: Int | octaves_up: Int {
  frozen        | 16              | 0
  stirring      | 8               | 1
  crawling      | 4               | 2
  gliding       | 2               | 3
  basking       | 1               | 4
}

// Each stage is twice as fast as the one before, and an octave higher.
claim every colder: Stage, warmer: Stage {
  if Int(warmer) == Int(colder) + 1 {
    2 * warmer.beat_ticks == colder.beat_ticks and warmer.octaves_up == colder.octaves_up + 1
  }
}

pub const tick_ms = 160
pub const slow_beat = Stage.frozen.beat_ticks
pub const chord_ticks = 2 * slow_beat

pub data Note { start: Int, end: Int, pitch: Pitch, stage: Stage }

// A round is one playing of the tune. The three middle stages last equally long.
table stage_in(round: Int) -> Stage {
  0     => :frozen
  1     => :stirring
  2..=3 => :crawling
  4..=7 => :gliding
  else  => :basking
}

// A snake begins frozen, and never cools or skips a stage.
claim stage_in(0) == :frozen

claim every round: Size {
  if round > 0 { 0 <= Int(stage_in(round)) - Int(stage_in(round - 1)) <= 1 }
}

// A snake is fully warm once it has sung this many rounds.
const rounds_to_warm = 8

pub spec fn beats_in(tones: [Tone]) -> Int { tones.sum(tone => tone.beats + tone.rest) }

// For each beat of its tune, a snake spends 16 ticks frozen, 8 in each middle stage, and one in
// each round that it `basks` for.
pub spec fn way_to_sun(tune: Tune, basks: Int) -> Int { (40 + basks) * beats_in(tune) }

pub fn ticks_to_sun(snake: Snake, basks: Size) -> Int {
  claim result == way_to_sun(snake.tune, basks)

  var ticks = 0
  for round in 0..rounds_to_warm { ticks += snake.beats() * stage_in(round).beat_ticks }
  ticks + basks * snake.beats() * Stage.basking.beat_ticks
}

// Whether `note` is `tone` at the note's own stage, and whole unless `close` cuts it short.
spec fn is_sung_from(note: Note, tone: Tone, close: Int) -> Bool {
  note.pitch == tone.pitch + 5 * note.stage.octaves_up
    and note.end == min(note.start + tone.beats * note.stage.beat_ticks, close)
}

// When the rest after `note` is over, which is at once if `tone` has none.
spec fn rest_end(note: Note, tone: Tone, close: Int) -> Int {
  min(note.end + tone.rest * note.stage.beat_ticks, close)
}

// Whether `notes` repeat `tune` from `wakes` with no gap but its rests, and end with one that's
// struck at `close`.
pub spec fn is_song(notes: [Note], tune: Tune, wakes: Int, close: Int) -> Bool {
  last = notes.size - 1
  last >= 0
    and notes[0].start == wakes
    and notes[last].start == close
    and notes[last].end == close + chord_ticks
    and notes[last].stage == :basking
    and every i in 0..last {
      notes[i].start < notes[i].end <= notes[i + 1].start
        and notes[i].stage == stage_in(i / tune.size)
        and is_sung_from(notes[i], tune[i % tune.size], close)
        and notes[i + 1].start == rest_end(notes[i], tune[i % tune.size], close)
    }
}

// Whether a song has all of its eight colder rounds, uncut, and is fully warm from then through its
// last note.
pub spec fn has_warmed(notes: [Note], tune: Tune) -> Bool {
  notes.size > 8 * tune.size
    and every i in 8 * tune.size..notes.size { notes[i].stage == :basking }
    and notes[8 * tune.size].start == notes[0].start + 40 * beats_in(tune)
}

// Whether a song is fully warm from its ninth round through its last note, and has four whole
// rounds of that before the last note.
pub spec fn has_basked(notes: [Note], tune: Tune) -> Bool {
  notes.size > 12 * tune.size
    and every i in 8 * tune.size..notes.size { notes[i].stage == :basking }
    and notes[12 * tune.size].start == notes[8 * tune.size].start + 4 * beats_in(tune)
}

pub spec fn is_same_until(one: Note, other: Note, tick: Int) -> Bool {
  one.start == other.start
    and min(one.end, tick) == min(other.end, tick)
    and one.pitch == other.pitch
    and one.stage == other.stage
}

pub fn sing(tune: Tune, wakes: Int, close: Int, chord_pitch: Pitch) -> List<Note> {
  require wakes <= close
  claim is_song(result, tune, wakes, close) and result[result.size - 1].pitch == chord_pitch

  var notes = List<Note>(), start = wakes
  while start < close {
    invariant start <= close and wakes == if notes.is_empty() { start } else { notes[0].start }
    invariant every i in 0..notes.size {
      next_start = if i + 1 < notes.size { notes[i + 1].start } else { start }
      notes[i].start < notes[i].end <= next_start
        and notes[i].stage == stage_in(i / tune.size)
        and is_sung_from(notes[i], tune[i % tune.size], close)
        and next_start == rest_end(notes[i], tune[i % tune.size], close)
    }

    tone = tune[notes.size % tune.size]
    stage = stage_in(notes.size / tune.size)
    end = min(start + tone.beats * stage.beat_ticks, close)
    notes.push(Note { start, end, pitch: tone.pitch + steps_per_octave * stage.octaves_up, stage })
    start = min(end + tone.rest * stage.beat_ticks, close)
  }

  notes + [Note { start: close, end: close + chord_ticks, pitch: chord_pitch, stage: :basking }]
}

// Of the organ's pitches with this letter, returns the nearest to a basking snake's head.
pub fn landing(head: ColdPitch, letter: Letter) -> Pitch {
  claim scale.letter(result) == letter
  claim every other: Pitch {
    if scale.letter(other) == letter { (result - head - 20).abs() <= (other - head - 20).abs() }
  }

  warm_head = head + steps_per_octave * Stage.basking.octaves_up
  nearest = (warm_head - Int(letter) + steps_per_octave / 2) / steps_per_octave
  letter.in_octave(min(nearest, letter.highest_octave()))
}
