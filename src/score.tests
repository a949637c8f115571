import ./scribbles { Scribble, Scribbles }

// A snake in a slow model of the spec, which lives through the spring a tick at a time.
data Acting {
  next_beat: Int,  // While it sleeps, this is when it's due to wake.
  beats_sung: Int = 0,
  pitch: Int = 0,  // Of the last note that it struck, as that was written.
  is_resting: Bool = false,
  struck: List<(Int, Int)> = [],
  sounding: List<Int?> = [],
}

// For each snake, finds the tick and the pitch of each note that it strikes before `close`, and the
// pitch that it's sounding at every tick.
fn act_out(lines: [Scribble], close: Int) -> List<Acting> {
  surface = lines.map(line => Int(line.depth)).sorted()[0]
  var actors = lines.map(line => Acting { next_beat: 16 * (line.depth - surface) })
  for tick in 0..close {
    for i, line in lines {
      if actors[i].next_beat != tick { continue }
      pitch = actors[i].sing_beat(line) else continue
      actors[i].struck.push((tick, pitch))
      for j in [i - 1, i + 1] {
        if 0 <= j < lines.size and actors[j].beats_sung == 0 and lines[j].head % 5 == pitch % 5 {
          actors[j].next_beat = min(actors[j].next_beat, tick + 16)
        }
      }
    }

    for edit actor in actors {
      actor.sounding.push(if actor.is_resting { none } else { actor.struck.last()?.1 })
    }
  }

  actors
}

// Returns the pitch that's struck, or none for a hold or a rest.
fn Acting.sing_beat(edit self, line: Scribble) -> Int? {
  rounds = @beats_sung / line.beats()
  place = @beats_sung % line.beats()
  warmth = [1, 2, 4, 8].count(needed => rounds >= needed)
  @beats_sung += 1
  @next_beat += 16 >> warmth
  if place == 0 {
    @pitch = line.head
  } else {
    match line.marks.filter(mark => mark.takes_time())[place - 1] {
      :rise => @pitch += 1
      :fall => @pitch -= 1
      :leap(pitch) => @pitch = pitch
      :again => {}
      :hold => return none
      :rest => {
        @is_resting = true
        return none
      }
      :bar | :space | :tab => panic("that mark has no beat")
    }
  }

  @is_resting = false
  @pitch + 5 * warmth
}

fn check_against_model(lines: [Scribble], sun: Seconds? = none) {
  score = compose(den.parse(scribbles.typed(lines)), sun)
  for i, actor in act_out(lines, score.close) {
    notes = score.voices[i].notes
    expect notes[..notes.size - 1].map(note => (note.start, Int(note.pitch))) == actor.struck
    for tick, pitch in actor.sounding { expect score.voices[i].note_at(tick)?.pitch == pitch }
  }
}

fn check_basking(lines: [Scribble]) {
  score = compose(den.parse(scribbles.typed(lines)))
  for i, voice in score.voices {
    latest = voice.notes.last_where(note => note.start <= score.close - 4 * lines[i].beats())
    expect latest?.stage == :basking
  }
}

test "the score is what happens when the spring is acted out" (lines: Scribbles) {
  check_against_model(lines)
}

test "every snake basks for four whole rounds before the chord" (lines: Scribbles) {
  check_basking(lines)
}

test "a dozen long tunes match the acted spring, and all bask for four whole rounds" (
  seed: u64,
  style: scribbles.Style,
) {
  lines = scribbles.draw(seed, snakes: 12, most_marks: 60, deepest: 60, style)
  check_against_model(lines)
  check_basking(lines)
}

test "three snakes make a whole chord, even if they're all alike" {
  score = compose(den.parse("d\nd\nd"))
  expect score.voices.filter_map(voice => voice.note_at(score.close)?.pitch) == [30, 33, 32]
}

test "a voice is silent before it wakes and after the chord" {
  score = compose(den.parse("c\n d"))
  voice = score.voices[1]
  expect voice.note_at(15) is none and voice.note_at(16)?.pitch == 11
  expect voice.note_at(score.end() - 1) is not none and voice.note_at(score.end()) is none
}

test "a snake that's resting when the chord falls still joins it" {
  score = compose(den.parse("c...\na''...\nc'''..."))
  expect score.voices.all(voice => voice.note_at(score.close - 1) is none)
  expect score.voices.filter_map(voice => voice.note_at(score.close)?.pitch) == [30, 43, 42]
}

test "the chord falls on the slow beat nearest the sun's time, or the later of two as near" {
  snakes = den.parse("c/.")
  expect [30, 31, 32, 33, 34, 35, 96].map(sun => compose(snakes, sun).close / 16)
    == [12, 12, 13, 13, 13, 14, 38]
}

// The second snake is asleep until 0:25, frozen until 0:30, and gliding from 0:35 to 0:38.
test "a time at which a snake is asleep or still warming is refused" {
  expect compose(den.parse("c\n          d/"), sun: each(0..38)) fails TooEarly { earliest: 38 }
}

test "the chord may fall just as the last snake becomes warm, but not in its last gliding rest" {
  snakes = den.parse("c{".".repeat(15)}")
  notes = compose(snakes, sun: 102).voices[0].notes
  expect notes.last_items(2).map(note => (note.start, note.stage))
    == [(608, :gliding), (640, :basking)]
  expect compose(snakes, sun: 101) fails TooEarly { earliest: 102 }
}

// Expects a spring of just this many ticks, which is refused under `max_ticks` with its minutes.
fn check_is_too_long(snakes: Den, sun: Seconds?, max_ticks: Int, ticks: Int) {
  for limit in [max_ticks, ticks - 1] {
    expect compose(snakes, sun, limit) fails TooLong { minutes: "{ticks * 160 / 60_000}" }
  }

  _ = compose(snakes, sun, max_ticks: ticks) catch e { expect e is TooEarly(_) }
}

test "the limit on length goes by the sun's time, and not by the den's usual length" {
  snakes = den.parse("c-------")
  check_is_too_long(snakes, sun: none, max_ticks: 368, ticks: 384)
  expect compose(snakes, sun: 55, max_ticks: 368).end() == 368
  check_is_too_long(snakes, sun: 56, max_ticks: 368, ticks: 384)
}

// The chord lasts 5.12 seconds, so these springs end at 0:58.88, 1:01.44, 15:57.44 and 16:00.
test "the minutes that are told count the chord, and are rounded down" {
  (sun, minutes) = each((54, "0"), (56, "1"), (952, "15"), (955, "16"))
  expect compose(den.parse("c"), sun, max_ticks: 0) fails TooLong { minutes }
}

// The notes that begin before `tick`, as far as they've sounded by then.
fn sung_by(voice: Voice, tick: Int) -> List<Note> {
  voice.notes
    .filter(note => note.start < tick)
    .map(note => Note { ..note, end: min(note.end, tick) })
}

fn check_sun_against_model(lines: [Scribble], sun: Seconds) {
  snakes = den.parse(scribbles.typed(lines))
  var close = 0
  while (160 * (close + 16) - 1000 * sun).abs() <= (160 * close - 1000 * sun).abs() { close += 16 }

  for i, actor in act_out(lines, close) {
    // Its last gliding beat hasn't begun, or isn't over.
    if (actor.beats_sung, close) < (8 * lines[i].beats(), actor.next_beat) {
      expect compose(snakes, sun) fails TooEarly { .. }
      return
    }
  }

  (timed, usual) = (compose(snakes, sun), compose(snakes))
  expect timed.close == close
  check_against_model(lines, sun)

  earlier = min(close, usual.close)
  for i, voice in timed.voices {
    expect voice.waking == usual.voices[i].waking
    expect sung_by(voice, earlier) == sung_by(usual.voices[i], earlier)
    usual_chord = usual.voices[i].notes.last() else panic("no chord")
    expect voice.notes.last() == Note { ..usual_chord, start: close, end: close + 32 }
  }
}

test "a sun's time is refused or played as the model says, and changes nothing but the basking" (
  lines: Scribbles,
  later: u8,
) {
  earliest = scribbles.earliest_sun(scribbles.typed(lines))
  for sun in [earliest / 2, earliest - 1, earliest, earliest + later] {
    check_sun_against_model(lines, sun)
  }
}

test "a refusal tells the very first time that's late enough" (lines: Scribbles) {
  text = scribbles.typed(lines)
  earliest = scribbles.earliest_sun(text)
  expect compose(den.parse(text), earliest).voices.size == lines.size
  expect compose(den.parse(text), earliest - 1) fails TooEarly { .. }
}

test "under any limit, a refusal tells a time that's accepted, or the least length that won't fit" (
  lines: Scribbles,
  spare: i8,
  sun: u8,
) {
  text = scribbles.typed(lines)
  snakes = den.parse(text)
  earliest = scribbles.earliest_sun(text)
  shortest = compose(snakes, earliest).end()
  max_ticks = shortest + spare
  ticks = compose(snakes, max(Int(sun), earliest)).end()
  if ticks > max_ticks {
    check_is_too_long(snakes, sun, max_ticks, ticks)
  } else if sun < earliest {
    expect compose(snakes, sun, max_ticks) fails TooEarly { earliest }
    expect compose(snakes, earliest, max_ticks) succeeds
  } else {
    expect compose(snakes, sun, max_ticks) succeeds
  }
}
