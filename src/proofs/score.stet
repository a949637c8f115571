// `waking` reasons from the tunes. This carries its rule over to the notes that are sung.
part of score

spec fn reaches_sun(voice: Voice, close: Int) -> Bool {
  warming.is_song(voice.notes, voice.snake.tune, voice.waking.tick, close)
    and voice.waking.tick + warming.way_to_sun(voice.snake.tune, basks: 0) <= close
}

// The first call is a note of the singer's, and no earlier note before the chord is a call.
proof fn first_call_is_sung(singer: Voice, sleeper: Snake, close: Int) {
  require reaches_sun(singer, close)
  claim if waking.first_call(singer.snake, sleeper) is some(call) {
    any note in singer.notes {
      is_its_note(sleeper, note.pitch) and note.start == singer.waking.tick + call
    }
  }

  claim every note in singer.notes {
    if is_its_note(sleeper, note.pitch) and note.start < close {
      waking.first_call(singer.snake, sleeper) is some(call)
        and singer.waking.tick + call <= note.start
    }
  }

  (notes, tune, wakes) = (singer.notes, singer.snake.tune, singer.waking.tick)

  if tune.find_where(tone => is_its_note(sleeper, tone.pitch)) is some(struck) {
    warming.first_round_is_slow(notes, tune, wakes, close, struck)
    warming.notes_are_in_order(notes, tune, wakes, close)
  }
}

proof fn wakings_are_heard(voices: [Voice], snakes: [Snake], wakings: [Waking], close: Int) {
  require voices.size == snakes.size, wakings.size == snakes.size
  require every i in 0..snakes.size {
    voices[i].snake == snakes[i]
      and voices[i].waking == wakings[i]
      and reaches_sun(voices[i], close)
      and waking.is_woken_by_rule(snakes, wakings, i)
  }

  claim every i in 0..voices.size { wakes_for_a_reason(voices, i) }
  claim every i in 1..voices.size {
    heeds(voices[i], voices[i - 1]) and heeds(voices[i - 1], voices[i])
  }

  prove voices.map(voice => voice.snake) == snakes
  prove every i in 0..voices.size { wakes_for_a_reason(voices, i) } by {
    if wakings[i].cause is :neighbour(j) { first_call_is_sung(voices[j], snakes[i], close) }
  }

  prove every i in 1..voices.size { heeds(voices[i], voices[i - 1]) } by {
    first_call_is_sung(voices[i - 1], snakes[i], close)
  }

  prove every i in 1..voices.size { heeds(voices[i - 1], voices[i]) } by {
    first_call_is_sung(voices[i], snakes[i - 1], close)
  }
}
