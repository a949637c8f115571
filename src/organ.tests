import vectors { Vec2 }
import ./cave { Cave }
import ./den
import ./listening { arrow_of, tapered }

// How much of one pitch is in the sound, in mono.
fn strength_of(frames: [Frame], pitch: Pitch) -> F64 {
  arrow_of(frames.map(frame => frame.left + frame.right), scale.hertz(pitch)).length()
}

fn middle(note: Note) -> Int { (note.start + note.end) / 2 }

test "the strongest pitch in a lone snake's note is the one in the score" {
  organ = Organ.new()
  canon = score.compose(den.parse("g/"))
  for note in canon.voices[0].notes {
    frames = organ.play(canon, middle(note))
    strengths = List.filled_by(46, pitch => strength_of(frames, pitch))
    expect strengths.find_max_by(strength => strength) == note.pitch
  }
}

test "every note of a canon is heard, even in unison" {
  organ = Organ.new()
  canon = score.compose(den.parse("c/\n c/\n  E-\\"))
  for voice in canon.voices {
    for note in voice.notes {
      expect strength_of(organ.play(canon, middle(note)), note.pitch) > 0.1
    }
  }
}

// Snakes at different stages can be up to nine octaves apart. The echo can turn two arrows by
// nearly a right angle, so they have to leave the pipes pointing the same way.
test "no pipe works against one that's octaves above it, early in a piece or hours into it" {
  set_time_limit(120s)
  organ = Organ.new()
  start = each(0, 6 * 3600 * frames_per_second)
  sounds = organ.pipes.map(pipe => {
    tapered(List.filled_by(frames_per_second, at => pipe.sample(start + at)))
  })

  for high, sound in sounds {
    own = arrow_of(sound, scale.hertz(high))
    for low in high % 5..high by 5 {
      // A pipe has next to nothing at a pitch that's far above it.
      below = arrow_of(sounds[low], scale.hertz(high))
      expect below.length() < 1e-5 or below.dot(own) > 0.999 * below.length() * own.length()
    }
  }
}

// Returns each ear's arrow once the echo has settled, for a tone from one side of the organ.
fn echoed_arrows(hertz: F64, side: F64) -> List<Vec2<F64>> {
  var room = Cave.new()
  frames = List.filled_by(2 * frames_per_second, at => {
    tone = (tau * hertz * F64(at) / F64(frames_per_second)).sin()
    room.echo(Frame { left: tone * side.cos(), right: tone * side.sin() })
  })

  settled = frames.last_items(frames_per_second / 2)
  [settled.map(frame => frame.left), settled.map(frame => frame.right)].map(
    ear => arrow_of(tapered(ear), hertz)
  )
}

test "the echo doesn't set the first and last snakes of a crowd against each other" {
  set_time_limit(120s)
  for pitch in steps_per_octave..=scale.highest_pitch {
    first = echoed_arrows(scale.hertz(pitch), side: 0.1 * pi)
    last = echoed_arrows(scale.hertz(pitch), side: 0.4 * pi)
    expect first[0].dot(last[0]) + first[1].dot(last[1]) > 0.0
    expect (first[0] + first[1]).dot(last[0] + last[1]) > 0.0  // In mono.
  }
}

test "a note begins and ends in silence" {
  organ = Organ.new()
  canon = score.compose(den.parse("e-/=C,"))
  for note in canon.voices[0].notes {
    expect organ.play(canon, note.start)[0].left == 0.0
    expect organ.play(canon, note.end - 1)[frames_per_tick - 1].left.abs() < 0.01
  }
}

// One snake in a crowd changes its tune. The rest sound as they did, so the difference between the
// two performances is that snake's alone, and is silence if the organ leaves it out.
fn check_is_played(snake: Size, crowd: Size) {
  organ = Organ.new()
  unison = score.compose(den.parse("C\n".repeat(crowd)))
  canon = score.compose(den.parse("C\n".repeat(snake) + "a\n" + "C\n".repeat(crowd - snake - 1)))
  for note in canon.voices[snake].notes {
    var difference = organ.play(canon, middle(note))
    for at, frame in organ.play(unison, middle(note)) {
      difference[at].left -= frame.left
      difference[at].right -= frame.right
    }

    expect strength_of(difference, note.pitch) > 0.1
  }
}

test "the organ plays each snake of a dozen" { check_is_played(each(0..12), crowd: 12) }

test "the organ plays the first and last snakes of a great crowd" {
  set_time_limit(120s)
  check_is_played(each(0, 129), crowd: 130)
}

test "a held note sounds without a break, and swells" {
  organ = Organ.new()
  canon = score.compose(den.parse("a-------"))
  held = canon.voices[0].notes[0]
  var frames = List<Frame>()
  for tick in held.start + 2..held.end - 2 { frames += organ.play(canon, tick) }

  // A fiftieth of a second holds two of this note's cycles.
  for moment in frames.chunks(frames_per_second / 50) {
    expect (moment.sum(frame => frame.left * frame.left) / F64(moment.size)).sqrt() > 0.14
  }

  powers = frames.chunks(frames.size / 4).map(part => part.sum(frame => frame.left * frame.left))
  expect powers.is_sorted() and powers[3] > 1.3 * powers[0]
}

test "a rest is silent for all of its time, at every speed" {
  organ = Organ.new()
  canon = score.compose(den.parse("c.G-.."))
  var tick = 0
  for beat_ticks in [16, 8, 4, 4, 2, 2, 2, 2, 1, 1, 1, 1] {
    for is_rest in [false, true, false, false, true, true] {
      for _ in 0..beat_ticks {
        expect organ.play(canon, tick).all(frame => frame == Frame {}) == is_rest
        tick += 1
      }
    }
  }
}
