import ./den

// Measures how much of one frequency is in the sound.
fn strength_of(frames: [Frame], hertz: F64) -> F64 {
  var real = 0.0, imaginary = 0.0
  for at, frame in frames {
    angle = tau * hertz * F64(at) / F64(frames_per_second)
    real += (frame.left + frame.right) * angle.cos()
    imaginary += (frame.left + frame.right) * angle.sin()
  }

  real.hypot(imaginary) / F64(frames.size)
}

fn middle(note: Note) -> Int { (note.start + note.end) / 2 }

test "the strongest pitch in a lone snake's note is the one in the score" {
  organ = Organ.new()
  canon = score.compose(den.parse("g/"))
  for note in canon.voices[0].notes {
    frames = organ.play(canon, middle(note))
    strengths = List.filled_by(46, pitch => strength_of(frames, scale.hertz(pitch)))
    expect strengths.find_max_by(strength => strength) == note.pitch
  }
}

test "every note of a canon is heard, even in unison" {
  organ = Organ.new()
  canon = score.compose(den.parse("c/\n c/\n  E-\\"))
  for voice in canon.voices {
    for note in voice.notes {
      expect strength_of(organ.play(canon, middle(note)), scale.hertz(note.pitch)) > 0.1
    }
  }
}

test "a note begins and ends in silence" {
  organ = Organ.new()
  canon = score.compose(den.parse("e-/=C,"))
  for note in canon.voices[0].notes {
    expect organ.play(canon, note.start)[0].left == 0.0
    expect organ.play(canon, note.end - 1)[frames_per_tick - 1].left.abs() < 0.01
  }
}

// One snake in a crowd changes its tune. The rest sound as they did, so the difference between the
// two performances is that snake's alone, and is silence if the organ leaves it out.
fn check_is_played(snake: Size, crowd: Size) {
  organ = Organ.new()
  unison = score.compose(den.parse("C\n".repeat(crowd)))
  canon = score.compose(den.parse("C\n".repeat(snake) + "a\n" + "C\n".repeat(crowd - snake - 1)))
  for note in canon.voices[snake].notes {
    var difference = organ.play(canon, middle(note))
    for at, frame in organ.play(unison, middle(note)) {
      difference[at].left -= frame.left
      difference[at].right -= frame.right
    }

    expect strength_of(difference, scale.hertz(note.pitch)) > 0.1
  }
}

test "the organ plays each snake of a dozen" { check_is_played(each(0..12), crowd: 12) }

test "the organ plays the first and last snakes of a great crowd" {
  set_time_limit(120s)
  check_is_played(each(0, 129), crowd: 130)
}

test "a held note sounds without a break, and swells" {
  organ = Organ.new()
  canon = score.compose(den.parse("a-------"))
  held = canon.voices[0].notes[0]
  var frames = List<Frame>()
  for tick in held.start + 2..held.end - 2 { frames += organ.play(canon, tick) }

  // A fiftieth of a second holds two of this note's cycles.
  for moment in frames.chunks(frames_per_second / 50) {
    expect moment.any(frame => frame.left.abs() > 0.25)
  }

  powers = frames.chunks(frames.size / 4).map(part => part.sum(frame => frame.left * frame.left))
  expect powers.is_sorted() and powers[3] > 1.3 * powers[0]
}

test "a rest is silent for all of its time, at every speed" {
  organ = Organ.new()
  canon = score.compose(den.parse("c.G-.."))
  var tick = 0
  for beat_ticks in [16, 8, 4, 4, 2, 2, 2, 2, 1, 1, 1, 1] {
    for is_rest in [false, true, false, false, true, true] {
      for _ in 0..beat_ticks {
        expect organ.play(canon, tick).all(frame => frame == Frame {}) == is_rest
        tick += 1
      }
    }
  }
}
