import ./den

// Measures how much of one frequency is in the sound.
fn strength_of(frames: [Frame], hertz: F64) -> F64 {
  var real = 0.0, imaginary = 0.0
  for at, frame in frames {
    angle = tau * hertz * F64(at) / F64(frames_per_second)
    real += (frame.left + frame.right) * angle.cos()
    imaginary += (frame.left + frame.right) * angle.sin()
  }

  real.hypot(imaginary) / F64(frames.size)
}

fn middle(note: Note) -> Int { (note.start + note.end) / 2 }

test "the strongest pitch in a lone snake's note is the one in the score" {
  organ = Organ.new()
  canon = score.compose(den.parse("g/"))
  for note in canon.voices[0].notes {
    frames = organ.play(canon, middle(note))
    strengths = List.filled_by(46, pitch => strength_of(frames, scale.hertz(pitch)))
    expect strengths.find_max_by(strength => strength) == note.pitch
  }
}

test "every note of a canon is heard, even in unison" {
  organ = Organ.new()
  canon = score.compose(den.parse("c/\n c/\n  E-\\"))
  for voice in canon.voices {
    for note in voice.notes {
      expect strength_of(organ.play(canon, middle(note)), scale.hertz(note.pitch)) > 0.1
    }
  }
}

test "a note begins and ends in silence" {
  organ = Organ.new()
  canon = score.compose(den.parse("e-/"))
  for note in canon.voices[0].notes {
    expect organ.play(canon, note.start)[0].left == 0.0
    expect organ.play(canon, note.end - 1)[frames_per_tick - 1].left.abs() < 0.01
  }
}
