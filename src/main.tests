// These tests run the real main on a simulated machine. Those of which files it may replace are in
// outputs.tests.
import server/scenarios { CommandResult, read_file, read_file_bytes, run_command, write_file }

const readme: Str = embed "../README.md"
const mary: Str = embed "../examples/mary.den"

pub fn with_tool(scene: fn()) {
  scenarios.run(main, autostart: false, files: [("pair.den", "    c\nC\n")], scene)
}

pub fn every_file() -> Map<Text, List<u8>> {
  scenarios.main_host().edit_disk(disk => copy disk.files)
}

// Expects the command to print nothing but a message with `told` in it, and to change no file.
pub fn check_is_refused(command: Str, input: Str, exit_code: u8, told: Str) {
  before = every_file()
  result = run_command(command, input: input)
  expect result.exit_code == exit_code and result.stdout == "" and result.stderr.contains(told)

  is_unchanged = every_file() == before  // Named, so that a failure doesn't print every byte.
  expect is_unchanged
}

// The story.

test "the story tells who woke when, and why" with scenarios {
  with_tool(() => {
    expect run_command("pair.den") == CommandResult {
      stdout: """
        0:00  line 2  C  wakes with the thaw
        0:02  line 1  c  is woken early by line 2
        0:10  all reach the sun

        """,
    }
  })
}

test "the story shows a snake as typed, from its head to its last mark" with scenarios {
  with_tool(() => {
    write_file("mary.den", "# Mary had a little lamb\nE\\\\/ | E==- | D==- | EG=-  # first line\n")
    expect run_command("mary.den") == CommandResult {
      stdout: """
        0:00  line 2  E\\\\/ | E==- | D==- | EG=-  wakes with the thaw
        1:52  all reach the sun

        """,
    }

    expect run_command("-", input: " c\t=  | \t\n").stdout
      .starts_with("0:00  line 1  c\t=  |  wakes")
  })
}

test "a comment begins its line or follows a blank, and anything goes in it" with scenarios {
  with_tool(() => {
    write_file(
      "my.den",
      "#no space, and C#// in here\nG//- # two # signs\n  e\\\\/\t#after a tab\n    #indented\n    d/ #\n",
    )
    expect run_command("my.den") == CommandResult {
      stdout: """
        0:00  line 2  G//-  wakes with the thaw
        0:05  line 3  e\\\\/  wakes with the thaw
        0:10  line 5  d/  wakes with the thaw
        0:33  all reach the sun

        """,
    }
  })
}

test "a byte-order mark, tabs and every kind of line ending are read" with scenarios {
  with_tool(() => {
    expect run_command("-", input: "\u{feff}\tc/\r\n\r\n\t  d\r# a comment\r\t\te\n")
      == CommandResult {
        stdout: """
          0:00  line 1  c/  wakes with the thaw
          0:05  line 3  d  wakes with the thaw
          0:10  line 5  e  wakes with the thaw
          0:17  all reach the sun

          """,
      }
  })
}

test "rests delay a waking, and count in the way to the sun" with scenarios {
  with_tool(() => {
    expect run_command("-", input: "C..-/G\n         d\n                g,.\n") == CommandResult {
      stdout: """
        0:00  line 1  C..-/G  wakes with the thaw
        0:12  line 2  d  is woken early by line 1
        0:40  line 3  g,.  wakes with the thaw
        0:56  all reach the sun

        """,
    }

    expect run_command("-", input: "       a''=\nC, . A'.\n    c'''|-e\n") == CommandResult {
      stdout: """
        0:00  line 2  C, . A'.  wakes with the thaw
        0:02  line 3  c'''|-e  is woken early by line 2
        0:07  line 1  a''=  is woken early by line 2
        0:28  all reach the sun

        """,
    }
  })
}

test "--sun moves the chord, and the story tells when it really falls" with scenarios {
  set_time_limit(120s)
  with_tool(() => {
    expect run_command("- --sun 0:32", input: "c/.\n") == CommandResult {
      stdout: "0:00  line 1  c/.  wakes with the thaw\n0:33  all reach the sun\n",
    }

    expect run_command("--sun 01:04 -", input: "C..-/G\n         d\n                g,.\n")
      == CommandResult {
        stdout: """
          0:00  line 1  C..-/G  wakes with the thaw
          0:12  line 2  d  is woken early by line 1
          0:40  line 3  g,.  wakes with the thaw
          1:04  all reach the sun

          """,
      }
  })
}

test "the story follows a waking that's passed up the den, with the earliest --sun" with scenarios {
  with_tool(() => {
    expect run_command("- --sun 0:12", input: "     c\n     c\nc/\n") == CommandResult {
      stdout: """
        0:00  line 3  c/  wakes with the thaw
        0:02  line 2  c  is woken early by line 3
        0:05  line 1  c  is woken early by line 2
        0:12  all reach the sun

        """,
    }
  })
}

// The examples.

test "with no den, the example is played" with scenarios {
  set_time_limit(120s)
  with_tool(() => {
    expect run_command("") == CommandResult {
      stdout: """
        0:00  line 3  G//-\\\\\\  wakes with the thaw
        0:05  line 4  e\\\\\\//  wakes with the thaw
        0:10  line 5  d-///\\\\  is woken early by line 4
        0:15  line 6  g\\\\-\\//  wakes with the thaw
        0:20  line 7  E///-\\\\  is woken early by line 6
        0:25  line 8  g/\\\\\\/  is woken early by line 7
        1:11  all reach the sun

        """,
    }
  })
}

test "the example begins with one snake, and has both kinds of waking" {
  voices = score.compose(den.parse(example)).voices
  expect voices.size == 6
  expect voices.count(voice => voice.waking.tick == 0) == 1
  expect voices.count(voice => voice.waking.cause is :thaw) == 3
}

test "the second example is as README.md shows it, and has three snakes and every kind of mark" {
  voices = score.compose(den.parse(mary)).voices
  expect voices.size == 3
  expect mary.lines()[1..].all(line => readme.contains("\n    {line}\n"))
  expect `/\-G@',=.| `.bytes.all(mark => voices.any(voice => voice.snake.spelling[1..].has(mark)))
}

// The sound and the sampler.

test "the saved files are the den's whole sound and sampler, with or without --sun" with scenarios {
  (option, sun): (Str, clock.Seconds?) = each(("", none), ("--sun 0:15", 15))
  canon = score.compose(den.parse("    c\nC\n"), sun)
  var sound = List<u8>()
  wav.record(canon, piece => sound.extend(piece))
  with_tool(() => {
    expect run_command("{option} pair.den").exit_code == 0
    expect read_file_bytes("snakes.wav") == sound
    expect read_file("snakes.svg") == sampler.embroider(canon)
  })
}

// A den that can't be read or played.

test "a den that can't be read is reported" with scenarios {
  with_tool(() => {
    expect run_command("x")
      == CommandResult { exit_code: 2, stderr: "snakes: \"x\": no such file or folder\n" }
  })
}

test "a den with only comments and blank lines is refused" with scenarios {
  with_tool(() => check_is_refused("-", "# only a comment\n\n", 1, "no snakes"))
}

test "a mistake in the den is pointed out, and nothing is written" with scenarios {
  with_tool(() => {
    expect run_command("-", input: "@/\n @/x\n") == CommandResult {
      exit_code: 1,
      stderr: "snakes: line 2, column 4: a scale is / to rise, \\ to fall, - to hold, = to repeat, . to rest, or a note's letter\n",
    }

    expect read_file_bytes("snakes.wav") is none and read_file("snakes.svg") is none
  })
}

test "a sharp is pointed out, and nothing is written" with scenarios {
  with_tool(() => {
    expect run_command("-", input: "C#//\n") == CommandResult {
      exit_code: 1,
      stderr: "snakes: line 1, column 2: the scale has no sharps, and a comment needs a space before it\n",
    }

    expect read_file_bytes("snakes.wav") is none and read_file("snakes.svg") is none
  })
}

test "a mistake in a tune that leaps is pointed out" with scenarios {
  (text, told) = each(
    ("G c-\n  e d F\n", "line 2, column 7: the scale's five notes are C D E G A"),
    ("c/'\n", "line 1, column 3: an octave mark"),
    ("c''.a''/ C,,\n", "line 1, column 12: the tune falls below"),
  )
  with_tool(() => check_is_refused("-", text, 1, told))
}

// A time or a length that's refused.

fn check_sun_is_refused(time: Str, exit_code: u8, told: Str) {
  with_tool(() => check_is_refused("- --sun {time}", "c/\n", exit_code, told))
}

test "a --sun that isn't M:SS is a wrong option, and nothing is written" with scenarios {
  check_sun_is_refused(each("90", "1:60", "1:5", ":30", "-1:30", "1:00:00", ""), 2, "--sun")
}

test "a --sun before every snake is warm is refused, with the earliest time" with scenarios {
  check_sun_is_refused(
    each("0:00", "0:11"),
    1,
    "snakes: --sun has to be 0:12 or later, for every snake to be fully warm\n",
  )
}

test "a spring that no WAV could hold is refused" with scenarios {
  with_tool(() => {
    expect run_command("-", input: "c\n{" ".repeat(10_000)}d") == CommandResult {
      exit_code: 1,
      stderr: "snakes: this spring would last 426 minutes, which is more than a WAV can hold\n",
    }
  })
}

test "a --sun that no WAV could reach is refused, however many digits it has" with scenarios {
  minutes = each("406", "500", "4294967295", "4294967296", "99999999999999999999999")
  check_sun_is_refused(
    "{minutes}:00",
    1,
    "snakes: this spring would last {minutes} minutes, which is more than a WAV can hold\n",
  )
}

test "a huge --sun's minutes are told without their leading zeros" with scenarios {
  check_sun_is_refused("0099999999999999999999:00", 1, "last 99999999999999999999 minutes")
}

test "a den that no time can fit is too long for a WAV, whatever its --sun" with scenarios {
  (holds, time, minutes) = each(
    (3802, "3:30", "405"),
    (3802, "405:39", "405"),
    (3802, "405:40", "405"),
    (4000, "0:00", "426"),
    (4000, "410:00", "426"),
    (4000, "500:00", "500"),
    (4000, "4294967296:00", "4294967296"),
  )
  with_tool(() => {
    expect run_command("- --sun {time}", input: "c{"-".repeat(holds)}\n") == CommandResult {
      exit_code: 1,
      stderr: "snakes: this spring would last {minutes} minutes, which is more than a WAV can hold\n",
    }
  })
}

test "the longest tune that fits is told its earliest time" with scenarios {
  text = "c{"-".repeat(3801)}\n"
  with_tool(() => check_is_refused("- --sun 3:30", text, 1, "405:32 or later"))
  expect score.compose(den.parse(text), 405 * 60 + 32, wav.longest_score_ticks) succeeds
}
