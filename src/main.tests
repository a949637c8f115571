// These tests run the real main on a simulated machine.
import file_details
import sim
import server/scenarios { CommandResult, read_file, read_file_bytes, run_command, write_file }
import ./scribbles { Scribbles }

fn with_tool(scene: fn()) {
  scenarios.run(main, autostart: false, files: [("pair.den", "    c\nC\n")], scene)
}

test "it tells who woke when, and why" with scenarios {
  with_tool(() => {
    expect run_command("pair.den") == CommandResult {
      stdout: """
        0:00  line 2  C  wakes with the thaw
        0:02  line 1  c  is woken early by line 2
        0:10  all reach the sun

        """,
    }
  })
}

test "the example begins with one snake, and has both kinds of waking" {
  voices = score.compose(den.parse(example)).voices
  expect voices.size == 6
  expect voices.count(voice => voice.waking.tick == 0) == 1
  expect voices.count(voice => voice.waking.cause is :thaw) == 3
}

const readme: Str = embed "../README.md"
const mary: Str = embed "../examples/mary.den"

test "the second example is as README.md shows it, and has three snakes and every kind of mark" {
  voices = score.compose(den.parse(mary)).voices
  expect voices.size == 3
  expect mary.lines()[1..].all(line => readme.contains("\n    {line}\n"))
  expect `/\-G@',=.| `.bytes.all(mark => voices.any(voice => voice.snake.spelling[1..].has(mark)))
}

test "a mistake in the den is pointed out, and nothing is written" with scenarios {
  with_tool(() => {
    expect run_command("-", input: "@/\n @/x\n") == CommandResult {
      exit_code: 1,
      stderr: "snakes: line 2, column 4: a scale is / to rise, \\ to fall, - to hold, = to repeat, . to rest, or a note's letter\n",
    }

    expect read_file_bytes("snakes.wav") is none and read_file("snakes.svg") is none
  })
}

test "a den that can't be read is reported" with scenarios {
  with_tool(() => {
    expect run_command("x")
      == CommandResult { exit_code: 2, stderr: "snakes: \"x\": no such file or folder\n" }
  })
}

test "the den is never overwritten" with scenarios {
  option = each("--wav", "--svg")
  with_tool(() => {
    result = run_command("pair.den {option} ./pair.den")
    expect result.exit_code == 2 and result.stderr.contains("is the den itself")
    expect read_file("pair.den") == "    c\nC\n"
  })
}

test "a spring that no WAV could hold is refused" with scenarios {
  with_tool(() => {
    expect run_command("-", input: "c\n{" ".repeat(10_000)}d") == CommandResult {
      exit_code: 1,
      stderr: "snakes: this spring would last 426 minutes, which is more than a WAV can hold\n",
    }
  })
}

test "the sound and the sampler go where they're told, but not to one file" with scenarios {
  with_tool(() => {
    expect run_command("pair.den --wav a --svg ./a").exit_code == 2
    expect read_file_bytes("a") is none

    expect run_command("pair.den --wav a --svg b").exit_code == 0
    expect read_file_bytes("a")?.starts_with("RIFF") == true
    expect read_file("b")?.starts_with("<svg") == true
  })
}

test "the saved files are the whole sound and the whole sampler of the den" with scenarios {
  canon = score.compose(den.parse("    c\nC\n"))
  var sound = List<u8>()
  wav.record(canon, piece => sound.extend(piece))
  with_tool(() => {
    expect run_command("pair.den").exit_code == 0
    expect read_file_bytes("snakes.wav") == sound
    expect read_file("snakes.svg") == sampler.embroider(canon)
  })
}

test "a den that's named as an output by a slip, or is piped in, is kept" with scenarios {
  command = each("--svg pair.den", "- --svg pair.den")
  with_tool(() => {
    result = run_command(command, input: "    c\nC\n")
    expect result.exit_code == 2 and result.stdout == ""
    expect read_file("pair.den") == "    c\nC\n"
  })
}

type Output = wav | svg

// The den may be a draft, with anything else in the lines around its snakes.
test "no file with a snake in it is overwritten, whichever den is played" (
  lines: Scribbles,
  heading: Text,
  ending: List<u8>,
  output: Output,
) with scenarios {
  kept = concat([heading.replace("\u{0}", ""), "\n", scribbles.typed(lines), ending])
  with_tool(() => {
    write_file("kept", kept)
    for operand in ["-", "pair.den", ""] {
      result = run_command("{operand} --{output.name} kept", input: "c")
      expect result.exit_code == 2 and read_file_bytes("kept") == kept
    }

    expect read_file_bytes("snakes.wav") is none and read_file_bytes("snakes.svg") is none
  })
}

// Expects the file to be refused as this output, under its default name and under another.
fn check_is_kept(contents: [u8], output: Output) {
  for (option, name) in [("", "snakes.{output.name}"), ("--{output.name} mine", "mine")] {
    write_file(name, contents)
    before = every_file()
    result = run_command("- {option}", input: "c/\n")
    expect result.exit_code == 2 and result.stdout == "" and result.stderr.contains("\"{name}\"")
    is_unchanged = every_file() == before
    expect is_unchanged
  }
}

test "a draft that can't be played isn't overwritten, and nor is a note" with scenarios {
  output = each(Output.all)
  mine = each(
    copy "E D C D | E E F-\n".bytes,
    [0xff, 0xfe, 'c', 0, '/', 0, '\n', 0],  // UTF-16.
    copy "# a\u{0}b\nG//\n".bytes,
    copy "Things to try: longer rests.\n".bytes,
  )
  with_tool(() => check_is_kept(mine, output))
}

// How a WAV or an SVG may begin. A ? in the WAV's stands for any byte.
const openings: [Str] = ["RIFF????WAVE", "<svg", "<?xml"]

fn is_free(opening: Str, at: Size) -> Bool { opening.starts_with("RIFF") and opening[at] == '?' }

type Mine = List<u8>
  where not it.is_empty() and not openings.any(opening => {
    it.size >= opening.size
      and List
        .filled_by(opening.size, at => at)
        .all(at => is_free(opening, at) or it[at] == opening[at])
  })

test "no file is replaced unless it's empty, a WAV or an SVG" (mine: Mine, output: Output)
    with scenarios {
  with_tool(() => check_is_kept(mine, output))
}

test "nor is one that only nearly begins as they do" with scenarios {
  (opening, output) = (openings[each(0..3)], each(Output.all))
  with_tool(() => {
    for lead in [" ", "\n", "\u{0}", "\u{feff}"] { check_is_kept(concat([lead, opening]), output) }
    for at in 0..opening.size {
      if at > 0 { check_is_kept(opening[..at], output) }
      if is_free(opening, at) { continue }
      var altered = concat([opening, " and more"])
      altered[at] ^= 0x20
      check_is_kept(altered, output)
    }
  })
}

test "nor is one that begins as they do, but has a snake in it" with scenarios {
  (opening, output) = (openings[each(0..3)], each(Output.all))
  with_tool(() => check_is_kept("{opening}\nc/\n", output))
}

// Samples can spell a snake by chance.
test "an empty file, a WAV or an SVG is replaced, by either output" with scenarios {
  before = each(
    "",
    "RIFF....WAVE",
    "RIFF\u{0}\u{0}\u{0}\u{0}WAVE\nc/\n",
    "<svg",
    "<svg>\n# c/\n</svg>\n",
    "<?xml version=\"1.0\"?>\n<svg xmlns=\"http://www.w3.org/2000/svg\"/>\n",
  )
  with_tool(() => {
    write_file("snakes.wav", before)
    write_file("snakes.svg", before)
    expect run_command("-", input: "c").exit_code == 0
    expect read_file_bytes("snakes.wav")?.contains("WAVEfmt") == true
    expect read_file("snakes.svg")?.contains("Music for Waking Snakes") == true
  })
}

// A save writes a hidden draft, and then renames it. Returns how much of that has been written.
fn draft_size(name: Str) -> Size {
  every_file().map((path, bytes) => if path.starts_with(".{name}.") { bytes.size } else { 0 }).sum()
}

// The command is paused before each of its file operations in turn, in four shifts.
test "a den that takes an output's name is kept, until that output is whole" with scenarios {
  set_time_limit(120s)
  (name, shift) = (each("snakes.wav", "snakes.svg"), each(1..=4))
  with_tool(() => {
    for operation in shift..1000 by 4 {
      for path, _ in every_file() { scenarios.remove_file(path) }
      write_file("my.den", "c")
      (result, moved) = sim.pause_at_file_operation(
        operation,
        1m,
        () => run_command("my.den --sun 0:07"),
        _ => {
          before = (draft_size(name), read_file_bytes(name) is not none)
          scenarios.main_host().run_function(() => io.rename("my.den", "./{name}"))
          before
        },
      )
      (drafted, was_saved) = moved else return
      left = read_file_bytes(name) else panic("the name is gone")
      if left != "c".bytes {
        expect drafted == left.size
      } else if not was_saved {
        expect result.exit_code == 2 and result.stdout == ""
        expect result.stderr.contains("\"{name}\"") or result.stderr.contains("\"my.den\": no such")
        expect every_file().all((path, _) => path == name or path == "snakes.wav")
      }
    }

    panic("the command has more operations than were tried")
  })
}

// Root may write any file, so test/moved.sh can't try this.
test "an output that's made read-only during the run is kept" with scenarios {
  name = each("snakes.wav", "snakes.svg")
  with_tool(() => {
    write_file(name, "<svg/>")
    (result, _) = sim.pause_at_file_operation(
      50,
      1m,
      () => run_command("pair.den --sun 1:00"),
      _ => {
        expect draft_size("snakes.wav") > 0
        scenarios.main_host().run_function(() => file_details.chmod("./{name}", 0o444))
      },
    )
    expect result
      == CommandResult { exit_code: 2, stderr: "snakes: \"{name}\": access is denied\n" }
    expect read_file(name) == "<svg/>"
  })
}

test "a sharp is pointed out, and nothing is written" with scenarios {
  with_tool(() => {
    expect run_command("-", input: "C#//\n") == CommandResult {
      exit_code: 1,
      stderr: "snakes: line 1, column 2: the scale has no sharps, and a comment needs a space before it\n",
    }

    expect read_file_bytes("snakes.wav") is none and read_file("snakes.svg") is none
  })
}

test "a comment begins its line or follows a blank, and anything goes in it" with scenarios {
  with_tool(() => {
    write_file(
      "my.den",
      "#no space, and C#// in here\nG//- # two # signs\n  e\\\\/\t#after a tab\n    #indented\n    d/ #\n",
    )
    expect run_command("my.den") == CommandResult {
      stdout: """
        0:00  line 2  G//-  wakes with the thaw
        0:05  line 3  e\\\\/  wakes with the thaw
        0:10  line 5  d/  wakes with the thaw
        0:33  all reach the sun

        """,
    }
  })
}

test "a den whose comment needs a space can't be played, but is still kept" with scenarios {
  with_tool(() => {
    write_file("old.den", "e/# my tune\n")
    as_output = run_command("- --svg old.den", input: "C/\n")
    expect as_output.exit_code == 2 and as_output.stdout == ""
    expect as_output.stderr.contains("\"old.den\" holds a den")

    played = run_command("old.den")
    expect played.exit_code == 1 and played.stdout == ""
    expect played.stderr.contains("line 1, column 3")
  })
}

// A tool that adds a byte-order mark may not notice that there's one already.
test "a den that begins with two byte-order marks is kept" with scenarios {
  marked = "\u{feff}\u{feff}c/\n"
  with_tool(() => {
    write_file("marked.den", marked)
    expect run_command("- --svg marked.den", input: marked).exit_code == 2
    expect read_file("marked.den") == marked
  })
}

test "a sampler that can't be saved doesn't cost the old sound" with scenarios {
  with_tool(() => {
    expect run_command("pair.den").exit_code == 0
    sound = read_file_bytes("snakes.wav")
    expect run_command("- --svg nodir/a.svg", input: "G/\\\n")
      == CommandResult { exit_code: 2, stderr: "snakes: \"nodir/a.svg\": no such file or folder\n" }
    is_kept = read_file_bytes("snakes.wav") == sound
    expect is_kept
  })
}

test "a sampler that can't be saved leaves no new sound" with scenarios {
  with_tool(() => {
    expect run_command("- --wav new.wav --svg nodir/a.svg", input: "G/\\\n").exit_code == 2
    expect run_command("new.wav")
      == CommandResult { exit_code: 2, stderr: "snakes: \"new.wav\": no such file or folder\n" }
  })
}

table Unsavable    | path: Str {
  missing_folder   | "nodir/a"
  file_as_folder   | "old/a"
  folder           | "folder"
  folder_slash     | "folder/"
  missing_slash    | "nodir/"
  working_folder   | "."
  read_only_file   | "read-only"
  in_locked_folder | "locked/old"
  new_in_locked    | "locked/new"
  link_to_folder   | "to-folder"
  link_to_nowhere  | "to-nowhere"
  missing_in_dev   | "/dev/nodir/a"
  folder_in_dev    | "/dev/folder"
  read_only_device | "/dev/read-only"
  new_in_sys       | "/sys/a"
  read_only_in_sys | "/sys/read-only"
}

fn lay_obstacles() {
  for path in ["old", "folder/old", "locked/old", "/dev/folder/a"] { write_file(path, "<svg/>") }
  for path in ["read-only", "/dev/read-only", "/sys/read-only"] { write_file(path, "<svg/>") }
  scenarios.main_host().run_function(() => {
    file_details.chmod("read-only", 0o444)
    file_details.chmod("/dev/read-only", 0o444)
    file_details.chmod("/sys/read-only", 0o444)
    file_details.chmod("locked", 0o555)
    file_details.chmod("/sys", 0o555)
    file_details.make_symlink("folder", "to-folder")
    file_details.make_symlink("nodir/a", "to-nowhere")
  })
}

fn every_file() -> Map<Text, List<u8>> { scenarios.main_host().edit_disk(disk => copy disk.files) }

test "if either output can't be saved, it's named, and no file changes or appears" with scenarios {
  bad = each(Unsavable.all).path
  (bad_option, other_option) = each(("--wav", "--svg"), ("--svg", "--wav"))
  with_tool(() => {
    lay_obstacles()
    before = every_file()
    for other in ["old", "new"] {
      result = run_command("- {bad_option} {bad} {other_option} {other}", input: "c")
      expect result.exit_code == 2 and result.stdout == "" and result.stderr.contains("\"{bad}")
      is_unchanged = every_file() == before
      expect is_unchanged
    }
  })
}

test "if neither output can be saved, the sound is named" with scenarios {
  with_tool(() => {
    expect run_command("pair.den --wav no/a --svg nor/b")
      == CommandResult { exit_code: 2, stderr: "snakes: \"no/a\": no such file or folder\n" }
  })
}

test "the story shows a snake as typed, from its head to its last mark" with scenarios {
  with_tool(() => {
    write_file("mary.den", "# Mary had a little lamb\nE\\\\/ | E==- | D==- | EG=-  # first line\n")
    expect run_command("mary.den") == CommandResult {
      stdout: """
        0:00  line 2  E\\\\/ | E==- | D==- | EG=-  wakes with the thaw
        1:52  all reach the sun

        """,
    }

    expect run_command("-", input: " c\t=  | \t\n").stdout
      .starts_with("0:00  line 1  c\t=  |  wakes")
  })
}

test "a mistake in a tune that leaps is pointed out" with scenarios {
  (text, told) = each(
    ("G c-\n  e d F\n", "line 2, column 7: the scale's five notes are C D E G A"),
    ("c/'\n", "line 1, column 3: an octave mark"),
    ("c''.a''/ C,,\n", "line 1, column 12: the tune falls below"),
  )
  with_tool(() => {
    result = run_command("-", input: text)
    expect result.exit_code == 1 and result.stdout == "" and result.stderr.contains(told)
  })
}

test "rests delay a waking, and count in the way to the sun" with scenarios {
  with_tool(() => {
    expect run_command("-", input: "C..-/G\n         d\n                g,.\n") == CommandResult {
      stdout: """
        0:00  line 1  C..-/G  wakes with the thaw
        0:12  line 2  d  is woken early by line 1
        0:40  line 3  g,.  wakes with the thaw
        0:56  all reach the sun

        """,
    }

    expect run_command("-", input: "       a''=\nC, . A'.\n    c'''|-e\n") == CommandResult {
      stdout: """
        0:00  line 2  C, . A'.  wakes with the thaw
        0:02  line 3  c'''|-e  is woken early by line 2
        0:07  line 1  a''=  is woken early by line 2
        0:28  all reach the sun

        """,
    }
  })
}

test "a den with leaps and rests is kept" with scenarios {
  with_tool(() => {
    write_file("old.den", "G | c-e | e=. c'\n")
    result = run_command("- --svg old.den", input: "C/\n")
    expect result.exit_code == 2 and result.stdout == ""
    expect result.stderr.contains("\"old.den\" holds a den")
    expect read_file("old.den") == "G | c-e | e=. c'\n"
  })
}

test "--sun moves the chord, and the story tells when it really falls" with scenarios {
  set_time_limit(120s)
  with_tool(() => {
    expect run_command("- --sun 0:32", input: "c/.\n") == CommandResult {
      stdout: "0:00  line 1  c/.  wakes with the thaw\n0:33  all reach the sun\n",
    }

    expect run_command("--sun 01:04 -", input: "C..-/G\n         d\n                g,.\n")
      == CommandResult {
        stdout: """
          0:00  line 1  C..-/G  wakes with the thaw
          0:12  line 2  d  is woken early by line 1
          0:40  line 3  g,.  wakes with the thaw
          1:04  all reach the sun

          """,
      }
  })
}

test "the sound and the sampler both follow --sun" with scenarios {
  canon = score.compose(den.parse("    c\nC\n"), sun: 15)
  var sound = List<u8>()
  wav.record(canon, piece => sound.extend(piece))
  with_tool(() => {
    expect run_command("--sun 0:15 pair.den").exit_code == 0
    expect read_file_bytes("snakes.wav") == sound
    expect read_file("snakes.svg") == sampler.embroider(canon)
  })
}

fn check_sun_is_refused(time: Str, exit_code: u8, told: Str) {
  with_tool(() => {
    before = every_file()
    result = run_command("- --sun {time}", input: "c/\n")
    expect result.exit_code == exit_code and result.stdout == "" and result.stderr.contains(told)
    expect every_file() == before
  })
}

test "a --sun that isn't M:SS is a wrong option, and nothing is written" with scenarios {
  check_sun_is_refused(each("90", "1:60", "1:5", ":30", "-1:30", "1:00:00", ""), 2, "--sun")
}

test "a --sun before every snake is warm is refused, with the earliest time" with scenarios {
  check_sun_is_refused(
    each("0:00", "0:11"),
    1,
    "snakes: --sun has to be 0:12 or later, for every snake to be fully warm\n",
  )
}

test "a --sun that no WAV could reach is refused, however many digits it has" with scenarios {
  minutes = each("406", "500", "4294967295", "4294967296", "99999999999999999999999")
  check_sun_is_refused(
    "{minutes}:00",
    1,
    "snakes: this spring would last {minutes} minutes, which is more than a WAV can hold\n",
  )
}

test "a den that no time can fit is too long for a WAV, whatever its --sun" with scenarios {
  (holds, time, minutes) = each(
    (3802, "3:30", "405"),
    (3802, "405:39", "405"),
    (3802, "405:40", "405"),
    (4000, "0:00", "426"),
    (4000, "410:00", "426"),
    (4000, "500:00", "500"),
    (4000, "4294967296:00", "4294967296"),
  )
  with_tool(() => {
    expect run_command("- --sun {time}", input: "c{"-".repeat(holds)}\n") == CommandResult {
      exit_code: 1,
      stderr: "snakes: this spring would last {minutes} minutes, which is more than a WAV can hold\n",
    }
  })
}

test "the longest tune that fits is told its earliest time" with scenarios {
  text = "c{"-".repeat(3801)}\n"
  with_tool(() => {
    result = run_command("- --sun 3:30", input: text)
    expect result.exit_code == 1
      and result.stdout == ""
      and result.stderr.contains("405:32 or later")
  })

  expect score.compose(den.parse(text), 405 * 60 + 32, wav.longest_score_ticks) succeeds
}
