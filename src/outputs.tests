// These tests run the real main on a simulated machine, and see which files it keeps.
import file_details
import sim
import server/scenarios { CommandResult, read_file, read_file_bytes, run_command, write_file }
import ./main { check_is_refused, every_file, with_tool }
import ./scribbles { Scribbles }

type Output = wav | svg

// A den is kept.

test "the den is never overwritten" with scenarios {
  option = each("--wav", "--svg")
  with_tool(() => {
    write_file("my.den", "c/\n")
    check_is_refused("my.den {option} ./my.den", "", 2, "is the den itself")
  })
}

test "a den that's named as an output by a slip, or is piped in, is kept" with scenarios {
  command = each("--svg pair.den", "- --svg pair.den")
  with_tool(() => check_is_refused(command, "    c\nC\n", 2, "\"pair.den\" holds a den"))
}

// The den may be a draft, with anything else in the lines around its snakes.
test "no file with a snake in it is overwritten, whichever den is played" (
  lines: Scribbles,
  heading: Text,
  ending: List<u8>,
  output: Output,
) with scenarios {
  kept = concat([heading.replace("\u{0}", ""), "\n", scribbles.typed(lines), ending])
  with_tool(() => {
    write_file("kept", kept)
    for operand in ["-", "pair.den", ""] {
      result = run_command("{operand} --{output.name} kept", input: "c")
      expect result.exit_code == 2 and read_file_bytes("kept") == kept
    }

    expect read_file_bytes("snakes.wav") is none and read_file_bytes("snakes.svg") is none
  })
}

test "a den with leaps and rests is kept" with scenarios {
  with_tool(() => {
    write_file("old.den", "G | c-e | e=. c'\n")
    check_is_refused("- --svg old.den", "C/\n", 2, "\"old.den\" holds a den")
  })
}

test "a den whose comment needs a space can't be played, but is still kept" with scenarios {
  with_tool(() => {
    write_file("old.den", "e/# my tune\n")
    check_is_refused("- --svg old.den", "C/\n", 2, "\"old.den\" holds a den")
    check_is_refused("old.den", "", 1, "line 1, column 3")
  })
}

test "a line of prose that spells a snake makes an SVG a den" with scenarios {
  with_tool(() => {
    write_file("old.svg", "<svg>\na cage.\n</svg>\n")
    check_is_refused("- --svg old.svg", "c/\n", 2, "holds a den")
  })
}

// A tool that adds a byte-order mark may not notice that there's one already.
test "a den that begins with two byte-order marks is kept" with scenarios {
  marked = "\u{feff}\u{feff}c/\n"
  with_tool(() => {
    write_file("marked.den", marked)
    expect run_command("- --svg marked.den", input: marked).exit_code == 2
    expect read_file("marked.den") == marked
  })
}

// Any other file is kept, unless it's empty, a WAV or an SVG.

// Expects the file to be refused as this output, under its default name and under another.
fn check_is_kept(contents: [u8], output: Output) {
  for (option, name) in [("", "snakes.{output.name}"), ("--{output.name} mine", "mine")] {
    write_file(name, contents)
    check_is_refused("- {option}", "c/\n", 2, "\"{name}\"")
  }
}

test "a draft that can't be played isn't overwritten, and nor is a note" with scenarios {
  output = each(Output.all)
  mine = each(
    copy "E D C D | E E F-\n".bytes,
    [0xff, 0xfe, 'c', 0, '/', 0, '\n', 0],  // UTF-16.
    copy "# a\u{0}b\nG//\n".bytes,
    copy "Things to try: longer rests.\n".bytes,
  )
  with_tool(() => check_is_kept(mine, output))
}

// How a WAV or an SVG may begin. A ? in the WAV's stands for any byte.
const openings: [Str] = ["RIFF????WAVE", "<svg", "<?xml"]

fn is_free(opening: Str, at: Size) -> Bool { opening.starts_with("RIFF") and opening[at] == '?' }

type Mine = List<u8>
  where not it.is_empty() and not openings.any(opening => {
    it.size >= opening.size
      and List
        .filled_by(opening.size, at => at)
        .all(at => is_free(opening, at) or it[at] == opening[at])
  })

test "no file is replaced unless it's empty, a WAV or an SVG" (mine: Mine, output: Output)
    with scenarios {
  with_tool(() => check_is_kept(mine, output))
}

test "a file that only nearly begins as a WAV or an SVG does is kept" with scenarios {
  (opening, output) = (openings[each(0..3)], each(Output.all))
  with_tool(() => {
    for lead in [" ", "\n", "\u{0}", "\u{feff}"] { check_is_kept(concat([lead, opening]), output) }
    for at in 0..opening.size {
      if at > 0 { check_is_kept(opening[..at], output) }
      if is_free(opening, at) { continue }
      var altered = concat([opening, " and more"])
      altered[at] ^= 0x20
      check_is_kept(altered, output)
    }
  })
}

test "a file that begins as a WAV or an SVG does is kept if it has a snake in it" with scenarios {
  (opening, output) = (openings[each(0..3)], each(Output.all))
  with_tool(() => check_is_kept("{opening}\nc/\n", output))
}

// Samples can spell a snake by chance.
test "an empty file, a WAV or an SVG is replaced, by either output" with scenarios {
  before = each(
    "",
    "RIFF....WAVE",
    "RIFF\u{0}\u{0}\u{0}\u{0}WAVE\nc/\n",
    "<svg",
    "<svg>\n# c/\n</svg>\n",
    "<?xml version=\"1.0\"?>\n<svg xmlns=\"http://www.w3.org/2000/svg\"/>\n",
  )
  with_tool(() => {
    write_file("snakes.wav", before)
    write_file("snakes.svg", before)
    expect run_command("-", input: "c").exit_code == 0
    expect read_file_bytes("snakes.wav")?.contains("WAVEfmt") == true
    expect read_file("snakes.svg")?.contains("Music for Waking Snakes") == true
  })
}

// The two outputs need a file each.

test "the sound and the sampler go where they're told, but not to one file" with scenarios {
  with_tool(() => {
    check_is_refused("- --wav both --svg ./both", "c/\n", 2, "a file each")

    expect run_command("pair.den --wav a --svg b").exit_code == 0
    expect read_file_bytes("a")?.starts_with("RIFF") == true
    expect read_file("b")?.starts_with("<svg") == true
  })
}

// An output that can't be saved changes no file.

table Unsavable    | path: Str {
  missing_folder   | "nodir/a"
  file_as_folder   | "old/a"
  folder           | "folder"
  folder_slash     | "folder/"
  missing_slash    | "nodir/"
  working_folder   | "."
  read_only_file   | "read-only"
  in_locked_folder | "locked/old"
  new_in_locked    | "locked/new"
  link_to_folder   | "to-folder"
  link_to_nowhere  | "to-nowhere"
  missing_in_dev   | "/dev/nodir/a"
  folder_in_dev    | "/dev/folder"
  read_only_device | "/dev/read-only"
  new_in_sys       | "/sys/a"
  read_only_in_sys | "/sys/read-only"
}

fn lay_obstacles() {
  for path in ["old", "folder/old", "locked/old", "/dev/folder/a"] { write_file(path, "<svg/>") }
  for path in ["read-only", "/dev/read-only", "/sys/read-only"] { write_file(path, "<svg/>") }
  scenarios.main_host().run_function(() => {
    file_details.chmod("read-only", 0o444)
    file_details.chmod("/dev/read-only", 0o444)
    file_details.chmod("/sys/read-only", 0o444)
    file_details.chmod("locked", 0o555)
    file_details.chmod("/sys", 0o555)
    file_details.make_symlink("folder", "to-folder")
    file_details.make_symlink("nodir/a", "to-nowhere")
  })
}

test "if either output can't be saved, it's named, and no file changes or appears" with scenarios {
  bad = each(Unsavable.all).path
  (bad_option, other_option) = each(("--wav", "--svg"), ("--svg", "--wav"))
  with_tool(() => {
    lay_obstacles()
    for other in ["old", "new"] {
      check_is_refused("- {bad_option} {bad} {other_option} {other}", "c", 2, "\"{bad}")
    }
  })
}

test "a sampler that can't be saved doesn't cost the old sound" with scenarios {
  with_tool(() => {
    expect run_command("pair.den").exit_code == 0
    sound = read_file_bytes("snakes.wav")
    expect run_command("- --svg nodir/a.svg", input: "G/\\\n")
      == CommandResult { exit_code: 2, stderr: "snakes: \"nodir/a.svg\": no such file or folder\n" }
    is_kept = read_file_bytes("snakes.wav") == sound
    expect is_kept
  })
}

test "if neither output can be saved, the sound is named" with scenarios {
  with_tool(() => {
    expect run_command("pair.den --wav no/a --svg nor/b")
      == CommandResult { exit_code: 2, stderr: "snakes: \"no/a\": no such file or folder\n" }
  })
}

// An output may change during the run.

// A save writes a hidden draft, and then renames it. Returns how much of that has been written.
fn draft_size(name: Str) -> Size {
  every_file().map((path, bytes) => if path.starts_with(".{name}.") { bytes.size } else { 0 }).sum()
}

// The command is paused before each of its file operations in turn, in four shifts.
test "a den that takes an output's name is kept, until that output is whole" with scenarios {
  set_time_limit(120s)
  (name, shift) = (each("snakes.wav", "snakes.svg"), each(1..=4))
  with_tool(() => {
    for operation in shift..1000 by 4 {
      for path, _ in every_file() { scenarios.remove_file(path) }
      write_file("my.den", "c")
      (result, moved) = sim.pause_at_file_operation(
        operation,
        1m,
        () => run_command("my.den --sun 0:07"),
        _ => {
          before = (draft_size(name), read_file_bytes(name) is not none)
          scenarios.main_host().run_function(() => io.rename("my.den", "./{name}"))
          before
        },
      )
      (drafted, was_saved) = moved else return
      left = read_file_bytes(name) else panic("the name is gone")
      if left != "c".bytes {
        expect drafted == left.size
      } else if not was_saved {
        expect result.exit_code == 2 and result.stdout == ""
        expect result.stderr.contains("\"{name}\"") or result.stderr.contains("\"my.den\": no such")
        expect every_file().all((path, _) => path == name or path == "snakes.wav")
      }
    }

    panic("the command has more operations than were tried")
  })
}

// Vetting the outputs takes about 35 file operations, and writing a minute of sound takes about 40
// more. Any of those 40 would do, and the test expects to find some sound in the draft.
const operation_during_the_sound = 50

// Root may write any file, so test/moved.sh can't try this.
test "an output that's made read-only during the run is kept" with scenarios {
  name = each("snakes.wav", "snakes.svg")
  with_tool(() => {
    write_file(name, "<svg/>")
    (result, _) = sim.pause_at_file_operation(
      operation_during_the_sound,
      1m,
      () => run_command("pair.den --sun 1:00"),
      _ => {
        expect draft_size("snakes.wav") > 0
        scenarios.main_host().run_function(() => file_details.chmod("./{name}", 0o444))
      },
    )
    expect result
      == CommandResult { exit_code: 2, stderr: "snakes: \"{name}\": access is denied\n" }
    expect read_file(name) == "<svg/>"
  })
}
