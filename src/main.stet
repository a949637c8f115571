import cli
import file_changes
import io
import ./clock
import ./den
import ./sampler
import ./score
import ./story
import ./wav

const example: Str = embed "../examples/narcisse.den"

// Turns a den of snakes into an organ canon and an embroidered score.
//
// Each line of DEN is a snake, such as g//-\. Its head is its first note: one of C D E G A, or
// c d e g a an octave up, or @ for c. After that, each of these takes a beat: / rises, \ falls,
// a letter or @ strikes that very note, = strikes the last note again, . rests, and - holds a note
// or a rest. Right after a letter or @, each ' raises it an octave and each , lowers it, from C,
// up to c'''. Bars (|), spaces and tabs take no time, as in E\\/ | E==- | D==- | EG=-
// Indent a line to bury it deeper.
//
// The closing chord falls once every snake has basked for four repeats. With --sun 3:30, it falls
// instead on the slow beat (2.56 s) nearest to 3:30, and the snakes bask for longer or for less.
// A time before they're all fully warm is refused, and you're told the earliest.
data Options {
  den: cli.FileOrDash?,  // a file, or - for standard input; leave it out to hear an example
  wav: cli.File?,        // where to write the sound, in place of snakes.wav
  svg: cli.File?,        // where to write the sampler, in place of snakes.svg
  sun: clock.Reading?,   // when to strike the closing chord, counted from the start of the music
}

Options is cli.Cli { den as "DEN", sun as "--sun M:SS" }

// `file` is the file that the den is kept in, if that's known.
data Source { bytes: List<u8>, file: io.Stat? = none }

fn read_den(operand: cli.FileOrDash?) -> Source {
  named = operand else return Source { bytes: example.bytes }
  if named.path() is some(path) {
    return Source { bytes: io.reader(path).read_all(), file: io.stat(path) }
  }

  redirected = io.open_stdin() else return Source { bytes: io.read_stdin() }
  Source { bytes: redirected.read_all(), file: redirected.stat() }
}

// An old output may hold gigabytes, so only this much of it is searched for a snake.
const searched_bytes = 1 << 20

// Text has no zero bytes. A WAV's header does, so samples that spell a snake by chance aren't seen.
fn holds_a_den(start: [u8]) -> Bool { den.has_a_snake(start.cut(0).0.utf8_lossy()) }

fn is_wav_or_svg(start: [u8]) -> Bool {
  (start.starts_with("RIFF") and start.slice(8, 12) == "WAVE".bytes)
    or start.starts_with("<svg")
    or start.starts_with("<?xml")
}

// A terminal or /dev/null doesn't count, since there's no file there for the story to spoil.
fn is_stream(path: Path, stream: Path) -> Bool {
  printed = io.stat(stream) else return false
  printed.kind is not :char_device and io.stat(path) is some(file) and file.is_same_file(printed)
}

// `io.save` adds to the file of standard output or error if it's given a descriptor's name. By any
// other name, it replaces that file too.
fn is_added_to(path: Path) -> Bool {
  spelling = "{path}"
  names = spelling.split('/').filter(name => name is not "" | ".")
  spelling.starts_with("/")
    and names is ["dev", "stdin" | "stdout" | "stderr"] | ["dev", "fd", _]
    and (is_stream(path, "/dev/stdout") or is_stream(path, "/dev/stderr"))
}

fn stat_unless_den(source: Source, output: Path) -> io.Stat? {
  claim if succeeds {
    io.stat(output) called and every io.stat(_) returned found {
      if found is some(other) and source.file is some(file) {
        (file.device, file.inode) != (other.device, other.inode)
      }
    }
  }

  other = try io.stat(output)
  if source.file is some(file) and file.is_same_file(other) {
    fail cli.invalid("snakes", "{output} is the den itself")
  }

  other
}

// A den's file isn't always known, and an output may be any file at all, so its contents count too.
fn refuse_overwriting(source: Source, output: Path) {
  claim if succeeds { stat_unless_den(source, output) returned _ }

  other = stat_unless_den(source, output) else return
  if other.kind is not :file or other.size == 0 { return }

  opened = io.open(output)
  start = opened.reader(max_bytes: searched_bytes).read_all()
  if holds_a_den(start) {
    fail cli.invalid("snakes", "{output} holds a den, so it can't be an output")
  }

  if not is_wav_or_svg(start) and not is_added_to(output) {
    fail cli.invalid("snakes", "{output} isn't a WAV or an SVG, so it won't be replaced")
  }
}

fn refuse_sharing(output: Path, other_output: Path) {
  // Unlike is_same_file, this also compares files that don't exist yet.
  is_same_place = io.is_within(output, other_output) and io.is_within(other_output, output)
  if is_same_place or io.is_same_file(output, other_output) {
    fail cli.invalid("snakes", "the sound and the sampler need a file each, but {output} is both")
  }
}

type Abandoned { name: Text }

// Returns the name of the file that a save would replace, once links are followed, or none if
// `io.save` would write in place, as in /dev or /sys. It finds out by beginning a save and
// abandoning it, so it fails for a missing folder, a folder's name or a lack of permission.
fn destination(path: Path) -> Text? {
  file_changes.save_by_writer(path, draft => fail Abandoned { name: draft.name }) catch failure {
    match failure {
      Abandoned(save) => return save.name
      io.Error { reason: :invalid, .. } => {}
      io.Error(e) => fail io.error(path, e.reason)  // `e` may name where a link leads.
    }
  }

  none
}

// A save in place can't be abandoned. A device is tried by writing nothing to it, but that would
// empty a file.
fn refuse_unsavable(path: Path) {
  if destination(path) is not none or is_stream(path, "/dev/stdout") { return }

  if io.stat(path)?.kind != :file {
    io.save(path, "")
  } else if FileInfo.check_access(path, :write) is :failed(reason) {
    fail io.error(path, reason)
  }
}

// A run can take minutes, in which a name may come to mean another file. And some names only show
// that they're one file once it exists, as when a link led to nothing.
fn judge_again(source: Source, output: Path, other_output: Path) {
  refuse_sharing(output, other_output)
  refuse_overwriting(source, output)
}

// The new file is whole and on the disk before the old one is judged, so only a rename is left.
fn replace_output<E>(
  source: Source,
  output: Path,
  other_output: Path,
  fill: fn(fn([u8]) fails io.Error) fails E | io.Error,
) {
  file_changes.save_by_writer(output, draft => {
    claim if succeeds {
      file_changes.Writer.sync returned _ and after file_changes.Writer.sync returned _ {
        refuse_overwriting(source, output) returned _
      }
    }

    fill(bytes => draft.add(bytes))
    draft.sync()
    judge_again(source, output, other_output)

    // The output may have become unsavable, or a link to some other file than the draft's.
    if destination(output) != draft.name { fail io.error(output, :changed) }
  })
}

// The old sound is only replaced once its save ends, so a refusal of either output keeps both.
fn record_sound(canon: score.Score, svg_path: Path, add: fn([u8]) fails io.Error) {
  refuse_unsavable(svg_path)
  wav.record(canon, add)
}

// Nothing is written until the den has been read without a mistake, and has made a score. Nor is
// any file written that wasn't first told apart from the den.
claim before io.save_with(path, _, _) {
  den.parse returned _
    and score.compose returned _
    and last read_den returned source
    and refuse_overwriting(source, path) returned _
}

claim before file_changes.save_by_writer(path, _, _) {
  den.parse returned _
    and score.compose returned _
    and last read_den returned source
    and refuse_overwriting(source, path) returned _
}

claim before io.save(path, _, _) {
  den.parse returned _
    and score.compose returned _
    and last read_den returned source
    and refuse_overwriting(source, path) returned _
}

claim never uses files except [
  files.read,
  io.save_with,
  io.save,
  file_changes.save_by_writer,
  file_changes.Writer.add,
  file_changes.Writer.sync,
]

fn run() {
  options = cli.read<Options>("snakes")
  source = read_den(options.den)

  // Bytes that aren't UTF-8 do no harm in a comment, and are pointed out anywhere else.
  snakes = den.parse(source.bytes.utf8_lossy())
  sun = if options.sun is some(reading) { clock.seconds_in(reading) } else { none }
  canon = score.compose(snakes, sun, max_ticks: wav.longest_score_ticks)
  wav_path: Path = options.wav?.path() else "snakes.wav"
  svg_path: Path = options.svg?.path() else "snakes.svg"
  refuse_overwriting(source, wav_path)
  refuse_overwriting(source, svg_path)
  refuse_sharing(wav_path, svg_path)

  if destination(wav_path) is none {
    // This drops the sound for /dev/null, and refuses any other such name.
    io.save_with(wav_path, add => record_sound(canon, svg_path, add))
  } else {
    replace_output(source, wav_path, svg_path, add => record_sound(canon, svg_path, add))
  }

  picture = sampler.embroider(canon)
  judge_again(source, svg_path, wav_path)
  is_printed = is_stream(svg_path, "/dev/stdout")
  if destination(svg_path) is none {
    io.save(svg_path, picture)
  } else {
    replace_output(source, svg_path, wav_path, add => add(picture))
  }

  if is_printed { io.print_error(story.tell(canon)) } else { Console.print(story.tell(canon)) }
}

fn report_too_long(minutes: Str) -> u8 {
  io.report(
    1,
    "snakes: this spring would last {minutes} minutes, which is more than a WAV can hold",
  )
}

fn main() -> u8 {
  run() catch failure {
    return match failure {
      cli.Error(e) => cli.report(e)
      io.Error(e) => io.report(2, "snakes: {e}")
      den.Mistake(e) => io.report(1, "snakes: {e}")
      score.TooEarly(e) => io.report(
        1,
        "snakes: --sun has to be {clock.show(e.earliest)} or later, for every snake to be fully warm",
      )
      score.TooLong(e) => report_too_long("{e.minutes()}")
      clock.Uncountable(e) => report_too_long(e.minutes)
    }
  }

  0
}
