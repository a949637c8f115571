import cli
import file_changes
import io
import ./clock
import ./den
import ./outputs
import ./sampler
import ./score
import ./story
import ./wav

const example: Str = embed "../examples/narcisse.den"

// Turns a den of snakes into an organ canon and an embroidered score.
//
// Each line of DEN is a snake, such as g//-\. Its head is its first note: one of C D E G A, or
// c d e g a an octave up, or @ for c. After that, each of these takes a beat: / rises, \ falls,
// a letter or @ strikes that very note, = strikes the last note again, . rests, and - holds a note
// or a rest. Right after a letter or @, each ' raises it an octave and each , lowers it, from C,
// up to c'''. Bars (|), spaces and tabs take no time, as in E\\/ | E==- | D==- | EG=-
// Indent a line to bury it deeper.
//
// The closing chord falls once every snake has basked for four repeats. With --sun 3:30, it falls
// instead on the slow beat (2.56 s) nearest to 3:30, and the snakes bask for longer or for less.
// A time before they're all fully warm is refused, and you're told the earliest.
data Options {
  den: cli.FileOrDash?,  // a file, or - for standard input; leave it out to hear an example
  wav: cli.File?,        // where to write the sound, in place of snakes.wav
  svg: cli.File?,        // where to write the sampler, in place of snakes.svg
  sun: clock.Reading?,   // when to strike the closing chord, counted from the start of the music
}

Options is cli.Cli { den as "DEN", sun as "--sun M:SS" }

// `file` is the file that the den is kept in, if that's known.
data Source { bytes: List<u8>, file: io.Stat? = none }

fn read_den(operand: cli.FileOrDash?) -> Source {
  named = operand else return Source { bytes: example.bytes }
  if named.path() is some(path) {
    return Source { bytes: io.reader(path).read_all(), file: io.stat(path) }
  }

  redirected = io.open_stdin() else return Source { bytes: io.read_stdin() }
  Source { bytes: redirected.read_all(), file: redirected.stat() }
}

// Nothing is written until the den has been read without a mistake, and has made a score. Nor is
// any file written that wasn't first told apart from the den.
spec fn may_write(path: Path) -> Bool {
  den.parse returned _
    and score.compose returned _
    and last read_den returned source
    and outputs.refuse_overwriting(path, source.file) returned _
}

claim before io.save_with(path, _, _) { may_write(path) }
claim before io.save(path, _, _) { may_write(path) }
claim before file_changes.save_by_writer(path, _, _) { may_write(path) }

claim never uses files except [
  files.read,
  io.save_with,
  io.save,
  file_changes.save_by_writer,
  file_changes.Writer.add,
  file_changes.Writer.sync,
]

fn run() {
  options = cli.read<Options>("snakes")
  source = read_den(options.den)

  // Bytes that aren't UTF-8 do no harm in a comment, and are pointed out anywhere else.
  snakes = den.parse(source.bytes.utf8_lossy())
  sun = if options.sun is some(reading) { clock.seconds_in(reading) } else { none }
  canon = score.compose(snakes, sun, max_ticks: wav.longest_score_ticks)

  vetted = outputs.vet(
    sound: options.wav?.path() else "snakes.wav",
    sampler: options.svg?.path() else "snakes.svg",
    den_file: source.file,
  )
  vetted.save_sound(canon)
  is_printed = vetted.save_sampler(sampler.embroider(canon))

  // The story would spoil a sampler that's on standard output.
  if is_printed { io.print_error(story.tell(canon)) } else { Console.print(story.tell(canon)) }
}

fn main() -> u8 {
  run() catch failure {
    return match failure {
      cli.Error(e) => cli.report(e)
      io.Error(e) => io.report(2, "snakes: {e}")
      den.Mistake(e) => io.report(1, "snakes: {e}")
      score.TooEarly(e) => io.report(
        1,
        "snakes: --sun has to be {clock.show(e.earliest)} or later, for every snake to be fully warm",
      )
      clock.TooLong(e) => io.report(
        1,
        "snakes: this spring would last {e.minutes} minutes, which is more than a WAV can hold",
      )
    }
  }

  0
}
