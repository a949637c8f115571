import cli
import io
import ./den
import ./sampler
import ./score
import ./story
import ./wav

const example: Str = embed "../examples/narcisse.den"

// Turns a den of snakes into an organ canon and an embroidered score.
//
// Each line of DEN is a snake, such as g//-\. Its head is its first note: one of C D E G A, or
// c d e g a an octave up, or @ for c. After that, / rises, \ falls and - holds. Indent a line to
// bury it deeper.
data Options {
  den: cli.FileOrDash?,  // a file, or - for standard input; leave it out to hear an example
  wav: cli.File?,        // where to write the sound, in place of snakes.wav
  svg: cli.File?,        // where to write the sampler, in place of snakes.svg
}

Options is cli.Cli { den as "DEN" }

fn read_den(source: cli.FileOrDash?) -> Text {
  named = source else return example

  // Bytes that aren't UTF-8 do no harm in a comment, and are pointed out anywhere else.
  io.reader_or_stdin(named.path()).read_all().utf8_lossy()
}

fn refuse_overwriting(source: cli.FileOrDash?, output: Path) {
  if source?.path() is some(path) and io.is_same_file(path, output) {
    fail cli.invalid("snakes", "{output} is the den itself")
  }
}

fn run() {
  options = cli.read<Options>("snakes")
  snakes = den.parse(read_den(options.den))
  canon = score.compose(snakes, max_ticks: wav.longest_score_ticks)
  wav_path: Path = options.wav?.path() else "snakes.wav"
  svg_path: Path = options.svg?.path() else "snakes.svg"
  refuse_overwriting(options.den, wav_path)
  refuse_overwriting(options.den, svg_path)

  // Unlike is_same_file, this also compares files that don't exist yet.
  if io.is_within(wav_path, svg_path) and io.is_within(svg_path, wav_path) {
    fail cli.invalid("snakes", "the sound and the sampler need a file each")
  }

  io.save_with(wav_path, add => wav.record(canon, add))
  io.save(svg_path, sampler.embroider(canon))
  Console.print(story.tell(canon))
}

fn main() -> u8 {
  run() catch failure {
    return match failure {
      cli.Error(e) => cli.report(e)
      io.Error(e) => io.report(2, "snakes: {e}")
      den.Mistake(e) => io.report(1, "snakes: {e}")
      score.TooLong(e) => io.report(
        1,
        "snakes: this spring would last {e.minutes()} minutes, which is more than a WAV can hold",
      )
    }
  }

  0
}
