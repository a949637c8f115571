import cli
import io
import ./den
import ./score
import ./story

const example: Str = embed "../examples/narcisse.den"

// Turns a den of snakes into an organ canon and an embroidered score.
//
// Each line of DEN is a snake, such as g//-\. Its head is its first note: one of C D E G A, or
// c d e g a an octave up, or @ for c. After that, / rises, \ falls and - holds. Indent a line to
// bury it deeper.
data Options {
  den: cli.FileOrDash?,  // a file, or - for standard input; leave it out to hear an example
}

Options is cli.Cli { den as "DEN" }

fn read_den(source: cli.FileOrDash?) -> Text {
  named = source else return example

  // Bytes that aren't UTF-8 do no harm in a comment, and are pointed out anywhere else.
  io.reader_or_stdin(named.path()).read_all().utf8_lossy()
}

fn main() -> u8 {
  options = cli.read<Options>("snakes") catch e { return cli.report(e) }
  text = read_den(options.den) catch e { return io.report(2, "snakes: {e}") }
  snakes = den.parse(text) catch e { return io.report(1, "snakes: {e}") }
  Console.print(story.tell(score.compose(snakes)))
  0
}
