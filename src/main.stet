// Answers each line that you type, until the week or the input ends, and then prints the reveal.
import cli
import io
import ./manual
import ./session { Session }

// A hiding game among three dogs. Type help for its commands.
data Options {
  seed: Int?,  // play the week that has this number, and not a new one
}

Options is cli.Cli { seed as "--seed N" }

fn print_lines(lines: [Text]) {
  for line in lines { Console.print(line) }
}

fn main() -> u8 {
  options = cli.read<Options>("bury") catch e { return cli.report(e) }
  seed = options.seed else Random.below(1_000_000)
  var session = Session(seed), input = io.stdin()
  print_lines([manual.welcome, "This is week {seed}.", ""] + session.look())
  while not session.is_over() {
    line = input.read_line() catch e { return io.report(1, "bury: {e}") }
    if line is not some(typed) { break }
    print_lines(session.respond(typed.utf8_lossy()))
  }

  print_lines([""] + session.finish())
  0
}
