// The command line. This is the only module that reads, writes or prints.
import cli
import io
import ./decoder { Decoder, FailedCheck }
import ./encoding { show_word, word_count }
import ./instruction_set { InstructionSet }
import ./parser
import ./pattern { Rejected }

// Turns a file of sixteen-bit instruction patterns into a decoder.
data Options { command: Command }

type Command =
  | check(patterns: cli.File)  // check the patterns and their decoder, and write nothing

Options is cli.Cli { command as "COMMAND" }

const exit_rejected: u8 = 1
const exit_cannot_run: u8 = 2
const exit_failed_check: u8 = 3

fn Command.patterns_file(self) -> cli.File {
  match self {
    :check(file) => file
  }
}

fn summary(checked: Decoder) -> Text {
  patterns = checked.patterns.size.with_noun("pattern", "patterns")
  switches = checked.tree.switch_count().with_noun("switch", "switches")
  """
    {patterns} in {switches}, nested {checked.tree.depth()} deep
    all {word_count.with_commas()} words checked
    """
}

fn run(command: Command) {
  set = InstructionSet(parser.parse(io.read_text(command.patterns_file().path())))
  match command {
    :check(_) => Console.print(summary(decoder.generate(set)))
  }
}

fn main() -> u8 {
  options = cli.read<Options>("decodegen") catch e { return cli.report(e) }
  file = options.command.patterns_file()
  run(options.command) catch failure {
    match failure {
      Rejected(rejected) => {
        for mistake in rejected.mistakes {
          io.print_error("{file.text()}:{mistake.line}: error: {mistake.message}")
        }

        return exit_rejected
      }
      FailedCheck(failed) => {
        io.print_error("decodegen: bug: the result for {show_word(failed.word)} failed its check")
        return exit_failed_check
      }
      io.Error(e) => return io.report(exit_cannot_run, "decodegen: {e}")
    }
  }

  0
}
