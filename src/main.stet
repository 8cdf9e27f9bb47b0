// The command line. This is the only module that reads, writes or prints.
import cli
import io
import ./instruction_set { InstructionSet }
import ./parser
import ./pattern { Rejected }
import ./switch_tree

// Turns a file of sixteen-bit instruction patterns into a decoder.
data Options { command: Command }

type Command =
  | check(patterns: cli.File)  // look for mistakes in the patterns

Options is cli.Cli { command as "COMMAND" }

const exit_rejected: u8 = 1
const exit_cannot_run: u8 = 2

fn Command.patterns_file(self) -> cli.File {
  match self {
    :check(file) => file
  }
}

fn summary(set: InstructionSet, tree: switch_tree.Node) -> Text {
  patterns = set.patterns.size.with_noun("pattern", "patterns")
  switches = tree.switch_count().with_noun("switch", "switches")
  "{patterns} in {switches}, nested {tree.depth()} deep"
}

fn run(command: Command) {
  set = InstructionSet(parser.parse(io.read_text(command.patterns_file().path())))
  match command {
    :check(_) => Console.print(summary(set, switch_tree.build(set)))
  }
}

fn main() -> u8 {
  options = cli.read<Options>("decodegen") catch e { return cli.report(e) }
  file = options.command.patterns_file()
  run(options.command) catch failure {
    match failure {
      Rejected(rejected) => {
        for mistake in rejected.mistakes {
          io.print_error("{file.text()}:{mistake.line}: error: {mistake.message}")
        }

        return exit_rejected
      }
      io.Error(e) => return io.report(exit_cannot_run, "decodegen: {e}")
    }
  }

  0
}
