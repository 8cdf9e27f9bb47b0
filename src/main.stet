// The command line. With its part, this is the only module that reads, writes or prints.
part saving

import cli
import file_details
import io
import system
import ./c_header
import ./decoder { Decoder, FailedCheck }
import ./encoding { show_word }
import ./instruction_set { InstructionSet }
import ./parser
import ./pattern { Mistake, Rejected }
import ./report
import ./unused
import ./utf8 { NotText }

// Turns a file of sixteen-bit instruction patterns into a decoder.
data Options { command: Command }

type Command =
  | generate(patterns: cli.File, Output)  // write the decoder as a C header
  | unused(patterns: cli.File)            // list the encodings that no pattern matches
  | check(patterns: cli.File)             // check the patterns and their decoder, and write nothing

data Output {
  out: cli.File?,          // write to this file, and not to standard output
  prefix: Prefix = "isa",  // begin the header's names with this
}

type Prefix = Text where parser.is_name(it), "has to be a letter, and then letters, digits or _"

Options is cli.Cli { command as "COMMAND" }
Output is cli.Cli { out as "-o --out FILE", prefix as "--prefix NAME" }

const exit_rejected: u8 = 1
const exit_cannot_run: u8 = 2
const exit_failed_check: u8 = 3

// The program's only write to a file is one save, which write_header makes. So its claims hold of
// every save, and no write can come between its look at the old file and that save.
claim never uses files except [files.read, io.save_or_print]
claim never uses io.save_or_print except [write_header]
claim before io.save_or_print(_, _) { io.save_or_print never called }

fn Command.patterns_file(self) -> cli.File {
  match self {
    :generate(file, _) | :unused(file) | :check(file) => file
  }
}

fn generate_and_warn(set: InstructionSet, file: cli.File) -> Decoder {
  claim if succeeds { result.patterns == set.patterns }
  claim if succeeds {
    hidden = result.hidden_patterns()
    io.print_error.calls.size == hidden.size and every each in hidden {
      io.print_error(report.warning_line(file.text(), each)) called
    }
  }

  checked = decoder.generate(set)
  for hidden in checked.hidden_patterns() {
    io.print_error(report.warning_line(file.text(), hidden))
  }

  checked
}

fn print_mistakes(file: cli.File, mistakes: [Mistake]) {
  claim io.print_error.calls.size == mistakes.size
  claim every each in mistakes { io.print_error(report.error_line(file.text(), each)) called }

  for mistake in mistakes { io.print_error(report.error_line(file.text(), mistake)) }
}

// Says in one line why the command stopped, and returns the exit code.
fn print_failure(exit_code: u8, reason: LogLine) -> u8 {
  io.report(exit_code, "decodegen: {reason}")
}

fn run(command: Command) {
  claim never fails FailedCheck

  // No command succeeds unless the patterns are accepted, and no mistake is dropped on the way out.
  claim if succeeds { InstructionSet.new returned _ }
  claim before InstructionSet.new(patterns) { last parser.parse returned all and all == patterns }
  claim every parser.parse(_) failed found { fails Rejected(passed_on) and passed_on == found }
  claim every InstructionSet.new(_) failed found {
    fails Rejected(passed_on) and passed_on == found
  }

  // The header, the summary and the gaps are for the patterns that were read from the file.
  claim before parser.parse(text) {
    last io.read(command.patterns_file().path(), _) returned contents and contents == text.bytes
  }

  claim before c_header.render(checked, _) {
    last parser.parse returned all and all == checked.patterns
  }

  claim before report.summary(checked, _) {
    last parser.parse returned all and all == checked.patterns
  }

  claim before unused.find_gaps(given) { last parser.parse returned all and all == given.patterns }
  claim before report.gap_list(gaps) { last unused.find_gaps returned found and found == gaps }

  // The warnings come first.
  claim before c_header.render(_, _) { generate_and_warn returned _ }
  claim before report.summary(_, _) { generate_and_warn returned _ }

  // A decoder is written only after the check of every word has passed, and not over the patterns.
  claim before io.save_or_print(_, _) { decoder.generate returned _ }
  claim before write_header(_, patterns, _) { patterns == command.patterns_file().path() }

  file = command.patterns_file()
  set = InstructionSet(parser.parse(utf8.text_of(io.read(file.path()))))
  match command {
    :generate(_, output) => write_header(output.out?.path(), file.path(), () => {
      c_header.render(generate_and_warn(set, file), output.prefix)
    })
    :unused(_) => io.write_stdout(report.gap_list(unused.find_gaps(set)))
    :check(_) =>
      io.write_stdout(report.summary(generate_and_warn(set, file), unused.find_gaps(set)))
  }
}

fn main() -> u8 {
  claim run called or cli.report called
  claim result != exit_failed_check
  claim result == exit_rejected or not run failed Rejected
  claim after run(_) failed Rejected { mistakes } { print_mistakes(_, mistakes) called }

  options = cli.read<Options>("decodegen") catch e { return cli.report(e) }
  file = options.command.patterns_file()
  run(options.command) catch failure {
    return match failure {
      Rejected(rejected) => {
        print_mistakes(file, rejected.mistakes)
        exit_rejected
      }
      FailedCheck(failed) => {
        word = system.unquoted_line(show_word(failed.word))
        print_failure(exit_failed_check, "bug: the result for {word} failed its check")
      }
      NotText(bad) => {
        name = quoted_line(file.path().display())
        print_failure(exit_cannot_run, "{name}: line {bad.line} isn't UTF-8 text")
      }
      Overwrite(refused) => print_failure(exit_cannot_run, "--out would overwrite {refused.what}")
      io.Error(e) => print_failure(exit_cannot_run, "{e}")
    }
  }

  0
}
