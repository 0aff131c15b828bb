// The command line, the input files and the exit codes.
import cli
import io
import system
import ./spellings { Spellings }
import ./words

// Counts the frequent phrases in UTF-8 text.
data Options {
  file: cli.File?,
  lines: Bool,  // end a sentence at every line break
}

Options is cli.Cli { file as "FILE" }

// Each case holds the message for the user.
type Failure = not_text(Text) | read_failed(Text) | write_failed(Text)

fn run(options: Options) {
  text = io.reader_or_stdin(options.file?.path()).read_all() catch e {
    fail Failure.read_failed("{e}")
  }

  tokens = words.split(text, if options.lines { :ends_sentence } else { :is_space }) catch e {
    fail Failure.not_text("not UTF-8 at byte {e.offset}")
  }

  var spellings = Spellings.new()
  for token in tokens {
    if not token.is_sentence_end() { _ = spellings.add(text[token.start..][..token.size]) }
  }

  io.write_stdout("{spellings.limit() - 1} words\n") catch e {
    fail Failure.write_failed("the output is incomplete: {e.text()}")
  }
}

// Prints the message on standard error, with any control characters escaped, and returns the code.
fn report_error(exit_code: u8, message: Str) -> u8 {
  io.report(exit_code, "phrases: {system.unquoted_line(message)}")
}

fn main() -> u8 {
  options = cli.read<Options>("phrases") catch e { return cli.report(e) }
  run(options) catch failure {
    return match failure {
      :not_text(message) => report_error(1, message)
      :read_failed(message) => report_error(2, message)
      :write_failed(message) => report_error(3, message)
    }
  }

  0
}
