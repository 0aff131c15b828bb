// The command line, the input files and the exit codes.
import cli
import io
import system
import ./corpus
import ./listing
import ./suffixes { Length }
import ./vocabulary { Threshold }
import ./words

type Mebibytes = Int where 1 <= it <= 1 << 36  // The most is what a Size can hold, in bytes.

// Counts the frequent phrases in UTF-8 text.
data Options {
  file: cli.File?,
  min_count: Threshold = 5,  // list the phrases that occur at least N times
  max_words: Length = 6,     // list phrases of up to N words
  top: Size = 3,             // show up to N continuations of each phrase
  memory: Mebibytes = 1024,  // sort and count in about N MiB, besides the text itself
  lines: Bool,               // end a sentence at every line break
}

Options is cli.Cli {
  file as "FILE", min_count as "-c --min-count", max_words as "-n --max-words"
  top as "-k --top", memory as "-m --memory"
}

// Each case holds the message for the user.
type Failure = bad_input(Text) | read_failed(Text) | write_failed(Text)

fn run(options: Options) {
  text = io.reader_or_stdin(options.file?.path()).read_all() catch e {
    fail Failure.read_failed("{e}")
  }

  var builder = corpus.Builder.new(if options.lines { :ends_sentence } else { :is_space })
  builder.add(text) catch e {
    fail Failure.bad_input(match e {
      words.NotUtf8(bad) => "not UTF-8 at byte {bad.offset}"
      corpus.TooLong(_) => "more than {corpus.max_tokens.with_commas()} words and sentence ends"
    })
  }

  numbered = builder.finish(options.min_count)
  settings = listing.Settings {
    max_length: options.max_words,
    max_continuations: options.top,
    memory: options.memory << 20,
  }

  io.with_stdout(print => listing.write(numbered, settings, print)) catch e {
    fail Failure.write_failed("the output is incomplete: {e.text()}")
  }
}

// Prints the message on standard error, with any control characters escaped, and returns the code.
fn report_error(exit_code: u8, message: Str) -> u8 {
  io.report(exit_code, "phrases: {system.unquoted_line(message)}")
}

fn main() -> u8 {
  options = cli.read<Options>("phrases") catch e { return cli.report(e) }
  run(options) catch failure {
    return match failure {
      :bad_input(message) => report_error(1, message)
      :read_failed(message) => report_error(2, message)
      :write_failed(message) => report_error(3, message)
    }
  }

  0
}
