// The command line and the exit codes.
import cli
import cores
import io
import system
import ./blocklist
import ./corpus
import ./listing
import ./reading
import ./suffixes { Length }
import ./vocabulary { Threshold }
import ./words

// Nothing is listed until all the input has been read.
claim before io.with_stdout(_) inside run { reading.read returned _ }

// The block lists are checked before the text.
claim before reading.read(_, _, _, _, _) inside run { reading.read_blocked returned _ }

type Mebibytes = Int where 1 <= it <= 1 << 36  // The most is what a Size can hold, in bytes.

// Counts the frequent phrases in UTF-8 text, from files or standard input.
data Options {
  files: List<cli.FileOrDash>,
  min_count: Threshold = 5,    // list the phrases that occur at least N times
  max_words: Length = 6,       // list phrases of up to N words
  top: Size = 3,               // show up to N continuations of each phrase
  memory: Mebibytes = 1024,    // sort and count in about N MiB, besides the text itself
  lines: Bool,                 // end a sentence at every line break
  as_typed: Bool,              // mark the start of each sentence with <s>, and keep capitals
  block: List<cli.File> = [],  // leave out the words in FILE, which has one on each line
}

Options is cli.Cli {
  files as "FILE", min_count as "-c --min-count", max_words as "-n --max-words"
  top as "-k --top", memory as "-m --memory", block as "--block FILE"
}

// Each case holds the message for the user.
type Failure = bad_input(Text) | bad_block_list(Text) | read_failed(Text) | write_failed(Text)

fn settings_from(options: Options) -> listing.Settings {
  listing.Settings {
    max_length: options.max_words,
    max_continuations: options.top,
    memory: options.memory << 20,
  }
}

fn reason_for(problem: blocklist.Problem) -> Text {
  match problem {
    :several_words => "more than one word"
    :word_with_sign(sign) => "a word and the sign \"{sign}\""
  }
}

fn run(options: Options) {
  claim before listing.write(_, settings, _) { settings.memory == options.memory * 1024 * 1024 }

  line_break: words.LineBreak = if options.lines { :ends_sentence } else { :is_space }
  style: words.Style = if options.as_typed { :as_typed } else { :plain }
  paths = if options.files.is_empty() { [none] } else { options.files.map(file => file.path()) }
  numbered = {
    blocked = reading.read_blocked(options.block.map(file => file.path()))
    reading.read(paths, line_break, style, options.min_count, blocked)
  } catch e {
    fail match e {
      io.Error(reason) => Failure.read_failed("{reason}")
      reading.BadByte(bad) => Failure.bad_input("{bad.file}: not UTF-8 at byte {bad.offset}")
      reading.BadLine(bad) =>
        Failure.bad_block_list("{bad.file}: {reason_for(bad.problem)} on line {bad.line_number}")
      corpus.TooLong(_) =>
        Failure.bad_input("more than {corpus.max_tokens.with_commas()} words and sentence ends")
    }
  }

  settings = settings_from(options)
  listing.write(numbered, settings, lines => io.with_stdout(print => print(lines))) catch e {
    fail Failure.write_failed("the output is incomplete: {e.text()}")
  }
}

// Prints the message on standard error, with any control characters escaped, and returns the code.
fn report_error(exit_code: u8, message: Str) -> u8 {
  io.report(exit_code, "phrases: {system.unquoted_line(message)}")
}

fn main() -> u8 {
  options = cli.read<Options>("phrases") catch e { return cli.report(e) }
  cores.use_huge_pages()
  run(options) catch failure {
    return match failure {
      :bad_input(message) => report_error(1, message)
      :bad_block_list(message) | :read_failed(message) => report_error(2, message)
      :write_failed(message) => report_error(3, message)
    }
  }

  0
}
