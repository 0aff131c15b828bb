// Parses a list of the words to leave out, which has one on each line.
import ./vocabulary { Blocked, standard_form }
import ./words { NotUtf8 }

// Lines are numbered from 1.
pub data SeveralWords { line_number: Int }

// Fails at the first line that isn't UTF-8 or has more than one word.
pub fn parse(text: [u8]) -> Blocked {
  var blocked = Blocked(), start = 0
  for index, line in text.split('\n') {
    tokens = words.split(line, :is_space) catch NotUtf8(bad) {
      fail NotUtf8 { offset: start + bad.offset }
    }

    match tokens.filter(token => not token.is_sentence_end()) {
      [] => {}
      [word] => blocked.add(standard_form(vocabulary.text_of(word.bytes_in(line))).bytes)
      else => fail SeveralWords { line_number: index + 1 }
    }

    start += line.size + 1
  }

  blocked
}
