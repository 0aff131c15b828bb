// Parses a list of the words to leave out, which has one on each line.
import unicode
import ./vocabulary { Blocked, blocked_form }
import ./words { NotUtf8, text_of }

pub type Problem = several_words | word_with_sign(Char)

// Lines are numbered from 1.
pub data BadLine { line_number: Int, problem: Problem }

// Fails at the first line that isn't UTF-8 or has a problem.
pub fn parse(text: [u8]) -> Blocked {
  var blocked = Blocked(), start = 0
  for index, line in text.split('\n') {
    tokens = words.split(line, :is_space) catch NotUtf8(bad) {
      fail NotUtf8 { offset: start + bad.offset }
    }

    line_number = index + 1
    match tokens.filter(token => not token.is_sentence_end()) {
      [] => {}
      [word] => {
        if text_of(line).chars.first_where(may_disguise_word) is some(sign) {
          fail BadLine { line_number, problem: :word_with_sign(sign) }
        }

        blocked.add(blocked_form(text_of(word.bytes_in(line))).bytes)
      }
      else => fail BadLine { line_number, problem: :several_words }
    }

    start += line.size + 1
  }

  blocked
}

// The text skips these signs, so "a$$" would block the innocent "a".
fn may_disguise_word(c: Char) -> Bool {
  c is '@' | '*' | '#' | '+' or unicode.category(c) is :currency_symbol
}
