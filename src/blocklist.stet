// Parses a list of the words to leave out, which has one on each line, and looks words up in it.
import unicode
import ./forms
import ./words { NotUtf8, is_joiner, text_of }

// The words that are never listed, each in its `blocked_form`.
pub type Blocked = Set<List<u8>>

pub type Problem = several_words | word_with_sign(Char)

// Lines are numbered from 1.
pub data BadLine { line_number: Int, problem: Problem }

// Fails at the first line that isn't UTF-8 or has a problem.
pub fn parse(text: [u8]) -> Blocked {
  var blocked = Blocked(), start = 0
  for index, line in text.split('\n') {
    tokens = words.split(line, :is_space) catch NotUtf8(bad) {
      fail NotUtf8 { offset: start + bad.offset }
    }

    line_number = index + 1
    match tokens.filter(token => not token.is_sentence_end()) {
      [] => {}
      [word] => {
        if text_of(line).chars.first_where(may_disguise_word) is some(sign) {
          fail BadLine { line_number, problem: :word_with_sign(sign) }
        }

        blocked.add(blocked_form(text_of(word.bytes_in(line))).bytes)
      }
      else => fail BadLine { line_number, problem: :several_words }
    }

    start += line.size + 1
  }

  blocked
}

// The text skips these signs, so "a$$" would block the innocent "a".
fn may_disguise_word(c: Char) -> Bool {
  c is '@' | '*' | '#' | '+' or unicode.category(c) is :currency_symbol
}

// `word` is a standard form, which is also its blocked form unless it has a joiner.
pub fn is_blocked(word: [u8], blocked: Blocked) -> Bool {
  // Only a joiner can make the answer differ from a lookup of the word's own bytes.
  claim result == blocked.has(word) or (result and text_of(word).chars.any(is_joiner))

  if blocked.has(word) { return true }
  if blocked.is_empty() or word.is_ascii() { return false }

  text = text_of(word)
  text.chars.any(is_joiner) and blocked.has(blocked_form(text).bytes)
}

// The form in which a word is blocked, which is the standard one with no joiners. They go first,
// since one may be keeping an accent from its letter.
fn blocked_form(spelling: Str) -> Text {
  var kept = ""
  for c in spelling.chars {
    if not is_joiner(c) { kept.push_char(c) }
  }

  forms.standard(kept)
}
