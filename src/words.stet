// Splits UTF-8 text into words and sentence ends.
import unicode

// Whether a single line break ends a sentence. A blank line always does.
pub type LineBreak = is_space | ends_sentence

// A text that's listed as it's typed keeps its capitals, and has a mark before each sentence.
pub type Style = plain | as_typed

// Where a word is in the text. A token of no bytes is the end of a sentence.
pub data Token { start: Size, size: Size }

pub fn Token.is_sentence_end(self) -> Bool { @size == 0 }

pub fn Token.bytes_in(self, text: [u8]) -> [u8] { text[@start..@start + @size] }

pub fn text_of(spelling: [u8]) -> Str { spelling.utf8() else panic("words are split from UTF-8") }

// `offset` is that of the first byte that isn't part of a character.
pub data NotUtf8 { offset: Int }

const ascii_word = ascii_set_where(c => c is 'a'..='z' | 'A'..='Z' | '0'..='9')
const blanks = ascii_set(" \t")

const sentence_terminals: List<Int> =
  unicode.property_ranges("Sentence_Terminal") else panic("Unicode defines this property")

pub fn split(text: [u8], line_break: LineBreak) -> List<Token> {
  var tokens = List<Token>(), at = 0
  while at < text.size {
    (c, size) = char_at(text, at)
    if starts_word(c, text[at + size..]) {
      end = word_end(text, at)
      tokens.push(Token { start: at, size: end - at })
      at = end + Int(text.get(end) == ' ')  // Most words are followed by one space.
      continue
    }

    if is_line_break(c) {
      // All but the last of several are followed by a blank line.
      (count, end) = line_breaks_at(text, at)
      ends = count - 1 + Int(line_ends_sentence(text[end..], line_break))
      tokens.grow_by(ends, Token { start: at, size: 0 })
      at = end
      continue
    }

    is_end = if c == ';' { ends_with_greek_word(text[..at]) } else { is_terminal(c) }
    if is_end { tokens.push(Token { start: at, size: 0 }) }
    at += size
  }

  tokens
}

// Whether the text has the same tokens if it's divided at `at` and the parts are split separately.
// That's so before a character that can't be in a word, whatever follows it. White space is divided
// only at the start of a run, which keeps each blank line in one part. A ";" stays with a Greek
// word, so the text may be divided after one too.
pub fn can_divide(text: [u8], at: Int) -> Bool {
  if not 0 < at < text.size { return false }
  if text[at - 1] == ';' { return true }
  if text[at] == ';' { return not ends_with_greek_word(text[..at]) }

  (c, size) = text.decode_char(at) else return false
  if is_white_space(c) {
    return not (last_char(text[..at]) is some((last, _)) and is_white_space(last))
  }

  // Any punctuation that can be inside a word can be so before a digit or an "l".
  may_be_inner =
    is_inner_punctuation(text[at - 1], c, "0") or is_inner_punctuation(text[at - 1], c, "l")
  not (starts_word(c, text[at + size..]) or is_combining(c) or is_invisible(c) or may_be_inner)
}

inline fn char_at(text: [u8], at: Int) -> (Char, Size) {
  if text[at] < 0x80 { return (Char(text[at]), 1) }
  text.decode_char(at) else fail NotUtf8 { offset: at }
}

inline fn word_end(text: [u8], start: Int) -> Int {
  var at = start
  loop {
    at = text.skip(at, ascii_word)
    if at == text.size or text[at] == ' ' { return at }
    if at > start and is_keycap(text[at - 1], text[at..]) { return at - 1 }

    visible = skip_chars(text, at, is_invisible)
    if visible == text.size { return at }

    (c, size) = char_at(text, visible)
    end = visible + size
    after = text[end..]
    if not (starts_word(c, after)
        or is_combining(c)
        or is_inner_punctuation(text[visible - 1], c, after)) {
      return at
    }

    at = end
  }
}

// The characters that break no word, and are dropped from its spelling.
pub table is_ignored(c: Char) -> Bool {
  '\u{ad}'                              => true  // The soft hyphen
  '\u{55b}' or '\u{55c}' or '\u{55e}'   => true  // Armenian marks of intonation
  '\u{200e}' or '\u{200f}' or '\u{61c}' => true  // Direction marks
  '\u{2060}'                            => true  // The word joiner
  '\u{34f}'                             => true  // The combining grapheme joiner
  '\u{fe00}'..='\u{fe0f}'               => true  // Variation selectors
  '\u{e0100}'..='\u{e01ef}'             => true  // Variation selectors
  else                                  => false
}

// "Joiner" means just the zero-width non-joiner and joiner, which are kept in a word's spelling.
// U+2060 and U+034F have it in their Unicode names, but they're ignored characters.
pub inline fn is_joiner(c: Char) -> Bool { c is '\u{200c}' | '\u{200d}' }

// Ignored characters and joiners are in a word if it goes on after them.
inline fn is_invisible(c: Char) -> Bool { is_ignored(c) or is_joiner(c) }

inline fn skip_chars(text: [u8], from: Int, is_skipped: fn(Char) -> Bool) -> Int {
  var at = from
  while text.decode_char(at) is some((c, size)) and is_skipped(c) { at += size }

  at
}

// Unicode calls the emoji "ℹ" a letter.
inline fn starts_word(c: Char, after: [u8]) -> Bool {
  if Int(c) < 0x80 {
    ascii_word.has(u8(Int(c))) and not is_keycap(u8(Int(c)), after)
  } else {
    (unicode.is_letter(c) and not is_apostrophe(c) and c != 'ℹ') or unicode.is_digit(c)
  }
}

// Whether the byte is the digit of an emoji such as "1️⃣". The U+FE0F in that is ignored.
inline fn is_keycap(byte: u8, after: [u8]) -> Bool {
  byte.is_digit() and after[skip_chars(after, 0, is_ignored)..].starts_with("\u{20e3}")
}

// Unicode calls the last of these a letter.
pub inline fn is_apostrophe(c: Char) -> Bool { c is '\'' | '’' | '\u{2bc}' }

pub inline fn is_hyphen(c: Char) -> Bool { c is '-' | '\u{2010}' | '\u{2011}' }

// A combining character, such as an accent or a vowel sign, belongs to the one before it.
fn is_combining(c: Char) -> Bool {
  Int(c) >= 0x80
    and unicode.category(c) is :nonspacing_mark | :spacing_mark | :enclosing_mark
    and not is_ignored(c)
}

// Whether `c` holds one word together, as in "don't", "well-known", "3.14" and "col·lecció".
fn is_inner_punctuation(before: u8, c: Char, after: [u8]) -> Bool {
  match c {
    _ if is_apostrophe(c) or is_hyphen(c) => {
      visible = after[skip_chars(after, 0, is_invisible)..]
      visible.decode_char(0) is some((next, size)) and starts_word(next, visible[size..])
    }
    '.' | ',' => before.is_digit()
      and after.first() is some(next)
      and next.is_digit()
      and not is_keycap(next, after[1..])
    '·' => before is 'l' | 'L' and after.first() is some('l' | 'L')
    else => false
  }
}

fn is_terminal(c: Char) -> Bool {
  if Int(c) < 0x80 { return c is '.' | '!' | '?' }

  // The list has the first and the last character of each range, in order.
  at = sentence_terminals.partition_point(bound => bound < Int(c))
  at % 2 == 1 or sentence_terminals.get(at) == Int(c) or is_other_terminal(c)
}

// The sentence ends that Unicode's list leaves out.
table is_other_terminal(c: Char) -> Bool {
  '…' or '‥' or '⋯'            => true  // Ellipses
  '︙' or '︰' or '\u{1801}'   => true  // Ellipses in vertical text
  '❓' or '❔' or '❕' or '❗' => true  // Emoji
  '\u{37e}'                    => true  // The Greek question mark, which looks like a semicolon
  '\u{e5a}' or '\u{e5b}'       => true  // Thai
  '\u{f08}'                    => true  // Tibetan
  '\u{f0d}'..='\u{f12}'        => true  // Tibetan
  '\u{2029}'                   => true  // The paragraph separator
  '\u{2cfe}'                   => true  // Coptic
  '\u{11c71}'                  => true  // Marchen
  else                         => false
}

// Whether the text ends with a word whose last character, apart from combining ones, is a Greek
// letter. A ";" that comes next is a question mark.
pub fn ends_with_greek_word(text: [u8]) -> Bool {
  var end = text.size
  while last_char(text[..end]) is some((c, size)) {
    // An invisible character is in the word only if a combining one follows it.
    if not (is_combining(c) or (is_invisible(c) and end < text.size)) {
      return c is '\u{370}'..='\u{3ff}' | '\u{1f00}'..='\u{1fff}' and unicode.is_letter(c)
    }

    end -= size
  }

  false
}

// Returns none if the text is empty, or doesn't end with a whole character.
fn last_char(text: [u8]) -> (Char, Size)? {
  start = try text.find_last_where(byte => byte is not 0x80..=0xbf)
  (c, size) = try text.decode_char(start)
  if start + size == text.size { (c, size) } else { none }
}

// `chunks.starts_rarer_break` finds the same characters by their bytes, and has to agree with this.
pub inline fn is_line_break(c: Char) -> Bool {
  c is '\n' | '\u{b}' | '\u{c}' | '\r' | '\u{85}' | '\u{2028}'
}

fn is_white_space(c: Char) -> Bool { c is ' ' | '\t' or is_line_break(c) }

// Returns how many line breaks start at `at`, and where they end. A run of CRs is taken whole,
// since it's part of one break if an LF comes next, and otherwise each CR is a break.
pub fn line_breaks_at(text: [u8], at: Size) -> (Size, Size) {
  end = text.skip(at, "\r")
  if text.get(end) == '\n' { return (1, end + 1) }
  if end > at { return (end - at, end) }
  if text.decode_char(at) is some((c, size)) and is_line_break(c) {
    (1, at + size)
  } else {
    (0, at)
  }
}

fn line_ends_sentence(following: [u8], line_break: LineBreak) -> Bool {
  line_break is :ends_sentence
    or (following.decode_char(following.skip(0, blanks)) is some((c, _)) and is_line_break(c))
}
