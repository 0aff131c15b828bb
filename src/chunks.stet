// Finds the words and sentence ends of a text roughly, 64 bytes at a time. It decodes only the
// rarer line breaks, and what comes before a ";" that may be a Greek question mark.
//
// A chunk is what a word would be if every byte outside ASCII were a letter. So a chunk of ASCII is
// one word, and any other is for `words.split` to take apart, which needs nothing from around it.
// A sentence end in ASCII is a chunk of no bytes.
import masks { bitmask_x64 }
import ./words { LineBreak, Style }

// `text` ends with 64 or more zeros, has only LF and CR LF as line breaks, and in the plain style
// has its ASCII letters in lower case. Bit n of `starts` is set if a chunk starts at its byte n,
// and bit n of `inside` if that byte is in one.
pub type Chunks { pub readonly text: List<u8>, pub readonly starts: List<u64>, inside: List<u8> }

pub const max_padding = 127  // A list with this much spare room isn't copied.

pub fn find(take text: List<u8>, line_break: LineBreak, style: Style = :plain) -> Chunks {
  rows = text.size.ceil_div(64)
  text.grow_to(64 * (rows + 1), 0)
  var starts = List.filled(rows, u64(0)), inside = List.filled(8 * (rows + 1), u8(0))
  replace_line_breaks(edit text, rows)
  find_in_rows(edit text, line_break, style, edit starts, edit inside)
  Chunks { text, starts, inside }
}

// The size of the chunk at `start`, or if that's over 56 bytes, some number that's over 56 too.
pub inline fn Chunks.short_size(self, start: Size) -> Size {
  (~(@inside.load_le64(start >> 3) >> (start & 7))).trailing_zeros()
}

pub fn Chunks.chunk(self, start: Size) -> [u8] {
  var end = start
  while @short_size(end) > 56 { end += 56 }
  @text[start..end + @short_size(end)]
}

// Turns each line break but LF and CR LF into an LF, padded with spaces so that no byte moves.
simd fn replace_line_breaks(edit text: [u8], rows: Size) {
  for row in 0..rows {
    bytes = text[64 * row..][..66]
    var left = bitmask_x64(k => starts_rarer_break(bytes[k], bytes[k + 1], bytes[k + 2]))
    while left != 0 {
      // A run of CRs is replaced all at once, after which its other bits change nothing.
      at = 64 * row + left.trailing_zeros()
      (count, end) = words.line_breaks_at(text, at)
      text[at..at + count].fill('\n')
      text[at + count..end].fill(' ')
      left &= left - 1
    }
  }
}

const next_line: [u8] = "\u{85}".bytes
const line_separator: [u8] = "\u{2028}".bytes

// Whether a line break other than LF or CR LF starts with these bytes. It's `words.is_line_break`
// in a form that can try 64 places at once, so the two have to agree, and a test sees that they do.
inline fn starts_rarer_break(first: u8, second: u8, third: u8) -> Bool {
  (first -% '\u{b}' < 2)  // U+000B or U+000C
    | ((first == '\r') & (second != '\n'))
    | ((first == next_line[0]) & (second == next_line[1]))
    | ((first == line_separator[0]) & (second == line_separator[1]) & (third == line_separator[2]))
}

// What a row has to know about the one before. Each is 1 if that ended with such a byte, or for
// `line_start`, with a line break and any blanks.
data Carries {
  letter: u64 = 0,
  digit: u64 = 0,
  inside: u64 = 0,
  line_start: u64 = 0,
  non_ascii: u64 = 0,
}

// A row is 64 bytes, and bit k of a mask is about its byte k.
simd fn find_in_rows(
  edit text: [u8],
  line_break: LineBreak,
  style: Style,
  edit starts: [u64],
  edit inside: [u8],
) {
  var carries = Carries {}
  for row in 0..starts.size {
    edit bytes = text[64 * row..][..65]
    set_case(edit bytes, style)

    in_chunks = bytes_in_chunks(bytes, edit carries)
    first_bytes = in_chunks & ~after(in_chunks, edit carries.inside)
    ends = (terminals(bytes) & ~in_chunks) | line_ends(bytes, line_break, edit carries)

    // Few rows have a ";" that could be a question mark, so the others decode nothing.
    semicolons = semicolons_after_non_ascii(bytes, edit carries)
    questions = if semicolons == 0 { 0 } else { greek_question_marks(text, 64 * row, semicolons) }

    starts[row] = first_bytes | ends | questions
    inside.store_le64(8 * row, in_chunks)
  }
}

// The plain style has its ASCII letters in lower case. A branch on the style would be slower.
inline fn set_case(edit bytes: [u8], style: Style) {
  to_lower: u8 = if style is :plain { 0x20 } else { 0 }
  for k in 0..64 {
    bytes[k] = if bytes[k] -% 'A' < 26 { bytes[k] | to_lower } else { bytes[k] }
  }
}

// The letters and digits, and the punctuation that's inside a word. `bytes` has the next row's
// first byte too.
inline fn bytes_in_chunks(bytes: [u8], edit carries: Carries) -> u64 {
  digits = bitmask_x64(k => is_digit(bytes[k]))
  letters = digits | bitmask_x64(k => is_letter(bytes[k]))
  next_is_digit = is_digit(bytes[64])
  next_is_letter = next_is_digit | is_letter(bytes[64])
  between_letters = after(letters, edit carries.letter) & before(letters, next_is_letter)
  between_digits = after(digits, edit carries.digit) & before(digits, next_is_digit)

  letters
    | (bitmask_x64(k => (bytes[k] == '\'') | (bytes[k] == '-')) & between_letters)
    | (bitmask_x64(k => (bytes[k] == '.') | (bytes[k] == ',')) & between_digits)
}

inline fn terminals(bytes: [u8]) -> u64 {
  bitmask_x64(k => (bytes[k] == '.') | (bytes[k] == '!') | (bytes[k] == '?'))
}

// The LFs that end a sentence, which are all of them or those that end a blank line.
inline fn line_ends(bytes: [u8], line_break: LineBreak, edit carries: Carries) -> u64 {
  breaks = bitmask_x64(k => bytes[k] == '\n')

  // A CR isn't one of `words.blanks`. But `replace_line_breaks` has left only those of CR LFs, and
  // passing over one like a blank leads to the LF, which stands for the whole break.
  blanks = bitmask_x64(k => (bytes[k] == ' ') | (bytes[k] == '\t') | (bytes[k] == '\r'))

  // Adding a bit at the start of each line carries it past the line's leading blanks. If they run
  // to the end of the row, the sum wraps.
  past_blanks = after(breaks, edit carries.line_start) +% blanks
  carries.line_start |= u64(past_blanks < blanks)

  if line_break is :ends_sentence { breaks } else { breaks & past_blanks }
}

inline fn semicolons_after_non_ascii(bytes: [u8], edit carries: Carries) -> u64 {
  non_ascii = bitmask_x64(k => bytes[k] >= 0x80)
  bitmask_x64(k => bytes[k] == ';') & after(non_ascii, edit carries.non_ascii)
}

// Those of the semicolons in the row at `start` that end a sentence.
fn greek_question_marks(text: [u8], start: Size, semicolons: u64) -> u64 {
  var found: u64 = 0, left = semicolons
  while left != 0 {
    k = left.trailing_zeros()
    found |= u64(words.ends_with_greek_word(text[..start + k])) << k
    left &= left - 1
  }

  found
}

inline fn is_digit(byte: u8) -> Bool { byte -% '0' < 10 }

inline fn is_letter(byte: u8) -> Bool { ((byte | 0x20) -% 'a' < 26) | (byte >= 0x80) }

// The places straight after the set bits. `carry` comes from the row before, and goes to the next.
inline fn after(bits: u64, edit carry: u64) -> u64 {
  (bits <<% 1) | replace(edit carry, bits >> 63)
}

// The places straight before the set bits, given whether the next row's first is set.
inline fn before(bits: u64, is_next_set: Bool) -> u64 { (bits >> 1) | (u64(is_next_set) <<% 63) }
