// Finds the words and sentence ends of a text roughly, 64 bytes at a time. It decodes only the
// rarer line breaks, and what comes before a ";" that may be a Greek question mark.
//
// A chunk is what a word would be if every byte outside ASCII were a letter. So a chunk of ASCII is
// one word, and any other is for `words.split` to take apart, which needs nothing from around it.
// A sentence end in ASCII is a chunk of no bytes.
import masks { bitmask_x64 }
import ./words { LineBreak, Style }

// `text` ends with 64 or more zeros, has only LF and CR LF as line breaks, and in the plain style
// has its ASCII letters in lower case. Bit n of `starts` is set if a chunk starts at its byte n,
// and bit n of `inside` if that byte is in one.
pub type Chunks { pub readonly text: List<u8>, pub readonly starts: List<u64>, inside: List<u8> }

pub const max_padding = 127  // A list with this much spare room isn't copied.

pub fn find(take text: List<u8>, line_break: LineBreak, style: Style = :plain) -> Chunks {
  rows = text.size.ceil_div(64)
  text.grow_to(64 * (rows + 1), 0)
  var starts = List.filled(rows, u64(0)), inside = List.filled(8 * (rows + 1), u8(0))
  replace_line_breaks(edit text, rows)
  find_in_rows(edit text, line_break, style, edit starts, edit inside)
  Chunks { text, starts, inside }
}

// The size of the chunk at `start`, or if that's over 56 bytes, some number that's over 56 too.
pub inline fn Chunks.short_size(self, start: Size) -> Size {
  (~(@inside.load_le64(start >> 3) >> (start & 7))).trailing_zeros()
}

pub fn Chunks.chunk(self, start: Size) -> [u8] {
  var end = start
  while @short_size(end) > 56 { end += 56 }
  @text[start..end + @short_size(end)]
}

// Turns each line break but LF and CR LF into an LF, padded with spaces so that no byte moves.
simd fn replace_line_breaks(edit text: [u8], rows: Size) {
  for row in 0..rows {
    bytes = text[64 * row..][..66]
    var left = bitmask_x64(k => starts_rarer_break(bytes[k], bytes[k + 1], bytes[k + 2]))
    while left != 0 {
      // A run of CRs is replaced all at once, after which its other bits change nothing.
      at = 64 * row + left.trailing_zeros()
      (count, end) = words.line_breaks_at(text, at)
      text[at..at + count].fill('\n')
      text[at + count..end].fill(' ')
      left &= left - 1
    }
  }
}

inline fn starts_rarer_break(first: u8, second: u8, third: u8) -> Bool {
  (first -% 0x0b < 2)
    | ((first == '\r') & (second != '\n'))
    | ((first == 0xc2) & (second == 0x85))
    | ((first == 0xe2) & (second == 0x80) & (third == 0xa8))
}

simd fn find_in_rows(
  edit text: [u8],
  line_break: LineBreak,
  style: Style,
  edit starts: [u64],
  edit inside: [u8],
) {
  to_lower: u8 = if style is :plain { 0x20 } else { 0 }

  // Each of these is 1 if the row before ended with such a byte.
  var was_letter: u64 = 0, was_digit: u64 = 0, was_inside: u64 = 0, was_line_start: u64 = 0
  var was_non_ascii: u64 = 0
  for row in 0..starts.size {
    edit bytes = text[64 * row..][..65]
    for k in 0..64 {
      bytes[k] = if bytes[k] -% 'A' < 26 { bytes[k] | to_lower } else { bytes[k] }
    }

    digits = bitmask_x64(k => is_digit(bytes[k]))
    letters = digits | bitmask_x64(k => is_letter(bytes[k]))
    next_is_digit = u64(is_digit(bytes[64]))
    next_is_letter = next_is_digit | u64(is_letter(bytes[64]))
    in_chunks = letters
      | (bitmask_x64(k => (bytes[k] == '\'') | (bytes[k] == '-'))
        & between(was_letter, letters, next_is_letter))
      | (bitmask_x64(k => (bytes[k] == '.') | (bytes[k] == ','))
        & between(was_digit, digits, next_is_digit))

    // Adding a bit at the start of each line carries it past the line's leading blanks.
    breaks = bitmask_x64(k => bytes[k] == '\n')
    blanks = bitmask_x64(k => (bytes[k] == ' ') | (bytes[k] == '\t') | (bytes[k] == '\r'))
    past_blanks = ((breaks <<% 1) | was_line_start) +% blanks
    line_ends = if line_break is :ends_sentence { breaks } else { breaks & past_blanks }
    terminals = bitmask_x64(k => (bytes[k] == '.') | (bytes[k] == '!') | (bytes[k] == '?'))

    non_ascii = bitmask_x64(k => bytes[k] >= 0x80)
    semicolons = bitmask_x64(k => bytes[k] == ';') & ((non_ascii <<% 1) | was_non_ascii)
    questions = if semicolons == 0 { 0 } else { greek_question_marks(text, 64 * row, semicolons) }

    first_bytes = in_chunks & ~((in_chunks <<% 1) | was_inside)
    starts[row] = first_bytes | (terminals & ~in_chunks) | questions | line_ends
    inside.store_le64(8 * row, in_chunks)

    (was_letter, was_digit, was_inside) = (letters >> 63, digits >> 63, in_chunks >> 63)
    was_line_start = (breaks >> 63) | u64(past_blanks < blanks)
    was_non_ascii = non_ascii >> 63
  }
}

// Those of the semicolons in the row at `start` that end a sentence.
fn greek_question_marks(text: [u8], start: Size, semicolons: u64) -> u64 {
  var found: u64 = 0, left = semicolons
  while left != 0 {
    k = left.trailing_zeros()
    found |= u64(words.ends_with_greek_word(text[..start + k])) << k
    left &= left - 1
  }

  found
}

inline fn is_digit(byte: u8) -> Bool { byte -% '0' < 10 }

inline fn is_letter(byte: u8) -> Bool { ((byte | 0x20) -% 'a' < 26) | (byte >= 0x80) }

// The places that have a set bit on both sides. `before` and `after` are the bits beyond the ends.
inline fn between(before: u64, bits: u64, after: u64) -> u64 {
  ((bits <<% 1) | before) & ((bits >> 1) | (after <<% 63))
}
