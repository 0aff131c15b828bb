// Makes uniform the different ways that Unicode has to type one word.
import parallel
import unicode
import ./spellings { Spellings }
import ./words { is_apostrophe, is_hyphen, is_ignored, text_of }

// The form in which a word is counted, which is in lower case and has composed accents.
pub fn standard(spelling: Str) -> Text {
  unicode.nfc(without_dot_on_i(unicode.lower(with_uniform_punctuation(spelling))))
}

// The same, but with its capitals.
fn typed(spelling: Str) -> Text {
  unicode.nfc(without_dot_on_i(with_uniform_punctuation(spelling)))
}

// With ASCII's apostrophes and hyphens, and no ignored characters.
fn with_uniform_punctuation(spelling: Str) -> Text {
  var uniform = ""
  for c in spelling.chars {
    if is_ignored(c) { continue }
    uniform.push_char(if is_apostrophe(c) { '\'' } else if is_hyphen(c) { '-' } else { c })
  }

  uniform
}

// Unicode's lower case of "İ" is an "i" with a dot above, which has to count as a plain "i".
fn without_dot_on_i(take spelling: Text) -> Text {
  if not spelling.contains("\u{307}") { return spelling }

  var kept = "", is_on_i = false
  for c in unicode.nfd(spelling).chars {
    if is_on_i and c == '\u{307}' { continue }
    is_on_i = c == 'i' or (is_on_i and goes_before_dot(c))
    kept.push_char(c)
  }

  kept
}

// Whether `c` is an accent, such as a dot below, that Unicode puts between a letter and its dot.
fn goes_before_dot(c: Char) -> Bool { unicode.nfd("\u{307}{c}") == "{c}\u{307}" }

// Returns the number of the standard form of each spelling below `limit`, and adds the forms that
// aren't there yet.
pub fn add_standard(edit spellings: Spellings, limit: Size) -> List<u32> {
  add_forms(edit spellings, limit, may_not_be_standard, standard)
}

// The same, for the forms that keep their capitals.
pub fn add_typed(edit spellings: Spellings, limit: Size) -> List<u32> {
  add_forms(edit spellings, limit, spelling => not spelling.is_ascii(), typed)
}

fn may_not_be_standard(spelling: [u8]) -> Bool {
  spelling.any(byte => byte is 'A'..='Z' | 0x80..=0xff)
}

// A spelling is its own form unless it `may_change`.
fn add_forms(
  edit spellings: Spellings,
  limit: Size,
  may_change: pure fn([u8]) -> Bool,
  form_of: pure fn(Str) -> Text,
) -> List<u32> {
  var numbers = List.filled_by(limit, number => u32(number))
  candidates = parallel.filter(numbers, number => spellings.with_spelling(number, may_change))
  changed = parallel.map(candidates, number => {
    spellings.with_spelling(number, spelling => {
      form = form_of(text_of(spelling))
      if form.bytes == spelling { none } else { some(form) }
    })
  })

  for at, number in candidates {
    if changed[at] is some(form) { numbers[number] = spellings.add(form, 0) }
  }

  numbers
}
