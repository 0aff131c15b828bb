// Puts spellings in alphabetical order.
import parallel
import unicode
import ./spellings { Spellings }

// Words are compared without their accents first, and as they're written if that's a tie.
pub spec fn may_precede(a: [u8], b: [u8]) -> Bool {
  letters_of(a).less(letters_of(b)) or (letters_of(a) == letters_of(b) and not b.less(a))
}

spec fn letters_of(word: [u8]) -> [u8] {
  opaque

  if word.size > 1 << 48 or word.is_ascii() { word } else { without_accents(word) else [] }
}

// `prefix` is the first 16 bytes of the word's letters, which nearly always decide.
data Sortable { prefix: (u64, u64), number: u32 }

pub fn sort(edit numbers: List<u32>, spellings: Spellings) {
  claim is_permutation(numbers, old numbers)
  claim every j in 0..numbers.size {
    every i in 0..j {
      may_precede(spellings.spelling(numbers[i]), spellings.spelling(numbers[j]))
    }
  }

  var entries = parallel.map(numbers, number => sortable(number, spellings))
  spec unsorted = entries
  prove unsorted.map(entry => entry.number) == numbers
  parallel.sort_with(edit entries, (a, b) => a.prefix < b.prefix)

  spec by_prefix = entries
  var start = 0
  for end in 1..=entries.size {
    invariant 0 <= start < end and is_permutation(entries, by_prefix)
    invariant every at in 0..entries.size { entries[at].prefix == by_prefix[at].prefix }
    invariant every at in start..min(end, entries.size) {
      entries[at].prefix == entries[start].prefix
    }

    invariant every i in 0..start {
      every j in start..entries.size { entries[i].prefix < entries[j].prefix }
    }

    invariant are_ties_broken(entries[..start], spellings)

    if end < entries.size and entries[end].prefix == entries[start].prefix { continue }
    if end - start > 1 { break_ties(edit entries[start..end], spellings) }
    start = end
  }

  proof prefixes_decide(entries, spellings)
  proof permutation_map(entries, unsorted, entry => entry.number)
  numbers = entries.map(entry => entry.number)
}

inline fn sortable(number: u32, spellings: Spellings) -> Sortable {
  claim result.number == number and result.has_prefix(spellings)

  prefix = spellings.with_spelling(number, spelling => {
    if spelling.is_ascii() { prefix_of(spelling) } else { prefix_of(key_of(spelling).0) }
  })

  Sortable { prefix, number }
}

fn prefix_of(letters: [u8]) -> (u64, u64) {
  claim is_prefix(result, letters)

  rest = letters[min(8, letters.size)..]
  (first_eight(letters), first_eight(rest))
}

inline fn first_eight(letters: [u8]) -> u64 {
  claim result == big_endian(padded(letters, 8))

  bytes = letters.first_items(8).load_le64_padded()
  proof loads_64(padded(letters, 8), 0)
  prove padded(letters, 8).load_le64(0) == bytes
  bytes.swap_bytes()
}

fn break_ties(edit entries: [Sortable], spellings: Spellings) {
  claim is_permutation(entries, old entries)
  claim every j in 0..entries.size {
    every i in 0..j { entries[i].may_precede(entries[j], spellings) }
  }

  var keyed = entries.map(entry => (key_at(entry.number, spellings), entry))
  spec unsorted = keyed
  prove unsorted.map(each => each.1) == entries
  keyed.sort_by(each => (each.0.0[..], each.0.1[..]))
  prove every (key, entry) in keyed { is_key(key, spellings.spelling(entry.number)) }
  for at, (_, entry) in keyed { entries[at] = entry }
  prove keyed.map(each => each.1) == entries
}

fn key_at(number: u32, spellings: Spellings) -> (List<u8>, List<u8>) {
  claim is_key(result, spellings.spelling(number))

  spellings.with_spelling(number, key_of)
}

fn key_of(word: [u8]) -> (List<u8>, List<u8>) {
  claim is_key(result, word)

  if word.is_ascii() { return (word.list(), word.list()) }
  (without_accents(word) else panic("words are split from UTF-8"), word.list())
}

// Returns none if the word isn't UTF-8.
fn without_accents(word: [u8]) -> List<u8>? {
  var letters = ""
  for c in unicode.nfd(try word.utf8()).chars {
    if base_letters(c) is some(base) { letters.add(base) } else { letters.push_char(c) }
  }

  letters.into_bytes()
}

// What to sort by in place of an accent, or of a letter that Unicode doesn't take apart.
table base_letters(c: Char) -> Str? {
  '\u{300}'..='\u{36f}' => ""
  'æ'                   => "ae"
  'đ' or 'ð'            => "d"
  'ı'                   => "i"
  'ł'                   => "l"
  'ø'                   => "o"
  'œ'                   => "oe"
  'ß'                   => "ss"
  else                  => none
}

spec fn is_key(key: (List<u8>, List<u8>), word: [u8]) -> Bool {
  key.0 == letters_of(word) and key.1 == word
}

spec fn padded(letters: [u8], size: Int) -> [u8] {
  require size >= 0

  letters.first_items(size) + repeated_byte(0, max(size - letters.size, 0))
}

spec fn is_prefix(prefix: (u64, u64), letters: [u8]) -> Bool {
  prefix.0 == big_endian(padded(letters, 8))
    and prefix.1 == big_endian(padded(letters[min(8, letters.size)..], 8))
}

spec fn Sortable.has_prefix(self, spellings: Spellings) -> Bool {
  is_prefix(@prefix, letters_of(spellings.spelling(@number)))
}

spec fn Sortable.may_precede(self, other: Sortable, spellings: Spellings) -> Bool {
  may_precede(spellings.spelling(@number), spellings.spelling(other.number))
}

spec fn are_ties_broken(entries: [Sortable], spellings: Spellings) -> Bool {
  every j in 0..entries.size {
    every i in 0..j {
      entries[i].prefix < entries[j].prefix or entries[i].may_precede(entries[j], spellings)
    }
  }
}

proof fn prefixes_decide(entries: [Sortable], spellings: Spellings) {
  require are_ties_broken(entries, spellings),
    every entry in entries { entry.has_prefix(spellings) }
  claim every j in 0..entries.size {
    every i in 0..j { entries[i].may_precede(entries[j], spellings) }
  } by {
    lower_prefix_is_less(
      entries[i].prefix,
      letters_of(spellings.spelling(entries[i].number)),
      entries[j].prefix,
      letters_of(spellings.spelling(entries[j].number)),
    )
  }
}

proof fn lower_prefix_is_less(of_a: (u64, u64), a: [u8], of_b: (u64, u64), b: [u8]) {
  require is_prefix(of_a, a), is_prefix(of_b, b)
  claim if of_a < of_b { a.less(b) }

  (rest_a, rest_b) = (a[min(8, a.size)..], b[min(8, b.size)..])
  big_endian_order(padded(a, 8), padded(b, 8))
  big_endian_order(padded(rest_a, 8), padded(rest_b, 8))
  prove padded(a, 16) == padded(a, 8) + padded(rest_a, 8)
  prove padded(b, 16) == padded(b, 8) + padded(rest_b, 8)

  padding_keeps_order(a, b, 16)
}

proof fn padding_keeps_order(a: [u8], b: [u8], size: Int) {
  require size >= 0
  decreases size
  claim if padded(a, size).less(padded(b, size)) { a.less(b) }

  if size == 0 { return }
  (rest_a, rest_b) = (a[min(1, a.size)..], b[min(1, b.size)..])
  padding_keeps_order(rest_a, rest_b, size - 1)
  prove padded(a, size) == [a.first() else 0] + padded(rest_a, size - 1)
  prove padded(b, size) == [b.first() else 0] + padded(rest_b, size - 1)
  if a.size > 0 and b.size > 0 and a[0] == b[0] { less_past(a, b, 1) }
}
