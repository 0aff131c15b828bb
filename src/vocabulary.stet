// Numbers the frequent words, most frequent first.
import parallel
import unicode
import ./spellings { Spellings }

// A word's number. Numbers start at 1.
pub type Word = u32

// This stands in for a sentence end or a rare word. No phrase goes past it.
pub const cut: Word = 0

// How often a word or a phrase must occur to be listed.
pub type Threshold = Int where it >= 1

pub const label_size = 16

// All that's needed to rank and print a word, in one place. If the word is too long for `bytes`,
// its `size` is one more than that, and they hold its place in the vocabulary's `long`.
pub data Label {
  bytes: [u8; label_size] = [0; label_size],
  size: u8 = 0,
  alphabetical_rank: u32 = 0,
}

// A word's number indexes `labels` and `counts`. The cut has no text, and a count of 0.
pub type Vocabulary {
  pub readonly labels: List<Label>,
  pub readonly counts: List<u32>,
  long: List<List<u8>>,
}

pub fn Vocabulary.text(self, word: Word) -> [u8] {
  size = @labels[word].size
  if size > label_size {
    @long[@labels[word].bytes.load_le32(0)]
  } else {
    @labels[word].bytes[..size]
  }
}

// `counts` says how often each spelling occurs. Spellings that differ only in form, such as "Été"
// and "été", are one word. Also returns the word of each spelling, which is the cut if it's rare.
pub fn number_words(
  take spellings: Spellings,
  counts: [u32],
  min_count: Threshold,
) -> (Vocabulary, List<Word>) {
  require counts.size == spellings.limit()

  standard = add_standard_spellings(edit spellings)
  var totals = List.filled(spellings.limit(), u32(0))
  for number in 1..counts.size { totals[standard[number]] += counts[number] }

  var frequent = List<u32>()
  for number in 1..totals.size {
    if totals[number] >= min_count { frequent.push(u32(number)) }
  }

  sort_alphabetically(edit frequent, spellings)

  // The sort is stable, so words with equal counts stay in alphabetical order.
  var ranked = parallel.filled_by(frequent.size, rank => (totals[frequent[rank]], u32(rank)))
  ranked.sort_by_int(((total, _)) => -Int(total))

  var words = List.filled(totals.size, cut), word_counts: List<u32> = [0]
  for (total, rank) in ranked {
    words[frequent[rank]] = u32(word_counts.size)
    word_counts.push(total)
  }

  var labels = parallel.filled_by(word_counts.size, word => {
    if word == cut { return Label {} }
    (_, rank) = ranked[word - 1]
    spellings.with_spelling(frequent[rank], spelling => label_of(spelling, rank))
  })

  var long = List<List<u8>>()
  for word, edit label in labels {
    if label.size > label_size {
      label.bytes.store_le32(0, u32(long.size))
      long.push(spellings.with_spelling(frequent[ranked[word - 1].1], spelling => spelling.list()))
    }
  }

  (Vocabulary { labels, counts: word_counts, long }, standard.map(number => words[number]))
}

fn label_of(spelling: [u8], alphabetical_rank: u32) -> Label {
  var label = Label { size: u8(min(spelling.size, label_size + 1)), alphabetical_rank }
  if spelling.size <= label_size { label.bytes[..spelling.size].copy_from(spelling) }
  label
}

// Returns the number of each spelling's standard form, and adds the forms that aren't there yet.
fn add_standard_spellings(edit spellings: Spellings) -> List<u32> {
  var numbers = List.filled_by(spellings.limit(), number => u32(number))
  not_ascii = parallel.filter(numbers, number => {
    not spellings.with_spelling(number, spelling => spelling.is_ascii())
  })

  changed = parallel.map(not_ascii, number => {
    spellings.with_spelling(number, spelling => {
      form = standard_form(text_of(spelling))
      if form.bytes == spelling { none } else { some(form) }
    })
  })

  for at, number in not_ascii {
    if changed[at] is some(form) { numbers[number] = spellings.add(form, 0) }
  }

  numbers
}

// Lower case, with composed accents, straight apostrophes and no soft hyphens.
fn standard_form(spelling: Str) -> Text {
  unicode.nfc(unicode.lower(spelling.replace("’", "'").replace("\u{ad}", "")))
}

// `prefix` is the first 16 bytes of the word's alphabetical key, which nearly always decide.
data Sortable { prefix: (u64, u64), number: u32 }

fn sort_alphabetically(edit numbers: List<u32>, spellings: Spellings) {
  var entries = parallel.map(numbers, number => {
    prefix = spellings.with_spelling(number, spelling => {
      if spelling.is_ascii() { return prefix_of(spelling) }
      prefix_of(alphabetical_key(text_of(spelling)).cut(' ').0)
    })

    Sortable { prefix, number }
  })

  parallel.sort_with(edit entries, (a, b) => a.prefix < b.prefix)

  var start = 0
  for end in 1..=entries.size {
    if end < entries.size and entries[end].prefix == entries[start].prefix { continue }
    if end - start > 1 { break_ties(edit entries[start..end], spellings) }
    start = end
  }

  numbers = entries.map(entry => entry.number)
}

fn prefix_of(key: [u8]) -> (u64, u64) {
  rest = key[min(8, key.size)..]
  (
    key.first_items(8).load_le64_padded().swap_bytes(),
    rest.first_items(8).load_le64_padded().swap_bytes(),
  )
}

fn break_ties(edit entries: [Sortable], spellings: Spellings) {
  var keyed = entries.map(entry => {
    (spellings.with_spelling(entry.number, spelling => alphabetical_key(text_of(spelling))), entry)
  })

  keyed.sort_by(each => each.0[..])
  for at, (_, entry) in keyed { entries[at] = entry }
}

// Words are compared without their accents first, and as they're written if that's a tie.
fn alphabetical_key(word: Str) -> Text {
  if word.is_ascii() { return "{word} {word}" }

  var key = ""
  for c in unicode.nfd(word).chars {
    if base_letters(c) is some(letters) { key.add(letters) } else { key.push_char(c) }
  }

  "{key} {word}"
}

// What to sort by in place of an accent, or of a letter that Unicode doesn't take apart.
table base_letters(c: Char) -> Str? {
  '\u{300}'..='\u{36f}' => ""
  'æ'                   => "ae"
  'đ' or 'ð'            => "d"
  'ı'                   => "i"
  'ł'                   => "l"
  'ø'                   => "o"
  'œ'                   => "oe"
  'ß'                   => "ss"
  else                  => none
}

fn text_of(spelling: [u8]) -> Str { spelling.utf8() else panic("words are split from UTF-8") }
