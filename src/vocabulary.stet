// Numbers the frequent words, most frequent first.
import parallel
import unicode
import ./alphabet
import ./marks
import ./spellings { Spellings }
import ./words { is_apostrophe, is_hyphen, is_ignored }

// A word's number. Numbers start at 1.
pub type Word = u32

// This stands in for a sentence end or a rare word. No phrase goes past it.
pub const cut: Word = 0

// How often a word or a phrase must occur to be listed.
pub type Threshold = Int where it >= 1

pub const label_size = 16

// All that's needed to rank and print a word, in one place. If the word is too long for `bytes`,
// its `size` is one more than that, and they hold its place in the vocabulary's `long`.
pub data Label {
  bytes: [u8; label_size] = [0; label_size],
  size: u8 = 0,
  alphabetical_rank: u32 = 0,
}

// A word's number indexes `labels` and `counts`. The cut has no text, and a count of 0.
pub type Vocabulary {
  pub readonly labels: List<Label>,
  pub readonly counts: List<u32>,
  long: List<List<u8>>,
}

// No two words have the same rank, and the ranks are in alphabetical order.
spec fn Vocabulary.has_alphabetical_ranks(self) -> Bool {
  every a in 1..@labels.size {
    every b in 1..@labels.size {
      (label, other) = (@labels[a], @labels[b])
      a == b
        or label.alphabetical_rank > other.alphabetical_rank
        or (label.alphabetical_rank < other.alphabetical_rank
          and alphabet.may_precede(text_in(label, @long), text_in(other, @long)))
    }
  }
}

spec fn text_in(label: Label, long: [List<u8>]) -> [u8] {
  if label.size <= label_size { return label.bytes[..label.size] }
  long.get(label.bytes.load_le32(0)) else []
}

pub fn Vocabulary.text(self, word: Word) -> [u8] {
  claim word < @labels.size and result == text_in(@labels[word], @long)

  size = @labels[word].size
  if size > label_size {
    @long[@labels[word].bytes.load_le32(0)]
  } else {
    @labels[word].bytes[..size]
  }
}

// `counts` says how often each spelling occurs. Spellings that differ only in form, such as "Été"
// and "été", are one word. Also returns the word of each spelling, which is the cut if it's rare.
pub fn number_words(
  take spellings: Spellings,
  counts: [u32],
  min_count: Threshold,
) -> (Vocabulary, List<Word>) {
  require counts.size == spellings.limit()
  claim result.0.has_alphabetical_ranks()

  standard = add_standard_spellings(edit spellings)
  mark = spellings.add(marks.spelling, 0)
  var totals = List.filled(spellings.limit(), u32(0))
  for number in 1..counts.size { totals[standard[number]] += counts[number] }

  var frequent = List<u32>()
  for number in 1..totals.size {
    if totals[number] >= min_count { frequent.push(u32(number)) }
  }

  alphabet.sort(edit frequent, spellings)

  // The sort is stable, so words with equal counts stay in alphabetical order, after the mark.
  var ranked = parallel.filled_by(frequent.size, rank => (totals[frequent[rank]], u32(rank)))
  ranked.sort_by_int(((total, rank)) => -2 * Int(total) - Int(frequent[rank] == mark))

  var words = List.filled(totals.size, cut), word_counts: List<u32> = [0]
  for (total, rank) in ranked {
    words[frequent[rank]] = u32(word_counts.size)
    word_counts.push(total)
  }

  (labels, long) = labels_of(ranked, frequent, spellings)
  (Vocabulary { labels, counts: word_counts, long }, standard.map(number => words[number]))
}

// `ranked` has each word's count and rank, and `frequent` the spelling that has each rank. Also
// returns the words that are too long for their labels.
fn labels_of(
  ranked: [(u32, u32)],
  frequent: [u32],
  spellings: Spellings,
) -> (List<Label>, List<List<u8>>) {
  proved require every (_, rank) in ranked { rank < frequent.size }
  claim result.0.size == ranked.size + 1
  claim every word in 1..result.0.size {
    rank = ranked[word - 1].1
    result.0[word].alphabetical_rank == rank
      and text_in(result.0[word], result.1) == spellings.spelling(frequent[rank])
  }

  var labels = parallel.filled_by(ranked.size + 1, word => {
    if word == cut { return Label {} }
    (_, rank) = ranked[word - 1]
    label_of(frequent[rank], rank, spellings)
  })

  var long = List<List<u8>>()
  for word, edit label in labels {
    if label.size > label_size {
      label.bytes.store_le32(0, u32(long.size))
      long.push(spellings.with_spelling(frequent[ranked[word - 1].1], spelling => spelling.list()))
    }
  }

  (labels, long)
}

inline fn label_of(number: u32, alphabetical_rank: u32, spellings: Spellings) -> Label {
  claim result.alphabetical_rank == alphabetical_rank
  claim result.size > label_size or result.bytes[..result.size] == spellings.spelling(number)

  spellings.with_spelling(number, spelling => {
    var label = Label { size: u8(min(spelling.size, label_size + 1)), alphabetical_rank }
    if spelling.size <= label_size { label.bytes[..spelling.size].copy_from(spelling) }
    label
  })
}

// Returns the number of each spelling's standard form, and adds the forms that aren't there yet.
fn add_standard_spellings(edit spellings: Spellings) -> List<u32> {
  var numbers = List.filled_by(spellings.limit(), number => u32(number))
  not_ascii = parallel.filter(numbers, number => {
    not spellings.with_spelling(number, spelling => spelling.is_ascii())
  })

  changed = parallel.map(not_ascii, number => {
    spellings.with_spelling(number, spelling => {
      form = standard_form(text_of(spelling))
      if form.bytes == spelling { none } else { some(form) }
    })
  })

  for at, number in not_ascii {
    if changed[at] is some(form) { numbers[number] = spellings.add(form, 0) }
  }

  numbers
}

// Lower case, with composed accents, ASCII's apostrophes and hyphens, and no ignored characters.
fn standard_form(spelling: Str) -> Text {
  var plain = ""
  for c in spelling.chars {
    if is_ignored(c) { continue }
    plain.push_char(if is_apostrophe(c) { '\'' } else if is_hyphen(c) { '-' } else { c })
  }

  unicode.nfc(unicode.lower(plain))
}

fn text_of(spelling: [u8]) -> Str { spelling.utf8() else panic("words are split from UTF-8") }
