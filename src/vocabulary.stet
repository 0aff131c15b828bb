// Numbers the frequent words, most frequent first.
import parallel
import ./alphabet
import ./blocklist { Blocked, is_blocked }
import ./capitals
import ./forms
import ./marks
import ./spellings { Spellings }
import ./words { Style }

// A word's number. Numbers start at 1.
pub type Word = u32

// This stands in for a sentence end, or a rare or blocked word. No phrase goes past it.
pub const cut: Word = 0

// How often a word or a phrase must occur to be listed.
pub type Threshold = Int where it >= 1

pub const label_size = 16

// All that's needed to rank and print a word, in one place. If the word is too long for `bytes`,
// its `size` is one more than that, and they hold its place in the vocabulary's `long`.
pub data Label {
  bytes: [u8; label_size] = [0; label_size],
  size: u8 = 0,
  alphabetical_rank: u32 = 0,
}

// A word's number indexes `labels` and `counts`. The cut has no text, and a count of 0.
pub type Vocabulary {
  pub readonly labels: List<Label>,
  pub readonly counts: List<u32>,
  long: List<List<u8>>,
}

// No two words have the same rank, and the ranks are in alphabetical order.
spec fn Vocabulary.has_alphabetical_ranks(self) -> Bool {
  every a in 1..@labels.size {
    every b in 1..@labels.size {
      (label, other) = (@labels[a], @labels[b])
      a == b
        or label.alphabetical_rank > other.alphabetical_rank
        or (label.alphabetical_rank < other.alphabetical_rank
          and alphabet.may_precede(text_in(label, @long), text_in(other, @long)))
    }
  }
}

spec fn text_in(label: Label, long: [List<u8>]) -> [u8] {
  if label.size <= label_size { return label.bytes[..label.size] }
  long.get(label.bytes.load_le32(0)) else []
}

pub fn Vocabulary.text(self, word: Word) -> [u8] {
  claim word < @labels.size and result == text_in(@labels[word], @long)

  size = @labels[word].size
  if size > label_size {
    @long[@labels[word].bytes.load_le32(0)]
  } else {
    @labels[word].bytes[..size]
  }
}

// The spellings of the whole text. `counts` says how often each occurs, and in the style
// `as_typed`, `openings` says how many sentences it opens.
pub data Tally { spellings: Spellings, counts: List<u32>, openings: List<u32> = [] }

// Spellings that differ only in form, such as "Été" and "été", are one word. Also returns the word
// of each spelling, which is the cut if it's rare or blocked. Closing the gap that a blocked word
// leaves would make phrases that nobody typed.
pub fn number_words(
  take tally: Tally,
  style: Style,
  min_count: Threshold,
  blocked: Blocked,
) -> (Vocabulary, List<Word>) {
  require tally.counts.size == tally.spellings.limit()
  claim if style is :plain { result.0.has_alphabetical_ranks() }

  // No word is printed as one that's blocked.
  claim if style is :plain {
    every label in result.0.labels[1..] { not is_blocked(text_in(label, result.0.long), blocked) }
  }

  var spellings = take tally.spellings
  counts = tally.counts
  standard = forms.add_standard(edit spellings, counts.size)
  shown = match style {
    :plain => List.filled_by(spellings.limit(), number => u32(number))
    :as_typed => {
      typed = forms.add_typed(edit spellings, counts.size)
      later_counts = List.filled_by(counts.size, number => counts[number] - tally.openings[number])
      capitals.usual_spellings(spellings, standard, typed, later_counts)
    }
  }

  var totals = List.filled(spellings.limit(), u32(0))
  for number in 1..counts.size { totals[standard[number]] += counts[number] }

  var frequent = words_to_list(totals, min_count, blocked, spellings)
  (numbered, words) = rank_words(edit frequent, totals, style, shown, spellings)
  (numbered, standard.map(number => words[number]))
}

// `totals` has each word's count under the number of its standard spelling. Returns such numbers.
fn words_to_list(
  totals: [u32],
  min_count: Threshold,
  blocked: Blocked,
  spellings: Spellings,
) -> List<u32> {
  // Every frequent word is listed unless it's blocked, and no other is.
  claim every number in 1..totals.size {
    if totals[number] >= min_count and not is_blocked(spellings.spelling(number), blocked) {
      result.any(each => each == number)
    }
  }

  claim every number in result {
    0 < number < totals.size
      and totals[number] >= min_count
      and not is_blocked(spellings.spelling(number), blocked)
  }

  var listed = List<u32>()
  for number in 1..totals.size {
    // The proof is found without this, but only by a long search.
    invariant every done in 1..number {
      if totals[done] >= min_count and not is_blocked(spellings.spelling(done), blocked) {
        listed.any(each => each == done)
      }
    }

    if totals[number] >= min_count
        and not spellings.with_spelling(number, spelling => is_blocked(spelling, blocked)) {
      listed.push(u32(number))
    }
  }

  listed
}

// Puts `frequent`, the words' standard spellings, in alphabetical order. Each is printed as the
// spelling that `shown` has for it. Also returns the word of each standard spelling.
fn rank_words(
  edit frequent: List<u32>,
  totals: [u32],
  style: Style,
  shown: [u32],
  spellings: Spellings,
) -> (Vocabulary, List<Word>) {
  // The ranks are the words' places in alphabetical order, whichever spellings are shown.
  claim is_permutation(frequent, old frequent) and result.0.labels.size == frequent.size + 1
  claim every j in 0..frequent.size {
    every i in 0..j {
      alphabet.may_precede(spellings.spelling(frequent[i]), spellings.spelling(frequent[j]))
    }
  }

  claim every word in 1..result.0.labels.size {
    label = result.0.labels[word]
    rank = label.alphabetical_rank
    rank < frequent.size
      and frequent[rank] < shown.size
      and text_in(label, result.0.long) == spellings.spelling(shown[frequent[rank]])
      and every earlier in 1..word { result.0.labels[earlier].alphabetical_rank != rank }
  }

  alphabet.sort(edit frequent, spellings)

  // The sort is stable, so words with equal counts stay in alphabetical order, after the mark.
  var ranked = parallel.filled_by(frequent.size, rank => (totals[frequent[rank]], u32(rank)))
  ranked.sort_by_int(((total, rank)) => -2 * Int(total) - Int(marks.is_mark(frequent[rank], style)))

  var words = List.filled(totals.size, cut), word_counts: List<u32> = [0]
  for (total, rank) in ranked {
    words[frequent[rank]] = u32(word_counts.size)
    word_counts.push(total)
  }

  (labels, long) = labels_of(ranked, frequent.map(number => shown[number]), spellings)
  (Vocabulary { labels, counts: word_counts, long }, words)
}

// `ranked` has each word's count and rank, and `printed` the spelling to print for each rank. Also
// returns the words that are too long for their labels.
fn labels_of(
  ranked: [(u32, u32)],
  printed: [u32],
  spellings: Spellings,
) -> (List<Label>, List<List<u8>>) {
  proved require every (_, rank) in ranked { rank < printed.size }
  claim result.0.size == ranked.size + 1
  claim every word in 1..result.0.size {
    rank = ranked[word - 1].1
    result.0[word].alphabetical_rank == rank
      and text_in(result.0[word], result.1) == spellings.spelling(printed[rank])
  }

  var labels = parallel.filled_by(ranked.size + 1, word => {
    if word == cut { return Label {} }
    (_, rank) = ranked[word - 1]
    label_of(printed[rank], rank, spellings)
  })

  var long = List<List<u8>>()
  for word, edit label in labels {
    if label.size > label_size {
      label.bytes.store_le32(0, u32(long.size))
      long.push(spellings.with_spelling(printed[ranked[word - 1].1], spelling => spelling.list()))
    }
  }

  (labels, long)
}

inline fn label_of(number: u32, alphabetical_rank: u32, spellings: Spellings) -> Label {
  claim result.alphabetical_rank == alphabetical_rank
  claim result.size > label_size or result.bytes[..result.size] == spellings.spelling(number)

  spellings.with_spelling(number, spelling => {
    var label = Label { size: u8(min(spelling.size, label_size + 1)), alphabetical_rank }
    if spelling.size <= label_size { label.bytes[..spelling.size].copy_from(spelling) }
    label
  })
}
