// Sorts the positions in a text by the words that follow, a word at a time.
//
// A suffix is the words from a position on. It's truncated at a cut, at the greatest length of a
// phrase, and as soon as too few others begin the same way, since no listed phrase needs the rest.
// That last rule spares most of the sorting.
import ./corpus { Corpus }
import ./radix { Entry }
import ./vocabulary { Word, cut }

pub const max_words = 6

pub type Length = Int where 1 <= it <= max_words

// How many words a truncated suffix has, and how many of them it shares with the one before it.
pub data Extent { length: u8 = 0, shared: u8 = 0 }

// Suffixes that begin with the same phrase are together, and each has an item in both lists.
pub type Sorted { pub readonly entries: List<Entry>, pub readonly extents: List<Extent> }

// Sorts the suffixes whose first words are in `from..to`.
pub fn sort(corpus: Corpus, from: Int, to: Int, max_length: Length) -> Sorted {
  require 1 <= from <= to <= corpus.vocabulary.counts.size

  counts = corpus.vocabulary.counts[from..to]
  var entries = group_by_first_word(corpus.text, from, counts)
  var extents = List.filled(entries.size, Extent {})
  var sorter = Sorter { text: corpus.text, min_count: corpus.min_count, max_length }, start = 0
  for count in counts {
    end = start + count
    sorter.sort_group(1, edit entries[start..end], edit extents[start..end])
    start = end
  }

  Sorted { entries, extents }
}

// The first pass of the sort needs no counting, as the vocabulary has the counts. It reads the text
// in order, so it also picks up each suffix's second word while that's in the cache.
fn group_by_first_word(text: [Word], from: Int, counts: [u32]) -> List<Entry> {
  var places = copy counts, total: u32 = 0
  for edit place in places { (place, total) = (total, total + place) }

  var entries = List.filled(total, Entry {})
  each_position(text, u32(from), u32(counts.size), position => {
    edit place = places[text[position] - from]
    entries[place] = Entry { position: u32(position), word: text[position + 1] }
    place += 1
  })

  entries
}

// Visits each position that holds one of the `count` words from `first` on. Every range makes this
// pass over the whole text, so it tests 64 words at a time.
simd fn each_position(text: [Word], first: Word, count: u32, visit: fn(Size)) {
  var start: Size = 0
  while start + 64 <= text.size {
    var found: u64 = 0
    for k in 0..64 {
      // A word before `first` wraps around, to a number that's too large.
      found |= if text[start + k] -% first < count { u64(1) << k } else { 0 }
    }

    while found != 0 {
      visit(start + found.trailing_zeros())
      found &= found - 1
    }

    start += 64
  }

  for position in start..text.size {
    if text[position] -% first < count { visit(position) }
  }
}

type Sorter { text: [Word], min_count: Int, max_length: Length, scratch: List<Entry> = [] }

// Sorts all the suffixes that begin with one frequent phrase of `length` words. Each entry comes
// with the word after that phrase, unless the phrase has the greatest length.
fn Sorter.sort_group(edit self, length: Length, edit group: [Entry], edit extents: [Extent]) {
  extents.fill(Extent { length: u8(length), shared: u8(length) })
  if length < @max_length {
    radix.sort_by_word(edit group, edit @scratch)

    var start = 0
    while start < group.size {
      word = group[start].word
      var end = start + 1
      while end < group.size and group[end].word == word { end += 1 }

      if word != cut and end - start >= @min_count {
        if length + 1 < @max_length { load_words(@text[length + 1..], edit group[start..end]) }
        @sort_group(length + 1, edit group[start..end], edit extents[start..end])
      }

      start = end
    }
  }

  extents[0].shared = u8(length - 1)
}

fn load_words(text: [Word], edit group: [Entry]) {
  for edit entry in group { entry.word = text[entry.position] }
}
