// The other proofs count phrases of units. These lemmas show that it comes to the same as counting
// phrases of words, so long as a part's units are its words' codes. None of this is built.
import ./codes { Unit, units_for }
import ./frequent { is_whole, words_of }
import ./listed { count_before, suffix_at }
import ./vocabulary { Word, cut }

pub spec fn codes_of(words: [Word]) -> [Unit] { words.flat_map(word => units_for(word)) }

// A phrase's codes read back as its words, and have a cut only if it does.
pub proof fn phrase_reads_back(phrase: [Word]) {
  decreases phrase.size
  claim is_whole(codes_of(phrase)) and words_of(codes_of(phrase)) == phrase.map(word => Int(word))
  claim codes_of(phrase).has(0) == phrase.has(cut)

  last = phrase.last() else return
  earlier = phrase[..phrase.size - 1]
  phrase_reads_back(earlier)
  adds_one_word(codes_of(earlier), last, units_for(last).size)
}

proof fn adds_one_word(earlier: [Unit], word: Word, size: Int) {
  require is_whole(earlier), 0 <= size <= units_for(word).size
  decreases size
  claim if size < units_for(word).size {
    words_of(earlier + units_for(word)[..size]) == words_of(earlier)
  } else {
    is_whole(earlier + units_for(word))
      and words_of(earlier + units_for(word)) == words_of(earlier) + [Int(word)]
  }

  codes.reads_back(earlier, word)
  if size > 0 { adds_one_word(earlier, word, size - 1) }
}

// A phrase's codes start in the first `own` words of a text just as often as the phrase does.
pub proof fn codes_count_as_words(text: [Word], own: Int, phrase: [Word]) {
  require 0 <= own <= text.size, not phrase.is_empty()
  decreases own
  claim count_before(codes_of(text), codes_of(phrase), codes_of(text[..own]).size)
    == range_list(0, own).count(at => phrase.is_prefix_of(text.slice(at, text.size) else []))

  if own == 0 { return }
  at = own - 1
  (earlier, word, rest) = (codes_of(text[..at]), units_for(text[at]), codes_of(text[own..]))
  codes_count_as_words(text, at, phrase)
  prove text == text[..at] + [text[at]] + text[own..] and text[..own] == text[..at] + [text[at]]
  prove codes_of(text) == earlier + word + rest and codes_of(text[..own]) == earlier + word
  prove suffix_at(codes_of(text), earlier.size) == codes_of(text[at..])
  codes_match_as_words(phrase, text[at..])
  codes.units_are_distinct(text[at])
  codes.units_are_distinct(phrase[0])
  prove codes_of(phrase) == units_for(phrase[0]) + codes_of(phrase[1..])
  starts_at_no_trail(codes_of(text), codes_of(phrase), earlier.size + 1, earlier.size + word.size)
}

proof fn starts_at_no_trail(units: [Unit], phrase: [Unit], from: Int, to: Int) {
  require 0 <= from <= to <= units.size,
    phrase.size > 0,
    every at in from..to { units[at] != phrase[0] }
  decreases to
  claim count_before(units, phrase, to) == count_before(units, phrase, from)

  if from < to { starts_at_no_trail(units, phrase, from, to - 1) }
}

proof fn codes_match_as_words(phrase: [Word], text: [Word]) {
  decreases phrase.size
  claim codes_of(phrase).is_prefix_of(codes_of(text)) == phrase.is_prefix_of(text)

  if phrase.is_empty() { return }
  prove codes_of(phrase) == units_for(phrase[0]) + codes_of(phrase[1..])
  if text.is_empty() { return }
  prove codes_of(text) == units_for(text[0]) + codes_of(text[1..])
  codes_match_as_words(phrase[1..], text[1..])
  if phrase[0] != text[0] {
    codes.sorts_as_words_do(min(phrase[0], text[0]), max(phrase[0], text[0]))
  }
}
