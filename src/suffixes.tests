import ./samples { corpus_of }

// Shows each truncated suffix, with a bar after the words that it shares with the one before it.
fn shown(text: Str, min_count: Int = 1, max_length: Length = max_words) -> List<Text> {
  numbered = corpus_of(text, min_count)
  sorted = sort(numbered, 1, numbered.vocabulary.counts.size, max_length)
  List.filled_by(sorted.entries.size, at => {
    extent = sorted.extents[at]
    letters = numbered.text[sorted.entries[at].position..][..extent.length].map(
      word => copy numbered.vocabulary.texts[word]
    )
    letters[..extent.shared].join("") + "|" + letters[extent.shared..].join("")
  })
}

test "suffixes are sorted by word number, and stop at a sentence end" {
  expect shown("").is_empty()
  expect shown("b a b. b c") == ["|b", "b|ab", "b|c", "|ab", "|c"]
}

test "suffixes stop at the greatest length" {
  expect shown("a a a a", max_length: 2) == ["|a", "a|a", "aa|", "aa|"]
  expect shown("a b a", max_length: 1) == ["|a", "a|", "|b"]
  expect shown("a b c d e f g")[0] == "|abcdef"
}

test "suffixes stop where too few begin the same way" {
  expect shown("a b a. a b b. a a", min_count: 2)
    == ["|a", "a|", "a|", "a|b", "ab|", "|b", "b|", "b|"]
}

test "only the suffixes in the range are sorted" {
  sorted = sort(corpus_of("a b a c b a d"), 2, 4, max_words)
  expect sorted.entries.map(entry => entry.position) == [1, 4, 3]
}
