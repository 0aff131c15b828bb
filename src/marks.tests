import ./model { lower_case }
import ./samples { all_units, all_words, corpus_of, tricky_text, word_texts }
import ./segments { max_segment_size }

test "a mark stands before each sentence's first word, wherever the text is divided" (
  seed: Int,
  piece_size: u8,
) {
  text = tricky_text(seed)
  var expected = List<Text>()
  for word in all_words(corpus_of(text)) {
    if word != "" and (expected.last() else "") == "" { expected.push("<s>") }
    expected.push(word)
  }

  numbered = corpus_of(text, 1, piece_size, :as_typed)
  expect all_words(numbered).map(word => lower_case(word)) == expected
  for word, typed in word_texts(numbered) {
    shown = lower_case(typed)
    expect word == 0 or numbered.vocabulary.counts[word] == expected.count(each => each == shown)
  }
}

test "a segment may end before a mark, after it or after its word" {
  sentences = max_segment_size / 3 + 1
  numbered = corpus_of(each("", "!", "!!") + "a.".repeat(sentences), style: :as_typed)
  expect numbered.vocabulary.counts == [0, u32(sentences), u32(sentences)]
  expect all_units(numbered).count(unit => unit == 1) == sentences
}
