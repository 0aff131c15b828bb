import unicode
import ./samples { corpus_of, tricky_text, word_texts }
import ./words { text_of }

test "words, counts and ranks are those of a plain count and sort" (seed: Int, is_pruned: Bool) {
  text = tricky_text(seed)
  min_count = 1 + Int(is_pruned)
  var counts = Map<Text, Int>()
  for token in words.split(text, :is_space) {
    if not token.is_sentence_end() {
      counts.increment(forms.standard(text_of(token.bytes_in(text))))
    }
  }

  in_order = counts.entry_list()
    .filter(entry => entry.value >= min_count)
    .sorted_by(entry => (unicode.nfd(entry.key).replace("\u{301}", ""), copy entry.key))
  expected =
    List.filled_by(in_order.size, rank => (-in_order[rank].value, rank, copy in_order[rank].key))

  numbered = corpus_of(text, min_count, piece_size: 20)
  (counted, texts) = (numbered.vocabulary, word_texts(numbered))
  found = List.filled_by(texts.size, word => {
    (-Int(counted.counts[word]), Int(counted.labels[word].alphabetical_rank), copy texts[word])
  })

  expect found[1..] == expected.sorted()
}

test "a word's count may be as large as the text" {
  var table = Spellings.new()
  _ = table.add("É", 0xf000_0000)
  _ = table.add("é", 0x0fff_fffe)
  tally = Tally { counts: table.counts(), spellings: table }
  (numbered, _) = number_words(tally, :plain, 0xffff_fffe, Blocked())
  expect numbered.counts == [0, 0xffff_fffe]
}
