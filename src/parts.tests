import ./samples { all_units, corpus_of }

test "each part has the five words that follow it" {
  numbered = corpus_of("a b c d e f g h. i j k", piece_size: each(1, 3, 7))
  var end = 0
  for part in numbered.parts {
    end += part.size
    following = all_units(numbered)[end..].first_items(5).list()
    expect part.units[part.size..] == following + List.filled(padding, 0)
  }
}

test "a segment is written in codes of every size" {
  words: List<Word> = [0, 7, 60_000, 2_000_000, 100_000_000]
  numbers: List<u32> = [4, 1, 3, 0, 2, 2, 4]
  var draft = Draft.new(0)
  draft.add(Segment.new(0, numbers, 5))
  part = draft.encode(0, [], [words], [words.map(pack)])
  expect part.units[..part.size] == numbers.flat_map(number => {
    code = codes.code_of(words[number])
    copy code.units[..code.size]
  })
}
