import random

test "it agrees with the library's stable sort, for each size of list and of word" {
  size = each(0, 1, max_insertion_size, max_insertion_size + 1, 200, 1100)
  bits = each(0, 1, 6, 11, 12, 22, 23, 32)
  var rng = random.new(1), scratch = List<Entry>()
  var entries =
    List.filled_by(size, at => { Entry { position: u32(at), word: u32(rng.below(1 << bits)) } })

  expected = entries.sorted_by(entry => entry.word)
  sort_by_word(edit entries, edit scratch)
  expect entries == expected
}
