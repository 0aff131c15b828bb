fn units_of(word: Word) -> List<Unit> {
  code = code_of(word)
  copy code.units[..code.size]
}

fn expect_round_trip(word: Word) {
  var partial = Partial {}
  for at, unit in units_of(word) {
    expect (unit >= first_trail) == (at > 0)
    partial = partial.then(unit)
    expect partial.missing == code_of(word).size - 1 - at
  }

  expect partial.word == word
}

test "a code reads back as its word, and codes sort as words do" (a: Word, b: Word) {
  expect_round_trip(a)
  expect (units_of(a) < units_of(b)) == (a < b)
}

test "codes get longer at the start of each tier" {
  trails = each(1..max_units)
  word = Word(tiers[trails].first_word)
  expect units_of(word - 1).size == trails and units_of(word).size == trails + 1
  expect units_of(word - 1) < units_of(word)
  for near in [word - 1, word, word + 1, Word.max_value()] { expect_round_trip(near) }
}
