import ./samples { corpus_of }

test "words, phrases and counts of every size are written whole" {
  count = u32(each(1, 10, 999, 1000, 0xffff_ffff))
  word = "a".repeat(each(1, 15, 16, 17, 30, 31, 62, 63, 200))
  found =
    List.filled_by(4, at => Phrase { last_word: 1, count, family: 4 - at, length: u8(at + 1) })
  expected = List.filled_by(4, at => {
    "{count}\t{List.filled(at + 1, word).join(" ")}\t{if at < 3 { "{word}:{count}" } else { "" }}\n"
  })

  vocabulary = corpus_of(word).vocabulary
  expect of_phrases(found, 1, vocabulary, 3) == expected.join("").bytes
  expect of_phrases(found, 2, vocabulary, 3) == expected[1..].join("").bytes
  expect of_word(1, [], vocabulary) == "1\t{word}\t\n".bytes
}
