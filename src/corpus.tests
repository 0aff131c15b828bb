import ./samples { corpus_of }

fn words_of(text: Str) -> Text { corpus_of(text).vocabulary.texts[1..].join(" ") }

test "words are numbered by frequency, and then alphabetically" {
  numbered = corpus_of("z b z a. c z c")
  expect numbered.vocabulary.texts == ["", "z", "c", "a", "b"]
  expect numbered.vocabulary.counts == [0, 3, 2, 1, 1]
  expect numbered.vocabulary.alphabetical_ranks[1..] == [3, 2, 0, 1]
  expect numbered.text == [1, 4, 1, 3, 0, 2, 1, 2, 0]
}

test "a rare word cuts the text, and one at the threshold doesn't" {
  expect corpus_of("a b a c b a", min_count: 2).text == [1, 2, 1, 0, 2, 1, 0]
}

test "the forms of a word count together toward the threshold" {
  text = each("DON'T Don’t don't", "Café CAFE\u{301} ca\u{ad}fé", "ΟΔΟΣ Οδος οδος", "AB Ab aB")
  expect corpus_of(text, min_count: 3).text == [1, 1, 1, 0]
}

test "a word is shown in its standard form" {
  expect words_of("DON’T CAFE\u{301} Straße") == "café don't straße"
}

test "accents only break ties in alphabetical order" {
  expect words_of("zoo été f ete etf e étés") == "e ete été étés etf f zoo"
  expect words_of("masta maße masse øl om ok 9 10") == "10 9 masse maße masta ok øl om"
}

test "long words are in alphabetical order too" {
  expect words_of("internationalizer internationalizéd internationalize internationalized")
    == "internationalize internationalized internationalizéd internationalizer"
}

test "a text with too many words is refused" {
  var builder = Builder { max_size: 4 }, scanner = Scanner.new(0)
  builder.add(scanner.scan(copy "a b c".bytes, :is_space))
  builder.end_text()
  expect builder.add(scanner.scan(copy "d".bytes, :is_space)) fails TooLong {}

  builder.end_text()  // An empty file can't take it past the limit either.
  expect builder.size == 4
}

test "the size of a piece makes no difference, and nor does the scanner that gets it" {
  text = "Don't go,\n \ndon't GO.  3.5 intercontinental é intercontinentally\ngo"
  piece_size = each(1..20)
  var builder = Builder.new(), scanners = List.filled_by(3, id => Scanner.new(2 - id))
  for _ in 0..2 {
    var start = 0
    for end in 1..=text.size {
      if end == text.size or (end - start >= piece_size and words.can_divide(text, end)) {
        builder.add(scanners[end % 3].scan(copy text.bytes[start..end], :is_space))
        start = end
      }
    }

    builder.end_text()
  }

  expect builder.finish(scanners, 1).text == corpus_of(text).text.repeat(2)
}
