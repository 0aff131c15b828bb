import ./model { lower_case }
import ./parts { padding }
import ./samples { all_units, all_words, corpus_of, tricky_text, word_texts }

test "words are numbered by frequency, and then alphabetically" {
  numbered = corpus_of("z b z a. c z c")
  expect word_texts(numbered) == ["", "z", "c", "a", "b"]
  expect numbered.vocabulary.counts == [0, 3, 2, 1, 1]
  expect numbered.vocabulary.labels[1..].map(label => label.alphabetical_rank) == [3, 2, 0, 1]
  expect all_units(numbered) == [1, 4, 1, 3, 0, 2, 1, 2, 0]
}

test "a rare word cuts the text, and one at the threshold doesn't" {
  expect all_units(corpus_of("a b a c b a", min_count: 2)) == [1, 2, 1, 0, 2, 1, 0]
}

test "a text with too many words is refused" {
  var builder = Builder { max_size: 4, min_draft_bytes: 1 }, scanner = Scanner.new(0)
  builder.add(scanner.scan(copy "a b c".bytes, :is_space))
  builder.end_text()
  expect builder.add(scanner.scan(copy "d".bytes, :is_space)) fails TooLong {}

  builder.end_text()  // An empty file can't take it past the limit either.
  expect builder.size == 4
}

test "the limit on words leaves room for the last sentence's end" {
  var builder = Builder { max_size: 4, min_draft_bytes: 1 }, scanner = Scanner.new(0)
  expect builder.add(scanner.scan(copy "a b c d".bytes, :is_space)) fails TooLong {}
}

test "a text that's exactly at the limit is counted" {
  var builder = Builder { max_size: 4, min_draft_bytes: 1 }, scanner = Scanner.new(0)
  builder.add(scanner.scan(copy "a b c.".bytes, :is_space))
  builder.end_text()
  expect builder.size == 4
}

test "a text is refused if and only if it's over the limit, counting any marks" (
  pieces: List<(Bool, Bool)>,
) {
  style = each(Style.all)
  texts =
    pieces.map(((is_new, is_ended)) => "{".".repeat(Int(is_new))} a{".".repeat(Int(is_ended))}")
  size = all_units(corpus_of(texts.join(""), style: style)).size
  max_size = max(size + each(-1, 0, 1), 0)
  var builder = Builder { style, max_size, min_draft_bytes: 1 }
  var scanner = Scanner.new(0, style), is_refused = false
  for text in texts {
    builder.add(scanner.scan(copy text.bytes, :is_space)) catch _ { is_refused = true }
  }

  expect is_refused == (size > max_size)
}

// The proofs of the counts start from what this test compares.
test "the parts and the counts are those of the plain splitter's words" (
  seed: Int,
  piece_size: u8,
  is_pruned: Bool,
) {
  text = tricky_text(seed)
  min_count = 1 + Int(is_pruned)
  var plain = words.split(text, :is_space).map(token => {
    lower_case(token.bytes_in(text).utf8_lossy().replace("’", "'").replace("\u{ad}", ""))
  })

  if plain.last() is some(last) and last != "" { plain.push("") }
  expected =
    plain.map(word => if plain.count(each => each == word) < min_count { "" } else { copy word })

  numbered = corpus_of(text, min_count, piece_size)
  (units, texts) = (all_units(numbered), word_texts(numbered))
  expect units.map(unit => copy texts[unit]) == expected
  for word in 1..texts.size {
    expect numbered.vocabulary.counts[word] == units.count(unit => unit == word)
  }

  var end = 0
  for part in numbered.parts {
    end += part.size
    expect part.units[part.size..] == units[end..].first_items(5).list() + List.filled(padding, 0)
  }
}

test "the size of a piece makes no difference, and nor does the scanner that gets it" {
  text = "Don't go,\n \ndon't GO.  3.5 intercontinental é intercontinentally\ngo"
  twice = "{text}\n\n{text}"
  expect all_units(corpus_of(twice, piece_size: each(1..20)))
    == all_units(corpus_of(text)).repeat(2)
}
