import ./samples { tricky_text }

fn Spellings.text_of(self, number: Int) -> Text {
  @with_spelling(number, bytes => bytes.utf8_lossy())
}

fn Spellings.add_text(edit self, text: [u8]) -> List<u32> {
  var numbers = List<u32>()
  @add_all(chunks.find(copy text, :is_space), edit numbers)
  numbers
}

// These spellings differ only in their sizes and their last bytes, on both sides of a key's end.
type Padding = Int where 0 <= it <= 24

test "it numbers spellings as a plain list does" (words: List<(Padding, Bool)>) {
  var table = Spellings.new(), seen = List<Text>()
  for (padding, is_plural) in words + words {
    word = "a".repeat(padding) + if is_plural { "s" } else { "a" }
    seen.push_unique(word)
    number = table.add(word, 1)
    expect seen.find(word) == Int(number) - 1
    expect table.text_of(number) == word
  }

  expect table.limit() == seen.size + 1
}

test "numbers and counts stay the same as the table grows" {
  prefix = each("", "internationalization")
  var table = Spellings.new()
  for _ in 0..2 {
    for n in 1..=2000 { expect table.add("{prefix}{n}", 1) == n }
  }

  expect table.counts()[1..].all(count => count == 2)
}

test "many spellings are found at once, up to the end of the text" {
  var table = Spellings.new(), text = "", expected = List<u32>()
  for n in 0..400 {
    word = "a".repeat(24 - n % 25) + "{n % 3}"
    expected.extend([0, table.add(word, 0)])
    text.add("!{word}")
  }

  expect table.add_text(text) == expected
}

test "a text's numbers and counts are those of the plain splitter's tokens" (seed: Int) {
  text = tricky_text(seed)
  lower = text.lower_ascii()
  tokens = words.split(lower, :is_space).map(token => token.bytes_in(lower).utf8_lossy())
  var table = Spellings.new()
  for round in 1..=2 {
    numbers = table.add_text(text)
    expect numbers.map(number => table.text_of(number)) == tokens
    for number in 1..table.limit() {
      expect table.counts()[number] == round * tokens.count(token => token == table.text_of(number))
    }
  }
}

test "any bytes are counted, or refused at the first that isn't UTF-8" (
  seed: Int,
  bytes: List<u8>,
) {
  text = concat([tricky_text(seed), bytes])
  var table = Spellings.new()
  if text.find_invalid_utf8() is some(bad) {
    expect table.add_text(text) fails NotUtf8 { offset: bad }
  } else {
    _ = table.add_text(text)
  }
}

test "merging gives new spellings the next numbers" {
  var ours = Spellings.new(), theirs = Spellings.new()
  _ = ours.add_text("a intercontinentally a")
  _ = theirs.add_text("uncharacteristically b. intercontinentally a")
  expect ours.merge(theirs) == [0, 3, 4, 2, 1]
  expect ours.counts()[1..] == [2, 1, 0, 0]
}

fn Spellings.home_of_word(self, word: Str) -> Int { @home_of(hash_of(word, @seed)) }

test "words that were picked for their hashes don't all want one slot" {
  picked = "btpaaaa toqdaaa kfvjaaa tqppaaa ymqsaaa dvgtaaa lnlcbaa hodmbaa zjepbaa zxqqbaa"
  var table = Spellings.new()
  _ = table.add_text(picked)
  expect Set.of(picked.words().map(word => table.home_of_word(word))).size > 1
}

test "words that crowd together in one table are spread out in the next" (stem: Padding) {
  studied = Spellings.new()
  words = List.filled_by(20_000, n => "a".repeat(stem) + "{n}")
  crowded = words.filter(word => studied.home_of_word(word) == studied.home_of_word(words[0]))

  var table = Spellings.new()
  _ = table.add_text(crowded.join(" "))

  // Looking a word up may take a step for each slot of its cluster.
  clusters = table.slots.split_where(slot => slot.number == 0)
  expect crowded.size > 500 and clusters.all(cluster => cluster.size < 200)
}
