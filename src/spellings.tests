// These spellings differ only in their sizes and their last bytes, on both sides of a key's end.
type Padding = Int where 0 <= it <= 24

test "it numbers spellings as a plain list does" (words: List<(Padding, Bool)>) {
  var table = Spellings.new(), seen = List<Text>()
  for (padding, is_plural) in words + words {
    word = "a".repeat(padding) + if is_plural { "s" } else { "a" }
    seen.push_unique(word)
    number = table.add(word)
    expect seen.find(word) == Int(number) - 1
    expect table.spelling(number) == word.bytes
  }

  expect table.limit() == seen.size + 1
}

test "numbers stay the same as the table grows" {
  prefix = each("", "internationalization")
  var table = Spellings.new()
  for _ in 0..2 {
    for n in 1..=2000 { expect table.add("{prefix}{n}") == n }
  }
}

test "many spellings are found at once, up to the end of the text" {
  var table = Spellings.new(), text = "", tokens = List<Token>(), expected = List<u32>()
  for n in 0..150 {
    word = "a".repeat(24 - n % 25) + "{n % 3}"
    tokens.push(Token { start: text.size, size: word.size })
    expected.push(if n % 3 == 0 { 0 } else { table.add(word) })
    text.add(word)
    tokens.push(Token { start: text.size, size: 0 })
    expected.push(0)
  }

  expect table.find_all(text, tokens) == expected
}
