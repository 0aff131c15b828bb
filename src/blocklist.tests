import unicode
import ./samples { corpus_of, tricky_text, word_texts }

fn words_in(text: Str) -> List<Text> { parse(text).map(word => word.utf8_lossy()) }

test "each line gives a word in its standard form, whatever is around it" {
  expect words_in("\u{feff}DARN\r\n  \"y’all\",\nCAFE\u{301}!\n...half\u{2011}wit?\nhe\u{ad}ck")
    == ["darn", "y'all", "café", "half-wit", "heck"]
  expect words_in("ΟΔΟΣ;\n3.14\nCOL·LA\ndogs'\n<s>\n") == ["οδος", "3.14", "col·la", "dogs", "s"]
}

test "a line with no word is skipped, and a word may be given twice" {
  expect words_in(each("", "\n", " \r\n***\n?!\n😀")) == []
  expect words_in("darn\n\nDarn\ndarn\n") == ["darn"]
}

test "the first line with several words is refused" {
  line = each("darn it", "darn,it", "darn. It", "darn\rit", "darn--it", "f*ck", "a b c", "é—é")
  expect parse("hell\r\n\n{line}\nheck off\n") fails BadLine {
    line_number: 3,
    problem: :several_words,
  }

  expect parse(line) fails BadLine { line_number: 1, problem: :several_words }
}

test "a line ends only at LF" {
  kind = each("\r", "\u{b}", "\u{c}", "\u{85}", "\u{2028}")
  expect parse("hell{kind}\ndarn{kind}it") fails BadLine { line_number: 2, problem: :several_words }
}

test "the first bad line is refused, whichever problem it has" {
  expect parse("$$$\n€uro\na b") fails BadLine { line_number: 2, problem: :word_with_sign('€') }
  expect parse("$$$\na b\n€uro") fails BadLine { line_number: 2, problem: :several_words }
  expect parse(concat(["a$$", [0xff]])) fails NotUtf8 { offset: 3 }
}

fn is_refused(text: Str) -> Bool {
  _ = parse(text) catch _ { return true }
  false
}

test "of all punctuation and symbols, just the signs that can disguise a word are refused with one" {
  (before, after) = each(("", "hit"), ("hit", ""), ("hit. \r (", ")"))
  currencies = unicode.category_ranges("Sc") else panic("Unicode defines this category")
  var wrong = ""
  for code in 0..=0x10ffff {
    c = Char.of(u32(code)) else continue
    if not unicode.is_punctuation_or_symbol(c) { continue }
    is_sign =
      c is '@' | '*' | '#' | '+' or currencies.chunks(2).any(range => range[0] <= code <= range[1])
    line = "{before}{c}{after}"
    is_right = if is_sign { is_refused(line) } else { words_in(line) == ["hit"] }
    if not is_right or words_in("{c}{c}\nhit") != ["hit"] { wrong.push_char(c) }
  }

  expect wrong == ""
}

test "a bad byte is refused by its offset, unless an earlier line is refused" {
  expect parse(concat(["é\r\n\ncaf", [0xe9], "\na b"])) fails NotUtf8 { offset: 8 }
  expect parse(concat(["a b ", [0xc3], "\n"])) fails NotUtf8 { offset: 4 }
  expect parse(concat(["a b\n", [0xff]])) fails BadLine { line_number: 1, problem: :several_words }
}

test "a line has the words that it would have as a text" (seed: Int) {
  for line in tricky_text(seed).split('\n') {
    numbered = corpus_of(line)
    counts = numbered.vocabulary.counts
    if counts.sum(count => Int(count)) > 1 {
      expect parse(line) fails BadLine { line_number: 1, problem: :several_words }
    } else if counts.size > 1 and line.has('@') {
      expect parse(line) fails BadLine { line_number: 1, problem: :word_with_sign('@') }
    } else {
      all = word_texts(numbered)
      expect words_in(line) == all[1..].map(word => unicode.nfc(word.replace("\u{200d}", "")))
    }
  }
}
