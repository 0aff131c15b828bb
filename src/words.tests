import random
import ./samples { all_words, corpus_of, tricky_text }

// Shows the tokens with spaces between them, and a bar for the end of a sentence.
fn shown(text: [u8], line_break: LineBreak = :is_space) -> Text {
  split(text, line_break)
    .map(token => {
      if token.is_sentence_end() { "|" } else { token.bytes_in(text).utf8_lossy() }
    })
    .join(" ")
}

test "punctuation and symbols separate words" {
  expect shown("") == ""
  expect shown("  Well, (yes) \"sir\";a_b:c\td") == "Well yes sir a b c d"
  expect shown("\u{feff}one—two\u{a0}three ❤\u{fe0f} four") == "one two three four"
}

test "apostrophes, hyphens and decimal points are kept only inside a word" {
  expect shown("don't l’été well-known 3.14 1,000") == "don't l’été well-known 3.14 1,000"
  expect shown("'tis dogs' a--b -c d- e,1 2,f") == "tis dogs a b c d e 1 2 f"
}

test "words may be in any script" {
  expect shown("cafe\u{301} привет नमस्ते می\u{200c}روم") == "cafe\u{301} привет नमस्ते می\u{200c}روم"
}

test "every kind of invisible character, combining character and digit stays in its word" {
  word = each("a\u{200d}b", "a\u{200c}b", "a\u{ad}b", "1\u{20dd}", "a\u{20e3}", "का", "٣٤")
  expect shown("({word})") == word
  expect shown("a{each("\u{200d}", "\u{200c}", "\u{ad}")} b") == "a b"
}

test "an invisible character stays in its word before a combining or another invisible one" {
  word =
    each("র\u{200d}\u{09cd}যাব", "می\u{200c}\u{200c}روم", "well-\u{ad}known", "co\u{ad}\u{ad}op")
  expect shown("({word})") == word
}

test "a sentence ends at its punctuation, even with no space after it" {
  expect shown("a. b!c? in 1999. 5 x.5") == "a | b | c | in 1999 | 5 x | 5"
  expect shown("a{each("…", "。", "！", "？", "।", "॥", "؟", "‼", "‽", "\u{2029}")}b") == "a | b"
  expect shown("a{each("、", "\u{3003}", "※", "‾", "¿")}b") == "a b"
}

test "a sentence ends at the stops and ellipses that Unicode's own list leaves out" {
  expect shown("Τι\u{37e} Ναι") == "Τι | Ναι"
  expect shown("ཡིན། ང") == "ཡིན | ང"
  expect shown("我⋯⋯你") == "我 | | 你"
  expect shown("a{each("༈", "༎", "༒", "๚", "๛", "᠁", "⳾", "‥", "︙", "︰", "\u{11c71}")}b")
    == "a | b"
  expect shown("a{each("་", "༌", "༓", "⋮")}b") == "a b"
}

test "every character that's another form of a sentence's end is one too" {
  var missed = List<Text>()
  for code in 0..=0x10ffff {
    c = Char.of(u32(code)) else continue
    if not unicode.is_punctuation_or_symbol(c) { continue }
    is_end = unicode.nfkc("{c}").chars.all(plain => shown("a{plain}b") == "a | b")
    if is_end and shown("a{c}b") != "a | b" { missed.push("{c}") }
  }

  expect missed == []
}

test "of all the emoji, just the question and exclamation marks end a sentence" {
  style = each("", "\u{fe0f}")
  ranges = unicode.property_ranges("Emoji") else panic("Unicode defines this property")
  var ends = ""
  for range in ranges.chunks(2) {
    for code in range[0]..=range[1] {
      emoji = Char.of(u32(code)) else continue
      if shown("a{emoji}{style}b") == "a | b" { ends.push_char(emoji) }
    }
  }

  expect ends == "‼⁉❓❔❕❗"
}

test "no emoji is a word or part of one" {
  style = each("", "\u{fe0f}")
  ranges = unicode.property_ranges("Emoji") else panic("Unicode defines this property")
  var wrong = List<Text>()
  for range in ranges.chunks(2) {
    for code in range[0]..=range[1] {
      c = Char.of(u32(code)) else continue
      emoji = if code < 0x80 { "{c}{style}\u{20e3}" } else { "{c}{style}" }
      if shown("{emoji}a{emoji}1{emoji}").replace("|", "").words().list() != ["a", "1"] {
        wrong.push(emoji)
      }
    }
  }

  expect wrong == []
}

test "any ignored characters may be inside a keycap emoji" {
  expect shown("a1{each("\u{fe0e}", "\u{fe0f}\u{fe0f}", "\u{ad}")}\u{20e3}b") == "a b"
}

test "an invisible character keeps a semicolon from its word, unless a combining one follows" {
  unseen = each("\u{ad}", "\u{200e}", "\u{200d}")
  expect shown("τι{unseen}; ναι") == "τι ναι"
  expect shown("τι{unseen}\u{301}; ναι") == "τι{unseen}\u{301} | ναι"
}

test "of all characters, just Greek letters and combining ones on them make a semicolon an end" {
  var wrong = List<Int>()
  for code in 0..=0x10ffff {
    c = Char.of(u32(code)) else continue
    is_greek = unicode.is_letter(c) and (0x370 <= code <= 0x3ff or 0x1f00 <= code <= 0x1fff)
    is_combining = unicode.category(c) is :nonspacing_mark | :spacing_mark | :enclosing_mark
      and c is not '\u{34f}' | '\u{fe00}'..='\u{fe0f}' | '\u{e0100}'..='\u{e01ef}'
    added = split("α{c};", :is_space).size - split("α{c}", :is_space).size
    if added != Int(is_greek or is_combining) { wrong.push(code) }
  }

  expect wrong == []
}

test "a blank line ends a sentence, and a line break does if asked" {
  expect shown("a\nb\r\nc\n") == "a b c"
  expect shown("a\n\nb\r\n \t\r\nc") == "a | b | c"
  expect shown("a\nb\r\nc", :ends_sentence) == "a | b | c"
}

test "of all characters, just six are line breaks" {
  var breaks = ""
  for code in 0..=0x10ffff {
    c = Char.of(u32(code)) else continue
    if split("{c}", :ends_sentence).size > split("{c}", :is_space).size { breaks.push_char(c) }
  }

  expect breaks == "\n\u{b}\u{c}\r\u{85}\u{2028}"
}

test "bytes that aren't UTF-8 are refused" {
  expect shown(concat(["caf", [0xe9], " x"])) fails NotUtf8 { offset: 3 }
  expect shown(concat(["a'", [0xc3]])) fails NotUtf8 { offset: 2 }
}

test "any bytes are split, or refused at the first that isn't UTF-8" (text: List<u8>) {
  if text.find_invalid_utf8() is some(bad) {
    expect shown(text) fails NotUtf8 { offset: bad }
  } else {
    _ = shown(text)
  }
}

table Part   | text: Str {
  letter     | "l"
  accented   | "é"
  greek      | "α"
  digit      | "1"
  apostrophe | "'"
  stop       | "."
  comma      | ","
  semicolon  | ";"
  middle_dot | "·"
  hyphen     | "\u{2010}"
  accent     | "\u{301}"
  invisible  | "\u{ad}"
  wide_stop  | "。"
  emoji      | "🙂"
  keycap     | "\u{20e3}"
  selector   | "\u{fe0f}"
  space      | " "
  carriage   | "\r"
  line       | "\n"
  separator  | "\u{2028}"
}

table Visible | text: Str {
  letter      | "a"
  bengali     | "র"
  combining   | "\u{9cd}"
  apostrophe  | "’"
  hyphen      | "-"
  space       | " "
  end         | "!"
}

table Invisible | text: Str {
  soft_hyphen   | "\u{ad}"
  non_joiner    | "\u{200c}"
  joiner        | "\u{200d}"
  selector      | "\u{fe0f}"
}

test "characters that can't be seen never change the words that can" (
  parts: List<(Visible, List<Invisible>)>,
) {
  plain = parts.map(((seen, _)) => seen.text).join("")
  text = parts.map(((seen, unseen)) => seen.text + unseen.map(part => part.text).join("")).join("")
  var tokens = shown(text)
  for unseen in Invisible.all { tokens = tokens.replace(unseen.text, "") }
  expect tokens == shown(plain)
}

fn expect_same_when_divided(parts: [Part], line_break: LineBreak) {
  text = concat(parts.map(part => part.text.bytes))
  for at in 0..=text.size {
    // The reader decides without seeing the rest of the text.
    if any seen in at..=text.size { can_divide(text[..seen], at) } {
      halves = "{shown(text[..at], line_break)} {shown(text[at..], line_break)}"
      expect halves.trim() == shown(text, line_break)
    }
  }
}

test "a text has the same tokens wherever it may be divided" (
  parts: List<Part>,
  line_break: LineBreak,
) {
  expect_same_when_divided(parts, line_break)
}

test "every text of four parts has the same tokens wherever it may be divided" {
  (first, second) = (each(Part.all), each(Part.all))
  for third in Part.all {
    for fourth in Part.all {
      expect_same_when_divided([first, second, third, fourth], :is_space)
    }
  }
}

// Text that can't be divided has to be held in memory all at once.
test "a text may be divided at whatever character separates two words" {
  word = each("a", "1", "的")
  var missed = 0
  for code in 0..=0x10ffff {
    c = Char.of(u32(code)) else continue
    text = "{word}{c}{word}"
    if split(text, :is_space).size > 1 and not can_divide(text, word.size) { missed += 1 }
  }

  expect missed == 0
}

// The tests from here on read a text in pieces, as the program does.

test "a semicolon counts as a question mark straight after a Greek word, or else as a colon" (
  seed: Int,
  piece_size: u8,
) {
  text = tricky_text(seed, "αΩἀ;;;aя1\u{301}\u{ad}΄' ")
  var plain = text.replace(";", ":").into_bytes()
  for token in split(text.replace(";", ":"), :is_space) {
    letters = token.bytes_in(text).utf8_lossy().replace("\u{301}", "").replace("\u{ad}", "")
    end = token.start + token.size
    if letters.char_list().last() is some('α' | 'Ω' | 'ἀ') and text.get(end) == ';' {
      plain[end] = '?'
    }
  }

  expect all_words(corpus_of(text, 1, piece_size)) == all_words(corpus_of(plain.utf8_lossy()))
}

test "a middle dot counts as a letter directly between two l's, or else as a colon" (
  seed: Int,
  piece_size: u8,
) {
  text = tricky_text(seed, "llLL···ał1\u{301}\u{ad}'- ")
  chars = text.char_list()
  var plain = ""
  for at, c in chars {
    is_between = [at - 1, at + 1].all(beside => chars.get(beside) is some('l' | 'L'))
    plain.push_char(if c != '·' { c } else if is_between { 'x' } else { ':' })
  }

  expect all_words(corpus_of(text, 1, piece_size))
    == all_words(corpus_of(plain)).map(word => word.replace("x", "·"))
}

test "a keycap digit or ℹ counts as any other emoji, wherever it is" (seed: Int, piece_size: u8) {
  text = tricky_text(seed, "✅✅✅✅lα13.,'-·;\u{301}\u{20e3}\u{ad}\u{200d} \n")
  var rng = random.new(seed), swapped = ""
  for c in text.chars {
    style = ["", "\u{fe0f}"][rng.below(2)]
    emoji = if rng.chance(0.8) { "{rng.below(10)}{style}\u{20e3}" } else { "ℹ{style}" }
    swapped.add(if c == '✅' { emoji } else { "{c}" })
  }

  expect all_words(corpus_of(swapped, 1, piece_size)) == all_words(corpus_of(text))
}

test "a text counts the same whichever one kind of line break it has" (
  seed: Int,
  piece_size: u8,
  line_break: LineBreak,
) {
  text = tricky_text(seed, "\n\n\n\n \taéα1'-.;\u{ad}\u{a0}")
  expected = all_words(corpus_of(text, line_break: line_break))
  for kind in ["\r", "\r\n", "\r\r\n", "\u{b}", "\u{c}", "\u{85}", "\u{2028}"] {
    other = text.replace("\n", kind)
    expect all_words(corpus_of(other, 1, piece_size, line_break: line_break)) == expected
  }
}

// The last three parts have some of the same bytes as U+0085 and U+2028.
test "in any mix of line breaks, each counts as one LF" (
  seed: Int,
  piece_size: u8,
  line_break: LineBreak,
) {
  text = tricky_text(seed, "\n\n\r\r\r\u{b}\u{c}\u{85}\u{2028}  \taa'Ņ\u{2029}\u{3028}")
  var plain = copy text
  while plain.contains("\r\n") { plain = plain.replace("\r\n", "\n") }
  for kind in ["\r", "\u{b}", "\u{c}", "\u{85}", "\u{2028}"] { plain = plain.replace(kind, "\n") }

  expect all_words(corpus_of(text, 1, piece_size, line_break: line_break))
    == all_words(corpus_of(plain, line_break: line_break))
}
