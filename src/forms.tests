import random
import ./samples { all_units, all_words, corpus_of, listed_words, tricky_text, word_texts }

test "the forms of a word count together toward the threshold" {
  text = each("DON'T Don’t don't", "Café CAFE\u{301} ca\u{ad}fé", "ΟΔΟΣ Οδος οδος", "AB Ab aB")
  expect all_units(corpus_of(text, min_count: 3)) == [1, 1, 1, 0]
}

test "a word is shown in its standard form" {
  expect listed_words("DON’T CAFE\u{301} Straße") == "café don't straße"
  expect listed_words("IŞIK") == "işik"
}

test "a typeset hyphen is a hyphen" {
  expect listed_words("well\u{2010}known well\u{2011}known well-known") == "well-known"
  expect listed_words("a\u{2010} \u{2011}b c–d") == "a b c d"  // The last has a dash.
}

test "typesetting a text changes none of its words" (seed: Int) {
  (typed, typeset) = each(
    ("'", "’"),
    ("'", "\u{2bc}"),
    ("-", "\u{2010}"),
    ("-", "\u{2011}"),
    ("é", "e\u{301}"),
    ("é", "É"),
    ("!", "！"),
    ("!", "❕"),
    ("?", "❓\u{fe0f}"),
  )

  text = tricky_text(seed)
  (before, after) = (corpus_of(text), corpus_of(text.replace(typed, typeset)))
  expect word_texts(after) == word_texts(before)
  expect all_units(after) == all_units(before)
}

test "every dotted i counts as a plain one, whatever accents follow it" (seed: Int) {
  text = tricky_text(seed, "iiiıeZ\u{301}\u{323}\u{328}\u{31b}\u{9cd}\u{ad}'. ")
  typed = text.replace("i", each("I", "İ", "I\u{307}", "i\u{307}", "İ\u{307}"))
  expected = all_words(corpus_of(text))

  // A normal form moves the dot past the accents that are below the letter.
  for form in [copy typed, unicode.nfd(typed), unicode.nfc(typed)] {
    expect all_words(corpus_of(form)) == expected
  }
}

test "a dot stays on any other letter, and on top of another accent" {
  word = each("ż", "ė", "ı\u{307}", "j\u{307}", "iż", "í\u{307}", "i\u{20dd}\u{307}")
  expect listed_words(word) == word
}

const ignored = "\u{ad}\u{55b}\u{55c}\u{55e}\u{2060}\u{200e}\u{200f}\u{61c}"
  + "\u{34f}\u{fe00}\u{fe0e}\u{fe0f}\u{e0100}\u{e01ef}"

test "adding ignored characters between letters changes no word" (seed: Int, piece_size: u8) {
  // A final sigma's lower case depends on its neighbors, and the two Hangul letters compose.
  text = tricky_text(seed, "aZlLlÉΣαե\u{1100}\u{1161}1\u{301}·;'. ")
  var rng = random.new(seed), padded = "", was_letter = false
  for c in text.chars {
    while was_letter and unicode.is_letter(c) and rng.chance(0.4) {
      padded.push_char(rng.choice(ignored.char_list()) else panic("there are some"))
    }

    padded.push_char(c)
    was_letter = unicode.is_letter(c)
  }

  expect all_words(corpus_of(padded, 1, piece_size)) == all_words(corpus_of(text))
}

test "every ignored character counts as a soft hyphen, wherever it is" (seed: Int, piece_size: u8) {
  text = tricky_text(seed, "\u{ad}\u{ad}\u{ad}lα1\u{301}\u{20e3}\u{200d}·;'-., \n")
  expected = all_words(corpus_of(text))
  for c in ignored.chars {
    expect all_words(corpus_of(text.replace("\u{ad}", "{c}"), 1, piece_size)) == expected
  }
}

test "the three apostrophes count as the same, wherever they are" (seed: Int, piece_size: u8) {
  text = tricky_text(seed, "'’\u{2bc}\u{2bc}lαΣ1\u{301}\u{ad}·;-. ")
  plain = text.replace("’", "'").replace("\u{2bc}", "'")
  expect all_words(corpus_of(text, 1, piece_size)) == all_words(corpus_of(plain))
}
