import random
import ./model { lower_case }
import ./samples { corpus_of, tricky_text }
import ./words { Style }

locked type Printed { bytes: List<u8> = [] }

fn Printed.add(edit self, piece: [u8]) { @bytes.extend(piece) }

fn Printed.text(self) -> Text { @bytes.utf8_lossy() }

locked port Output = Printed { add, text }

fn listing_of(
  text: Str,
  min_count: Int,
  settings: Settings,
  style: Style = :plain,
  block_list: Str = "",
) -> Text {
  with Output = Printed {} {
    write(corpus_of(text, min_count, 10, style, block_list), settings, piece => Output.add(piece))
    Output.text()
  }
}

fn expect_as_model(
  sentences: [List<Text>],
  min_count: Int,
  settings: Settings,
  blocked: [Text] = [],
) {
  text = sentences.map(sentence => sentence.join(" ")).join(". ")
  block_list = blocked.join("\n")
  expect listing_of(text, min_count, settings, :plain, block_list)
    == model.listing(sentences, min_count, settings.max_length, settings.max_continuations, blocked)

  marked = model.with_marks(sentences)
  expect listing_of(text, min_count, settings, :as_typed, block_list)
    == model.listing(marked, min_count, settings.max_length, settings.max_continuations, blocked)
}

const prose: [u8] = embed "../SPEC.md"

type Sample = a | ab | b | z
type Small = Int where 1 <= it <= 4

test "it lists what the model does" (
  sentences: List<List<Sample>>,
  min_count: Small,
  settings: Settings,
) {
  texts = sentences.map(sentence => sentence.map(word => "{word.name}"))
  expect_as_model(texts, min_count, settings)
}

test "it lists what the model does for a longer text, with common and rare words" {
  var rng = random.new(each(1, 2))
  sentences = List.filled_by(60, _ => {
    List.filled_by(rng.below(16), _ => "w{rng.below(1 << rng.below(8))}")
  })

  settings = Settings { memory: each(0, 4000, 1 << 30), bucket_size: each(u32(1), 40) }
  expect_as_model(sentences, each(1, 2, 5), settings)
}

test "it lists what the model does for real prose" {
  var sentences: List<List<Text>> = [[]]
  for token in words.split(prose, :is_space) {
    if token.is_sentence_end() {
      sentences.push([])
    } else {
      sentences[sentences.size - 1].push(token.bytes_in(prose).utf8_lossy().lower_ascii())
    }
  }

  min_count = each(1, 2)
  expect listing_of(prose.utf8_lossy(), min_count, Settings { bucket_size: each(u32(4), 1000) })
    == model.listing(sentences, min_count, max_words, 3)
}

test "the order in which jobs finish makes no difference" {
  text = "a b a c a a. b a d a b. c c a b. d a"
  expected = listing_of(text, 1, Settings {})
  simulate(() => {
    expect listing_of(text, 1, Settings { bucket_size: 1 }) == expected
  })
}

test "a common word's line waits for a likelier or tied continuation in a later bucket" {
  var sentences = List<List<Text>>()
  for (word, count) in [("z", 9), ("y", 9), ("x", 7), ("b", each(8, 9, 10))] {
    sentences.grow_by(count, ["go", word])
    sentences.grow_by(if word == "b" { 0 } else { 10 }, [word])
  }

  expect_as_model(sentences, 2, Settings { max_continuations: each(0..5), bucket_size: 1 })
}

test "occurrences may overlap, and no phrase has more than six words" {
  expect listing_of("a a a a a a a a", 2, Settings { max_continuations: 0 })
    == "8\ta\t\n7\ta a\t\n6\ta a a\t\n5\ta a a a\t\n4\ta a a a a\t\n3\ta a a a a a\t\n"
}

test "no phrase crosses a sentence end or skips a rare word" {
  text = each("a. b. a. b", "a x b. a y b")
  expect listing_of(text, 2, Settings {}) == "2\ta\t\n2\tb\t\n"
}

test "tied continuations are in alphabetical order, and not that of their word numbers" {
  text = "go zoo. go éast. go far. go up. go up. zoo zoo far"
  expect listing_of(text, 1, Settings {}).lines()[0] == "5\tgo\tup:2 éast:1 far:1"
}

// This reads the listing as its user would, and searches the text for each phrase.
test "each phrase is in the sentences as often as it says, and no more often than its prefix" (
  sentences: List<List<Sample>>,
  min_count: Small,
) {
  text = sentences.map(sentence => sentence.map(word => " {word.name}").join("") + " .").join("")
  var counts = Map<Text, Int>()
  for line in listing_of(text, min_count, Settings {}).lines() {
    [digits, phrase, _] = line.split('\t').list() else panic("a line has three columns")
    count = digits.to_int() else panic("a line begins with a count")
    var occurrences = 0
    for at in 0..text.size { occurrences += Int(text[at..].starts_with(" {phrase} ")) }
    expect count == occurrences and not counts.has(phrase)

    if phrase.cut_last(' ') is (prefix, some(_)) {
      expect counts.get(prefix) is some(prefix_count) and count <= prefix_count
    }

    counts[phrase] = count
  }
}

test "a phrase with the mark is listed if enough sentences open with it, and says how many do" (
  sentences: List<List<Sample>>,
  min_count: Small,
) {
  texts = sentences.map(sentence => sentence.map(word => " {word.name}").join(""))
  var openings = Map<Text, Int>()
  for text in texts {
    for end in 0..=text.size {
      is_whole = end == text.size or text[end] == ' '
      if text != "" and is_whole and text[..end].count(" ") <= 5 {
        openings.increment("<s>{text[..end]}")
      }
    }
  }

  expected = openings.filter_map((phrase, count) => {
    if count >= min_count { some("{count}\t{phrase}") } else { none }
  })

  listed = listing_of(texts.join("?"), min_count, Settings {}, :as_typed).lines()
  found = listed.filter(line => line.contains("<")).map(line => "{line.cut_last('\t').0}")
  expect found.sorted() == expected.sorted()
}

test "without its marks and capitals, the list as typed is the plain list" (
  seed: Int,
  min_count: Small,
  settings: Settings,
) {
  text = tricky_text(seed, "aAzZlL·1éÉ\u{301}İẞΣσ’-\u{ad}<s>;.…     \n")
  var plain = ""
  for line in listing_of(text, min_count, settings, :as_typed).lines() {
    if line.contains("\t<s>") { continue }
    plain.add("{lower_case(line)}\n")
  }

  expect plain == listing_of(text, min_count, settings)
}

test "with a block list, it lists what the model does" (
  sentences: List<List<Sample>>,
  min_count: Small,
  settings: Settings,
  blocked: (Sample, Sample?),
) {
  texts = sentences.map(sentence => sentence.map(word => "{word.name}"))
  expect_as_model(texts, min_count, settings, [blocked.0.name, blocked.1?.name else "absent"])
}

// Each row has some ways to type one word. No word is part of another.
const typings: List<List<Text>> = [
  ["hell", "HELL", "Hell", "he\u{ad}ll", "h\u{2060}E\u{200e}ll"],
  ["y'a", "Y’A", "y\u{2bc}a"],
  ["b-b", "B\u{2010}b", "b\u{2011}B"],
  ["café", "CAFÉ", "cafe\u{301}", "CAFE\u{301}"],
  ["οδος", "ΟΔΟΣ", "Οδος"],
  ["ǰ", "J\u{30c}", "j\u{30c}"],
  ["iyi", "İyi", "İYİ", "IYI", "I\u{307}yi\u{307}"],
  ["internationalized", "INTERNATIONALIZED", "inter\u{ad}nationalized"],
]

const separators: List<Text> = [" ", " ", ", ", "” ", ". ", "2\u{fe0f}\u{20e3}", "ℹ\u{fe0f}"]

fn any_typing(edit rng: random.Rng, word: Int) -> Text {
  copy typings[word][rng.below(typings[word].size)]
}

// This is what's done by hand without the option, to a list that has every continuation.
test "blocking a word deletes it from the list and nothing else, however it's typed" (
  seed: Int,
  min_count: Small,
  style: Style,
) {
  var rng = random.new(seed), text = ""
  for _ in 0..rng.below(80) {
    word = rng.below(typings.size)
    text.add(any_typing(edit rng, word) + separators[rng.below(separators.size)])
  }

  blocked = rng.below(typings.size)
  block_list =
    ["", " ", "“", "ℹ", "1\u{20e3}"][rng.below(5)] + any_typing(edit rng, blocked) + ".\r\n"
  settings = Settings { max_continuations: typings.size }
  var expected = ""
  for line in listing_of(text, min_count, settings, style).lines() {
    (phrase, some(next)) = line.cut_last('\t') else panic("a line has three columns")
    if mentions(phrase, blocked) { continue }
    kept = next.split(' ').filter(word => not mentions(word, blocked))
    expected.add("{phrase}\t{kept.join(" ")}\n")
  }

  expect listing_of(text, min_count, settings, style, block_list) == expected
}

// The characters may come anywhere, even between a letter and its accent.
fn with_invisibles(edit rng: random.Rng, word: Str) -> Text {
  invisibles = "\u{200c}\u{200d}\u{200c}\u{200d}\u{34f}\u{fe00}\u{fe0f}\u{e0100}".char_list()
  var typed = ""
  for c in word.chars {
    typed.push_char(c)
    while rng.chance(0.3) { typed.push_char(invisibles[rng.below(invisibles.size)]) }
  }

  typed
}

test "a word is blocked whatever invisible characters it has, in the text or in the list" (
  seed: Int,
  style: Style,
) {
  var rng = random.new(seed), text = "", expected = ""
  blocked = rng.below(typings.size)
  for _ in 0..rng.below(40) {
    word = rng.below(typings.size)
    typed = with_invisibles(edit rng, any_typing(edit rng, word))
    text.add("{typed} ")
    expected.add(if word == blocked { "gone " } else { "{typed} " })
  }

  block_list = with_invisibles(edit rng, any_typing(edit rng, blocked))
  expect listing_of(text, 1, Settings {}, style, block_list)
    == listing_of(expected, 1, Settings {}, style, "gone")
}

fn mentions(text: Str, word: Int) -> Bool { lower_case(text).contains(typings[word][0]) }

test "blocking only words that aren't in the text changes nothing" (
  seed: Int,
  min_count: Small,
  style: Style,
) {
  text = tricky_text(seed, "aAéÉ\u{301}’-\u{ad}.    \n")
  block_list = "e\nas\nà\na's\na-e\n<s>\n"  // No text of those parts has any of these.
  expect listing_of(text, min_count, Settings {}, style, block_list)
    == listing_of(text, min_count, Settings {}, style)
}
