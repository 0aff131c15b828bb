import random
import unicode
import ./samples { corpus_of, word_texts }

// The words that are listed, in their order, without the mark.
fn usual_spellings_in(text: Str, min_count: Int = 1, piece_size: Size = 1 << 20) -> List<Text> {
  word_texts(corpus_of(text, min_count, piece_size, :as_typed))[1..].filter(word => word != "<s>")
}

test "a word that's only ever first is in lower case" {
  expect usual_spellings_in("NYC. NYC! Été? ΟΔΟΣ", piece_size: each(1, 99))
    == ["nyc", "été", "οδος"]
}

test "a spelling needn't meet the threshold, and the word after a rare one isn't first" {
  expect usual_spellings_in("Bob. Bob. Rare BOB", min_count: 3) == ["BOB"]
}

test "lower case wins a tie even if a capital is later in Unicode's order" {
  expect usual_spellings_in(each("ÿ Ÿ ÿ", "ÿ ÿ Ÿ")) == ["ÿ"]
  expect usual_spellings_in(each("ÿa Ÿa ÿA", "ÿa ÿA Ÿa")) == ["Ÿa"]
}

test "lower case doesn't win a tie that it isn't in" {
  expect usual_spellings_in("us Us Us us US US") == ["Us"]
}

test "a spelling may be too long for a label when its lower case isn't, or the reverse" {
  word = each("ẞ".repeat(6), "Ⱥ".repeat(8), "Internationalization")
  expect usual_spellings_in("{word} {word}") == [word]
}

test "every letter that has a lower case counts as that, and keeps its own spelling" {
  var capitals = List<Text>()
  for code in 0..=0x1ffff {
    c = Char.of(u32(code)) else continue
    if unicode.is_letter(c) and unicode.lower("{c}") != "{c}" { capitals.push("{code}{c}") }
  }

  // A capital stands for one small letter, whatever Unicode's full rules add to that.
  text = capitals.map(word => "{unicode.lower_simple(word)} {word} {unicode.nfd(word)}.").join("")
  expect usual_spellings_in(text, min_count: 3).sorted()
    == capitals.map(word => unicode.nfc(word)).sorted()
}

// Each letter's lower case, and then the ways to type it in lower case and as a capital.
const letters: List<(Text, List<Text>, List<Text>)> = [
  ("a", ["a", "a\u{ad}"], ["A", "A\u{200e}"]),
  ("z'z", ["z'z", "z’z"], ["Z'z", "Z\u{2bc}z"]),
  ("b-b", ["b-b", "b\u{2010}b"], ["b-B", "b\u{2011}B"]),
  ("ÿ", ["ÿ", "y\u{308}"], ["Ÿ", "Y\u{308}"]),
  ("i", ["i", "i\u{307}", "i\u{ad}\u{307}\u{307}"], ["İ", "I\u{307}"]),
  ("internationalized", ["internationalized"], ["internationalizeD"]),
]

test "each word has the spelling that a plain count gives it" (seed: Int, piece_size: u8) {
  var rng = random.new(seed), text = "", later = Map<Text, Map<Text, Int>>()
  chosen = rng.sample(letters, 2)
  for _ in 0..rng.below(30) {
    for place in 0..rng.below(5) {
      var word = "", spelling = ""
      for _ in 0..rng.between(1, 2) {
        (lower, small, capital) = chosen[rng.below(2)]
        ways = if rng.chance(0.5) { small } else { capital }
        word.add(lower)
        spelling.add(ways[0])
        text.add(ways[rng.below(ways.size)])
      }

      edit counts = later.get_or_insert(word, Map.of_pairs([(copy word, 0)]))
      if place > 0 { counts.increment(spelling) }
      text.add([" ", ", ", "” “", "\n,"][rng.below(4)])
    }

    text.add([". ", "?!", "…", "\n\n"][rng.below(4)])
  }

  expected = later.map((word, counts) => {
    best = counts.entry_list().max_by(entry => (entry.value, entry.key == word, copy entry.key))
    copy (best else panic("lower case is there")).key
  })

  expect usual_spellings_in(text, 1, piece_size).sorted() == expected.sorted()
}
