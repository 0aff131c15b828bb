import random
import ./model
import ./samples { corpus_of }

fn listing_of(text: Str, min_count: Int, settings: Settings) -> Text {
  var out = List<u8>()
  write(corpus_of(text, min_count), settings, piece => out.extend(piece))
  out.utf8_lossy()
}

fn expect_as_model(sentences: [List<Text>], min_count: Int, settings: Settings) {
  text = sentences.map(sentence => sentence.join(" ")).join(". ")
  expect listing_of(text, min_count, settings)
    == model.listing(sentences, min_count, settings.max_length)
}

type Sample = a | ab | b | z
type Small = Int where 1 <= it <= 4

test "it lists what the model does" (
  sentences: List<List<Sample>>,
  min_count: Small,
  settings: Settings,
) {
  texts = sentences.map(sentence => sentence.map(word => "{word.name}"))
  expect_as_model(texts, min_count, settings)
}

test "it lists what the model does for a longer text, with common and rare words" {
  var rng = random.new(each(1, 2))
  sentences = List.filled_by(60, _ => {
    List.filled_by(rng.below(16), _ => "w{rng.below(1 << rng.below(8))}")
  })

  expect_as_model(sentences, each(1, 2, 5), Settings { max_length: 6 })
}

test "occurrences may overlap, and no phrase has more than six words" {
  expect listing_of("a a a a a a a a", 2, Settings { max_length: 6 })
    == "8\ta\n7\ta a\n6\ta a a\n5\ta a a a\n4\ta a a a a\n3\ta a a a a a\n"
}

test "no phrase crosses a sentence end or skips a rare word" {
  text = each("a. b. a. b", "a x b. a y b")
  expect listing_of(text, 2, Settings { max_length: 6 }) == "2\ta\n2\tb\n"
}
