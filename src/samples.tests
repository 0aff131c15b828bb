// Texts for the tests of several modules.
import random
import ./corpus { Builder, Corpus, Scanner }
import ./vocabulary { Threshold }

pub fn corpus_of(text: Str, min_count: Threshold = 1) -> Corpus {
  var builder = Builder.new(), scanner = Scanner.new(0)
  builder.add(scanner.scan(copy text.bytes, :is_space))
  builder.end_text()
  builder.finish([scanner], min_count)
}

// The parts have every kind of byte that matters to where a word or a sentence ends.
const parts = "aZ7éÉ\u{301}’“…'-.,!?  \t\r\n\n@[`\{/:\u{0}\u{ad}"

// A text of a few kinds of parts, with some long runs of one of them.
pub fn tricky_text(seed: Int) -> Text {
  var rng = random.new(seed), text = ""
  chosen = rng.sample(parts.char_list(), rng.between(2, 12))
  for _ in 0..rng.below(200) {
    part = chosen[rng.below(chosen.size)]
    text.add("{part}".repeat(if rng.chance(0.02) { rng.below(150) } else { 1 }))
  }

  text
}
