// Texts for the tests of several modules, and ways to read a corpus back.
import random
import ./blocklist
import ./codes { Unit }
import ./corpus { Builder, Corpus }
import ./scanners { Scanner }
import ./vocabulary { Threshold, Word }
import ./words { LineBreak, Style }

// The pieces go to different scanners, and the parts are as short as a few pieces.
pub fn corpus_of(
  text: Str,
  min_count: Threshold = 1,
  piece_size: Size = 1 << 20,
  style: Style = :plain,
  block_list: Str = "",
  line_break: LineBreak = :is_space,
) -> Corpus {
  var builder = Builder.new(style, min_draft_bytes: 1)
  var scanners = List.filled_by(3, id => Scanner.new(2 - id, style))
  var start = 0
  for end in 1..=text.size {
    if end == text.size or (end - start >= piece_size and words.can_divide(text, end)) {
      builder.add(scanners[end % 3].scan(copy text.bytes[start..end], line_break))
      start = end
    }
  }

  builder.end_text()
  builder.finish(scanners, min_count, blocklist.parse(block_list))
}

pub fn all_units(numbered: Corpus) -> List<Unit> {
  numbered.parts.flat_map(part => copy part.units[..part.size])
}

// Each word as it's printed, by its number. The first is "", for the cut.
pub fn word_texts(numbered: Corpus) -> List<Text> {
  vocabulary = numbered.vocabulary
  List.filled_by(vocabulary.counts.size, word => vocabulary.text(Word(word)).utf8_lossy())
}

// The words in the order of the text, with "" for a cut. Each has to have a code of one unit.
pub fn all_words(numbered: Corpus) -> List<Text> {
  texts = word_texts(numbered)
  all_units(numbered).map(unit => copy texts[unit])
}

// The distinct words of a text in the order in which they're listed, with spaces between them.
pub fn listed_words(text: Str) -> Text { word_texts(corpus_of(text))[1..].join(" ") }

// The parts have every kind of byte that matters to where a word or a sentence ends.
const all_parts =
  "aZ7éÉα\u{301}’“…'-.,;!?  \t\r\n\n@[`\{/:\u{0}\u{ad}\u{200d}\u{20e3}" + "\u{c}\u{85}\u{2028}"

// A text of a few kinds of parts, with some long runs of one of them.
pub fn tricky_text(seed: Int, parts: Str = all_parts) -> Text {
  var rng = random.new(seed), text = ""
  chosen = rng.sample(parts.char_list(), rng.between(2, 12))
  for _ in 0..rng.below(200) {
    part = chosen[rng.below(chosen.size)]
    text.add("{part}".repeat(if rng.chance(0.02) { rng.below(150) } else { 1 }))
  }

  text
}
