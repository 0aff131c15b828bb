// Texts for the tests of several modules.
import random
import ./blocklist
import ./corpus { Builder, Corpus, Scanner }
import ./vocabulary { Threshold }
import ./words { LineBreak, Style }

// The pieces go to different scanners, and the parts are as short as a few pieces.
pub fn corpus_of(
  text: Str,
  min_count: Threshold = 1,
  piece_size: Size = 1 << 20,
  style: Style = :plain,
  block_list: Str = "",
  line_break: LineBreak = :is_space,
) -> Corpus {
  var builder = Builder.new(style, min_draft_bytes: 1)
  var scanners = List.filled_by(3, id => Scanner.new(2 - id, style))
  var start = 0
  for end in 1..=text.size {
    if end == text.size or (end - start >= piece_size and words.can_divide(text, end)) {
      builder.add(scanners[end % 3].scan(copy text.bytes[start..end], line_break))
      start = end
    }
  }

  builder.end_text()
  builder.finish(scanners, min_count, blocklist.parse(block_list))
}

// The parts have every kind of byte that matters to where a word or a sentence ends.
const all_parts =
  "aZ7éÉα\u{301}’“…'-.,;!?  \t\r\n\n@[`\{/:\u{0}\u{ad}\u{200d}\u{20e3}" + "\u{c}\u{85}\u{2028}"

// A text of a few kinds of parts, with some long runs of one of them.
pub fn tricky_text(seed: Int, parts: Str = all_parts) -> Text {
  var rng = random.new(seed), text = ""
  chosen = rng.sample(parts.char_list(), rng.between(2, 12))
  for _ in 0..rng.below(200) {
    part = chosen[rng.below(chosen.size)]
    text.add("{part}".repeat(if rng.chance(0.02) { rng.below(150) } else { 1 }))
  }

  text
}
