// Turns text into a list of word numbers, which is cut at sentence ends and rare words.
import ./spellings { Spellings }
import ./vocabulary { Threshold, Vocabulary, Word, cut }
import ./words { LineBreak }

// Positions and counts are u32s, which limits the words and sentence ends to this many in all.
pub const max_tokens = 0xffff_ffff

pub type TooLong {}

// `text` ends with a cut, unless it's empty. Every word in it occurs at least `min_count` times.
pub type Corpus {
  pub readonly text: List<Word>,
  pub readonly vocabulary: Vocabulary,
  pub readonly min_count: Threshold,
}

// The text that has been read so far, as the numbers of its spellings, with cuts at sentence ends.
pub type Builder {
  line_break: LineBreak,
  max_size: Size = max_tokens,
  spellings: Spellings = Spellings.new(),
  text: List<u32> = [],
}

pub fn Builder.new(line_break: LineBreak) -> Builder { Builder { line_break } }

// Adds the next piece of a text, which has to end where `words.can_divide` allows or the text does.
pub fn Builder.add(edit self, bytes: [u8]) {
  tokens = words.split(bytes, @line_break)
  if @text.size + tokens.size >= @max_size { fail TooLong {} }

  for token in tokens {
    spelling = bytes[token.start..][..token.size]
    @text.push(if token.is_sentence_end() { cut } else { @spellings.add(spelling) })
  }
}

// The end of a text is the end of a sentence.
pub fn Builder.end_text(edit self) { @text.push(cut) }

pub fn Builder.finish(take self, min_count: Threshold) -> Corpus {
  require @text.is_empty() or @text.last() == cut

  var text = take @text, counts = List.filled(@spellings.limit(), u32(0))
  for spelling in text { counts[spelling] += 1 }

  (numbered, word_of) = vocabulary.number_words(take @spellings, counts, min_count)
  for edit number in text { number = word_of[number] }
  Corpus { text, vocabulary: numbered, min_count }
}
