// Turns text into a list of word numbers, which is cut at sentence ends and rare words.
import parallel
import ./spellings { Spellings }
import ./vocabulary { Threshold, Vocabulary, Word, cut }
import ./words { LineBreak, NotUtf8 }

// Positions and counts are u32s, which limits the words and sentence ends to this many in all.
pub const max_tokens = 0xffff_ffff

pub type TooLong {}

// `text` ends with a cut, unless it's empty. Every word in it occurs at least `min_count` times.
pub type Corpus {
  pub readonly text: List<Word>,
  pub readonly vocabulary: Vocabulary,
  pub readonly min_count: Threshold,
}

// The text that has been read so far, as the numbers of its spellings, with cuts at sentence ends.
pub type Builder {
  line_break: LineBreak,
  max_size: Size = max_tokens,
  block_size: Int where it >= 1 = 64 << 10,  // A core takes about this many bytes at a time.
  spellings: Spellings = Spellings.new(),
  text: List<u32> = [],
}

pub fn Builder.new(line_break: LineBreak) -> Builder { Builder { line_break } }

// Adds the next piece of a text, which has to end where `words.can_divide` allows or the text does.
pub fn Builder.add(edit self, bytes: [u8]) {
  var parts = List<(Size, Size)>(), start = 0
  while start < bytes.size {
    var end = min(start + @block_size, bytes.size)
    while end < bytes.size and not words.can_divide(bytes, end) { end += 1 }
    parts.push((start, end))
    start = end
  }

  // All cores read the one table of spellings. The few that are new are added afterward.
  blocks = parallel.map(parts, ((from, to)) => {
    look_up(bytes[from..to], @spellings, @line_break) catch NotUtf8(bad) {
      fail NotUtf8 { offset: from + bad.offset }
    }
  })

  for block in blocks {
    first = @text.size
    if first + block.numbers.size >= @max_size { fail TooLong {} }

    @text.extend(block.numbers)
    for (at, spelling) in block.unknown { @text[first + at] = @spellings.add(spelling) }
  }
}

// `unknown` has the index and the spelling of each word that has no number yet.
data Block { numbers: List<u32>, unknown: List<(Size, [u8])> }

fn look_up(bytes: [u8], spellings: Spellings, line_break: LineBreak) -> Block {
  from bytes

  tokens = words.split(bytes, line_break)
  numbers = spellings.find_all(bytes, tokens)
  var unknown = List<(Size, [u8])>()
  for at, token in tokens {
    if (numbers[at] == 0) & (not token.is_sentence_end()) {
      unknown.push((at, token.bytes_in(bytes)))
    }
  }

  Block { numbers, unknown }
}

// The end of a text is the end of a sentence.
pub fn Builder.end_text(edit self) {
  if @text.last() != cut { @text.push(cut) }
}

pub fn Builder.finish(take self, min_count: Threshold) -> Corpus {
  require @text.is_empty() or @text.last() == cut

  var text = take @text, counts = List.filled(@spellings.limit(), u32(0))
  for spelling in text { counts[spelling] += 1 }

  (numbered, word_of) = vocabulary.number_words(take @spellings, counts, min_count)
  text.parallel_chunks(1 << 16, (_, edit part) => {
    for edit number in part { number = word_of[number] }
  })

  Corpus { text, vocabulary: numbered, min_count }
}
