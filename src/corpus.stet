// Turns text into a list of word numbers, which is cut at sentence ends and rare words.
import parallel
import ./chunks
import ./spellings { Spellings }
import ./vocabulary { Threshold, Vocabulary, Word, cut }
import ./words { LineBreak }

// Positions and counts are u32s, which limits the words and sentence ends to this many in all.
pub const max_tokens = 0xffff_ffff

pub type TooLong {}

// `text` ends with a cut, unless it's empty. Every word in it occurs at least `min_count` times.
pub type Corpus {
  pub readonly text: List<Word>,
  pub readonly vocabulary: Vocabulary,
  pub readonly min_count: Threshold,
}

// Numbers the spellings of some pieces of the text. Each core has its own, so that none has to
// wait.
pub unique type Scanner { id: Size, spellings: Spellings = Spellings.new() }

pub fn Scanner.new(id: Size) -> Scanner { Scanner { id } }

// A piece of the text, as the numbers that one scanner gave its spellings, with 0 for a sentence
// end.
pub type Block { scanner: Size, numbers: List<u32> }

// A piece has to end where `words.can_divide` allows or the text does.
pub fn Scanner.scan(edit self, take piece: List<u8>, line_break: LineBreak) -> Block {
  Block { scanner: @id, numbers: @spellings.add_all(chunks.find(piece, line_break)) }
}

// The text that has been read so far. `size` counts its words and sentence ends.
pub type Builder { max_size: Size = max_tokens, blocks: List<Block> = [], size: Size = 0 }

pub fn Builder.new() -> Builder { Builder {} }

pub fn Builder.add(edit self, take block: Block) {
  if block.numbers.is_empty() { return }
  if @size + block.numbers.size >= @max_size { fail TooLong {} }

  @size += block.numbers.size
  @blocks.push(block)
}

// The end of a text is the end of a sentence.
pub fn Builder.end_text(edit self) {
  edit block = @blocks.last() else return
  if block.numbers.last() != cut {
    block.numbers.push(cut)
    @size += 1
  }
}

// `scanners` are those that made the blocks, in any order.
pub fn Builder.finish(take self, take scanners: List<Scanner>, min_count: Threshold) -> Corpus {
  var all = Spellings.new(), merged = List.filled(scanners.size, List<u32>())
  for scanner in take scanners {
    Scanner { id, spellings } = take scanner
    if all.limit() == 1 {
      merged[id] = List.filled_by(spellings.limit(), number => u32(number))
      all = spellings
    } else {
      merged[id] = all.merge(spellings)
    }
  }

  (numbered, word_of) = vocabulary.number_words(all, min_count)
  merged.parallel_each((_, edit numbers) => {
    for edit number in numbers { number = word_of[number] }
  })

  var text = List.filled(@size, cut), bounds: List<Int> = [0]
  for block in @blocks { bounds.push(bounds[bounds.size - 1] + block.numbers.size) }
  parallel.parts(edit text, bounds, (index, edit part) => {
    block = @blocks[index]
    for at, number in block.numbers { part[at] = merged[block.scanner][number] }
  })

  Corpus { text, vocabulary: numbered, min_count }
}
