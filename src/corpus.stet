// Turns text into word numbers, which are cut at sentence ends and rare words.
import parallel
import ./chunks
import ./codes { Unit }
import ./ranges
import ./spellings { Spellings }
import ./vocabulary { Threshold, Vocabulary, Word }
import ./words { LineBreak }

// Counts are u32s, which limits the words and sentence ends to this many in all.
pub const max_tokens = 0xffff_ffff

pub type TooLong {}

pub const max_words = 6             // No phrase is longer.
pub const max_part_units = 1 << 24  // A position in a part fits in three bytes.
pub const padding = 64

// A stretch of the text, as `size` units of its words' codes. The next `max_words - 1` words are
// there too, for the phrases that start near its end, and then `padding` cuts.
pub type Part { pub readonly units: List<Unit>, pub readonly size: Size }

// The text ends with a cut, unless it's empty. Every word in it occurs at least `min_count` times.
pub type Corpus {
  pub readonly parts: List<Part>,
  pub readonly vocabulary: Vocabulary,
  pub readonly min_count: Threshold,
}

// Numbers the spellings of some pieces of the text. Each core has its own, so that none has to
// wait.
pub unique type Scanner {
  id: Size,
  spellings: Spellings = Spellings.new(),
  numbers: List<u32> = [],
}

pub fn Scanner.new(id: Size) -> Scanner { Scanner { id } }

// Some of the text, as the numbers that one scanner gave its spellings, with 0 for a sentence end.
// Each of them takes `width` bytes, and there are enough more to read the last as a u32.
pub type Block { scanner: Size, size: Size, width: Int where 1 <= it <= 4, bytes: List<u8> }

const max_block_size = 1 << 16

// A piece has to end where `words.can_divide` allows or the text does.
pub fn Scanner.scan(edit self, take piece: List<u8>, line_break: LineBreak) -> List<Block> {
  @numbers.clear()
  @spellings.add_all(chunks.find(piece, line_break), edit @numbers)
  @numbers.chunks(max_block_size).map(numbers => Block.new(@id, numbers, @spellings.limit()))
}

fn Block.new(scanner: Size, numbers: [u32], limit: Size) -> Block {
  width = max((limit - 1).bit_width().ceil_div(8), 1)
  var bytes = List.filled(numbers.size * width + 3, u8(0))
  for at, number in numbers { bytes.store_le32(at * width, number) }
  Block { scanner, size: numbers.size, width, bytes }
}

inline fn Block.number(self, at: Int) -> u32 {
  @bytes.load_le32(at * @width) & (u32.max_value() >> (32 - 8 * @width))
}

// The text that has been read so far. `size` counts its words and sentence ends.
pub type Builder {
  max_size: Size = max_tokens,
  min_part_size: Size,
  blocks: List<Block> = [],
  size: Size = 0,
}

pub fn Builder.new(min_part_size: Size = 1 << 16) -> Builder { Builder { min_part_size } }

pub fn Builder.add(edit self, take blocks: List<Block>) {
  for block in take blocks {
    if @size + block.size >= @max_size { fail TooLong {} }
    @size += block.size
    @blocks.push(block)
  }
}

// The end of a text is the end of a sentence.
pub fn Builder.end_text(edit self) {
  block = @blocks.last() else return
  if block.number(block.size - 1) != 0 {
    @blocks.push(Block.new(block.scanner, [0], 1))
    @size += 1
  }
}

// `scanners` are those that made the blocks, in any order.
pub fn Builder.finish(take self, take scanners: List<Scanner>, min_count: Threshold) -> Corpus {
  var counts = List.filled(scanners.size, List<u32>())
  var merged = List.filled(scanners.size, List<u32>())
  for at, found in parallel.map(scanners, scanner => scanner.spellings.counts()) {
    counts[scanners[at].id] = found
  }

  var all = Spellings.new()
  for scanner in take scanners {
    Scanner { id, spellings, .. } = take scanner
    if all.limit() == 1 {
      merged[id] = List.filled_by(spellings.limit(), number => u32(number))
      all = spellings
    } else {
      merged[id] = all.merge(spellings)
    }
  }

  var totals = List.filled(all.limit(), u32(0))
  for id, numbers in merged {
    for theirs in 1..numbers.size { totals[numbers[theirs]] += counts[id][theirs] }
  }

  (numbered, word_of) = vocabulary.number_words(all, totals, min_count)
  merged.parallel_each((_, edit numbers) => {
    for edit number in numbers { number = word_of[number] }
  })

  // There are enough parts to keep the cores busy, unless the text is short.
  part_size = min(max(@size / 64, @min_part_size), max_part_units / codes.max_units - max_words)
  sizes = @blocks.map(block => block.size)
  var drafts = List<Draft>(), blocks = take @blocks, following = List<Word>()
  for range in reverse ranges.divide(sizes, part_size) {
    draft = Draft { blocks: blocks.split_off(range.from), following }
    following = draft.first_words(merged)
    drafts.push(draft)
  }

  drafts.reverse()
  packed = parallel.map(merged, words => words.map(pack))
  parts = parallel.map_parts(
    edit drafts,
    List.filled_by(drafts.size + 1, k => k),
    (_, edit draft) => {
      encode(draft[0].blocks.take(), draft[0].following, merged, packed)
    },
  )

  Corpus { parts, vocabulary: numbered, min_count }
}

// The blocks of a part, and the words after them that a phrase could reach.
data Draft { blocks: List<Block>, following: List<Word> }

// `words` has each scanner's word for each of its numbers.
fn Draft.first_words(self, words: [List<Word>]) -> List<Word> {
  var first = List<Word>()
  for block in @blocks.first_items(max_words) {
    for at in 0..min(block.size, max_words) { first.push(words[block.scanner][block.number(at)]) }
  }

  copy (first + @following).first_items(max_words - 1)
}

const long_code = u32.max_value()

// A word's one or two units, with the first in the low half, or else `long_code`.
fn pack(word: Word) -> u32 {
  code = codes.code_of(word)
  if code.size > 2 { long_code } else { u32(code.units[0]) | (u32(code.units[1]) << 16) }
}

fn encode(
  take blocks: List<Block>,
  following: [Word],
  words: [List<Word>],
  packed: [List<u32>],
) -> Part {
  var units = List<Unit>(), scratch = List<Unit>()
  units.reserve(2 * blocks.sum(block => block.size))
  for block in take blocks {
    scratch.grow_to(codes.max_units * block.size, 0)
    size = block.encode(words[block.scanner], packed[block.scanner], edit scratch)
    units.extend(scratch[..size])
  }

  size = units.size
  for word in following {
    code = codes.code_of(word)
    units.extend(code.units[..code.size])
  }

  units.grow_by(padding, 0)
  Part { units, size }
}

// Returns the number of units.
simd fn Block.encode(self, words: [Word], packed: [u32], edit units: [Unit]) -> Size {
  var size: Size = 0
  for at in 0..@size {
    if at + 32 < @size { packed.prefetch(@number(at + 32)) }
    code = packed[@number(at)]
    if code == long_code {
      long = codes.code_of(words[@number(at)])
      units[size..size + codes.max_units].copy_from(long.units)
      size += long.size
    } else {
      edit pair = units[size..size + 2]
      (pair[0], pair[1]) = (Unit.wrap(code), Unit(code >> 16))
      size += 1 + Int(code > 0xffff)
    }
  }

  size
}
