// Turns text into word numbers, which are cut at sentence ends, and rare and blocked words.
import parallel
import ./blocklist { Blocked }
import ./chunks
import ./codes { Unit }
import ./marks
import ./segments { Segment, Layout, max_segment_size }
import ./spellings { Spellings }
import ./vocabulary { Threshold, Vocabulary, Word }
import ./words { LineBreak, Style }

// Counts are u32s, which limits the words, marks and sentence ends to this many in all.
pub const max_tokens = 0xffff_ffff

pub type TooLong {}

pub const max_words = 6  // No phrase is longer.
pub const padding = 64

// A stretch of the text, as `size` units of its words' codes. The next `max_words - 1` words are
// there too, for the phrases that start near its end, and then `padding` cuts.
pub type Part { pub readonly units: List<Unit>, pub readonly size: Size }

// The text ends with a cut, unless it's empty. Every word in it occurs at least `min_count` times.
pub type Corpus {
  pub readonly parts: List<Part>,
  pub readonly vocabulary: Vocabulary,
  pub readonly min_count: Threshold,
}

// Numbers the spellings of some pieces of the text. Each core has its own, so that none has to
// wait. In the style `as_typed`, `openings` says how many sentences each number has opened.
pub unique type Scanner {
  id: Size,
  style: Style,
  spellings: Spellings,
  numbers: List<u32> = [],
  marked: List<u32> = [],
  openings: List<u32> = [],
}

pub fn Scanner.new(id: Size, style: Style = :plain) -> Scanner {
  var scanner = Scanner { id, style, spellings: Spellings.new() }
  if style is :as_typed { scanner.count_marks(0) }  // This gives the mark the first number.
  scanner
}

// A piece has to end where `words.can_divide` allows or the text does.
pub fn Scanner.scan(edit self, take piece: List<u8>, line_break: LineBreak) -> List<Segment> {
  @numbers.clear()
  @spellings.add_all(chunks.find(piece, line_break, @style), edit @numbers)
  if @style is :as_typed {
    @openings.grow_to(@spellings.limit(), 0)
    marks.insert(@numbers, edit @marked, edit @openings)
    @count_marks(u32(@marked.size - @numbers.size))
    swap(edit @numbers, edit @marked)
  }

  @numbers.chunks(max_segment_size).map(numbers => Segment.new(@id, numbers, @spellings.limit()))
}

fn Scanner.count_marks(edit self, count: u32) { _ = @spellings.add(marks.spelling, count) }

// The segments that will make one part, in one long list so that the system gets its memory back.
data Draft { max_bytes: Size = 0, size: Size = 0, layouts: List<Layout> = [], bytes: List<u8> = [] }

const max_draft_bytes = 10 << 20

// The first word of a piece, which has turned out to open a sentence.
data Opener { scanner: Size, number: u32 }

// The text that has been read so far. `size` counts its words, marks and sentence ends.
pub type Builder {
  style: Style = :plain,
  max_size: Size = max_tokens,
  min_draft_bytes: Size,
  drafts: List<Draft> = [],
  size: Size = 0,
  is_in_sentence: Bool = false,
  openers: List<Opener> = [],
}

pub fn Builder.new(style: Style = :plain, min_draft_bytes: Size = 256 << 10) -> Builder {
  Builder { style, min_draft_bytes }
}

pub fn Builder.add(edit self, segments: [Segment]) {
  for segment in segments {
    // A scanner can't tell whether its piece starts a sentence, so that mark is added here.
    (scanner, first) = (segment.layout.scanner, segment.layout.number(segment.bytes, 0))
    if @style is :as_typed and not @is_in_sentence and first > marks.number {
      @add_within_limit(Segment.new(scanner, [marks.number], marks.number + 1))
      @openers.push(Opener { scanner, number: first })
    }

    @add_within_limit(segment)
  }
}

fn Builder.add_within_limit(edit self, segment: Segment) {
  // A sentence that has begun needs room for its end.
  if @size + segment.layout.size + Int(ends_with_word(segment)) > @max_size { fail TooLong {} }
  @add_segment(segment)
}

// The end of a text is the end of a sentence.
pub fn Builder.end_text(edit self) {
  if @is_in_sentence { @add_segment(Segment.new(0, [0], 1)) }
}

fn Builder.add_segment(edit self, segment: Segment) {
  layout = segment.layout
  if not (@drafts.last() is some(last) and last.bytes.size + segment.bytes.size <= last.max_bytes) {
    // Parts grow with the text, so that there are soon enough to keep the cores busy.
    var draft = Draft { max_bytes: min(max(@size / 4, @min_draft_bytes), max_draft_bytes) }
    draft.bytes.reserve_exact(draft.max_bytes)
    @drafts.push(draft)
  }

  edit draft = @drafts[@drafts.size - 1]
  draft.size += layout.size
  draft.layouts.push(layout)
  draft.bytes.extend(segment.bytes)
  @size += layout.size
  @is_in_sentence = ends_with_word(segment)
}

fn ends_with_word(segment: Segment) -> Bool {
  segment.layout.number(segment.bytes, segment.layout.size - 1) != 0
}

// `scanners` are those that made the segments, in any order.
pub fn Builder.finish(
  take self,
  take scanners: List<Scanner>,
  min_count: Threshold,
  blocked: Blocked,
) -> Corpus {
  scanners.sort_by(scanner => scanner.id)
  for opener in @openers {
    edit scanner = scanners[opener.scanner]
    scanner.count_marks(1)
    scanner.openings[opener.number] += 1
  }

  (numbered, words) = number_words(scanners, @style, min_count, blocked)
  var drafts = take @drafts, following = List.filled(drafts.size, List<Word>())
  for at in reverse 1..drafts.size {
    following[at - 1] =
      copy (drafts[at].first_words(words) + following[at]).first_items(max_words - 1)
  }

  packed = parallel.map(words, list => list.map(pack))
  all_units = @size + trails_in(numbered)
  one_each = List.filled_by(drafts.size + 1, at => at)
  parts = parallel.map_parts(edit drafts, one_each, (at, edit draft) => {
    likely_units = draft[0].size * all_units / @size
    replace(edit draft[0], Draft {}).encode(likely_units, following[at], words, packed)
  })

  Corpus { parts, vocabulary: numbered, min_count }
}

fn trails_in(numbered: Vocabulary) -> Size {
  var trails = 0
  for word, count in numbered.counts { trails += Int(count) * (codes.code_of(Word(word)).size - 1) }
  trails
}

// The scanners are in order of their ids. Also returns each one's word for each of its numbers.
fn number_words(
  take scanners: List<Scanner>,
  style: Style,
  min_count: Threshold,
  blocked: Blocked,
) -> (Vocabulary, List<List<Word>>) {
  counts = parallel.map(scanners, scanner => scanner.spellings.counts())
  openings = scanners.map(scanner => copy scanner.openings)

  var all = Spellings.new(), merged = List<List<u32>>()
  for scanner in take scanners {
    if merged.is_empty() {
      all = take scanner.spellings
      merged.push(List.filled_by(all.limit(), number => u32(number)))
    } else {
      merged.push(all.merge(scanner.spellings))
    }
  }

  totals = add_up(counts, merged, all.limit())
  all_openings = if style is :as_typed { some(add_up(openings, merged, all.limit())) } else { none }
  (numbered, word_of) = vocabulary.number_words(all, totals, min_count, all_openings, blocked)
  merged.parallel_each((_, edit numbers) => {
    for edit number in numbers { number = word_of[number] }
  })

  (numbered, merged)
}

// Adds up each scanner's counts under the numbers that its spellings have been `merged` to.
fn add_up(counts: [List<u32>], merged: [List<u32>], limit: Size) -> List<u32> {
  var totals = List.filled(limit, u32(0))
  for id, numbers in merged {
    for theirs in 1..counts[id].size { totals[numbers[theirs]] += counts[id][theirs] }
  }

  totals
}

// At least as many as a phrase from the part before could reach, if there are that many.
fn Draft.first_words(self, words: [List<Word>]) -> List<Word> {
  var first = List<Word>(), start = 0
  for layout in @layouts.first_items(max_words) {
    for at in 0..min(layout.size, max_words) {
      first.push(words[layout.scanner][layout.number(@bytes[start..], at)])
    }

    start += layout.byte_count()
  }

  first
}

const long_code = u32.max_value()

// A word's one or two units, with the first in the low half, or else `long_code`.
fn pack(word: Word) -> u32 {
  code = codes.code_of(word)
  if code.size > 2 { long_code } else { u32(code.units[0]) | (u32(code.units[1]) << 16) }
}

fn Draft.encode(
  self,
  likely_units: Size,
  following: [Word],
  words: [List<Word>],
  packed: [List<u32>],
) -> Part {
  var units = List<Unit>(), scratch = List<Unit>(), start = 0
  units.reserve_exact(likely_units + likely_units / 64 + 2 * padding)
  for layout in @layouts {
    scratch.grow_to(codes.max_units * (layout.size + 1), 0)
    size = encode_segment(
      layout,
      @bytes[start..],
      words[layout.scanner],
      packed[layout.scanner],
      edit scratch,
    )
    units.extend(scratch[..size])
    start += layout.byte_count()
  }

  size = units.size
  for word in following {
    code = codes.code_of(word)
    units.extend(code.units[..code.size])
  }

  units.grow_by(padding, 0)
  if units.size > likely_units + likely_units / 64 { units.shrink_to_fit() }
  Part { units, size }
}

// A rare word's code isn't in the cache, so it's asked for this many pairs early.
const lookahead = 16

// Returns the number of units.
simd fn encode_segment(
  layout: Layout,
  bytes: [u8],
  words: [Word],
  packed: [u32],
  edit units: [Unit],
) -> Size {
  pairs = layout.size.ceil_div(2)
  var size: Size = 0
  for at in 0..pairs {
    if at + lookahead < pairs {
      (later, next) = layout.pair(bytes, at + lookahead)
      packed.prefetch(Int(later))
      packed.prefetch(Int(next))
    }

    (first, second) = layout.pair(bytes, at)
    size = put_code(Int(first), words, packed, edit units, size)
    size = put_code(Int(second), words, packed, edit units, size)
  }

  size - layout.size % 2  // An odd segment's last pair has added a cut.
}

// Writes the code for a scanner's number at `at`, and returns where it ends.
inline fn put_code(
  number: Int,
  words: [Word],
  packed: [u32],
  edit units: [Unit],
  at: Size,
) -> Size {
  code = packed[number]
  if code == long_code {
    long = codes.code_of(words[number])
    units[at..at + codes.max_units].copy_from(long.units)
    return at + long.size
  }

  edit two = units[at..at + 2]
  (two[0], two[1]) = (Unit.wrap(code), Unit(code >> 16))
  at + 1 + Int(code > 0xffff)
}
