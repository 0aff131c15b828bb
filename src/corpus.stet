// Turns text into word numbers, which are cut at sentence ends, and rare and blocked words.
import parallel
import ./blocklist { Blocked }
import ./chunks
import ./marks
import ./parts { Draft, Part }
import ./segments { Segment, max_segment_size }
import ./spellings { Spellings }
import ./vocabulary { Tally, Threshold, Vocabulary, Word }
import ./words { LineBreak, Style }

// Counts are u32s, which limits the words, marks and sentence ends to this many in all.
pub const max_tokens = 0xffff_ffff

pub type TooLong {}

// The text ends with a cut, unless it's empty. Every word in it occurs at least `min_count` times.
pub type Corpus {
  pub readonly parts: List<Part>,
  pub readonly vocabulary: Vocabulary,
  pub readonly min_count: Threshold,
}

// Numbers the spellings of some pieces of the text. Each core has its own, so that none has to
// wait. In the style `as_typed`, `openings` says how many sentences each number has opened.
pub unique type Scanner {
  id: Size,
  style: Style,
  spellings: Spellings,
  numbers: List<u32> = [],
  marked: List<u32> = [],
  openings: List<u32> = [],
}

pub fn Scanner.new(id: Size, style: Style = :plain) -> Scanner {
  var scanner = Scanner { id, style, spellings: Spellings.new() }
  if style is :as_typed { scanner.count_marks(0) }  // This gives the mark the first number.
  scanner
}

// A piece has to end where `words.can_divide` allows or the text does.
pub fn Scanner.scan(edit self, take piece: List<u8>, line_break: LineBreak) -> List<Segment> {
  @numbers.clear()
  @spellings.add_all(chunks.find(piece, line_break, @style), edit @numbers)
  if @style is :as_typed {
    @openings.grow_to(@spellings.limit(), 0)
    marks.insert(@numbers, edit @marked, edit @openings)
    @count_marks(u32(@marked.size - @numbers.size))
    swap(edit @numbers, edit @marked)
  }

  @numbers.chunks(max_segment_size).map(numbers => Segment.new(@id, numbers, @spellings.limit()))
}

fn Scanner.count_marks(edit self, count: u32) { _ = @spellings.add(marks.spelling, count) }

const max_draft_bytes = 10 << 20

// The first word of a piece, which has turned out to open a sentence.
data Opener { scanner: Size, number: u32 }

// The text that has been read so far. `size` counts its words, marks and sentence ends.
pub type Builder {
  style: Style = :plain,
  max_size: Size = max_tokens,
  min_draft_bytes: Size,
  drafts: List<Draft> = [],
  size: Size = 0,
  is_in_sentence: Bool = false,
  openers: List<Opener> = [],
}

pub fn Builder.new(style: Style = :plain, min_draft_bytes: Size = 256 << 10) -> Builder {
  Builder { style, min_draft_bytes }
}

pub fn Builder.add(edit self, segments: [Segment]) {
  for segment in segments {
    // A scanner can't tell whether its piece starts a sentence, so that mark is added here.
    (scanner, first) = (segment.layout.scanner, segment.layout.number(segment.bytes, 0))
    if @style is :as_typed and not @is_in_sentence and first > marks.number {
      @add_within_limit(Segment.new(scanner, [marks.number], marks.number + 1))
      @openers.push(Opener { scanner, number: first })
    }

    @add_within_limit(segment)
  }
}

fn Builder.add_within_limit(edit self, segment: Segment) {
  // A sentence that has begun needs room for its end.
  if @size + segment.layout.size + Int(ends_with_word(segment)) > @max_size { fail TooLong {} }
  @add_segment(segment)
}

// The end of a text is the end of a sentence.
pub fn Builder.end_text(edit self) {
  if @is_in_sentence { @add_segment(Segment.new(0, [0], 1)) }
}

fn Builder.add_segment(edit self, segment: Segment) {
  if not (@drafts.last() is some(last) and last.has_room_for(segment)) {
    // Parts grow with the text, so that there are soon enough to keep the cores busy.
    @drafts.push(Draft.new(min(max(@size / 4, @min_draft_bytes), max_draft_bytes)))
  }

  @drafts[@drafts.size - 1].add(segment)
  @size += segment.layout.size
  @is_in_sentence = ends_with_word(segment)
}

fn ends_with_word(segment: Segment) -> Bool {
  segment.layout.number(segment.bytes, segment.layout.size - 1) != 0
}

// `scanners` are those that made the segments, in any order.
pub fn Builder.finish(
  take self,
  take scanners: List<Scanner>,
  min_count: Threshold,
  blocked: Blocked,
) -> Corpus {
  scanners.sort_by(scanner => scanner.id)
  for opener in @openers {
    edit scanner = scanners[opener.scanner]
    scanner.count_marks(1)
    scanner.openings[opener.number] += 1
  }

  (numbered, words) = number_words(scanners, @style, min_count, blocked)
  Corpus { parts: parts.encode(take @drafts, words, numbered), vocabulary: numbered, min_count }
}

// The scanners are in order of their ids. Also returns each one's word for each of its numbers.
fn number_words(
  take scanners: List<Scanner>,
  style: Style,
  min_count: Threshold,
  blocked: Blocked,
) -> (Vocabulary, List<List<Word>>) {
  counts = parallel.map(scanners, scanner => scanner.spellings.counts())
  openings = scanners.map(scanner => copy scanner.openings)

  var all = Spellings.new(), merged = List<List<u32>>()
  for scanner in take scanners {
    if merged.is_empty() {
      all = take scanner.spellings
      merged.push(List.filled_by(all.limit(), number => u32(number)))
    } else {
      merged.push(all.merge(scanner.spellings))
    }
  }

  var tally = Tally { counts: add_up(counts, merged, all.limit()), spellings: all }
  if style is :as_typed { tally.openings = add_up(openings, merged, tally.counts.size) }
  (numbered, word_of) = vocabulary.number_words(tally, style, min_count, blocked)
  merged.parallel_each((_, edit numbers) => {
    for edit number in numbers { number = word_of[number] }
  })

  (numbered, merged)
}

// Adds up each scanner's counts under the numbers that its spellings have been `merged` to.
fn add_up(counts: [List<u32>], merged: [List<u32>], limit: Size) -> List<u32> {
  var totals = List.filled(limit, u32(0))
  for id, numbers in merged {
    for theirs in 1..counts[id].size { totals[numbers[theirs]] += counts[id][theirs] }
  }

  totals
}
