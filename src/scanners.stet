// Numbers and counts the text's spellings on each core, and merges what the cores have found.
import parallel
import ./chunks
import ./marks
import ./segments { Segment, max_segment_size }
import ./spellings { Spellings }
import ./vocabulary { Tally }
import ./words { LineBreak, Style }

// Numbers the spellings of some pieces of the text. Each core has its own, so that none has to
// wait. In the style `as_typed`, `openings` says how many sentences each number has opened.
pub unique type Scanner {
  id: Size,
  style: Style,
  spellings: Spellings,
  numbers: List<u32> = [],
  marked: List<u32> = [],
  openings: List<u32> = [],
}

pub fn Scanner.new(id: Size, style: Style = :plain) -> Scanner {
  var scanner = Scanner { id, style, spellings: Spellings.new() }
  if style is :as_typed { scanner.count_marks(0) }  // This gives the mark the first number.
  scanner
}

// A piece has to end where `words.can_divide` allows or the text does.
pub fn Scanner.scan(edit self, take piece: List<u8>, line_break: LineBreak) -> List<Segment> {
  @numbers.clear()
  @spellings.add_all(chunks.find(piece, line_break, @style), edit @numbers)
  if @style is :as_typed {
    @openings.grow_to(@spellings.limit(), 0)
    marks.insert(@numbers, edit @marked, edit @openings)
    @count_marks(u32(@marked.size - @numbers.size))
    swap(edit @numbers, edit @marked)
  }

  @numbers.chunks(max_segment_size).map(numbers => Segment.new(@id, numbers, @spellings.limit()))
}

fn Scanner.count_marks(edit self, count: u32) { _ = @spellings.add(marks.spelling, count) }

// The first word of a piece, which has turned out to open a sentence.
pub data Opener { scanner: Size, number: u32 }

// Takes the scanners in any order. Also returns, by its id, the tally's number for each of a
// scanner's own.
pub fn merge(
  take scanners: List<Scanner>,
  style: Style,
  openers: [Opener],
) -> (Tally, List<List<u32>>) {
  scanners.sort_by(scanner => scanner.id)
  for opener in openers {
    edit scanner = scanners[opener.scanner]
    scanner.count_marks(1)
    scanner.openings[opener.number] += 1
  }

  counts = parallel.map(scanners, scanner => scanner.spellings.counts())
  openings = scanners.map(scanner => copy scanner.openings)

  var all = Spellings.new(), merged = List<List<u32>>()
  for scanner in take scanners {
    if merged.is_empty() {
      all = take scanner.spellings
      merged.push(List.filled_by(all.limit(), number => u32(number)))
    } else {
      merged.push(all.merge(scanner.spellings))
    }
  }

  var tally = Tally { counts: add_up(counts, merged, all.limit()), spellings: all }
  if style is :as_typed { tally.openings = add_up(openings, merged, tally.counts.size) }
  (tally, merged)
}

// Adds up each scanner's counts under the numbers that its spellings have been `merged` to.
fn add_up(counts: [List<u32>], merged: [List<u32>], limit: Size) -> List<u32> {
  var totals = List.filled(limit, u32(0))
  for id, numbers in merged {
    for theirs in 1..counts[id].size { totals[numbers[theirs]] += counts[id][theirs] }
  }

  totals
}
