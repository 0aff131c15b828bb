// Numbers and counts the text's spellings on each core, and merges what the cores have found.
import parallel
import ./chunks
import ./marks { Marker, Openers }
import ./segments { Segment, max_segment_size }
import ./spellings { Spellings }
import ./vocabulary { Tally }
import ./words { LineBreak, Style }

// Numbers the spellings of some pieces of the text. Each core has its own, so that none has to
// wait.
pub unique type Scanner {
  id: Size,
  style: Style,
  spellings: Spellings,
  marker: Marker = Marker.new(),
  numbers: List<u32> = [],
}

pub fn Scanner.new(id: Size, style: Style = :plain) -> Scanner {
  Scanner { id, style, spellings: marks.new_spellings(style) }
}

// A piece has to end where `words.can_divide` allows or the text does.
pub fn Scanner.scan(edit self, take piece: List<u8>, line_break: LineBreak) -> List<Segment> {
  @numbers.clear()
  @spellings.add_all(chunks.find(piece, line_break, @style), edit @numbers)
  if @style is :as_typed { @marker.mark_piece(edit @numbers, @spellings.limit()) }
  @numbers.chunks(max_segment_size).map(numbers => Segment.new(@id, numbers, @spellings.limit()))
}

// Takes the scanners in any order. Also returns, by its id, the tally's number for each of a
// scanner's own.
pub fn merge(
  take scanners: List<Scanner>,
  style: Style,
  openers: Openers,
) -> (Tally, List<List<u32>>) {
  scanners.sort_by(scanner => scanner.id)
  counts = parallel.map(scanners, scanner => scanner.spellings.counts())
  openings = scanners.map(scanner => copy scanner.marker.openings)

  var all = marks.new_spellings(style), merged = List<List<u32>>()
  for scanner in take scanners {
    if merged.is_empty() {
      all = take scanner.spellings
      merged.push(List.filled_by(all.limit(), number => u32(number)))
    } else {
      merged.push(all.merge(scanner.spellings))
    }
  }

  var tally = Tally { counts: add_up(counts, merged, all.limit()), spellings: all }
  if style is :as_typed {
    tally.openings = add_up(openings, merged, tally.counts.size)
    marks.count(openers, merged, edit tally.openings, edit tally.counts)
  }

  (tally, merged)
}

// Adds up each scanner's counts under the numbers that its spellings have been `merged` to.
fn add_up(counts: [List<u32>], merged: [List<u32>], limit: Size) -> List<u32> {
  var totals = List.filled(limit, u32(0))
  for id, numbers in merged {
    for theirs in 1..counts[id].size { totals[numbers[theirs]] += counts[id][theirs] }
  }

  totals
}
