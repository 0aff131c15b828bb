// Places and counts the mark that stands before each sentence's first word, in the style
// `as_typed`.
//
// The cores scan their pieces in any order, so none can tell whether its piece starts a sentence. A
// scanner's `Marker` places the marks inside a piece, and `Openers` places those between pieces,
// once they're in order. Both record which words open sentences, and `count` adds that up.
import ./segments { Segment }
import ./spellings { Spellings, sentence_end }
import ./words { Style }

const spelling = "<s>"  // No word is spelled like this, since "<" is never part of one.
const number: u32 = 1   // It has this number in every table, and the words have higher ones.

// Returns a table that has no words yet, and that has the mark if the style does.
pub fn new_spellings(style: Style) -> Spellings {
  var table = Spellings.new()
  if style is :as_typed and table.add(spelling, 0) != number { panic("the mark is added first") }
  table
}

// In the plain style there's no mark, and a word has its number.
pub fn is_mark(spelling_number: u32, style: Style) -> Bool {
  style is :as_typed and spelling_number == number
}

// `openings` says how many sentences each of a scanner's numbers has opened inside its pieces.
// `marked` is scratch space.
pub type Marker { pub readonly openings: List<u32> = [], marked: List<u32> = [] }

pub fn Marker.new() -> Marker { Marker {} }

// Adds the marks to a piece's numbers, which have to be less than `limit`.
pub fn Marker.mark_piece(edit self, edit numbers: List<u32>, limit: Size) {
  @openings.grow_to(limit, 0)
  insert(numbers, edit @marked, edit @openings)
  swap(edit numbers, edit @marked)
}

// Copies a piece's numbers to `marked`, with a mark between each sentence end and a word that comes
// straight after it. `openings` counts the marks that come before each number.
fn insert(numbers: [u32], edit marked: List<u32>, edit openings: [u32]) {
  // Nothing but marks is added, and nothing is lost.
  claim if not numbers.has(number) { marked.filter(each => each != number) == numbers }

  // A mark is only ever between a sentence's end and a word, and no word follows an end without
  // one.
  claim if not numbers.has(number) { has_marks_in_place(marked) }

  marked.clear()
  for at, next in numbers {
    if at > 0 and numbers[at - 1] == sentence_end and next != sentence_end {
      marked.push(number)
      openings[next] += 1
    }

    marked.push(next)
  }
}

spec fn has_marks_in_place(marked: [u32]) -> Bool {
  every at, each in marked {
    is_after_end = at > 0 and marked[at - 1] == sentence_end
    if each == number {
      is_after_end and at + 1 < marked.size and marked[at + 1] > number
    } else {
      each == sentence_end or not is_after_end
    }
  }
}

// The first words of the pieces that have turned out to start a sentence.
pub type Openers { words: List<Opener> = [] }

data Opener { scanner: Size, number: u32 }

pub fn Openers.new() -> Openers { Openers {} }

// Takes a segment that comes when no sentence is open, and returns the mark that has to go before
// it. It needs none if it starts with a sentence's end, or with a mark from its `Marker`.
pub fn Openers.mark_before(edit self, segment: Segment) -> Segment? {
  opener = Opener { scanner: segment.layout.scanner, number: segment.first() }
  if opener.number == sentence_end or opener.number == number { return none }

  @words.push(opener)
  Segment.of_one(opener.scanner, number)
}

// Adds the openers to the markers' `openings`, and gives the mark its count, which is the number of
// sentences. Both lists go by the numbers that each scanner's own have been `merged` to.
pub fn count(openers: Openers, merged: [List<u32>], edit openings: [u32], edit counts: [u32]) {
  for opener in openers.words { openings[merged[opener.scanner][opener.number]] += 1 }
  counts[number] = u32(openings.sum())
}
