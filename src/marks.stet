// The mark that stands before each sentence's first word, in a text that's listed as it's typed.
import ./spellings { sentence_end }
import ./words { Style }

pub const spelling = "<s>"  // No word is spelled like this, since "<" is never part of one.
pub const number: u32 = 1   // Every scanner gives it this number, and its words higher ones.

// In the plain style there's no mark, and a word has its number.
pub fn is_mark(spelling_number: u32, style: Style) -> Bool {
  style is :as_typed and spelling_number == number
}

// Copies a piece's numbers to `marked`, with a mark between each sentence end and a word that comes
// straight after it. Whether the piece's own first word opens a sentence isn't known here.
// `openings` counts the marks that come before each number.
pub fn insert(numbers: [u32], edit marked: List<u32>, edit openings: [u32]) {
  // Nothing but marks is added, and nothing is lost.
  claim if not numbers.has(number) { marked.filter(each => each != number) == numbers }

  // A mark is only ever between a sentence's end and a word, and no word follows an end without
  // one.
  claim if not numbers.has(number) { has_marks_in_place(marked) }

  marked.clear()
  for at, next in numbers {
    if at > 0 and numbers[at - 1] == sentence_end and next != sentence_end {
      marked.push(number)
      openings[next] += 1
    }

    marked.push(next)
  }
}

spec fn has_marks_in_place(marked: [u32]) -> Bool {
  every at, each in marked {
    is_after_end = at > 0 and marked[at - 1] == sentence_end
    if each == number {
      is_after_end and at + 1 < marked.size and marked[at + 1] > number
    } else {
      each == sentence_end or not is_after_end
    }
  }
}
