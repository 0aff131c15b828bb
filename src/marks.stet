// The mark that stands before each sentence's first word, in a text that's listed as it's typed.

pub const spelling = "<s>"  // No word is spelled like this, since "<" is never part of one.
pub const number: u32 = 1   // Every scanner gives it this number, and its words higher ones.

// Copies a piece's numbers to `marked`, with a mark between each sentence end and a word that comes
// straight after it. Whether the piece's own first word opens a sentence isn't known here.
// `openings` counts the marks that come before each number.
pub fn insert(numbers: [u32], edit marked: List<u32>, edit openings: [u32]) {
  marked.clear()
  for at, next in numbers {
    if at > 0 and numbers[at - 1] == 0 and next != 0 {
      marked.push(number)
      openings[next] += 1
    }

    marked.push(next)
  }
}
