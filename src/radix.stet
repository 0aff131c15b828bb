// A radix sort of positions by one word each.
import ./vocabulary { Word }

pub data Entry { position: u32 = 0, word: Word = 0 }

const max_digit_bits = 11  // The counts for a digit this wide still fit in the fastest cache.
const max_insertion_size = 24

// Sorts by word, and keeps entries with the same word in order. `scratch` grows to their size.
pub fn sort_by_word(edit entries: [Entry], edit scratch: List<Entry>) {
  if entries.size <= max_insertion_size {
    insertion_sort(edit entries)
    return
  }

  // Frequent words have small numbers, so the highest digits are often all zero.
  var used_bits: Word = 0
  for entry in entries { used_bits |= entry.word }
  if used_bits == 0 { return }

  // Each pass clears and adds up a count for every digit, so a short list gets narrow digits.
  word_bits = used_bits.bit_width()
  passes = word_bits.ceil_div(min(entries.size.bit_width() + 1, max_digit_bits))
  digit_bits = word_bits.ceil_div(passes)

  scratch.grow_to(entries.size, Entry {})
  edit spare = scratch[..entries.size]
  for pass in 0..passes {
    if pass % 2 == 0 {
      distribute(entries, edit spare, pass * digit_bits, digit_bits)
    } else {
      distribute(spare, edit entries, pass * digit_bits, digit_bits)
    }
  }

  if passes % 2 == 1 { entries.copy_from(spare) }
}

// Copies the entries in order of one digit of their words.
fn distribute(from: [Entry], edit to: [Entry], shift: Int, digit_bits: Int) {
  require 0 <= shift < 32, 0 < digit_bits <= max_digit_bits

  mask = (u32(1) << digit_bits) - 1
  var places = List.filled(1 << digit_bits, u32(0)), total: u32 = 0
  for entry in from { places[(entry.word >> shift) & mask] += 1 }
  for edit place in places { (place, total) = (total, total + place) }

  for entry in from {
    edit place = places[(entry.word >> shift) & mask]
    to[place] = entry
    place += 1
  }
}

fn insertion_sort(edit entries: [Entry]) {
  for next in 1..entries.size {
    entry = entries[next]
    var at = next
    while at > 0 and entries[at - 1].word > entry.word {
      entries[at] = entries[at - 1]
      at -= 1
    }

    entries[at] = entry
  }
}
