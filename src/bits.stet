// Turns a mask into a list of the places of its set bits.

pub const overrun = 16  // `list` may write this many items past those that it reports.

// Adds `start` to each place, and returns how many there are. It does `step` at a time, which is
// quicker than a loop whose end can't be predicted, if that's usually enough.
pub inline fn list<step>(mask: u64, start: Size, edit places: [u16]) -> Size {
  claim result <= places.size and lists(places[..result], mask, start)

  var left = mask, at = 0
  proof counts_bits(mask)
  spec all = bits_of(mask)
  loop {
    invariant 0 <= at <= places.size and bits_of(left) == all[min(at, all.size)..]
    invariant every done in 0..min(at, all.size) { places[done] == start + all[done] }

    edit next = places[at..at + step]
    for k in 0..step {
      invariant bits_of(left) == all[min(at + k, all.size)..]
      invariant every done in 0..k {
        at + done >= all.size or next[done] == start + all[at + done]
      }

      proof lowest_bit_is_first(left)
      next[k] = u16(start + left.trailing_zeros())
      left &= left -% 1
    }

    if left == 0 { return mask.count_ones() }
    at += step
  }
}

pub spec fn bits_of(mask: u64) -> [Int] {
  opaque

  claim every k in 0..64 { result.has(k) == ((mask >> k) & 1 == 1) }
  claim every j, k in result {
    0 <= k < 64 and every i in 0..j { result[i] < k }
  }

  bits_below(mask, 64)
}

pub spec fn lists(places: [u16], mask: u64, start: Int) -> Bool {
  places.size == bits_of(mask).size and every at, bit in bits_of(mask) { places[at] == start + bit }
}

spec fn bits_below(mask: u64, end: Int) -> [Int] {
  require 0 <= end <= 64
  decreases end
  claim every k in 0..end { result.has(k) == ((mask >> k) & 1 == 1) }
  claim every j, k in result {
    0 <= k < end and every i in 0..j { result[i] < k }
  }

  if end == 0 { return [] }
  bits_below(mask, end - 1) + if (mask >> (end - 1)) & 1 == 1 { [end - 1] } else { [] }
}

proof fn lowest_bit_is_first(mask: u64) {
  claim if mask == 0 {
    bits_of(mask).is_empty()
  } else {
    bits_of(mask) == [mask.trailing_zeros()] + bits_of(mask & (mask -% 1))
  }

  if mask != 0 { lowest_bit_is_first_below(mask, 64) }
}

proof fn lowest_bit_is_first_below(mask: u64, end: Int) {
  require mask != 0, 0 <= end <= 64
  decreases end
  claim if end <= mask.trailing_zeros() {
    bits_below(mask, end).is_empty() and bits_below(mask & (mask -% 1), end).is_empty()
  } else {
    bits_below(mask, end) == [mask.trailing_zeros()] + bits_below(mask & (mask -% 1), end)
  }

  if end == 0 { return }
  lowest_bit_is_first_below(mask, end - 1)
  (k, lowest, rest) = (end - 1, mask.trailing_zeros(), mask & (mask -% 1))
  prove k > lowest or (rest >> k) & 1 == 0 by bits
}

proof fn counts_bits(mask: u64) {
  decreases mask
  claim bits_of(mask).size == mask.count_ones()

  lowest_bit_is_first(mask)
  if mask == 0 { return }
  counts_bits(mask & (mask -% 1))
}
