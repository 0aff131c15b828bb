// Turns a mask into a list of the places of its set bits.

pub const overrun = 16  // `list` may write this many items past those that it reports.

// Adds `start` to each place, and returns how many there are. It does `step` at a time, which is
// quicker than a loop whose end can't be predicted, if that's usually enough.
pub inline fn list<step>(mask: u64, start: Size, edit places: [u16]) -> Size {
  var left = mask, at = 0
  loop {
    edit next = places[at..at + step]
    for k in 0..step {
      next[k] = u16(start + left.trailing_zeros())
      left &= left -% 1
    }

    if left == 0 { return mask.count_ones() }
    at += step
  }
}
