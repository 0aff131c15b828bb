test "it lists the set bits, in order" (mask: u64) {
  var places = [u16(0); 64 + overrun]
  count = list<6>(mask, 100, edit places)
  expect places[..count]
    == List.filled_by(64, k => u16(100 + k)).filter(at => (mask >> (at - 100)) & 1 == 1)
}
