test "a segment keeps numbers of every width" {
  limit = 1 << each(0..=32)
  highest = u32(limit - 1)
  numbers = [highest, 0, highest / 3, highest, highest].first_items(each(1..=5)).list()
  segment = Segment.new(0, numbers, limit)
  expect List.filled_by(numbers.size, at => segment.layout.number(segment.bytes, at)) == numbers
}
