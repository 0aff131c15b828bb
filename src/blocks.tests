test "a block keeps numbers of every width" {
  limit = 1 << each(0..=32)
  highest = u32(limit - 1)
  numbers = [highest, 0, highest / 3, highest, highest].first_items(each(1..=5)).list()
  block = Block.new(0, numbers, limit)
  expect List.filled_by(numbers.size, at => block.layout.number(block.bytes, at)) == numbers
}
