// Holds the text compactly while it's being read, before its words' frequencies are known.
import ./spellings { sentence_end }

// Some of the text, as the numbers that one scanner gave its spellings. Each two of them take
// `width` bytes, and there are enough more bytes to read the last as a u64.
pub data Layout { scanner: Size, size: Size, width: Int where 1 <= it <= 8 }

pub data Segment { layout: Layout, bytes: List<u8> }

pub const max_segment_size = 1 << 16

// Every number has to be less than `limit`.
pub fn Segment.new(scanner: Size, numbers: [u32], limit: Size) -> Segment {
  layout = Layout {
    scanner,
    size: numbers.size,
    width: max((limit - 1).bit_width().ceil_div(4), 1),
  }

  var bytes = List.filled(layout.byte_count(), u8(0))
  pack(numbers, layout.width, edit bytes)
  Segment { layout, bytes }
}

pub fn Segment.of_one(scanner: Size, number: u32) -> Segment {
  Segment.new(scanner, [number], Int(number) + 1)
}

pub fn Segment.first(self) -> u32 { @layout.number(@bytes, 0) }

pub fn Segment.leaves_sentence_open(self) -> Bool {
  @layout.number(@bytes, @layout.size - 1) != sentence_end
}

simd fn pack(numbers: [u32], width: Int, edit bytes: [u8]) {
  require 1 <= width <= 8

  pairs = numbers.size / 2
  for at in 0..pairs {
    bytes.store_le64(at * width, u64(numbers[2 * at]) | (u64(numbers[2 * at + 1]) << (4 * width)))
  }

  if numbers.size % 2 == 1 { bytes.store_le64(pairs * width, numbers[2 * pairs]) }
}

pub fn Layout.byte_count(self) -> Size { @size.ceil_div(2) * @width + 7 }

// The numbers at `2 * at` and the next place. If that's past the end, the second is
// `sentence_end`.
pub inline fn Layout.pair(self, bytes: [u8], at: Int) -> (u64, u64) {
  both = bytes.load_le64(at * @width)
  mask = (u64(1) << (4 * @width)) - 1
  (both & mask, (both >> (4 * @width)) & mask)
}

pub fn Layout.number(self, bytes: [u8], at: Int) -> u32 {
  (first, second) = @pair(bytes, at / 2)
  u32(if at % 2 == 0 { first } else { second })
}
