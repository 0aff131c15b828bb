// A hash table that numbers each distinct spelling, in the order in which they're added.

// A key holds a spelling's first 12 bytes, padded with zeros. No word has a zero byte, so a shorter
// spelling is found without reading anything but its slot.
const key_bytes = 12
const multiplier: u64 = 0x9e37_79b9_7f4a_7c15

data Key { head: u64, tail: u32, hash: u64 }
data Slot { head: u64 = 0, tail: u32 = 0, number: u32 = 0 }  // It's free if its number is 0.

// Numbers start at 1. Spelling n is `bytes[ends[n - 1]..ends[n]]`.
pub type Spellings {
  slots: List<Slot> = List.filled(16, Slot {}),  // Their number is a power of two.
  bytes: List<u8> = [],
  ends: List<Size> = [0],
}

pub fn Spellings.new() -> Spellings { Spellings {} }

// One more than the highest number, which is the size of a list that numbers can index.
pub fn Spellings.limit(self) -> Size { @ends.size }

pub fn Spellings.spelling(self, number: Int) -> [u8] { @bytes[@ends[number - 1]..@ends[number]] }

// Returns the spelling's number, after giving it the next one if it's new.
pub fn Spellings.add(edit self, spelling: [u8]) -> u32 {
  require not spelling.is_empty(), not spelling.has(0)

  key = key_of(spelling)
  at = @slot_of(key, spelling)
  if @slots[at].number != 0 { return @slots[at].number }

  number = u32(@limit())
  @slots[at] = Slot { head: key.head, tail: key.tail, number }
  @bytes.extend(spelling)
  @ends.push(@bytes.size)
  if @limit() > @slots.size / 2 { @grow() }
  number
}

fn Spellings.grow(edit self) {
  @slots = List.filled(2 * @slots.size, Slot {})
  for number in 1..@limit() {
    key = key_of(@spelling(number))
    at = @slot_of(key, @spelling(number))
    @slots[at] = Slot { head: key.head, tail: key.tail, number: u32(number) }
  }
}

// Returns the slot that holds the spelling, or else the free one where it belongs.
inline fn Spellings.slot_of(self, key: Key, spelling: [u8]) -> Int {
  var at = @home_of(key)
  loop {
    slot = @slots[at]
    if slot.number == 0 { return at }
    if slot.head == key.head and slot.tail == key.tail {
      if spelling.size < key_bytes or @spelling(slot.number) == spelling { return at }
    }

    at = (at + 1) & (@slots.size - 1)
  }
}

inline fn Spellings.home_of(self, key: Key) -> Int { Int(key.hash.mul_high(u64(@slots.size))) }

fn key_of(spelling: [u8]) -> Key {
  head = spelling.first_items(8).load_le64_padded()
  tail = u32(spelling[min(8, spelling.size)..].first_items(4).load_le64_padded())
  var hash = mix(head *% multiplier, tail)
  for at in key_bytes..spelling.size by 8 {
    hash = mix(hash, spelling[at..].first_items(8).load_le64_padded())
  }

  Key { head, tail, hash }
}

inline fn mix(hash: u64, bytes: u64) -> u64 { (hash.rotate_left(32) ^ bytes) *% multiplier }
