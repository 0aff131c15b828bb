// A hash table that numbers each distinct spelling, in the order in which they're added.
import ./words { Token }

// A key holds a spelling's first 12 bytes, padded with zeros. No word has a zero byte, so a shorter
// spelling is found without reading anything but its slot.
const key_bytes = 12
const lookups_at_once = 64
const multiplier: u64 = 0x9e37_79b9_7f4a_7c15

data Key { head: u64 = 0, tail: u32 = 0, hash: u64 = 0 }
data Slot { head: u64 = 0, tail: u32 = 0, number: u32 = 0 }  // It's free if its number is 0.

// Numbers start at 1. Spelling n is `bytes[ends[n - 1]..ends[n]]`.
pub type Spellings {
  slots: List<Slot> = List.filled(16, Slot {}),  // Their number is a power of two.
  bytes: List<u8> = [],
  ends: List<Size> = [0],
}

pub fn Spellings.new() -> Spellings { Spellings {} }

// One more than the highest number, which is the size of a list that numbers can index.
pub fn Spellings.limit(self) -> Size { @ends.size }

pub fn Spellings.spelling(self, number: Int) -> [u8] { @bytes[@ends[number - 1]..@ends[number]] }

// Returns the number of each token of `text`, or 0 for a sentence end or a spelling that's new.
pub fn Spellings.find_all(self, text: [u8], tokens: [Token]) -> List<u32> {
  var numbers = List.filled(tokens.size, u32(0)), keys = [Key {}; lookups_at_once]
  for start in 0..tokens.size by lookups_at_once {
    batch = tokens[start..].first_items(lookups_at_once)

    // A rare word's slot isn't in the cache, so ask for all of the slots before reading any.
    for at, token in batch {
      keys[at] = key_in(text, token)
      @slots.prefetch(@home_of(keys[at]))
    }

    for at, token in batch {
      numbers[start + at] = @slots[@slot_of(keys[at], token.bytes_in(text))].number
    }
  }

  numbers
}

// Returns the spelling's number, after giving it the next one if it's new.
pub fn Spellings.add(edit self, spelling: [u8]) -> u32 {
  require not spelling.is_empty(), not spelling.has(0)

  key = key_of(spelling)
  at = @slot_of(key, spelling)
  if @slots[at].number != 0 { return @slots[at].number }

  number = u32(@limit())
  @slots[at] = Slot { head: key.head, tail: key.tail, number }
  @bytes.extend(spelling)
  @ends.push(@bytes.size)
  if @limit() > @slots.size / 2 { @grow() }
  number
}

fn Spellings.grow(edit self) {
  @slots = List.filled(2 * @slots.size, Slot {})
  for number in 1..@limit() {
    key = key_of(@spelling(number))
    at = @slot_of(key, @spelling(number))
    @slots[at] = Slot { head: key.head, tail: key.tail, number: u32(number) }
  }
}

// Returns the slot that holds the spelling, or else the free one where it belongs.
inline fn Spellings.slot_of(self, key: Key, spelling: [u8]) -> Int {
  var at = @home_of(key)
  loop {
    slot = @slots[at]
    if slot.number == 0 { return at }
    if slot.head == key.head and slot.tail == key.tail {
      if spelling.size < key_bytes or @spelling(slot.number) == spelling { return at }
    }

    at = (at + 1) & (@slots.size - 1)
  }
}

inline fn Spellings.home_of(self, key: Key) -> Int { Int(key.hash.mul_high(u64(@slots.size))) }

fn key_of(spelling: [u8]) -> Key {
  head = spelling.first_items(8).load_le64_padded()
  tail = u32(spelling[min(8, spelling.size)..].first_items(4).load_le64_padded())
  var hash = mix(head *% multiplier, tail)
  for at in key_bytes..spelling.size by 8 {
    hash = mix(hash, spelling[at..].first_items(8).load_le64_padded())
  }

  Key { head, tail, hash }
}

// Item n keeps the first n bytes of a little-endian number.
const low_bytes: List<u64> =
  List.filled_by(9, n => if n == 0 { 0 } else { u64.max_value() >> (64 - 8 * n) })

// The same as `key_of`, but with no branch that a short word's size decides.
inline fn key_in(text: [u8], token: Token) -> Key {
  if token.size > key_bytes or token.start + key_bytes > text.size {
    return key_of(token.bytes_in(text))
  }

  head_size = min(token.size, 8)
  head = text.load_le64(token.start) & low_bytes[head_size]
  tail = u32(text.load_le32(token.start + 8) & low_bytes[token.size - head_size])
  Key { head, tail, hash: mix(head *% multiplier, tail) }
}

inline fn mix(hash: u64, bytes: u64) -> u64 { (hash.rotate_left(32) ^ bytes) *% multiplier }
