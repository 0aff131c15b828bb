// A hash table that numbers each distinct spelling, in the order of their first use, and counts it.
import parallel
import ./bits
import ./chunks { Chunks }
import ./words { NotUtf8 }

pub const sentence_end: u32 = 0  // The number of the spelling that has no bytes.

const max_short_size = 16
const rows_at_once = 32  // This many rows of 64 bytes are looked up together.
const lookahead = 16     // A rare word's slot isn't in the cache, so it's asked for this early.
const golden_ratio: u64 = 0x9e37_79b9_7f4a_7c15

// A short spelling is its own key, padded with zeros, which no word has. A longer one's key has a
// head of 0, and a tail that's 256 times its place in `long`, counting from 1.
data Key { head: u64 = 0, tail: u64 = 0 }

fn Key.is_long(self) -> Bool { @head == 0 and @tail != 0 }

// It's free if its number is 0. Counts wrap, which they can only do in a text that's refused.
data Slot { key: Key = Key {}, number: u32 = 0, count: u32 = 0 }

// The first slot is kept free for `sentence_end`, as that's where its key of zeros leads.
//
// Hashes depend on a random odd `seed`, so that nobody can write a text whose words all collide.
pub type Spellings {
  seed: u64,
  slots: List<Slot> = List.filled(16, Slot {}),
  keys: List<Key> = [Key {}],
  long: List<List<u8>> = [],
}

pub fn Spellings.new() -> Spellings { Spellings { seed: Random.bytes(8).load_le64(0) | 1 } }

// One more than the highest number, which is the size of a list that numbers can index.
pub fn Spellings.limit(self) -> Size { @keys.size }

// How often each number has been counted, except that the item for `sentence_end` means nothing.
pub fn Spellings.counts(self) -> List<u32> {
  var counts = List.filled(@limit(), u32(0))
  for slot in @slots { counts[slot.number] = slot.count }
  counts
}

pub spec fn Spellings.spelling(self, number: Int) -> [u8] {
  opaque

  key = @keys.get(number) else return []
  if key.head == 0 and key.tail != 0 { return @long.get((key.tail >> 8) - 1) else [] }
  (key.head.le_bytes()[..] + key.tail.le_bytes()[..]).first_items(
    key.head.bit_width().ceil_div(8) + key.tail.bit_width().ceil_div(8)
  )
}

pub inline fn Spellings.with_spelling<T: Owned>(self, number: Int, f: fn([u8]) -> T) -> T {
  key = @keys[number]
  if key.is_long() { return f(@long_spelling(key)) }

  var bytes = [u8(0); max_short_size]
  bytes.store_le64(0, key.head)
  bytes.store_le64(8, key.tail)
  f(bytes[..key.head.bit_width().ceil_div(8) + key.tail.bit_width().ceil_div(8)])
}

fn Spellings.long_spelling(self, key: Key) -> [u8] { @long[Int(key.tail >> 8) - 1] }

// Counts a spelling `count` more times, and returns its number.
pub fn Spellings.add(edit self, spelling: [u8], count: u32) -> u32 {
  if spelling.is_empty() { return sentence_end }
  if @limit() > @slots.size / 2 { @grow() }

  at = @slot_of(spelling)
  if @slots[at].number == 0 {
    var key = key_of(spelling)
    if spelling.size > max_short_size {
      @long.push(copy spelling)
      key = Key { tail: u64(@long.size) << 8 }
    }

    @slots[at] = Slot { key, number: u32(@limit()) }
    @keys.push(key)
  }

  @slots[at].count +%= count
  @slots[at].number
}

// Returns the number here for each number of another table, after adding the spellings that are
// only there. It leaves the counts alone.
pub fn Spellings.merge(edit self, other: Spellings) -> List<u32> {
  var numbers = parallel.filled_by(other.limit(), theirs => {
    if other.keys.get(theirs + lookahead) is some(later) { @prefetch(later) }
    key = other.keys[theirs]
    at = if key.is_long() { @slot_of(other.long_spelling(key)) } else { @slot_of_short(key) }
    @slots[at].number
  })

  for theirs in 1..numbers.size {
    if numbers[theirs] == 0 {
      numbers[theirs] = other.with_spelling(theirs, spelling => @add(spelling, 0))
    }
  }

  numbers
}

// Counts each word and sentence end of a text, and adds their numbers to `numbers`.
pub fn Spellings.add_all(edit self, text: Chunks, edit numbers: List<u32>) {
  var batch = Batch {}
  for row in 0..text.starts.size by rows_at_once {
    size = find_keys(text, row, @slots, @seed, edit batch)
    missed = count_at_home(edit @slots, size, edit batch)
    var done = 0
    for at in batch.missed[..missed] {
      edit slot = @slots[@slot_of_short(batch.keys[at])]
      if slot.number != 0 {
        slot.count +%= 1
        batch.numbers[at] = slot.number
      } else {
        numbers.extend(batch.numbers[done..at])
        @add_chunk(text, 64 * row + batch.starts[at], edit numbers)
        done = at + 1
      }
    }

    numbers.extend(batch.numbers[done..size])
  }
}

const batch_size = 64 * rows_at_once + bits.overrun

// Scratch space for the chunks of `rows_at_once` rows.
data Batch {
  starts: [u16; batch_size] = [0; batch_size],
  keys: [Key; batch_size] = [Key {}; batch_size],
  homes: [Int; batch_size] = [0; batch_size],
  missed: [u16; batch_size] = [0; batch_size],
  numbers: [u32; batch_size] = [0; batch_size],
}

// Finds each chunk's key and its home, which is the first slot to try, and asks for that. Returns
// how many there are.
simd fn find_keys(
  text: Chunks,
  first_row: Size,
  slots: [Slot],
  seed: u64,
  edit batch: Batch,
) -> Size {
  var size: Size = 0
  for row, mask in text.starts[first_row..].first_items(rows_at_once) {
    size += bits.list<12>(mask, 64 * row, edit batch.starts[size..])
  }

  for at, offset in batch.starts[..size] {
    start = 64 * first_row + offset
    mask = key_masks[text.short_size(start)]
    bytes = text.text[start..start + 16]
    key = Key { head: bytes.load_le64(0) & mask.head, tail: bytes.load_le64(8) & mask.tail }
    home = home_in(slots, key.hash(seed))
    (batch.keys[at], batch.homes[at]) = (key, home)
    slots.prefetch(home)
  }

  size
}

// Item n keeps the first n bytes of a key. A longer chunk gets a key that's in no slot.
const key_masks: List<Key> = List.filled_by(65, n => {
  if n > max_short_size { Key { tail: 0xff } } else { key_of(List.filled(n, u8(0xff))) }
})

// Counts and numbers the keys that are in their homes. Lists the others, and returns how many.
simd fn count_at_home(edit slots: [Slot], size: Size, edit batch: Batch) -> Size {
  var missed: Size = 0
  for at, key in batch.keys[..size] {
    edit slot = slots[batch.homes[at]]
    if (slot.key.head ^ key.head) | (slot.key.tail ^ key.tail) == 0 {
      slot.count +%= 1
      batch.numbers[at] = slot.number
    } else {
      slots.prefetch(batch.homes[at] + 2)
      batch.missed[missed] = u16(at)
      missed += 1
    }
  }

  missed
}

// This is for a chunk that's new, or long, or isn't one word.
fn Spellings.add_chunk(edit self, text: Chunks, start: Size, edit numbers: List<u32>) {
  chunk = text.chunk(start)
  if chunk.is_ascii() or (chunk.size > max_short_size and @slots[@slot_of(chunk)].number != 0) {
    numbers.push(@add(chunk, 1))
    return
  }

  tokens = words.split(chunk, :is_space) catch NotUtf8(bad) {
    fail NotUtf8 { offset: start + bad.offset }
  }

  for token in tokens { numbers.push(@add(token.bytes_in(chunk), 1)) }
}

// Common words have low numbers, so putting those back first keeps them out of collisions.
fn Spellings.grow(edit self) {
  counts = @counts()
  size = @slots.size + @slots.size / 2
  @slots = []
  @slots = List.filled(size, Slot {})
  for number in 1..@limit() {
    if @keys.get(number + lookahead) is some(later) { @prefetch(later) }
    key = @keys[number]
    hash = if key.is_long() { hash_of(@long_spelling(key), @seed) } else { key.hash(@seed) }
    @slots[@probe(hash, _ => false)] = Slot { key, number: u32(number), count: counts[number] }
  }
}

// Returns the slot that holds the spelling, or else the free one where it belongs.
fn Spellings.slot_of(self, spelling: [u8]) -> Int {
  if spelling.size <= max_short_size { return @slot_of_short(key_of(spelling)) }
  @probe(hash_of(spelling, @seed), key => key.is_long() and @long_spelling(key) == spelling)
}

inline fn Spellings.slot_of_short(self, key: Key) -> Int {
  @probe(key.hash(@seed), other => other == key)
}

inline fn Spellings.probe(self, hash: u64, is_match: fn(Key) -> Bool) -> Int {
  var at = max(@home_of(hash), 1)
  while @slots[at].number != 0 and not is_match(@slots[at].key) {
    at = if at + 1 == @slots.size { 1 } else { at + 1 }
  }

  at
}

inline fn Spellings.home_of(self, hash: u64) -> Int { home_in(@slots, hash) }

inline fn Spellings.prefetch(self, key: Key) { @slots.prefetch(@home_of(key.hash(@seed))) }

// Mixing once more spreads out similar words even if the seed is a poor multiplier.
inline fn home_in(slots: [Slot], hash: u64) -> Int {
  Int(mix(hash, 0, golden_ratio).mul_high(u64(slots.size)))
}

// The key of a spelling's first 16 bytes.
fn key_of(spelling: [u8]) -> Key {
  Key {
    head: spelling.first_items(8).load_le64_padded(),
    tail: spelling[min(8, spelling.size)..].first_items(8).load_le64_padded(),
  }
}

inline fn Key.hash(self, seed: u64) -> u64 { mix(@head *% seed, @tail, seed) }

fn hash_of(long: [u8], seed: u64) -> u64 {
  var hash = key_of(long).hash(seed)
  for at in max_short_size..long.size by 8 {
    hash = mix(hash, long[at..].first_items(8).load_le64_padded(), seed)
  }

  hash
}

inline fn mix(hash: u64, bytes: u64, multiplier: u64) -> u64 {
  (hash.rotate_left(32) ^ bytes) *% multiplier
}
