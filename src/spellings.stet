// A hash table that numbers each distinct spelling, in the order of their first use, and counts it.
import parallel
import ./bits
import ./chunks { Chunks }
import ./words { NotUtf8 }

pub const max_short_size = 16
const rows_at_once = 32  // This many rows of 64 bytes are looked up together.
const multiplier: u64 = 0x9e37_79b9_7f4a_7c15

// A short spelling is its own key, padded with zeros, which no word has. A longer one's key has a
// head of 0, and a tail that's 256 times its place in `long`, counting from 1.
data Key { head: u64 = 0, tail: u64 = 0 }

data Entry { key: Key = Key {}, count: Size = 0 }

// Number 0 is the spelling of no bytes, which stands for the end of a sentence.
pub type Spellings {
  // A slot has a number in as many low bits as index the slots, and some of its hash in the rest.
  // It's free if it's 0. The first slot is always free, so that the key of zeros finds number 0.
  slots: List<u32> = List.filled(64, 0),
  entries: List<Entry> = [Entry {}],  // Common words come early, and so stay in the cache.
  long: List<List<u8>> = [],
}

pub fn Spellings.new() -> Spellings { Spellings {} }

// One more than the highest number, which is the size of a list that numbers can index.
pub fn Spellings.limit(self) -> Size { @entries.size }

pub fn Spellings.count(self, number: Int) -> Size { @entries[number].count }

pub inline fn Spellings.with_spelling<T: Owned>(self, number: Int, f: fn([u8]) -> T) -> T {
  key = @entries[number].key
  if key.head == 0 and key.tail != 0 { return f(@long[Int(key.tail >> 8) - 1]) }

  var bytes = [u8(0); max_short_size]
  bytes.store_le64(0, key.head)
  bytes.store_le64(8, key.tail)
  f(bytes[..key.head.bit_width().ceil_div(8) + key.tail.bit_width().ceil_div(8)])
}

// Counts a spelling `count` more times, and returns its number.
pub fn Spellings.add(edit self, spelling: [u8], count: Size) -> u32 {
  at = @slot_of(spelling)
  var number = @slots[at] & @number_mask()
  if number == 0 and not spelling.is_empty() {
    number = u32(@limit())
    @slots[at] = @tag_of(hash_of(spelling)) | number
    if spelling.size > max_short_size { @long.push(copy spelling) }
    @entries.push(Entry {
      key: if spelling.size > max_short_size {
        Key { tail: u64(@long.size) << 8 }
      } else {
        key_of(spelling)
      },
    })

    if @limit() > @slots.size / 2 { @grow() }
  }

  @entries[number].count += count
  number
}

// Adds the counts of another table, and returns the number here for each of its numbers.
pub fn Spellings.merge(edit self, other: Spellings) -> List<u32> {
  var numbers = parallel.filled_by(other.limit(), number => {
    other.with_spelling(number, spelling => @slots[@slot_of(spelling)] & @number_mask())
  })

  for theirs, entry in other.entries {
    if numbers[theirs] == 0 {
      numbers[theirs] = other.with_spelling(theirs, spelling => @add(spelling, 0))
    }

    @entries[numbers[theirs]].count += entry.count
  }

  numbers
}

// Counts each word and sentence end of a text, and adds their numbers to `numbers`.
pub fn Spellings.add_all(edit self, text: Chunks, edit numbers: List<u32>) {
  var batch = Batch {}
  for row in 0..text.starts.size by rows_at_once {
    size = @guess_numbers(text, row, edit batch)
    var done = 0
    loop {
      wrong =
        done + count_until_wrong(edit @entries, batch.keys[done..size], batch.numbers[done..size])
      numbers.extend(batch.numbers[done..wrong])
      if wrong == size { break }
      @add_chunk(text, 64 * row + batch.starts[wrong], edit numbers)
      done = wrong + 1
    }
  }
}

// Scratch space for the chunks of `rows_at_once` rows, with some room to write past the last.
const batch_size = 64 * rows_at_once + bits.overrun

data Batch {
  starts: [u16; batch_size] = [0; batch_size],
  keys: [Key; batch_size] = [Key {}; batch_size],
  hashes: [u64; batch_size] = [0; batch_size],
  numbers: [u32; batch_size] = [0; batch_size],
}

// Finds each chunk's key, and the first number that has the same hash. Returns how many there are.
// Rare words aren't in the cache, so each loop asks for what the next will read.
simd fn Spellings.guess_numbers(self, text: Chunks, first_row: Size, edit batch: Batch) -> Size {
  var size: Size = 0
  for row, mask in text.starts[first_row..].first_items(rows_at_once) {
    size += bits.list<12>(mask, 64 * row, edit batch.starts[size..])
  }

  slots = @slots[..]
  shift = 65 - slots.size.bit_width()
  for at, offset in batch.starts[..size] {
    start = 64 * first_row + offset
    mask = key_masks[text.short_size(start)]
    bytes = text.text[start..start + 16]
    key = Key { head: bytes.load_le64(0) & mask.head, tail: bytes.load_le64(8) & mask.tail }
    hash = mix(key.head *% multiplier, key.tail)
    (batch.keys[at], batch.hashes[at]) = (key, hash)
    slots.prefetch(Int(hash >> shift))
  }

  number_mask = @number_mask()
  for at, hash in batch.hashes[..size] {
    var place = Int(hash >> shift)
    tag = @tag_of(hash)
    while slots[place] ^ tag > number_mask and slots[place] != 0 {
      place = (place + 1) & (slots.size - 1)
    }

    number = slots[place] & number_mask
    batch.numbers[at] = number
    @entries.prefetch(number)
  }

  size
}

// Item n keeps the first n bytes of a key. A longer chunk gets a key that's in no entry.
const key_masks: List<Key> = List.filled_by(65, n => {
  if n > max_short_size { Key { tail: 0xff } } else { key_of(List.filled(n, u8(0xff))) }
})

fn count_until_wrong(edit entries: [Entry], keys: [Key], numbers: [u32]) -> Size {
  require keys.size == numbers.size

  for at, key in keys {
    edit entry = entries[numbers[at]]
    if (entry.key.head ^ key.head) | (entry.key.tail ^ key.tail) != 0 { return at }
    entry.count += 1
  }

  keys.size
}

// This is for a chunk that's new, or long, or isn't one word.
fn Spellings.add_chunk(edit self, text: Chunks, start: Size, edit numbers: List<u32>) {
  chunk = text.chunk(start)
  if chunk.is_ascii() or @slots[@slot_of(chunk)] != 0 {
    numbers.push(@add(chunk, 1))
    return
  }

  tokens = words.split(chunk, :is_space) catch NotUtf8(bad) {
    fail NotUtf8 { offset: start + bad.offset }
  }

  for token in tokens { numbers.push(@add(token.bytes_in(chunk), 1)) }
}

fn Spellings.grow(edit self) {
  @slots = List.filled(2 * @slots.size, 0)
  for number in 1..@limit() {
    hash = @with_spelling(number, hash_of)
    @slots[@probe(hash, _ => false)] = @tag_of(hash) | u32(number)
  }
}

// Returns the slot that holds the spelling, or else the free one where it belongs.
fn Spellings.slot_of(self, spelling: [u8]) -> Int {
  if spelling.is_empty() { return 0 }
  @probe(hash_of(spelling), number => @with_spelling(number, known => known == spelling))
}

inline fn Spellings.probe(self, hash: u64, is_match: fn(Int) -> Bool) -> Int {
  var at = Int(hash.mul_high(u64(@slots.size)))
  loop {
    at = max(at, 1)
    slot = @slots[at]
    if slot == 0 or (slot ^ @tag_of(hash) <= @number_mask() and is_match(slot & @number_mask())) {
      return at
    }

    at = (at + 1) & (@slots.size - 1)
  }
}

inline fn Spellings.number_mask(self) -> u32 { u32.wrap(@slots.size - 1) }

inline fn Spellings.tag_of(self, hash: u64) -> u32 { u32.wrap(hash >> 8) & ~@number_mask() }

fn key_of(spelling: [u8]) -> Key {
  Key {
    head: spelling.first_items(8).load_le64_padded(),
    tail: spelling[min(8, spelling.size)..].first_items(8).load_le64_padded(),
  }
}

fn hash_of(spelling: [u8]) -> u64 {
  key = key_of(spelling)
  var hash = mix(key.head *% multiplier, key.tail)
  for at in max_short_size..spelling.size by 8 {
    hash = mix(hash, spelling[at..].first_items(8).load_le64_padded())
  }

  hash
}

inline fn mix(hash: u64, bytes: u64) -> u64 { (hash.rotate_left(32) ^ bytes) *% multiplier }
