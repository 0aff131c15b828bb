// Holds the numbered text in parts, and writes each of them in its words' codes.
import parallel
import ./codes { Unit }
import ./segments { Layout, Segment }
import ./vocabulary { Vocabulary, Word }

pub const max_words = 6  // No phrase is longer.
pub const padding = 64

// A stretch of the text, as `size` units of its words' codes. The next `max_words - 1` words are
// there too, for the phrases that start near its end, and then `padding` cuts.
pub type Part { pub readonly units: List<Unit>, pub readonly size: Size }

// The segments that will make one part, in one long list so that the system gets its memory back.
pub type Draft {
  max_bytes: Size = 0,
  size: Size = 0,
  layouts: List<Layout> = [],
  bytes: List<u8> = [],
}

pub fn Draft.new(max_bytes: Size) -> Draft {
  var draft = Draft { max_bytes }
  draft.bytes.reserve_exact(max_bytes)
  draft
}

pub fn Draft.has_room_for(self, segment: Segment) -> Bool {
  @bytes.size + segment.bytes.size <= @max_bytes
}

pub fn Draft.add(edit self, segment: Segment) {
  @size += segment.layout.size
  @layouts.push(segment.layout)
  @bytes.extend(segment.bytes)
}

// Makes a part of each draft. `words` has each scanner's word for each of its numbers.
pub fn encode(take drafts: List<Draft>, words: [List<Word>], numbered: Vocabulary) -> List<Part> {
  var following = List.filled(drafts.size, List<Word>())
  for at in reverse 1..drafts.size {
    following[at - 1] =
      copy (drafts[at].first_words(words) + following[at]).first_items(max_words - 1)
  }

  packed = parallel.map(words, list => list.map(pack))
  size = drafts.sum(draft => draft.size)
  all_units = size + trails_in(numbered)
  one_each = List.filled_by(drafts.size + 1, at => at)
  parallel.map_parts(edit drafts, one_each, (at, edit draft) => {
    likely_units = draft[0].size * all_units / size
    replace(edit draft[0], Draft {}).encode(likely_units, following[at], words, packed)
  })
}

fn trails_in(numbered: Vocabulary) -> Size {
  var trails = 0
  for word, count in numbered.counts { trails += Int(count) * (codes.code_of(Word(word)).size - 1) }
  trails
}

// At least as many as a phrase from the part before could reach, if there are that many.
fn Draft.first_words(self, words: [List<Word>]) -> List<Word> {
  var first = List<Word>(), start = 0
  for layout in @layouts.first_items(max_words) {
    for at in 0..min(layout.size, max_words) {
      first.push(words[layout.scanner][layout.number(@bytes[start..], at)])
    }

    start += layout.byte_count()
  }

  first
}

const long_code = u32.max_value()

// A word's one or two units, with the first in the low half, or else `long_code`.
fn pack(word: Word) -> u32 {
  code = codes.code_of(word)
  if code.size > 2 { long_code } else { u32(code.units[0]) | (u32(code.units[1]) << 16) }
}

fn Draft.encode(
  self,
  likely_units: Size,
  following: [Word],
  words: [List<Word>],
  packed: [List<u32>],
) -> Part {
  var units = List<Unit>(), scratch = List<Unit>(), start = 0
  units.reserve_exact(likely_units + likely_units / 64 + 2 * padding)
  for layout in @layouts {
    scratch.grow_to(codes.max_units * (layout.size + 1), 0)
    size = encode_segment(
      layout,
      @bytes[start..],
      words[layout.scanner],
      packed[layout.scanner],
      edit scratch,
    )
    units.extend(scratch[..size])
    start += layout.byte_count()
  }

  size = units.size
  for word in following {
    code = codes.code_of(word)
    units.extend(code.units[..code.size])
  }

  units.grow_by(padding, 0)
  if units.size > likely_units + likely_units / 64 { units.shrink_to_fit() }
  Part { units, size }
}

// A rare word's code isn't in the cache, so it's asked for this many pairs early.
const lookahead = 16

// Returns the number of units.
simd fn encode_segment(
  layout: Layout,
  bytes: [u8],
  words: [Word],
  packed: [u32],
  edit units: [Unit],
) -> Size {
  pairs = layout.size.ceil_div(2)
  var size: Size = 0
  for at in 0..pairs {
    if at + lookahead < pairs {
      (later, next) = layout.pair(bytes, at + lookahead)
      packed.prefetch(Int(later))
      packed.prefetch(Int(next))
    }

    (first, second) = layout.pair(bytes, at)
    size = put_code(Int(first), words, packed, edit units, size)
    size = put_code(Int(second), words, packed, edit units, size)
  }

  size - layout.size % 2  // An odd segment's last pair has added a cut.
}

// Writes the code for a scanner's number at `at`, and returns where it ends.
inline fn put_code(
  number: Int,
  words: [Word],
  packed: [u32],
  edit units: [Unit],
  at: Size,
) -> Size {
  code = packed[number]
  if code == long_code {
    long = codes.code_of(words[number])
    units[at..at + codes.max_units].copy_from(long.units)
    return at + long.size
  }

  edit two = units[at..at + 2]
  (two[0], two[1]) = (Unit.wrap(code), Unit(code >> 16))
  at + 1 + Int(code > 0xffff)
}
