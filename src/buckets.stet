// The first pass of the radix sort, which puts the text's positions in buckets by how they start.
// A bucket is small enough to be sorted the rest of the way in a core's own cache.
import masks { bitmask_x64 }
import parallel
import ./codes { Unit, unit_count }
import ./corpus { Corpus, Part }
import ./ranges

pub const position_bytes = 3

// There are at most about three times this many, so a u16 numbers them.
const max_buckets = 1 << 14

// The suffixes whose first units are in `from..to`.
pub data Bucket { from: Size, to: Size }

pub type Plan {
  pub readonly buckets: List<Bucket>,
  pub readonly unit_counts: List<Size>,  // how many suffixes start with each unit
  bucket_of: List<u16>,  // for each unit, and past the last if it starts no word
  starts: List<List<u32>>,  // for each part and bucket, its positions in earlier buckets
}

// Each bucket gets about `wanted_size` positions.
pub fn Plan.new(text: Corpus, wanted_size: Size) -> Plan {
  var unit_counts = List<Size>()
  for word, count in text.vocabulary.counts {
    unit = codes.code_of(u32(word)).units[0]
    unit_counts.grow_to(Int(unit) + 1, 0)
    unit_counts[unit] += count
  }

  size = max(wanted_size, unit_counts.sum().ceil_div(max_buckets))
  buckets = ranges.divide(unit_counts[1..], size)
    .map(range => Bucket { from: range.from + 1, to: range.to + 1 })
  var bucket_of = List.filled(unit_count, u16(buckets.size))
  for number, bucket in buckets { bucket_of[bucket.from..bucket.to].fill(u16(number)) }

  starts = parallel.map(text.parts, part => {
    var counts = List.filled(buckets.size + 1, u32(0)), total: u32 = 0
    count_positions(part, bucket_of[..unit_count], edit counts)
    for edit count in counts { (count, total) = (total, total + count) }
    counts
  })

  Plan { buckets, unit_counts, bucket_of, starts }
}

fn count_positions(part: Part, bucket_of: [u16], edit counts: [u32]) {
  require bucket_of.size == unit_count

  for unit in part.units[..part.size] { counts[bucket_of[unit]] += 1 }
}

// The number of positions in the buckets `from..to`.
pub fn Plan.size(self, from: Size, to: Size) -> Size {
  @starts.sum(starts => Int(starts[to] - starts[from]))
}

// The positions in some buckets. Those of each part are together, in order of their buckets.
pub type Positions { first_bucket: Size = 0, bytes: List<u8>, part_starts: List<Int> = [] }

// Makes room for `size` positions.
pub fn Positions.new(size: Size) -> Positions {
  Positions { bytes: List.filled(position_bytes * size + 1, 0) }
}

// Replaces the positions with those in the buckets `from..to`, by one pass over the text.
pub fn Positions.collect(edit self, text: Corpus, plan: Plan, from: Size, to: Size) {
  var bounds: List<Int> = [0]
  for index, starts in plan.starts {
    bounds.push(bounds[index] + position_bytes * Int(starts[to] - starts[from]))
  }

  (first, last) = (plan.buckets[from].from, plan.buckets[to - 1].to - 1)
  parallel.parts(edit @bytes, bounds, (index, edit bytes) => {
    starts = plan.starts[index]
    var places = starts[..to].map(start => position_bytes * (Int(start) - Int(starts[from])))
    distribute(
      text.parts[index],
      Unit(first),
      Unit(last),
      plan.bucket_of[..unit_count],
      edit places,
      edit bytes,
    )
  })

  (@first_bucket, @part_starts) = (from, bounds)
}

// Writes each position whose unit is in `first..=last` at its bucket's place.
simd fn distribute(
  part: Part,
  first: Unit,
  last: Unit,
  bucket_of: [u16],
  edit places: [Int],
  edit bytes: [u8],
) {
  require bucket_of.size == unit_count, first <= last

  span = last - first
  for start in 0..part.size by 64 {
    row = part.units[start..start + 65]

    // A unit before `first` wraps around, to a number that's too large.
    var found = bitmask_x64(k => row[k] -% first <= span)
    if part.size - start < 64 { found &= (u64(1) << (part.size - start)) - 1 }
    while found != 0 {
      k = found.trailing_zeros()
      found &= found - 1
      edit place = places[bucket_of[row[k]]]
      edit three = bytes[place..place + position_bytes]
      three.store_le16(0, u16.wrap(start + k))
      three[2] = u8((start + k) >> 16)
      place += position_bytes
    }
  }
}

// A bucket's positions in one part, in `position_bytes` each, and one more byte.
pub fn Positions.in_part(self, plan: Plan, bucket: Size, part: Size) -> [u8] {
  starts = plan.starts[part]
  bytes = @bytes[@part_starts[part]..]
  from = position_bytes * Int(starts[bucket] - starts[@first_bucket])
  bytes[from..][..position_bytes * Int(starts[bucket + 1] - starts[bucket]) + 1]
}

pub inline fn position_at(bytes: [u8], at: Int) -> u32 { bytes.load_le32(at) & 0xff_ffff }
