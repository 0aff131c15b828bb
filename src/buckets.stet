// The first pass of the radix sort, which puts the text's positions in buckets by how they start.
// A bucket is small enough to be sorted the rest of the way in a core's own cache.
import masks { bitmask_x64 }
import parallel
import ./codes { Unit, unit_count }
import ./corpus { Corpus, Part }
import ./ranges

pub const position_bytes = 3

// There are at most about three times this many, so a u16 numbers them.
const max_buckets = 1 << 14

// The suffixes whose first units are in `from..to`, or some of them, if the group has several.
pub data Bucket { from: Size, to: Size }

// The buckets `from..to`, which have all the suffixes of a range of first words. If there's more
// than one, the range is a single common word. Its first bucket has the suffixes that end after
// that word, and each of the others has a range of second words.
pub data Group { from: Size, to: Size }

// A first unit's suffixes go in the bucket `first`, or in the `more` that follow it.
data Route { first: u16, more: u16 = 0 }

// Each list has an item for every unit. A unit that starts no word is routed past the last bucket.
// Its share is how much of the text starts with it or a lower unit, from 1 to 65,535, or 0 if it's
// the cut.
type Router { routes: List<Route>, shares: List<u16> }
  where routes.size == unit_count, shares.size == unit_count

inline fn Router.bucket_of(self, unit: Unit, next: Unit) -> Int {
  route = @routes[unit]
  route.first + ((Int(route.more) * @shares[next] + 0xffff) >> 16)
}

pub type Plan {
  pub readonly buckets: List<Bucket>,
  pub readonly groups: List<Group>,
  pub readonly unit_counts: List<Size>,  // how many suffixes start with each unit
  router: Router,
  starts: List<List<u32>>,  // for each part and bucket, its positions in earlier buckets
}

// Each bucket gets about `wanted_size` positions.
pub fn Plan.new(text: Corpus, wanted_size: Size) -> Plan {
  var unit_counts = List<Size>()
  for word, count in text.vocabulary.counts {
    unit = codes.code_of(u32(word)).units[0]
    unit_counts.grow_to(Int(unit) + 1, 0)
    unit_counts[unit] += count
  }

  size = max(wanted_size, unit_counts.sum().ceil_div(max_buckets))
  var buckets = List<Bucket>(), groups = List<Group>(), routes = [Route { first: 0 }].list()
  for range in ranges.divide(unit_counts[1..], size) {
    bucket = Bucket { from: range.from + 1, to: range.to + 1 }
    is_common_word = range.total > size and bucket.from < codes.first_lead
    more = if is_common_word { range.total.ceil_div(size) } else { 0 }
    routes.grow_to(bucket.to, Route { first: u16(buckets.size), more: u16(more) })
    groups.push(Group { from: buckets.size, to: buckets.size + 1 + more })
    buckets.grow_by(1 + more, bucket)
  }

  nowhere = Route { first: u16(buckets.size) }
  routes[0] = nowhere
  routes.grow_to(unit_count, nowhere)
  router = Router { routes, shares: shares_of(unit_counts) }
  starts = parallel.map(text.parts, part => {
    var counts = List.filled(buckets.size + 1, u32(0)), total: u32 = 0
    count_positions(part, router, edit counts)
    for edit count in counts { (count, total) = (total, total + count) }
    counts
  })

  Plan { buckets, groups, unit_counts, router, starts }
}

// A common word's buckets are equal if what follows it is like the text as a whole.
fn shares_of(unit_counts: [Size]) -> List<u16> {
  total = unit_counts.sum()
  var shares = List.filled(unit_count, u16(0)), so_far = 0
  for unit in 1..unit_counts.size {
    so_far += unit_counts[unit]
    shares[unit] = u16((so_far * 0xffff).ceil_div(total))
  }

  shares
}

simd fn count_positions(part: Part, router: Router, edit counts: [u32]) {
  units = part.units[..part.size + 1]
  for at in 0..part.size { counts[router.bucket_of(units[at], units[at + 1])] += 1 }
}

// The number of positions in the buckets `from..to`.
pub fn Plan.size(self, from: Size, to: Size) -> Size {
  @starts.sum(starts => Int(starts[to] - starts[from]))
}

// The positions in some buckets. Those of each part are together, in order of their buckets.
pub type Positions { first_bucket: Size = 0, bytes: List<u8>, part_starts: List<Int> = [] }

// Makes room for `size` positions.
pub fn Positions.new(size: Size) -> Positions {
  Positions { bytes: List.filled(position_bytes * size + 1, 0) }
}

// Replaces the positions with those in the buckets `from..to`, which have to be whole groups.
pub fn Positions.collect(edit self, text: Corpus, plan: Plan, from: Size, to: Size) {
  var bounds: List<Int> = [0]
  for index, starts in plan.starts {
    bounds.push(bounds[index] + position_bytes * Int(starts[to] - starts[from]))
  }

  (first, last) = (plan.buckets[from].from, plan.buckets[to - 1].to - 1)
  parallel.parts(edit @bytes, bounds, (index, edit bytes) => {
    starts = plan.starts[index]
    var places = starts[..to].map(start => position_bytes * (Int(start) - Int(starts[from])))
    distribute(text.parts[index], Unit(first), Unit(last), plan.router, edit places, edit bytes)
  })

  (@first_bucket, @part_starts) = (from, bounds)
}

// Writes each position whose unit is in `first..=last` at its bucket's place.
simd fn distribute(
  part: Part,
  first: Unit,
  last: Unit,
  router: Router,
  edit places: [Int],
  edit bytes: [u8],
) {
  require first <= last

  span = last - first
  for start in 0..part.size by 64 {
    row = part.units[start..start + 65]

    // A unit before `first` wraps around, to a number that's too large.
    var found = bitmask_x64(k => row[k] -% first <= span)
    if part.size - start < 64 { found &= (u64(1) << (part.size - start)) - 1 }
    while found != 0 {
      k = found.trailing_zeros()
      found &= found - 1
      edit place = places[router.bucket_of(row[k], row[k + 1])]
      edit three = bytes[place..place + position_bytes]
      three.store_le16(0, u16.wrap(start + k))
      three[2] = u8((start + k) >> 16)
      place += position_bytes
    }
  }
}

// A bucket's positions in one part, in `position_bytes` each, and one more byte.
pub fn Positions.in_part(self, plan: Plan, bucket: Size, part: Size) -> [u8] {
  starts = plan.starts[part]
  bytes = @bytes[@part_starts[part]..]
  from = position_bytes * Int(starts[bucket] - starts[@first_bucket])
  bytes[from..][..position_bytes * Int(starts[bucket + 1] - starts[bucket]) + 1]
}

pub inline fn position_at(bytes: [u8], at: Int) -> u32 { bytes.load_le32(at) & 0xff_ffff }
