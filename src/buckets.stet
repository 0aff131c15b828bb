// Plans the first pass of the radix sort, which puts suffixes in buckets by their first two units.
// A bucket is small enough to be sorted the rest of the way in a core's own cache.
//
// A suffix is in no bucket if its second unit is the cut, since there's nothing more to sort it by.
import parallel
import ./codes { Unit, unit_count }
import ./corpus { Corpus, Part }
import ./ranges

// There are at most about three times this many, so a u16 numbers them.
const max_buckets = 1 << 14

// Has the suffixes whose first units are in `from..to`. If it `is_shared`, that's one common word,
// and it has only a range of the words that follow.
pub data Bucket { from: Size, to: Size, is_shared: Bool }

// A first unit's suffixes go in the `count` buckets from `first` on.
data Route { first: u16, count: u16 = 1 }

// Each list has an item for every unit. A unit that starts no word is routed past the last bucket.
// A unit's share is how many of every 65,536 words start with a lower one.
pub type Router { routes: List<Route>, shares: List<u16> }
  where routes.size == unit_count, shares.size == unit_count

pub inline fn Router.bucket_of(self, unit: Unit, next: Unit) -> Int {
  route = @routes[unit]
  route.first + ((Int(route.count) * @shares[next]) >> 16)
}

// `unit_counts` says how many suffixes start with each unit. `starts` says, for each part and each
// bucket, how many of the part's suffixes are in earlier buckets.
pub type Plan {
  pub readonly buckets: List<Bucket>,
  pub readonly unit_counts: List<Size>,
  pub readonly router: Router,
  pub readonly starts: List<List<u32>>,
}

// Each bucket gets about `wanted_size` suffixes.
pub fn Plan.new(text: Corpus, wanted_size: Size) -> Plan {
  var unit_counts = List<Size>()
  for word, count in text.vocabulary.counts {
    unit = codes.code_of(u32(word)).units[0]
    unit_counts.grow_to(Int(unit) + 1, 0)
    unit_counts[unit] += count
  }

  size = max(wanted_size, unit_counts.sum().ceil_div(max_buckets))
  var buckets = List<Bucket>(), routes = [Route { first: 0 }].list()
  for range in ranges.divide(unit_counts[1..], size) {
    is_shared = range.total > size and range.to < codes.first_lead
    count = if is_shared { range.total.ceil_div(size) } else { 1 }
    routes.grow_to(range.to + 1, Route { first: u16(buckets.size), count: u16(count) })
    buckets.grow_by(count, Bucket { from: range.from + 1, to: range.to + 1, is_shared })
  }

  nowhere = Route { first: u16(buckets.size) }
  routes[0] = nowhere
  routes.grow_to(unit_count, nowhere)
  router = Router { routes, shares: shares_of(unit_counts) }
  starts = parallel.map(text.parts, part => {
    var counts = List.filled(buckets.size + 1, u32(0)), total: u32 = 0
    count_suffixes(part, router, edit counts)
    for edit count in counts { (count, total) = (total, total + count) }
    counts
  })

  Plan { buckets, unit_counts, router, starts }
}

// A common word's buckets are equal if what follows it is like the text as a whole.
fn shares_of(unit_counts: [Size]) -> List<u16> {
  total = unit_counts.sum()
  var shares = List.filled(unit_count, u16.max_value()), so_far = 0
  for unit, count in unit_counts {
    shares[unit] = u16((so_far << 16) / max(total, 1))
    so_far += count
  }

  shares
}

simd fn count_suffixes(part: Part, router: Router, edit counts: [u32]) {
  units = part.units[..part.size + 1]
  for at in 0..part.size {
    next = units[at + 1]
    counts[router.bucket_of(units[at], next)] += u32(next != 0)
  }
}

// The number of suffixes in a bucket.
pub fn Plan.size(self, bucket: Size) -> Size {
  @starts.sum(starts => Int(starts[bucket + 1] - starts[bucket]))
}

// The first two units of a suffix.
pub data Pair { first: Unit, second: Unit }

// The least pair that's in this bucket or a later one, which may be one past the last.
pub fn Plan.least_pair(self, bucket: Size) -> Pair {
  if bucket == @buckets.size { return Pair { first: Unit(@unit_counts.size), second: 0 } }

  first = Unit(@buckets[bucket].from)
  route = @router.routes[first]
  second = @router.shares.partition_point(
    share => route.first + ((Int(route.count) * share) >> 16) < bucket
  )
  Pair { first, second: Unit(second) }
}
