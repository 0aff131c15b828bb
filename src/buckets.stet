// Plans the first pass of the radix sort, which puts suffixes in buckets by their first two units.
// A bucket is small enough to be sorted the rest of the way in a core's own cache.
//
// A suffix is in no bucket if its second unit is the cut, since there's nothing more to sort it by.
part proofs/buckets

import parallel
import ./codes { Unit, unit_count }
import ./corpus { Corpus }
import ./parts { Part }
import ./ranges

// There are at most about three times this many, so a u16 numbers them.
const max_buckets = 1 << 14

// Has the suffixes whose first units are in `from..to`. If it `is_shared`, that's one common word,
// and it has only a range of the words that follow.
pub data Bucket { from: Size, to: Size, is_shared: Bool }

// A first unit's suffixes go in the `count` buckets from `first` on.
data Route { first: u16, count: u16 = 1 }

// Each list has an item for every unit. A unit that starts no word is routed past the last bucket.
// A unit's share is how many of every 65,536 words start with a lower one.
pub type Router { routes: List<Route>, shares: List<u16> }
  where routes.size == unit_count, shares.size == unit_count

pub inline fn Router.bucket_of(self, unit: Unit, next: Unit) -> Int {
  claim result == @bucket_for(unit, next)

  route = @routes[unit]
  route.first + ((Int(route.count) * @shares[next]) >> 16)
}

pub spec fn Router.bucket_for(self, unit: Unit, next: Unit) -> Int {
  @routes[unit].first + @routes[unit].count * @shares[next] / 65_536
}

// The bucket of the suffix at a position, or -1 if there's a cut after its first unit.
pub spec fn Router.bucket_at(self, units: [Unit], at: Int) -> Int {
  if 0 <= at < units.size - 1 and units[at + 1] != 0 {
    @bucket_for(units[at], units[at + 1])
  } else {
    -1
  }
}

// The positions before `end` that are in a bucket.
pub spec fn Router.positions(self, units: [Unit], bucket: Int, end: Int) -> [Int] {
  range_list(0, end).filter(at => @bucket_at(units, at) == bucket)
}

// `unit_counts` says how many suffixes start with each unit. `starts` says, for each part and each
// bucket, how many of the part's suffixes are in earlier buckets.
pub type Plan {
  pub readonly buckets: List<Bucket>,
  pub readonly unit_counts: List<Size>,
  pub readonly router: Router,
  pub readonly starts: List<List<u32>>,
}
  claim are_routed(@buckets, @router.routes, @unit_counts.size), are_shares(@router.shares)

pub spec fn Plan.is_shared(self, unit: Unit) -> Bool { @router.routes[unit].count > 1 }

// The plan has the right number of suffixes for each bucket of each part.
pub spec fn Plan.is_for(self, parts: [Part]) -> Bool {
  @starts.size == parts.size
    and every index, part in parts { are_starts(@starts[index], part, @router, @buckets.size) }
}

pub spec fn are_starts(starts: [u32], part: Part, router: Router, bucket_count: Int) -> Bool {
  starts.size == bucket_count + 1 and every bucket in 0..bucket_count {
    starts[bucket + 1] == starts[bucket] + router.positions(part.units, bucket, part.size).size
  }
}

pub spec fn has_words(unit_counts: [Size], word_counts: [u32]) -> Bool {
  word_counts.size <= 1 << 32 and every word, count in word_counts {
    unit = codes.units_for(u32(word))[0]
    unit < unit_counts.size and (word >= codes.first_lead or unit_counts[unit] == count)
  }
}

// Each bucket gets about `wanted_size` suffixes.
pub fn Plan.new(text: Corpus, wanted_size: Size) -> Plan {
  claim result.is_for(text.parts)

  // Every word has a bucket, and one of a single unit has the vocabulary's count.
  claim has_words(result.unit_counts, text.vocabulary.counts)

  var unit_counts = List<Size>()
  for word, count in text.vocabulary.counts {
    invariant has_words(unit_counts, text.vocabulary.counts[..word])
    invariant word >= codes.first_lead or unit_counts.size == word

    unit = codes.code_of(u32(word)).units[0]
    unit_counts.grow_to(Int(unit) + 1, 0)
    unit_counts[unit] += count
  }

  (buckets, routes) = divide(unit_counts, max(wanted_size, unit_counts.sum().ceil_div(max_buckets)))
  router = Router { routes, shares: shares_of(unit_counts) }
  starts = parallel.map(text.parts, part => starts_in(part, router, buckets.size))
  Plan { buckets, unit_counts, router, starts }
}

fn divide(unit_counts: [Size], size: Size) -> (List<Bucket>, List<Route>) {
  proved require unit_counts.size < unit_count
  claim are_routed(result.0, result.1, unit_counts.size)

  var buckets = List<Bucket>(), routes = [Route { first: 0 }].list()
  divided = ranges.divide(unit_counts[1..], size)
  for at, range in divided {
    invariant routes.size == 1 + if at == 0 { 0 } else { divided[at - 1].to }
    invariant agree(buckets, routes, routes.size)

    is_shared = range.total > size and range.to < codes.first_lead
    count = if is_shared { range.total.ceil_div(size) } else { 1 }
    routes.grow_to(range.to + 1, Route { first: u16(buckets.size), count: u16(count) })
    buckets.grow_by(count, Bucket { from: range.from + 1, to: range.to + 1, is_shared })
  }

  nowhere = Route { first: u16(buckets.size) }
  routes[0] = nowhere
  routes.grow_to(unit_count, nowhere)
  (buckets, routes)
}

// A common word's buckets are equal if what follows it is like the text as a whole.
fn shares_of(unit_counts: [Size]) -> List<u16> {
  proved require unit_counts.size < unit_count
  claim are_shares(result)

  total = unit_counts.sum()
  var shares = List.filled(unit_count, u16.max_value()), so_far = 0
  for unit, count in unit_counts {
    invariant every lower in 0..unit { shares[lower] <= (so_far << 16) / max(total, 1) }

    shares[unit] = u16((so_far << 16) / max(total, 1))
    so_far += count
  }

  shares
}

fn starts_in(part: Part, router: Router, bucket_count: Size) -> List<u32> {
  claim are_starts(result, part, router, bucket_count)

  var counts = List.filled(bucket_count + 1, u32(0)), total: u32 = 0
  count_suffixes(part, router, edit counts)
  spec sizes = counts
  for at, edit count in counts {
    invariant total == sizes[..at].sum() and counts[at..] == sizes[at..]
    invariant every done in 0..at { counts[done] == sizes[..done].sum() }

    (count, total) = (total, total + count)
  }

  counts
}

simd fn count_suffixes(part: Part, router: Router, edit counts: [u32]) {
  claim every bucket, count in counts {
    count == (old counts)[bucket] + router.positions(part.units, bucket, part.size).size
  }

  units = part.units[..part.size + 1]
  for at in 0..part.size {
    invariant every bucket, count in counts {
      count == (old counts)[bucket] + router.positions(part.units, bucket, at).size
    }

    next = units[at + 1]
    counts[router.bucket_of(units[at], next)] += u32(next != 0)
  }
}

// The number of suffixes in a bucket.
pub fn Plan.size(self, bucket: Size) -> Size {
  claim result == @size_of(bucket)

  @starts.sum(starts => Int(starts[bucket + 1] - starts[bucket]))
}

pub spec fn Plan.size_of(self, bucket: Int) -> Int {
  @starts.sum(starts => size_in(starts, bucket))
}

pub spec fn size_in(starts: [u32], bucket: Int) -> Int {
  (starts.get(bucket + 1) else 0) - (starts.get(bucket) else 0)
}

// The first two units of a suffix.
pub data Pair { first: Unit, second: Unit }

pub spec fn Pair.is_at_most(self, first: Int, second: Int) -> Bool {
  @first < first or (@first == first and @second <= second)
}

pub spec fn Plan.is_least_pair(self, pair: Pair, bucket: Int) -> Bool {
  1 <= pair.first and pair.is_at_most(@unit_counts.size, 0) and every unit in 1..@unit_counts.size {
    every next in 0..unit_count {
      pair.is_at_most(unit, next) == (@router.bucket_for(Unit(unit), Unit(next)) >= bucket)
    }
  }
}

// The least pair that's in this bucket or a later one, which may be one past the last.
pub fn Plan.least_pair(self, bucket: Size) -> Pair {
  claim @is_least_pair(result, bucket)

  if bucket == @buckets.size { return Pair { first: Unit(@unit_counts.size), second: 0 } }

  first = Unit(@buckets[bucket].from)
  route = @router.routes[first]
  second = @router.shares.partition_point(
    share => route.first + ((Int(route.count) * share) >> 16) < bucket
  )
  Pair { first, second: Unit(second) }
}

// A suffix that starts a word is in a bucket for its first unit, and any other is in none.
pub proof fn Plan.routes_every_word(self, unit: Unit, next: Unit) {
  claim if 1 <= unit < @unit_counts.size {
    @buckets.get(@router.bucket_for(unit, next)) is some(bucket) and bucket.from <= unit < bucket.to
  } else {
    @router.bucket_for(unit, next) == @buckets.size
  }
}

// The buckets are in order of their first units, and a shared word's have no other.
pub proof fn Plan.buckets_are_in_order(self) {
  claim every j, later in @buckets {
    every i in 0..j { @buckets[i].from <= later.from }
  }

  claim every bucket in @buckets {
    every other in @buckets {
      if bucket.is_shared and other.from <= bucket.from < other.to { other == bucket }
    }
  }

  prove every j, later in @buckets {
    every i in 0..j { @buckets[i].from <= later.from }
  } by {
    route = @router.routes[later.from]
    prove j < route.first + route.count
  }

  prove every bucket in @buckets {
    every other in @buckets {
      if bucket.is_shared and other.from <= bucket.from < other.to { other == bucket }
    }
  } by {
    prove @router.routes[bucket.from].count > 1
  }
}
