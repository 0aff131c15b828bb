// The terms and lemmas for the proof that each bucket gets its own suffixes.
part of rows

spec fn is_between(units: [Unit], at: Int, low: Pair, high: Pair) -> Bool {
  0 <= at < units.size - 1
    and units[at + 1] != 0
    and low.is_at_most(units[at], units[at + 1])
    and not high.is_at_most(units[at], units[at + 1])
}

spec fn lists_between(offsets: [u16], units: [Unit], size: Int, low: Pair, high: Pair) -> Bool {
  (every j in 0..offsets.size {
    every i in 0..j { offsets[i] < offsets[j] }
  })
    and (every offset in offsets { offset < size and is_between(units, offset, low, high) })
    and (every at in 0..size {
      not is_between(units, at, low, high) or any offset in offsets { offset == at }
    })
}

proof fn list_more(
  earlier: [u16],
  added: [u16],
  mask: u64,
  start: Int,
  units: [Unit],
  size: Int,
  low: Pair,
  high: Pair,
) {
  require 0 <= start < size, lists_between(earlier, units, start, low, high)
  require bits.lists(added, mask, start)
  require every k in 0..64 {
    ((mask >> k) & 1 == 1) == (start + k < size and is_between(units, start + k, low, high))
  }

  claim lists_between(earlier + added, units, min(start + 64, size), low, high)

  prove every at in start..min(start + 64, size) {
    if is_between(units, at, low, high) {
      any offset in added { offset == at }
    }
  } by {
    prove bits.bits_of(mask).has(at - start)
  }
}

// The pairs from `low` up to `high` are those that are routed to the buckets `from..to`.
spec fn select_buckets(low: Pair, high: Pair, router: Router, from: Int, to: Int) -> Bool {
  every unit: Unit {
    every next: Unit {
      (low.is_at_most(unit, next) and not high.is_at_most(unit, next))
        == (from <= router.bucket_for(unit, next) < to)
    }
  }
}

// Each bucket's rows fit before the next bucket's first place.
spec fn leave_room(firsts: [u32], part: Part, router: Router, from: Size) -> Bool {
  every later in from..firsts.size {
    every bucket in from..later {
      firsts[bucket] + router.positions(part.units, bucket, part.size).size <= firsts[later]
    }
  }
}

proof fn starts_rise(starts: [u32], part: Part, router: Router, bucket_count: Int) {
  require are_starts(starts, part, router, bucket_count)
  claim every later in 0..starts.size {
    every bucket in 0..later { starts[bucket + 1] <= starts[later] }
  }
}

spec fn has_bucket(rows: [Row], first: Int, part: Part, router: Router, bucket: Int) -> Bool {
  0 <= first and every at, position in router.positions(part.units, bucket, part.size) {
    first + at < rows.size and is_row_at(rows[first + at], part.units, position)
  }
}

spec fn is_filled(
  rows: [Row],
  part: Part,
  router: Router,
  starts: [u32],
  from: Size,
  to: Int,
) -> Bool {
  to < starts.size and every bucket in from..to {
    has_bucket(rows, starts[bucket] - starts[from], part, router, bucket)
  }
}

// Where the rows of a part go. Those of the buckets from `from` on start at their `firsts`.
spec data Layout { units: List<Unit>, router: Router, from: Size, firsts: List<u32> }

spec fn Layout.has(self, at: Int) -> Bool { @from <= @router.bucket_at(@units, at) < @firsts.size }

spec fn Layout.next_place(self, bucket: Int, end: Int) -> Int {
  (@firsts.get(bucket) else 0) + @router.positions(@units, bucket, end).size
}

spec fn Layout.place_of(self, at: Int) -> Int { @next_place(@router.bucket_at(@units, at), at) }

spec fn Layout.are_next(self, places: [u32], end: Int) -> Bool {
  places.size == @firsts.size
    and every bucket in @from..places.size { places[bucket] == @next_place(bucket, end) }
}

spec fn Layout.is_written(self, rows: [Row], end: Int) -> Bool {
  every at in 0..end {
    not @has(at) or (@place_of(at) < rows.size and is_row_at(rows[@place_of(at)], @units, at))
  }
}

proof fn Layout.has_gaps(
  self,
  found: [u16],
  start: Int,
  size: Int,
  units: [Unit],
  low: Pair,
  high: Pair,
) {
  require lists_between(found, units, size, low, high)
  require every k in 0..size { @has(start + k) == is_between(units, k, low, high) }
  claim every at in start..start + (found.first() else size) { not @has(at) }
  claim every index, offset in found {
    @has(start + offset)
      and every at in start + offset + 1..start + (found.get(index + 1) else size) { not @has(at) }
  }
}

proof fn Layout.skip(self, start: Int, end: Int) {
  require 0 <= start <= end, every at in start..end { not @has(at) }
  decreases end
  claim every bucket in @from..@firsts.size {
    @next_place(bucket, end) == @next_place(bucket, start)
  }

  if start < end { @skip(start, end - 1) }
}

proof fn Layout.places_differ(self, part: Part, later: Int) {
  require part.units == @units, leave_room(@firsts, part, @router, @from)
  require 0 <= later < part.size, @has(later)
  claim every at in 0..later { not @has(at) or @place_of(at) != @place_of(later) } by {
    ranks_rise(@router, @units, at, later)
    ranks_rise(@router, @units, at, part.size)
    ranks_rise(@router, @units, later, part.size)
  }
}

proof fn ranks_rise(router: Router, units: [Unit], at: Int, end: Int) {
  require 0 <= at < end
  decreases end
  claim router.positions(units, router.bucket_at(units, at), at).size
    < router.positions(units, router.bucket_at(units, at), end).size

  if at < end - 1 { ranks_rise(router, units, at, end - 1) }
}

proof fn Layout.fills_bucket(self, rows: [Row], part: Part, bucket: Int) {
  require part.units == @units, @is_written(rows, part.size), @from <= bucket < @firsts.size
  claim has_bucket(rows, @firsts[bucket], part, @router, bucket)

  ranks_are_indexes(@router, @units, bucket, part.size)
}

proof fn ranks_are_indexes(router: Router, units: [Unit], bucket: Int, end: Int) {
  require end >= 0
  decreases end
  claim every index, at in router.positions(units, bucket, end) {
    0 <= at < end
      and router.bucket_at(units, at) == bucket
      and router.positions(units, bucket, at).size == index
  }

  if end > 0 { ranks_are_indexes(router, units, bucket, end - 1) }
}
