// Collects the suffixes in a range of buckets, by one pass over the text.
part proofs/rows

import masks { bitmask_x64 }
import parallel
import ./bits
import ./buckets { Pair, Plan, Router, are_starts }
import ./codes { Unit }
import ./corpus { Corpus }
import ./parts { Part }

// A position and the units from there on, so that sorting seldom has to go back to the text. Items
// 0 to 5 are the units, and 6 and 7 are the halves of the position in its part.
pub type Row = [Unit; 8]

pub const row_bytes = 16
pub const last_column = 5

pub inline fn row_at(units: [Unit], position: u32) -> Row {
  claim is_row_at(result, units, position)

  var row: Row = [0; 8]
  row.copy_from(units[position..Int(position) + 8])
  (row[6], row[7]) = (Unit.wrap(position), Unit(position >> 16))
  row
}

pub spec fn is_row_at(row: Row, units: [Unit], position: Int) -> Bool {
  0 <= position <= units.size - 8
    and row[..6] == units[position..position + 6]
    and row[6] + 65_536 * row[7] == position
}

// There's a row for each of the positions, in order.
pub spec fn are_rows_at(rows: [Row], units: [Unit], positions: [Int]) -> Bool {
  rows.size == positions.size and every at, row in rows { is_row_at(row, units, positions[at]) }
}

pub inline fn position_of(row: Row) -> u32 { u32(row[6]) | (u32(row[7]) << 16) }

// The rows of some buckets. Those of each part are together, in order of their buckets.
pub type Rows { first_bucket: Size = 0, rows: List<Row>, part_starts: List<Int> = [] }

// Makes room for `size` rows.
pub fn Rows.new(size: Size) -> Rows { Rows { rows: List.filled(size, [0; 8]) } }

// Drops the rows if the room has to change, so that two lists are never held at once.
pub fn Rows.set_room(edit self, size: Size) {
  claim @rows.size == size

  if size == @rows.size { return }
  @rows = []
  @rows = List.filled(size, [0; 8])
}

pub fn Rows.in_part(self, plan: Plan, bucket: Size, part: Size) -> [Row] {
  claim result == @rows_for(plan, bucket, part)

  starts = plan.starts[part]
  base = @part_starts[part] - starts[@first_bucket]
  @rows[base + starts[bucket]..base + starts[bucket + 1]]
}

pub spec fn Rows.rows_for(self, plan: Plan, bucket: Int, part: Int) -> [Row] {
  starts = plan.starts.get(part) else return []
  base = (@part_starts.get(part) else 0) - (starts.get(@first_bucket) else 0)
  @rows.slice(base + (starts.get(bucket) else 0), base + (starts.get(bucket + 1) else 0)) else []
}

// Each of the buckets has a row for every suffix that's routed to it, and no others.
pub spec fn Rows.has_buckets(self, parts: [Part], plan: Plan, from: Int, to: Int) -> Bool {
  every index, part in parts {
    every bucket in from..to {
      are_rows_at(
        @rows_for(plan, bucket, index),
        part.units,
        plan.router.positions(part.units, bucket, part.size),
      )
    }
  }
}

// Replaces the rows with those in the buckets `from..to`.
pub fn Rows.collect(edit self, text: Corpus, plan: Plan, from: Size, to: Size) {
  proved require plan.is_for(text.parts), from <= to <= plan.buckets.size
  claim @has_buckets(text.parts, plan, from, to), @rows.size == old @rows.size

  var bounds: List<Int> = [0]
  for index, starts in plan.starts { bounds.push(bounds[index] + (starts[to] - starts[from])) }

  (low, high) = (plan.least_pair(from), plan.least_pair(to))
  first_bucket: ProofOnly<Size> = proof_only(from)
  parallel.parts(edit @rows, bounds, (index, edit rows) => {
    invariant every done in 0..index {
      is_filled(
        @rows[bounds[done]..bounds[done + 1]],
        text.parts[done],
        plan.router,
        plan.starts[done],
        from,
        to,
      )
    }

    starts = plan.starts[index]
    var places = List.filled(to, u32(0))
    for bucket in from..to { places[bucket] = starts[bucket] - starts[from] }
    proof starts_rise(starts, text.parts[index], plan.router, plan.buckets.size)
    distribute(text.parts[index], low, high, plan.router, edit places, edit rows, first_bucket)
    prove is_filled(rows, text.parts[index], plan.router, starts, from, to)
  })

  (@first_bucket, @part_starts) = (from, bounds)
}

const stretch = 2048  // This many units go through each loop of `distribute` at a time.

// Writes each suffix from `low` up to `high` at its bucket's place. Every loop gets its addresses
// from the one before, so that no load has to wait to see where an earlier store goes.
simd fn distribute(
  part: Part,
  low: Pair,
  high: Pair,
  router: Router,
  edit places: [u32],
  edit rows: [Row],
  from: ProofOnly<Size>,
) {
  proved require select_buckets(low, high, router, from, places.size)
  proved require leave_room(places, part, router, from)
  claim every bucket in from..places.size {
    has_bucket(rows, (old places)[bucket], part, router, bucket)
  }

  spec layout = Layout { units: part.units, router, from, firsts: places }
  var offsets = [u16(0); stretch + bits.overrun], targets = [u32(0); stretch]
  for start in 0..part.size by stretch {
    invariant layout.are_next(places, min(start, part.size))
    invariant layout.is_written(rows, min(start, part.size))

    size = min(stretch, part.size - start)
    units = part.units[start..start + size + 64]
    count = find_between(units, size, low, high, edit offsets)
    spec found = offsets[..count]
    prove every k in 0..size { layout.has(start + k) == is_between(units, k, low, high) }
    proof layout.has_gaps(found, start, size, units, low, high)
    proof layout.skip(start, start + (found.first() else size))
    for at, offset in offsets[..count] {
      invariant layout.are_next(places, start + (found.get(at) else size))
      invariant every done in 0..at { targets[done] == layout.place_of(start + found[done]) }

      edit place = places[router.bucket_of(units[offset], units[Int(offset) + 1])]
      targets[at] = place
      rows.prefetch(place)
      place += 1
      prove layout.are_next(places, start + offset + 1)
      proof layout.skip(start + offset + 1, start + (found.get(at + 1) else size))
    }

    for at, offset in offsets[..count] {
      invariant layout.is_written(rows, start + (found.get(at) else size))

      proof layout.places_differ(part, start + offset)
      rows[targets[at]] = row_at(part.units, u32(start + offset))
    }
  }

  prove every bucket in from..places.size {
    has_bucket(rows, (old places)[bucket], part, router, bucket)
  } by {
    layout.fills_bucket(rows, part, bucket)
  }
}

// Lists which of the first `size` suffixes are from `low` up to `high`, and returns how many are.
simd fn find_between(
  units: [Unit],
  size: Size,
  low: Pair,
  high: Pair,
  edit offsets: [u16],
) -> Size {
  require size <= stretch, units.size == size + 64
  claim result <= offsets.size, lists_between(offsets[..result], units, size, low, high)

  (above_low, above_high) = (low.first + 1, high.first + 1)
  var count: Size = 0
  for start in 0..size by 64 {
    units.prefetch(start + 2 * stretch)
    units.prefetch(start + 2 * stretch + 32)
    row = units[start..start + 65]
    var found = bitmask_x64(k => {
      (unit, next) = (row[k], row[k + 1])
      (next != 0)
        & (unit >= if next >= low.second { low.first } else { above_low })
        & (unit < if next >= high.second { high.first } else { above_high })
    })

    if size - start < 64 { found &= (u64(1) << (size - start)) - 1 }

    // The proof doesn't need this, but it's what the compares above work out.
    prove every k in 0..64 {
      ((found >> k) & 1 == 1) == (start + k < size and is_between(units, start + k, low, high))
    }

    spec earlier = offsets[..count]
    count += bits.list<6>(found, start, edit offsets[count..])
    proof list_more(earlier, offsets[earlier.size..count], found, start, units, size, low, high)
  }

  count
}
