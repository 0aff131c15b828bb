// Collects the suffixes in a range of buckets, by one pass over the text.
import masks { bitmask_x64 }
import parallel
import ./bits
import ./buckets { Pair, Plan, Router }
import ./codes { Unit }
import ./corpus { Corpus, Part }

// A position and the units from there on, so that sorting seldom has to go back to the text. Items
// 0 to 5 are the units, and 6 and 7 are the halves of the position in its part.
pub type Row = [Unit; 8]

pub const row_bytes = 16
pub const last_column = 5

pub inline fn row_at(units: [Unit], position: u32) -> Row {
  var row: Row = [0; 8]
  row.copy_from(units[position..Int(position) + 8])
  (row[6], row[7]) = (Unit.wrap(position), Unit(position >> 16))
  row
}

pub inline fn position_of(row: Row) -> u32 { u32(row[6]) | (u32(row[7]) << 16) }

// The rows of some buckets. Those of each part are together, in order of their buckets.
pub type Rows { first_bucket: Size = 0, rows: List<Row>, part_starts: List<Int> = [] }

// Makes room for `size` rows.
pub fn Rows.new(size: Size) -> Rows { Rows { rows: List.filled(size, [0; 8]) } }

// Drops the rows if the room has to change, so that two lists are never held at once.
pub fn Rows.set_room(edit self, size: Size) {
  if size == @rows.size { return }
  @rows = []
  @rows = List.filled(size, [0; 8])
}

pub fn Rows.in_part(self, plan: Plan, bucket: Size, part: Size) -> [Row] {
  starts = plan.starts[part]
  base = @part_starts[part] - starts[@first_bucket]
  @rows[base + starts[bucket]..base + starts[bucket + 1]]
}

// Replaces the rows with those in the buckets `from..to`.
pub fn Rows.collect(edit self, text: Corpus, plan: Plan, from: Size, to: Size) {
  var bounds: List<Int> = [0]
  for index, starts in plan.starts { bounds.push(bounds[index] + (starts[to] - starts[from])) }

  (low, high) = (plan.least_pair(from), plan.least_pair(to))
  parallel.parts(edit @rows, bounds, (index, edit rows) => {
    starts = plan.starts[index]
    var places = List.filled(to, u32(0))
    for bucket in from..to { places[bucket] = starts[bucket] - starts[from] }
    distribute(text.parts[index], low, high, plan.router, edit places, edit rows)
  })

  (@first_bucket, @part_starts) = (from, bounds)
}

const stretch = 2048  // This many units go through each loop of `distribute` at a time.

// Writes each suffix from `low` up to `high` at its bucket's place. Every loop gets its addresses
// from the one before, so that no load has to wait to see where an earlier store goes.
simd fn distribute(
  part: Part,
  low: Pair,
  high: Pair,
  router: Router,
  edit places: [u32],
  edit rows: [Row],
) {
  var offsets = [u16(0); stretch + bits.overrun], targets = [u32(0); stretch]
  for start in 0..part.size by stretch {
    size = min(stretch, part.size - start)
    units = part.units[start..start + size + 64]
    count = find_between(units, size, low, high, edit offsets)
    for at, offset in offsets[..count] {
      edit place = places[router.bucket_of(units[offset], units[Int(offset) + 1])]
      targets[at] = place
      rows.prefetch(place)
      place += 1
    }

    for at, offset in offsets[..count] {
      rows[targets[at]] = row_at(part.units, u32(start + offset))
    }
  }
}

// Lists which of the first `size` suffixes are from `low` up to `high`, and returns how many are.
simd fn find_between(
  units: [Unit],
  size: Size,
  low: Pair,
  high: Pair,
  edit offsets: [u16],
) -> Size {
  require size <= stretch, units.size == size + 64

  (above_low, above_high) = (low.first + 1, high.first + 1)
  var count: Size = 0
  for start in 0..size by 64 {
    units.prefetch(start + 2 * stretch)
    units.prefetch(start + 2 * stretch + 32)
    row = units[start..start + 65]
    var found = bitmask_x64(k => {
      (unit, next) = (row[k], row[k + 1])
      (next != 0)
        & (unit >= if next >= low.second { low.first } else { above_low })
        & (unit < if next >= high.second { high.first } else { above_high })
    })

    if size - start < 64 { found &= (u64(1) << (size - start)) - 1 }
    count += bits.list<6>(found, start, edit offsets[count..])
  }

  count
}
