// Radix sorts the positions in a bucket by the words that follow, a unit at a time.
//
// A suffix is the words from a position on. It's truncated at a cut, at the greatest length of a
// phrase, and as soon as too few others begin the same way, since no listed phrase needs the rest.
// That last rule spares most of the sorting.
import sorted/numbers
import ./buckets { Plan, Positions, position_at, position_bytes }
import ./codes { Partial, Unit, unit_count }
import ./corpus { Corpus, Part, max_words }
import ./vocabulary { Word }

pub type Length = Int where 1 <= it <= max_words

// A run of `size` equal truncated suffixes, of `length` words. It shares all but its last word with
// the run before it, so there's an empty run for a phrase that every suffix goes past.
pub data Run { last_word: Word, size: u32, length: u8 }

// A position, and the next five units from it, so that sorting seldom goes back to the text. Items
// 1 to 5 are the units, item 0 is the part, and 6 and 7 are the halves of the position of unit 0.
type Row = [Unit; 8]
const row_units = 5

inline fn row_at(units: [Unit], part: u16, position: u32, edit row: Row) {
  row.copy_from(units[position..][..8])
  (row[0], row[6], row[7]) = (part, Unit.wrap(position), Unit(position >> 16))
}

// Scratch space for sorting one bucket after another.
pub type Sorter { rows: List<Row> = [], spare: List<Row> = [], state: State }

pub fn Sorter.new(text: Corpus, max_length: Length) -> Sorter {
  Sorter { state: State { parts: text.parts, min_count: text.min_count, max_length } }
}

// Returns the runs in order.
pub fn Sorter.sort(edit self, plan: Plan, positions: Positions, number: Size) -> List<Run> {
  bucket = plan.buckets[number]
  size = plan.size(number, number + 1)
  if @rows.size < size {
    (@rows, @spare) = (List.filled(size, [0; 8]), List.filled(size, [0; 8]))
  }

  // The first unit needs no counting, as the plan has the counts.
  var places = copy plan.unit_counts[bucket.from..bucket.to], start: Size = 0
  for edit place in places { (place, start) = (start, start + place) }
  parts = @state.parts
  for index, part in parts {
    if index + 1 < parts.size {
      next = positions.in_part(plan, number, index + 1)
      next.prefetch(0)
    }

    load_rows(
      part.units,
      u16(index),
      positions.in_part(plan, number, index),
      bucket.from,
      edit places,
      edit @rows,
    )
  }

  start = 0
  for offset, end in places {
    first = Partial {}.then(Unit(bucket.from + offset))
    _ = @state.sort_group(first, 1, 1, edit @rows[start..end], edit @spare[start..end])
    start = end
  }

  @state.runs.take()
}

const lookahead = 32 * position_bytes

// Nearly every position is a cache miss, so this asks for each well before it reads it.
simd fn load_rows(
  units: [Unit],
  part: u16,
  positions: [u8],
  first_unit: Size,
  edit places: [Size],
  edit rows: [Row],
) {
  end = positions.size - 1
  for at in 0..min(lookahead, end) by position_bytes {
    prefetch_row(units, position_at(positions, at))
  }

  for at in 0..end by position_bytes {
    if at + lookahead < end { prefetch_row(units, position_at(positions, at + lookahead)) }
    position = position_at(positions, at)
    edit place = places[units[position] - first_unit]
    row_at(units, part, position, edit rows[place])
    place += 1
  }
}

inline fn prefetch_row(units: [Unit], position: u32) {
  units.prefetch(position)
  units.prefetch(Int(position) + 7)
}

// `tallies` has a number for each unit. They're never cleared: each use starts above `floor`, which
// is as high as any of them. `frequent` is a stack of the units that each open group is split by.
type State {
  parts: [Part],
  min_count: Int,
  max_length: Length,
  tallies: List<Int> = List.filled(unit_count, 0),
  floor: Int = 0,
  found: List<u32> = List.filled(unit_count + 1, 0),
  frequent: List<(Unit, u32)> = [],
  runs: List<Run> = [],
}

// Sorts all the rows that begin in one frequent way: with `length` words, of which `last` may be
// only partly read. Returns how many of the suffixes are truncated after that word or later.
fn State.sort_group(
  edit self,
  last: Partial,
  length: Int,
  column: Int,
  edit rows: [Row],
  edit spare: [Row],
) -> Size {
  if last.missing > 0 { return @split(last, length, column, edit rows, edit spare) }

  run = @runs.size
  @runs.push(Run { last_word: last.word, size: u32(rows.size), length: u8(length) })
  if length < @max_length {
    longer = @split(last, length + 1, column, edit rows, edit spare)
    @runs[run].size = u32(rows.size - longer)
  }

  rows.size
}

// One pass of the sort, by the next unit. It drops the rows where that's rare, or is the cut.
simd fn State.split(
  edit self,
  last: Partial,
  length: Int,
  next_column: Int,
  edit rows: [Row],
  edit spare: [Row],
) -> Size {
  var column = next_column
  if column > row_units {
    reload(@parts, edit rows)
    column = 1
  }

  floor = @floor
  @floor += 3 * rows.size + @min_count
  count = find_frequent(rows, column, floor, @min_count, edit @tallies[..unit_count], edit @found)
  if count == 0 { return 0 }

  first_unit = Unit(@found[0])
  if @tallies[first_unit] - floor == rows.size {
    return @sort_group(last.then(first_unit), length, column + 1, edit rows, edit spare)
  }

  // The frequent rows go at the end of `spare`, and the others all land on its first item.
  edit units = @found[..count]
  numbers.sort_u32s(edit units)
  base = @frequent.size
  origin = @floor - rows.size
  var start = rows.size
  for unit in reverse units {
    size = @tallies[unit] - floor
    start -= size
    @tallies[unit] = origin + start
    @frequent.push((Unit(unit), u32(size)))
  }

  distribute(rows, column, origin, edit @tallies[..unit_count], edit spare)

  var longer = 0
  while @frequent.size > base {
    (unit, size) = @frequent.pop() else panic("the stack isn't empty")
    end = start + size
    longer += @sort_group(
      last.then(unit),
      length,
      column + 1,
      edit spare[start..end],
      edit rows[start..end],
    )
    start = end
  }

  longer
}

// Counts the units in a column, lists those that reach `min_count`, and returns how many did.
inline fn find_frequent(
  rows: [Row],
  column: Int,
  floor: Int,
  min_count: Int,
  edit tallies: [Int],
  edit found: [u32],
) -> Size {
  require tallies.size == unit_count, 1 <= column <= row_units

  enough = floor + min_count
  tallies[0] = enough  // The cut starts past the mark, and so never reaches it.
  var count: Size = 0
  for row in rows {
    unit = row[column]
    tally = max(tallies[unit], floor) + 1
    tallies[unit] = tally
    found[count] = unit
    count += Int(tally == enough)
  }

  count
}

inline fn distribute(rows: [Row], column: Int, origin: Int, edit places: [Int], edit to: [Row]) {
  require places.size == unit_count, 1 <= column <= row_units

  for row in rows {
    edit place = places[row[column]]
    to[max(place - origin, 0)] = row
    place += 1
  }
}

// Moves each row on to the next five units.
fn reload(parts: [Part], edit rows: [Row]) {
  for edit row in rows {
    position = (u32(row[6]) | (u32(row[7]) << 16)) + row_units
    part = row[0]
    row_at(parts[part].units, part, position, edit row)
  }
}
