// Radix sorts the positions in a bucket by the words that follow, a unit at a time.
//
// A suffix is the words from a position on. It's truncated at a cut, at the greatest length of a
// phrase, and as soon as too few others begin the same way, since no listed phrase needs the rest.
// That last rule spares most of the sorting.
import sorted/numbers
import ./buckets { Plan }
import ./codes { Partial, Unit, unit_count }
import ./corpus { Part, max_words }
import ./rows { Row, Rows, last_column, position_of, row_at, row_bytes }
import ./runs { Run }
import ./vocabulary { Threshold, cut }

pub type Length = Int where 1 <= it <= max_words

// Scratch space for sorting one bucket after another.
pub unique type Sorter { rows: List<Row> = [], spare: List<Row> = [], state: State }

pub fn Sorter.new(min_count: Threshold, max_length: Length) -> Sorter {
  Sorter { state: State { min_count, max_length } }
}

pub const scratch_bytes = 2 * row_bytes + 4  // For each row: a copy, a spare one and a rank.
const max_idle_rows = 1 << 17  // The space for a larger bucket is given back afterward.

// Returns the runs of the buckets `from..to`, in order.
pub fn Sorter.sort(
  edit self,
  parts: [Part],
  plan: Plan,
  collected: Rows,
  from: Size,
  to: Size,
) -> List<Run> {
  for bucket in from..to { @sort_bucket(parts, plan, collected, bucket) }
  if @rows.size > max_idle_rows { (@rows, @spare, @state.ranks) = ([], [], []) }
  @state.runs.take()
}

// A shared bucket's first run has only the suffixes that are in it.
fn Sorter.sort_bucket(edit self, parts: [Part], plan: Plan, collected: Rows, number: Size) {
  bucket = plan.buckets[number]
  counts = if bucket.is_shared {
    [plan.size(number)].list()
  } else {
    copy plan.unit_counts[bucket.from..bucket.to]
  }

  size = counts.sum()
  if @rows.size < size {
    (@rows, @spare) = (List.filled(size, [0; 8]), List.filled(size, [0; 8]))
  }

  @state.ranks.grow_to(size, 0)
  @state.found.grow_to(min(size / @state.min_count, unit_count) + 1, 0)

  // The first unit needs no counting, as the plan has the counts.
  var places = copy counts, start: Size = 0
  for edit place in places { (place, start) = (start, start + place) }
  for part in 0..parts.size {
    following = collected.in_part(plan, number, min(part + 1, parts.size - 1))
    group_by_first_unit(
      collected.in_part(plan, number, part),
      following,
      u16(part),
      bucket.from,
      edit places,
      edit @rows,
    )
  }

  start = 0
  for offset, end in places {
    first_run = @state.runs.size
    first = Partial {}.then(Unit(bucket.from + offset))
    _ = @state.sort_group(parts, first, 1, 1, edit @rows[start..end], edit @spare[start..end])

    // The rest of the word's suffixes end right after it, and have no rows.
    start += counts[offset]
    @state.runs[first_run].size += u32(start - end)
  }
}

// From here on, a row has the number of its part in place of its first unit. `following` is what
// the next call will read.
simd fn group_by_first_unit(
  from: [Row],
  following: [Row],
  part: u16,
  first_unit: Size,
  edit places: [Size],
  edit to: [Row],
) {
  for at, row in from {
    following.prefetch(at)
    edit place = places[row[0] - first_unit]
    to[place] = [part, row[1], row[2], row[3], row[4], row[5], row[6], row[7]]
    place += 1
  }
}

// `tallies` has a number for each unit, which is 0 between passes. `frequent` is a stack of the
// units that the unfinished groups were split by, with how many rows each has.
type State {
  min_count: Int,
  max_length: Length,
  tallies: List<u32> = List.filled(unit_count, 0),
  ranks: List<u32> = [],
  found: List<u32> = [],
  frequent: List<(Unit, u32)> = [],
  runs: List<Run> = [],
}

// Sorts all the rows that begin in one frequent way: with `length` words, of which `last` may be
// only partly read. Returns how many of the suffixes are truncated after that word or later.
fn State.sort_group(
  edit self,
  parts: [Part],
  last: Partial,
  length: Int,
  column: Int,
  edit rows: [Row],
  edit spare: [Row],
) -> Size {
  if last.missing > 0 {
    return @split(parts, last, length, column, edit rows, edit spare)
  }

  run = @runs.size
  @runs.push(Run { last_word: last.word, size: u32(rows.size), length: u8(length) })
  if length < @max_length {
    longer = @split(parts, last, length + 1, column, edit rows, edit spare)
    @runs[run].size = u32(rows.size - longer)
  }

  rows.size
}

// One pass of the sort, by the next unit. It drops the rows where that's rare, or is the cut.
simd fn State.split(
  edit self,
  parts: [Part],
  last: Partial,
  length: Int,
  next_column: Int,
  edit rows: [Row],
  edit spare: [Row],
) -> Size {
  var column = next_column
  if column > last_column {
    reload(parts, edit rows)
    column = 1
  }

  edit tallies = @tallies[..unit_count]
  edit ranks = @ranks[..rows.size]
  count = find_frequent(rows, column, u32(@min_count), edit tallies, edit ranks, edit @found)
  if count == 0 {
    clear(rows, column, edit tallies)
    return 0
  }

  if count == 1 {
    unit = Unit(@found[0])
    size = keep_only(unit, column, edit rows, edit tallies)
    return @sort_group(
      parts,
      last.then(unit),
      length,
      column + 1,
      edit rows[..size],
      edit spare[..size],
    )
  }

  // A frequent unit's tally becomes the end of its rows, which is still at least `min_count`.
  edit units = @found[..count]
  numbers.sort_u32s(edit units)
  base = @frequent.size
  for unit in reverse units { @frequent.push((Unit(unit), tallies[unit])) }
  var total: u32 = 0
  for unit in units {
    total += tallies[unit]
    tallies[unit] = total
  }

  distribute(rows, column, u32(@min_count), tallies, ranks, edit spare)
  clear(rows, column, edit tallies)

  var start = 0, longer = 0
  while @frequent.size > base {
    (unit, size) = @frequent.pop() else panic("the stack isn't empty")
    end = start + size
    longer += @sort_group(
      parts,
      last.then(unit),
      length,
      column + 1,
      edit spare[start..end],
      edit rows[start..end],
    )
    start = end
  }

  longer
}

// Counts the units in a column, lists those that reach `min_count`, and returns how many did.
// Each row's rank is how many rows up to it have its unit.
inline fn find_frequent(
  rows: [Row],
  column: Int,
  min_count: u32,
  edit tallies: [u32],
  edit ranks: [u32],
  edit found: [u32],
) -> Size {
  require tallies.size == unit_count, 1 <= column <= last_column, ranks.size == rows.size

  var count: Size = 0
  for at, row in rows {
    unit = row[column]
    tally = tallies[unit] + 1
    (tallies[unit], ranks[at]) = (tally, tally)
    if tally == min_count {
      found[count] = unit
      count += Int(unit != cut)
    }
  }

  tallies[cut] = 0
  count
}

// The other rows all land on the last item of `to`, which is free if there are any. Ranks spare
// this loop from updating `ends`, which would make each row wait for the one before it.
inline fn distribute(
  rows: [Row],
  column: Int,
  min_count: u32,
  ends: [u32],
  ranks: [u32],
  edit to: [Row],
) {
  require ends.size == unit_count, 1 <= column <= last_column, ranks.size == rows.size

  for at, row in rows {
    end = ends[row[column]]
    place = Int(end) - ranks[at]
    to[if end >= min_count { place } else { to.size - 1 }] = row
  }
}

// Moves the rows that have one unit to the front, clears the tallies, and returns how many it
// moved.
inline fn keep_only(unit: Unit, column: Int, edit rows: [Row], edit tallies: [u32]) -> Size {
  require tallies.size == unit_count, 1 <= column <= last_column

  if replace(edit tallies[unit], 0) == rows.size { return rows.size }

  var kept: Size = 0
  for at in 0..rows.size {
    next = rows[at][column]
    tallies[next] = 0
    rows[kept] = rows[at]
    kept += Int(next == unit)
  }

  kept
}

inline fn clear(rows: [Row], column: Int, edit tallies: [u32]) {
  require tallies.size == unit_count, 1 <= column <= last_column

  for row in rows { tallies[row[column]] = 0 }
}

// Moves each row on to the next five units.
fn reload(parts: [Part], edit rows: [Row]) {
  for edit row in rows {
    part = row[0]
    row = row_at(parts[part].units, position_of(row) + last_column)
    row[0] = part
  }
}
