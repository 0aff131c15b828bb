// Radix sorts the positions in a bucket by the words that follow, a unit at a time.
//
// A suffix is the words from a position on. It's truncated at a cut, at the greatest length of a
// phrase, and as soon as too few others begin the same way, since no listed phrase needs the rest.
// That last rule spares most of the sorting.
part proofs/suffixes

import sorted/numbers
import ./buckets { Plan }
import ./codes { Partial, Unit, read, unit_count }
import ./corpus { Corpus }
import ./parts { Part, max_words }
import ./frequent {
  Query, are_counted, count_next_unit, count_own_phrase, longer_phrases, occurrences, phrases_from,
  rare_units_add_nothing, words_of,
}
import ./listed { are_runs_of, phrases_in, phrases_of_units, query_for, suffixes_at, suffixes_in }
import ./rows { Row, Rows, are_rows_at, last_column, position_of, row_at, row_bytes }
import ./runs { Run, size_of }
import ./vocabulary { cut }

pub type Length = Int where 1 <= it <= max_words

// Scratch space for sorting one bucket after another.
pub unique type Sorter { rows: List<Row> = [], spare: List<Row> = [], state: State }
  claim @state.tallies.size == unit_count, are_clear(@state.tallies), @state.min_count > 0

pub fn Sorter.new() -> Sorter { Sorter { state: State {} } }

pub const scratch_bytes = 2 * row_bytes + 4  // For each row: a copy, a spare one and a rank.
const max_idle_rows = 1 << 17  // The space for a larger bucket is given back afterward.

// Returns the runs of the buckets `from..to`, in order.
pub fn Sorter.sort(
  edit self,
  text: Corpus,
  plan: Plan,
  collected: Rows,
  from: Size,
  to: Size,
  max_length: Length,
) -> List<Run> {
  proved require collected.has_buckets(text.parts, plan, from, to)
  claim are_runs_of(result, phrases_in(text, plan, from, to, max_length), text.parts, plan)

  (@state.min_count, @state.max_length, @state.runs) = (text.min_count, max_length, [])
  for bucket in from..to {
    invariant are_runs_of(
      @state.runs,
      phrases_in(text, plan, from, bucket, max_length),
      text.parts,
      plan,
    )

    spec earlier = @state.runs
    @sort_bucket(text, plan, collected, bucket)
    proof listed.join_runs(
      earlier,
      phrases_in(text, plan, from, bucket, max_length),
      @state.runs[earlier.size..],
      phrases_in(text, plan, bucket, bucket + 1, max_length),
      text.parts,
      plan,
    )
  }

  if @rows.size > max_idle_rows { (@rows, @spare, @state.ranks) = ([], [], []) }
  @state.runs.take()
}

// A shared bucket's first run has only the suffixes that are in it.
fn Sorter.sort_bucket(edit self, text: Corpus, plan: Plan, collected: Rows, number: Size) {
  proved require collected.has_buckets(text.parts, plan, number, number + 1)
  proved require @state.min_count == text.min_count
  claim @state.has_only_added_runs(old @state)
  claim are_runs_of(
    @state.runs[old @state.runs.size..],
    phrases_in(text, plan, number, number + 1, @state.max_length),
    text.parts,
    plan,
  )

  (parts, bucket) = (text.parts[..], plan.buckets[number])
  counts = if bucket.is_shared {
    [plan.size(number)].list()
  } else {
    copy plan.unit_counts[bucket.from..bucket.to]
  }

  size = counts.sum()
  if @rows.size < size {
    (@rows, @spare) = (List.filled(size, [0; 8]), List.filled(size, [0; 8]))
  }

  @state.ranks.grow_to(size, 0)
  @state.found.grow_to(min(size / @state.min_count, unit_count) + 1, 0)
  ends = gather(parts, plan, collected, number, counts, edit @rows)

  spec query = query_for(text, plan, number, @state.max_length)
  spec (gathered, first_run) = (@rows, @state.runs.size)
  var start: Size = 0
  for offset, end in ends {
    invariant start == counts[..offset].sum() and fit(ends, counts, offset)
    invariant @rows.size == gathered.size and @rows[start..] == gathered[start..]
    invariant @state.has_only_added_runs(old @state)
    invariant are_runs_of(
      @state.runs[first_run..],
      phrases_of_units(query, bucket.from, bucket.from + offset),
      parts,
      plan,
    )

    // The rest of a word's suffixes end right after it, and have no rows. This panics if there are
    // more rows than the word's count, which is how the proof knows that none was written over.
    without_rows = u32(start + counts[offset] - end)
    (unit, run) = (Unit(bucket.from + offset), @state.runs.size)
    first = Partial {}.then(unit)
    prove fit(ends, counts, offset + 1)
    prove @rows[start..end] == gathered[start..end]
    _ = @state.sort_group(
      parts,
      first,
      1,
      1,
      edit @rows[start..end],
      edit @spare[start..end],
      proof_only(Group { query, start: [unit] }),
    )

    spec sorted = @state.runs[run..]
    if first.missing == 0 { @state.runs[run].size += without_rows }
    start += counts[offset]
    prove if first.missing == 0 { size_of(@state.runs[run..]) == counts[offset] }
    prove plan.is_shared(unit) or plan.unit_counts.get(unit) == counts[offset]
    proof listed.count_in_text(
      text,
      plan,
      number,
      @state.max_length,
      unit,
      sorted,
      @state.runs[run..],
    )
    proof listed.join_runs(
      @state.runs[first_run..run],
      phrases_of_units(query, bucket.from, unit),
      @state.runs[run..],
      phrases_from(query, [unit]),
      parts,
      plan,
    )
  }
}

// Copies a bucket's rows from every part, in order of their first units, and returns where each
// unit's rows end. That needs no counting, as the plan has the counts.
inline fn gather(
  parts: [Part],
  plan: Plan,
  collected: Rows,
  number: Size,
  counts: [Size],
  edit rows: [Row],
) -> List<Size> {
  proved require collected.has_buckets(parts, plan, number, number + 1), counts.sum() <= rows.size
  proved require number < plan.buckets.size
    and plan.buckets[number].from + counts.size <= unit_count
  claim are_gathered(
    parts,
    rows,
    result,
    counts,
    plan.buckets[number].from,
    suffixes_in(parts, plan.router, number),
  )

  first_unit = plan.buckets[number].from
  var places = copy counts, start: Size = 0
  for at, edit place in places {
    invariant start == counts[..at].sum() and places[at..] == counts[at..]
    invariant every done in 0..at { places[done] == counts[..done].sum() }

    (place, start) = (start, start + place)
  }

  for part in 0..parts.size {
    invariant are_gathered(
      parts,
      rows,
      places,
      counts,
      first_unit,
      suffixes_in(parts[..part], plan.router, number),
    )

    following = collected.in_part(plan, number, min(part + 1, parts.size - 1))
    added = collected.in_part(plan, number, part)
    group_by_first_unit(
      added,
      following,
      u16(part),
      first_unit,
      edit places,
      edit rows,
      proof_only(counts),
    )
    spec positions = plan.router.positions(parts[part].units, number, parts[part].size)
    prove every offset in 0..counts.size {
      unit = Unit(first_unit + offset)
      suffixes_of(parts, from_part(added, unit, u16(part)), 1, [unit])
        == starting_with(suffixes_at(parts[part].units, positions), [unit])
    } by {
      rows_are_suffixes(parts, u16(part), added, positions, Unit(first_unit + offset))
    }
  }

  places
}

// From here on, a row has the number of its part in place of its first unit. `following` is what
// the next call will read.
simd fn group_by_first_unit(
  from: [Row],
  following: [Row],
  part: u16,
  first_unit: Size,
  edit places: [Size],
  edit to: [Row],
  counts: ProofOnly<List<Size>>,
) {
  proved require are_ends(places, counts, to.size)
  claim have_grown(old to, old places, to, places, counts, from, first_unit, part)

  for at, row in from {
    invariant have_grown(old to, old places, to, places, counts, from[..at], first_unit, part)

    following.prefetch(at)
    edit place = places[row[0] - first_unit]
    to[place] = [part, row[1], row[2], row[3], row[4], row[5], row[6], row[7]]
    place += 1
  }
}

// `tallies` has a number for each unit, which is 0 between passes. `frequent` is a stack of the
// units that the unfinished groups were split by, with how many rows each has.
type State {
  min_count: Int = 1,
  max_length: Length = max_words,
  tallies: List<u32> = List.filled(unit_count, 0),
  ranks: List<u32> = [],
  found: List<u32> = [],
  frequent: List<(Unit, u32)> = [],
  runs: List<Run> = [],
}

// Sorts all the rows that begin in one frequent way: with `length` words, of which `last` may be
// only partly read. Returns how many of the suffixes are truncated after that word or later.
fn State.sort_group(
  edit self,
  parts: [Part],
  last: Partial,
  length: Int,
  column: Int,
  edit rows: [Row],
  edit spare: [Row],
  group: ProofOnly<Group>,
) -> Size {
  proved require @is_ready(group.query),
    is_group(parts, rows, column, group),
    spare.size == rows.size
  proved require last.reading() == read(group.start)
  proved require length == words_of(group.start).size + Int(last.missing > 0), length <= @max_length
  claim @has_only_added_runs(old self), result == size_of(@runs[old @runs.size..])
  claim are_counted(
    @runs[old @runs.size..],
    phrases_from(group.query, group.start),
    group.query.suffixes,
  )

  if last.missing > 0 {
    return @split(parts, last, length, column, edit rows, edit spare, group)
  }

  proof size_of_group(parts, rows, column, group)
  run = @runs.size
  @runs.push(Run { last_word: last.word, size: u32(rows.size), length: u8(length) })
  if length < @max_length {
    longer = @split(parts, last, length + 1, column, edit rows, edit spare, group)
    @runs[run].size = u32(rows.size - longer)
  }

  proof count_own_phrase(group.query, group.start, @runs[run], @runs[run + 1..])
  rows.size
}

// One pass of the sort, by the next unit. It drops the rows where that's rare, or is the cut.
simd fn State.split(
  edit self,
  parts: [Part],
  last: Partial,
  length: Int,
  next_column: Int,
  edit rows: [Row],
  edit spare: [Row],
  group: ProofOnly<Group>,
) -> Size {
  proved require @is_ready(group.query), is_group(parts, rows, next_column, group)
  proved require spare.size == rows.size, last.reading() == read(group.start)
  proved require length == words_of(group.start).size + 1, length <= @max_length
  claim @has_only_added_runs(old self), result == size_of(@runs[old @runs.size..])
  claim are_counted(
    @runs[old @runs.size..],
    longer_phrases(group.query, group.start, unit_count),
    group.query.suffixes,
  )

  var column = next_column
  if column > last_column {
    reload(parts, edit rows)
    column = 1
    proof same_suffixes(parts, old rows, next_column, rows, column, group)
  }

  spec all = rows
  spec first_run = @runs.size
  proof tallies_are_occurrences(parts, all, column, group)
  edit tallies = @tallies[..unit_count]
  edit ranks = @ranks[..rows.size]
  count = find_frequent(rows, column, u32(@min_count), edit tallies, edit ranks, edit @found)
  if count == 0 {
    clear(rows, column, edit tallies)
    proof rare_units_add_nothing(group.query, group.start, 0, unit_count)
    return 0
  }

  if count == 1 {
    unit = Unit(@found[0])
    size = keep_only(unit, column, edit rows, edit tallies)
    proof next_group(parts, all, column, group, unit, rows[..size])
    longer = @sort_group(
      parts,
      last.then(unit),
      length,
      column + 1,
      edit rows[..size],
      edit spare[..size],
      proof_only(group.then(unit)),
    )

    proof rare_units_add_nothing(group.query, group.start, 0, unit)
    proof count_next_unit(group.query, group.start, unit, [], @runs[first_run..])
    proof rare_units_add_nothing(group.query, group.start, unit + 1, unit_count)
    return longer
  }

  edit units = @found[..count]
  spec unsorted = units
  numbers.sort_u32s(edit units)
  proof sorted_frequent(unsorted, units, all, column, @min_count)
  spec order = units
  base = @frequent.size
  push_sizes(units, tallies, edit @frequent)
  spec sizes = tallies
  add_up(units, edit tallies)
  proof ends_are_apart(all, column, @min_count, order, sizes, tallies)
  distribute(rows, column, u32(@min_count), tallies, ranks, edit spare)
  clear(rows, column, edit tallies)

  spec stack = @frequent
  spec var done = 0
  proof rare_units_add_nothing(group.query, group.start, 0, order[0])
  var start = 0, longer = 0
  while @frequent.size > base {
    invariant 0 <= done <= order.size and @frequent == stack[..stack.size - done]
    invariant start == end_of(order[..done], sizes)
    invariant every later in done..order.size {
      spare[end_of(order[..later], sizes)..end_of(order[..later + 1], sizes)]
        == having(all, column, order[later]).reversed()
    }

    invariant are_counted(
      @runs[first_run..],
      longer_phrases(group.query, group.start, order.get(done) else unit_count),
      group.query.suffixes,
    )

    (unit, size) = @frequent.pop() else panic("the stack isn't empty")
    end = start + size
    prove unit == order[done] and end == end_of(order[..done + 1], sizes)
    proof next_group(parts, all, column, group, unit, spare[start..end])
    spec middle = @runs.size
    longer += @sort_group(
      parts,
      last.then(unit),
      length,
      column + 1,
      edit spare[start..end],
      edit rows[start..end],
      proof_only(group.then(unit)),
    )
    start = end
    spec done += 1
    proof count_next_unit(group.query, group.start, unit, @runs[first_run..middle], @runs[middle..])
    proof rare_units_add_nothing(
      group.query,
      group.start,
      unit + 1,
      order.get(done) else unit_count,
    )
  }

  longer
}

// Pushes each unit with its tally, so that the first is on top.
inline fn push_sizes(units: [u32], tallies: [u32], edit stack: List<(Unit, u32)>) {
  claim stack.size == old stack.size + units.size and (old stack).is_prefix_of(stack)
  claim every at, unit in units {
    stack[stack.size - 1 - at].0 == unit and stack[stack.size - 1 - at].1 == tallies[unit]
  }

  for unit in reverse units { stack.push((Unit(unit), tallies[unit])) }
}

// A frequent unit's tally becomes the end of its rows, which is still at least `min_count`.
inline fn add_up(units: [u32], edit tallies: [u32]) {
  proved require is_rising(units), every unit in units { unit < tallies.size }
  claim has_ends(units, old tallies, tallies)

  var total: u32 = 0
  for unit in units {
    total += tallies[unit]
    tallies[unit] = total
  }
}

// Counts the units in a column, lists those that reach `min_count`, and returns how many did.
// Each row's rank is how many rows up to it have its unit.
inline fn find_frequent(
  rows: [Row],
  column: Int,
  min_count: u32,
  edit tallies: [u32],
  edit ranks: [u32],
  edit found: [u32],
) -> Size {
  require tallies.size == unit_count, 1 <= column <= last_column, ranks.size == rows.size
  proved require are_clear(tallies), min_count > 0
  claim has_tallies(rows, column, tallies), has_ranks(rows, column, ranks)
  claim result <= found.size, lists_frequent(found[..result], rows, column, min_count)

  var count: Size = 0
  for at, row in rows {
    invariant every each in 0..unit_count { tallies[each] == tally_of(rows[..at], column, each) }
    invariant count <= found.size and lists_frequent(found[..count], rows[..at], column, min_count)

    unit = row[column]
    tally = tallies[unit] + 1
    (tallies[unit], ranks[at]) = (tally, tally)
    if tally == min_count {
      found[count] = unit
      count += Int(unit != cut)
    }
  }

  tallies[cut] = 0
  count
}

// The other rows all land on the last item of `to`, which is free if there are any. Ranks spare
// this loop from updating `ends`, which would make each row wait for the one before it.
inline fn distribute(
  rows: [Row],
  column: Int,
  min_count: u32,
  ends: [u32],
  ranks: [u32],
  edit to: [Row],
) {
  require ends.size == unit_count, 1 <= column <= last_column, ranks.size == rows.size
  proved require has_ranks(rows, column, ranks), are_apart(rows, column, min_count, ends, to.size)
  claim every unit, end in ends {
    if end >= min_count {
      to[end - tally_of(rows, column, unit)..end] == having(rows, column, unit).reversed()
    }
  }

  for at, row in rows {
    invariant every unit, limit in ends {
      if limit >= min_count {
        to[limit - tally_of(rows[..at], column, unit)..limit]
          == having(rows[..at], column, unit).reversed()
      }
    }

    end = ends[row[column]]
    place = Int(end) - ranks[at]
    to[if end >= min_count { place } else { to.size - 1 }] = row
  }
}

// Moves the rows that have one unit to the front, clears the tallies, and returns how many it
// moved.
inline fn keep_only(unit: Unit, column: Int, edit rows: [Row], edit tallies: [u32]) -> Size {
  require tallies.size == unit_count, 1 <= column <= last_column
  proved require has_tallies(rows, column, tallies)
  claim are_clear(tallies)
  claim result <= rows.size, rows[..result] == having(old rows, column, unit)

  if replace(edit tallies[unit], 0) == rows.size { return rows.size }

  var kept: Size = 0
  for at in 0..rows.size {
    // The proof doesn't need this, but it's why a row that isn't kept can be copied anyway.
    invariant kept <= at and rows[..kept] == having((old rows)[..at], column, unit)
    invariant rows[at..] == (old rows)[at..]
    invariant every each in 0..unit_count {
      tallies[each] == 0 or tally_of((old rows)[at..], column, each) > 0
    }

    next = rows[at][column]
    tallies[next] = 0
    rows[kept] = rows[at]
    kept += Int(next == unit)
  }

  kept
}

inline fn clear(rows: [Row], column: Int, edit tallies: [u32]) {
  require tallies.size == unit_count, 1 <= column <= last_column
  proved require every unit, tally in tallies { tally == 0 or tally_of(rows, column, unit) > 0 }
  claim are_clear(tallies)

  for row in rows { tallies[row[column]] = 0 }
}

// Moves each row on to the next five units.
fn reload(parts: [Part], edit rows: [Row]) {
  claim every at, row in rows {
    suffix_of(parts, row, 1) == suffix_of(parts, (old rows)[at], last_column + 1)
  }

  for edit row in rows {
    part = row[0]
    row = row_at(parts[part].units, position_of(row) + last_column)
    row[0] = part
  }
}
