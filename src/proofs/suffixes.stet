// The terms and lemmas for the proof of the sort.
part of suffixes

// The units of a row's suffix from `column` on: first those in the row, and then the text's.
spec fn suffix_of(parts: [Part], row: Row, column: Int) -> [Unit] {
  require 1 <= column <= last_column + 1

  units = if parts.get(row[0]) is some(part) { part.units } else { [] }
  row[column..6] + units[min(row[6] + 65_536 * row[7] + 6, units.size)..]
}

spec fn having(rows: [Row], column: Int, unit: Int) -> [Row] {
  require 0 <= column <= last_column

  rows.filter(row => row[column] == unit)
}

spec fn tally_of(rows: [Row], column: Int, unit: Int) -> Int {
  require 0 <= column <= last_column

  rows.count(row => row[column] == unit)
}

spec fn are_clear(tallies: [u32]) -> Bool {
  every tally in tallies { tally == 0 }
}

spec fn has_tallies(rows: [Row], column: Int, tallies: [u32]) -> Bool {
  require 0 <= column <= last_column

  every unit, tally in tallies {
    tally == if unit == cut { 0 } else { tally_of(rows, column, unit) }
  }
}

spec fn has_ranks(rows: [Row], column: Int, ranks: [u32]) -> Bool {
  require 0 <= column <= last_column

  ranks.size == rows.size
    and every at, row in rows { ranks[at] == tally_of(rows[..at + 1], column, row[column]) }
}

spec fn lists_frequent(units: [u32], rows: [Row], column: Int, min_count: Int) -> Bool {
  require 0 <= column <= last_column

  every unit: u32 {
    units.count_of(unit) == Int(unit != cut and tally_of(rows, column, unit) >= min_count)
  }
}

// Each frequent unit has its own stretch before its end, and any other rows have the last place.
spec fn are_apart(rows: [Row], column: Int, min_count: Int, ends: [u32], size: Int) -> Bool {
  require 0 <= column <= last_column, ends.size == unit_count

  every unit, end in ends {
    if end >= min_count {
      start = end - tally_of(rows, column, unit)
      0 <= start
        and end <= size
        and (every lower in 0..unit { ends[lower] < min_count or ends[lower] <= start })
        and (end < size or every row in rows { ends[row[column]] >= min_count })
    }
  }
}

// The suffixes that begin with the units in `start`.
spec data Group { query: Query, start: List<Unit> }

spec fn Group.then(self, unit: Unit) -> Group { Group { query: @query, start: @start + [unit] } }

spec fn suffixes_of(parts: [Part], rows: [Row], column: Int, start: [Unit]) -> [List<Unit>] {
  require 1 <= column <= last_column + 1

  rows.map(row => start + suffix_of(parts, row, column))
}

spec fn starting_with(suffixes: [List<Unit>], start: [Unit]) -> [List<Unit>] {
  suffixes.filter(suffix => start.is_prefix_of(suffix))
}

// The rows are the group's suffixes, in any order, and `column` has the unit after its start.
spec fn is_group(parts: [Part], rows: [Row], column: Int, group: Group) -> Bool {
  opaque

  claim if result { 1 <= column <= last_column + 1 }

  1 <= column <= last_column + 1
    and is_permutation(
      suffixes_of(parts, rows, column, group.start),
      starting_with(group.query.suffixes, group.start),
    )
}

spec fn State.is_ready(self, query: Query) -> Bool {
  @tallies.size == unit_count
    and are_clear(@tallies)
    and @min_count > 0
    and @min_count == query.min_count
    and @max_length == query.max_length
}

spec fn State.has_only_added_runs(self, before: State) -> Bool {
  @tallies.size == unit_count
    and are_clear(@tallies)
    and @frequent == before.frequent
    and @min_count == before.min_count
    and @max_length == before.max_length
    and before.runs.is_prefix_of(@runs)
}

spec fn is_rising(units: [u32]) -> Bool {
  every j in 0..units.size {
    every i in 0..j { units[i] < units[j] }
  }
}

// Where the rows of these units end.
spec fn end_of(units: [u32], sizes: [u32]) -> Int { units.sum(unit => sizes.get(unit) else 0) }

spec fn has_ends(units: [u32], sizes: [u32], ends: [u32]) -> Bool {
  ends.size == sizes.size
    and (every at, unit in units {
      unit < ends.size and ends[unit] == end_of(units[..at + 1], sizes)
    })
    and (every unit, end in ends {
      end == sizes[unit] or any listed in units { listed == unit }
    })
}

// The units are the frequent ones, in order.
spec fn is_order(units: [u32], rows: [Row], column: Int, min_count: Int) -> Bool {
  require 0 <= column <= last_column

  is_rising(units)
    and (every unit in units {
      0 < unit < unit_count and tally_of(rows, column, unit) >= min_count
    })
    and (every unit in 1..unit_count {
      tally_of(rows, column, unit) < min_count or units.has(u32(unit))
    })
}

proof fn size_of_group(parts: [Part], rows: [Row], column: Int, group: Group) {
  require is_group(parts, rows, column, group)
  claim rows.size == occurrences(group.query.suffixes, group.start)
}

proof fn same_suffixes(parts: [Part], a: [Row], at_a: Int, b: [Row], at_b: Int, group: Group) {
  require is_group(parts, a, at_a, group), 1 <= at_b <= last_column + 1, a.size == b.size
  require every at, row in b { suffix_of(parts, row, at_b) == suffix_of(parts, a[at], at_a) }
  claim is_group(parts, b, at_b, group)

  prove suffixes_of(parts, a, at_a, group.start) == suffixes_of(parts, b, at_b, group.start)
}

proof fn next_group(
  parts: [Part],
  rows: [Row],
  column: Int,
  group: Group,
  unit: Unit,
  next: [Row],
) {
  require is_group(parts, rows, column, group), column <= last_column
  require next == having(rows, column, unit) or next == having(rows, column, unit).reversed()
  claim is_group(parts, next, column + 1, group.then(unit))

  (start, suffixes) = (group.start + [unit], group.query.suffixes)

  suffixes_going_on(suffixes, group.start, unit)
  rows_going_on(parts, rows, column, group.start, unit)
}

proof fn suffixes_going_on(suffixes: [List<Unit>], start: [Unit], unit: Unit) {
  claim starting_with(starting_with(suffixes, start), start + [unit])
    == starting_with(suffixes, start + [unit])
}

proof fn rows_going_on(parts: [Part], rows: [Row], column: Int, start: [Unit], unit: Unit) {
  require 1 <= column <= last_column
  decreases rows.size
  claim starting_with(suffixes_of(parts, rows, column, start), start + [unit])
    == suffixes_of(parts, having(rows, column, unit), column + 1, start + [unit])

  last = rows.last() else return
  rows_going_on(parts, rows[..rows.size - 1], column, start, unit)
  prove suffix_of(parts, last, column) == [last[column]] + suffix_of(parts, last, column + 1)
}

proof fn tallies_are_occurrences(parts: [Part], rows: [Row], column: Int, group: Group) {
  require is_group(parts, rows, column, group), column <= last_column
  claim every unit in 0..unit_count {
    tally_of(rows, column, unit) == occurrences(group.query.suffixes, group.start + [Unit(unit)])
  } by {
    next_group(parts, rows, column, group, Unit(unit), having(rows, column, unit))
    size_of_group(parts, having(rows, column, unit), column + 1, group.then(Unit(unit)))
  }
}

proof fn sorted_frequent(found: [u32], units: [u32], rows: [Row], column: Int, min_count: Int) {
  require 0 <= column <= last_column, min_count > 0, lists_frequent(found, rows, column, min_count)
  require is_permutation(units, found)
  require every j in 0..units.size {
    every i in 0..j { units[i] <= units[j] }
  }

  claim is_order(units, rows, column, min_count)

  prove lists_frequent(units, rows, column, min_count)
  prove every j in 0..units.size {
    every i in 0..j { units[i] < units[j] }
  }
}

proof fn ends_are_apart(
  rows: [Row],
  column: Int,
  min_count: Int,
  units: [u32],
  sizes: [u32],
  ends: [u32],
) {
  require 0 <= column <= last_column, min_count > 0, sizes.size == unit_count
  require is_order(units, rows, column, min_count), has_tallies(rows, column, sizes)
  require has_ends(units, sizes, ends)
  claim are_apart(rows, column, min_count, ends, rows.size)
  claim every unit in units { ends[unit] >= min_count }

  end_counts_rows(rows, column, units, sizes)
  prove every at in 0..units.size {
    ends[units[at]] == end_of(units[..at], sizes) + tally_of(rows, column, units[at])
      and ends[units[at]] <= end_of(units, sizes)
  }

  prove every unit, end in ends {
    end < min_count or any listed in units { listed == unit }
  }

  prove end_of(units, sizes) < rows.size or every row in rows { units.has(row[column]) }
}

proof fn end_counts_rows(rows: [Row], column: Int, units: [u32], sizes: [u32]) {
  require 0 <= column <= last_column, is_rising(units)
  require every unit in units { sizes.get(unit) == tally_of(rows, column, unit) }
  decreases units.size
  claim end_of(units, sizes) == rows.count(row => units.has(row[column]))

  last = units.last() else return
  earlier = units[..units.size - 1]
  end_counts_rows(rows, column, earlier, sizes)
  prove rows.count(row => units.has(row[column]))
    == rows.count(row => earlier.has(row[column])) + tally_of(rows, column, last)
}

// Each first unit has a stretch of as many places as its count, which is filled up to its end.
spec fn are_ends(ends: [Size], counts: [Size], size: Int) -> Bool {
  ends.size == counts.size and every offset, end in ends { counts[..offset].sum() <= end <= size }
}

// None of the first `units` has overrun its stretch. The sort checks that, as it's only so if the
// vocabulary's counts are right.
spec fn fit(ends: [Size], counts: [Size], units: Int) -> Bool {
  units <= min(ends.size, counts.size)
    and every offset in 0..units { ends[offset] <= counts[..offset + 1].sum() }
}

spec fn from_part(rows: [Row], unit: Int, part: u16) -> [Row] {
  having(rows, 0, unit).map(row => in_part(row, part))
}

spec fn in_part(row: Row, part: u16) -> Row {
  [part, row[1], row[2], row[3], row[4], row[5], row[6], row[7]]
}

spec fn have_grown(
  old_rows: [Row],
  old_ends: [Size],
  rows: [Row],
  ends: [Size],
  counts: [Size],
  added: [Row],
  first_unit: Int,
  part: u16,
) -> Bool {
  are_ends(old_ends, counts, old_rows.size)
    and are_ends(ends, counts, rows.size)
    and (every offset, end in ends { old_ends[offset] <= end })
    and every offset, end in ends {
      start = counts[..offset].sum()
      not fit(ends, counts, offset + 1)
        or rows[start..end]
          == old_rows[start..old_ends[offset]] + from_part(added, first_unit + offset, part)
    }
}

spec fn are_gathered(
  parts: [Part],
  rows: [Row],
  ends: [Size],
  counts: [Size],
  first_unit: Size,
  suffixes: [List<Unit>],
) -> Bool {
  first_unit + counts.size <= unit_count
    and are_ends(ends, counts, rows.size)
    and every offset, end in ends {
      start = [Unit(first_unit + offset)]
      not fit(ends, counts, offset + 1)
        or suffixes_of(parts, rows[counts[..offset].sum()..end], 1, start)
          == starting_with(suffixes, start)
    }
}

proof fn rows_are_suffixes(parts: [Part], part: u16, rows: [Row], positions: [Int], unit: Unit) {
  require part < parts.size, are_rows_at(rows, parts[part].units, positions)
  decreases rows.size
  claim suffixes_of(parts, from_part(rows, unit, part), 1, [unit])
    == starting_with(suffixes_at(parts[part].units, positions), [unit])

  last = rows.last() else return
  at = rows.size - 1
  rows_are_suffixes(parts, part, rows[..at], positions[..at], unit)
  prove [last[0]] + suffix_of(parts, in_part(last, part), 1) == parts[part].units[positions[at]..]
}
