// Divides a list of jobs into ranges that fit a limit.

// The jobs from `from` up to, but not including, `to`. Their sizes add up to `total`.
pub data Range { from: Size, to: Size, total: Size }

pub fn divide(sizes: [Size], limit: Size) -> List<Range> {
  // Every job is in exactly one range, and the ranges are in order.
  claim result.is_empty() == sizes.is_empty()
  claim if not result.is_empty() {
    result[0].from == 0 and result[result.size - 1].to == sizes.size
  }

  claim every i in 1..result.size { result[i].from == result[i - 1].to }
  claim every range in result {
    range.from < range.to <= sizes.size and range.total == sizes[range.from..range.to].sum()
  }

  // A range is over the limit only if it's a single job, and ends only if the next wouldn't fit.
  claim every range in result { range.total <= limit or range.to == range.from + 1 }
  claim every range in result {
    range.to == sizes.size or range.total + sizes[range.to] > limit
  }

  var ranges = List<Range>(), from = 0
  while from < sizes.size {
    range = longest_from(sizes, from, limit)
    ranges.push(range)
    from = range.to
  }

  ranges
}

fn longest_from(sizes: [Size], from: Size, limit: Size) -> Range {
  require from < sizes.size
  claim result.from == from and from < result.to <= sizes.size
  claim result.total == sizes[from..result.to].sum()
  claim result.total <= limit or result.to == from + 1
  claim result.to == sizes.size or result.total + sizes[result.to] > limit

  var to = from + 1, total = sizes[from]
  while to < sizes.size and total + sizes[to] <= limit {
    total += sizes[to]
    to += 1
  }

  Range { from, to, total }
}

test "a job that's too large gets a range to itself" {
  expect divide([9, 3, 2, 1, 1], 5).map(range => (range.from, range.to)) == [(0, 1), (1, 3), (3, 5)]
}
