// Divides the buckets among passes over the text, so that each pass fits in memory.
import ./ranges
import ./rows { row_bytes }
import ./suffixes { scratch_bytes }

// Collects and sorts the buckets `from..to`, in a list that has `room` for this many rows.
pub data Pass { from: Size, to: Size, room: Size }

const few_passes = 8  // Fewer passes over the text would take more memory, and save almost no time.

// What the buckets take while they're sorted: 16 bytes for each row that there's room for, and 36
// more for each row of a large bucket. The others take at most 1/32 of the memory on each core.
pub spec fn bytes_used(sizes: [Size], room: Int, memory: Int) -> Int {
  16 * room + sizes.sum(size => scratch_used(size, memory))
}

spec fn scratch_used(size: Int, memory: Int) -> Int {
  if 36 * size > memory / 32 { 36 * size } else { 0 }
}

// `sizes` has the number of rows in each bucket, and `memory` is in bytes.
pub fn plan(sizes: [Size], memory: Size) -> List<Pass> {
  // Every bucket is in exactly one pass, which has room for its rows.
  claim result.is_empty() == sizes.is_empty()
  claim if not result.is_empty() {
    result[0].from == 0 and result[result.size - 1].to == sizes.size
  }

  claim every i in 1..result.size { result[i].from == result[i - 1].to }
  claim every pass in result {
    pass.from < pass.to <= sizes.size and sizes[pass.from..pass.to].sum() <= pass.room
  }

  // A pass leaves an eighth of the memory for the jobs, unless it has just one bucket's rows.
  claim every pass in result {
    8 * bytes_used(sizes[pass.from..pass.to], pass.room, memory) <= 7 * memory
      or (pass.to == pass.from + 1 and pass.room == sizes[pass.from])
  }

  // Ranges aren't filled exactly, so half a pass is allowed for that.
  needs: List<Size> = sizes.map(size => size * row_bytes + scratch_needed(size, memory))
  most_useful = max(2 * needs.sum() / (2 * few_passes - 1), 64 << 20)
  limit = min(memory / 8 * 7, most_useful)
  rounds = ranges.divide(needs, limit)
  most_rows = rounds.map(round => sizes[round.from..round.to].sum()).max() else 0

  rounds.map(round => {
    proof needs_are_bytes_used(sizes[round.from..round.to], needs[round.from..round.to], memory)

    // The passes share one list, except where that would leave too little to sort a large bucket.
    needed = sizes[round.from..round.to].sum()
    spare = max(limit - round.total, 0) / row_bytes
    Pass { from: round.from, to: round.to, room: min(needed + spare, max(most_rows, needed)) }
  })
}

// A bucket needs more than its rows while it's sorted. That only counts if it's a lot.
fn scratch_needed(size: Size, memory: Size) -> Size {
  scratch = size * scratch_bytes
  if scratch > memory / 32 { scratch } else { 0 }
}

proof fn needs_are_bytes_used(sizes: [Size], needs: [Size], memory: Size) {
  require needs.size == sizes.size
  require every i, size in sizes { needs[i] == 16 * size + scratch_used(size, memory) }
  claim needs.sum() == bytes_used(sizes, sizes.sum(), memory)
}
