// What the sort passes to the scan, and the terms in which their claims describe it.
import ./vocabulary { Word }

// A run of `size` equal truncated suffixes, of `length` words. It shares all but its last word with
// the run before it, so there's an empty run for a phrase that every suffix goes past.
pub data Run { last_word: Word, size: u32, length: u8 }

// No run is more than one word longer than the run before it.
pub spec fn is_nested(runs: [Run]) -> Bool {
  every at in 1..runs.size { runs[at].length <= runs[at - 1].length + 1 }
}

// The first run at `from` or later that has at most `length` words, or else the end.
pub spec fn next_of(runs: [Run], from: Int, length: Int) -> Int {
  require 0 <= from <= runs.size
  decreases runs.size - from
  claim from <= result <= runs.size
  claim every at in from..result { runs[at].length > length }
  claim result == runs.size or runs[result].length <= length

  if from == runs.size or runs[from].length <= length { return from }
  next_of(runs, from + 1, length)
}

pub spec fn size_of(runs: [Run]) -> Int { runs.sum(run => run.size) }

// The number of suffixes that begin with the words of the run at `at`.
pub spec fn total_at(runs: [Run], at: Int) -> Int {
  require 0 <= at < runs.size

  size_of(runs[at..next_of(runs, at + 1, runs[at].length)])
}
