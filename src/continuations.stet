// Finds the words that are likeliest to follow a phrase.
import ./phrases { Phrase, has_families }
import ./vocabulary { Vocabulary, Word }

// `count` is how often the word follows the phrase.
pub data Continuation { word: Word, count: u32, alphabetical_rank: u32 }

// Keeps the `limit` likeliest of all the continuations that it has been offered.
pub type Likeliest {
  pub readonly limit: Size,
  pub readonly best: List<Continuation> = [],
  pub readonly offered: ProofOnly<List<Continuation>> = proof_only([]),
}
  claim are_likeliest(@best, @offered, @limit)

pub fn Likeliest.new(limit: Size) -> Likeliest { Likeliest { limit } }

// Starts again, with the continuations of the first of `found`.
pub inline fn Likeliest.find(edit self, found: [Phrase], vocabulary: Vocabulary) {
  proved require has_families(found), found.size > 0
  claim @offered == continuations_in(found[..found[0].family], found[0].length + 1, vocabulary)

  @best.clear()
  var at = 1
  while at < found[0].family {
    invariant at == found[0].family or found[at].length == found[0].length + 1

    word = found[at].last_word
    alphabetical_rank = vocabulary.labels[word].alphabetical_rank
    @best.push(Continuation { word, count: found[at].count, alphabetical_rank })
    proof skip_longer(found, at + 1, at + found[at].family, found[0].length + 1, vocabulary)
    at += found[at].family
  }

  @offered = proof_only(@best)
  keep_likeliest(edit @best, @limit)
}

// Takes in all that another was offered.
pub fn Likeliest.merge(edit self, other: Likeliest) {
  require other.limit == @limit
  claim @offered == old @offered + other.offered

  @best.extend(other.best)
  keep_likeliest(edit @best, @limit)
  proof likeliest_of_both(@best, old @best, @offered, other.best, other.offered, @limit)
  @offered = proof_only(@offered + other.offered)
}

// Whether no later continuation with a count in this range could take a place.
pub fn Likeliest.is_settled(self, min_count: Int, max_count: Int) -> Bool {
  claim if max_count < min_count { result }
  claim every later: List<Continuation> {
    if result and (every next in later { min_count <= next.count <= max_count }) {
      are_likeliest(@best, @offered + later, @limit)
    }
  }

  max_count < min_count or (@best.size == @limit and @best.all(next => next.count > max_count))
}

// The last words of the phrases that have this length.
pub spec fn continuations_in(
  found: [Phrase],
  length: Int,
  vocabulary: Vocabulary,
) -> [Continuation] {
  found.filter(phrase => phrase.length == length).map(phrase => Continuation {
    word: phrase.last_word,
    count: phrase.count,
    alphabetical_rank: vocabulary.labels.get(phrase.last_word)?.alphabetical_rank else 0,
  })
}

proof fn skip_longer(found: [Phrase], from: Int, to: Int, length: Int, vocabulary: Vocabulary) {
  require 0 <= from <= to <= found.size, every at in from..to { found[at].length > length }
  claim continuations_in(found[..to], length, vocabulary)
    == continuations_in(found[..from], length, vocabulary)
}

pub spec fn are_likeliest(kept: [Continuation], offered: [Continuation], limit: Int) -> Bool {
  // They rank by count, with ties in alphabetical order.
  is_in_order(kept, kept.size)
    // No place is left empty, and nothing is made up or shown twice.
    and kept.size == min(limit, offered.size)
    and (every next in kept { kept.count_of(next) <= offered.count_of(next) })
    // A word is never passed over for a less likely one.
    and (every next in offered {
      kept.has(next) or (kept.size == limit and every each in kept { may_precede(each, next) })
    })
    and every bar: Continuation {
      count_above(kept, bar) == min(limit, count_above(offered, bar))
    }
}

spec fn count_above(candidates: [Continuation], bar: Continuation) -> Int {
  candidates.count(next => not may_precede(bar, next))
}

proof fn likeliest_of_both(
  kept: [Continuation],
  best_a: [Continuation],
  a: [Continuation],
  best_b: [Continuation],
  b: [Continuation],
  limit: Size,
) {
  require are_likeliest(best_a, a, limit), are_likeliest(best_b, b, limit)
  require are_likeliest(kept, best_a + best_b, limit)
  claim are_likeliest(kept, a + b, limit)

  prove every next in a + b {
    every at in 0..kept.size { kept.has(next) or may_precede(kept[at], next) }
  } by {
    prove count_above(kept, kept[at]) < limit
    prove count_above(best_a, kept[at]) < limit and count_above(best_b, kept[at]) < limit
  }
}

pub spec fn may_precede(a: Continuation, b: Continuation) -> Bool {
  a.count > b.count or (a.count == b.count and a.alphabetical_rank <= b.alphabetical_rank)
}

fn keep_likeliest(edit candidates: List<Continuation>, limit: Size) {
  claim are_likeliest(candidates, old candidates, limit)

  if limit > max_insertions {
    candidates.sort_by(each => (-Int(each.count), each.alphabetical_rank))
  } else if limit > 0 {
    move_likeliest_first(edit candidates, limit)
  }

  proof first_are_likeliest(candidates, old candidates, limit)
  candidates.truncate(limit)
}

proof fn first_are_likeliest(moved: [Continuation], offered: [Continuation], limit: Size) {
  require is_permutation(moved, offered), is_in_order(moved, min(limit, moved.size))
  require limit == 0 or every j in limit..moved.size { may_precede(moved[limit - 1], moved[j]) }
  claim are_likeliest(moved.first_items(limit), offered, limit)

  size = min(limit, moved.size)
  prove every bar: Continuation {
    count_above(moved[..size], bar) == min(limit, count_above(offered, bar))
  }
}

const max_insertions = 16

spec fn is_in_order(candidates: [Continuation], size: Int) -> Bool {
  every i in 0..size {
    every j in i + 1..size { may_precede(candidates[i], candidates[j]) }
  }
}

// An insertion sort of just the first `limit` places.
inline fn move_likeliest_first(edit candidates: [Continuation], limit: Size) {
  require limit > 0
  claim is_permutation(candidates, old candidates)
  claim is_in_order(candidates, min(limit, candidates.size))
  claim every j in limit..candidates.size { may_precede(candidates[limit - 1], candidates[j]) }

  for next in 0..candidates.size {
    // The proof doesn't need this, but it's why one comparison can turn a candidate away.
    invariant is_in_order(candidates, min(limit, next))

    if next < limit {
      insert(edit candidates, next)
    } else if is_likelier(candidates[next], candidates[limit - 1]) {
      candidates.swap(next, limit - 1)
      insert(edit candidates, limit - 1)
    }
  }
}

// Moves the candidate at `last` to its place among those before it.
inline fn insert(edit candidates: [Continuation], last: Size) {
  require last < candidates.size
  proved require is_in_order(candidates, last)
  claim is_permutation(candidates, old candidates), is_in_order(candidates, last + 1)
  claim every j in last + 1..candidates.size { candidates[j] == (old candidates)[j] }
  claim candidates[last] == (old candidates)[last]
    or (last > 0 and candidates[last] == (old candidates)[last - 1])

  var at = last
  while at > 0 and is_likelier(candidates[at], candidates[at - 1]) {
    invariant every j in 0..candidates.size {
      if j < at or j > last { candidates[j] == (old candidates)[j] }
    }

    invariant every j in at + 1..=last {
      candidates[j] == (old candidates)[j - 1] and may_precede(candidates[at], candidates[j])
    }

    candidates.swap(at, at - 1)
    at -= 1
  }
}

inline fn is_likelier(a: Continuation, b: Continuation) -> Bool {
  (a.count > b.count) | ((a.count == b.count) & (a.alphabetical_rank < b.alphabetical_rank))
}
