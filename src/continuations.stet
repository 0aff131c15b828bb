// Finds the words that are likeliest to follow a phrase.
import ./phrases { Phrase }
import ./vocabulary { Vocabulary, Word }

// `count` is how often the word follows the phrase.
pub data Continuation { word: Word, count: u32, alphabetical_rank: u32 }

// Adds all the continuations of the first of `found`.
pub inline fn add_all(found: [Phrase], vocabulary: Vocabulary, edit best: List<Continuation>) {
  var at = 1
  while at < found[0].family {
    word = found[at].last_word
    alphabetical_rank = vocabulary.labels[word].alphabetical_rank
    best.push(Continuation { word, count: found[at].count, alphabetical_rank })
    at += found[at].family
  }
}

pub spec fn may_precede(a: Continuation, b: Continuation) -> Bool {
  a.count > b.count or (a.count == b.count and a.alphabetical_rank <= b.alphabetical_rank)
}

pub fn keep_likeliest(edit candidates: List<Continuation>, limit: Size) {
  // They rank by count, with ties in alphabetical order.
  claim every i in 0..candidates.size {
    every j in i + 1..candidates.size { may_precede(candidates[i], candidates[j]) }
  }

  // No place is left empty, and nothing is made up or shown twice.
  claim candidates.size == min(limit, (old candidates).size)
  claim every kept in candidates {
    candidates.count(each => each == kept) <= (old candidates).count(each => each == kept)
  }

  // A word is never passed over for a less likely one.
  claim every offered in old candidates {
    candidates.has(offered) or every kept in candidates { may_precede(kept, offered) }
  }

  if limit > max_insertions {
    candidates.sort_by(each => (-Int(each.count), each.alphabetical_rank))
  } else if limit > 0 {
    move_likeliest_first(edit candidates, limit)
  }

  candidates.truncate(limit)
}

const max_insertions = 16

spec fn is_in_order(candidates: [Continuation], size: Int) -> Bool {
  every i in 0..size {
    every j in i + 1..size { may_precede(candidates[i], candidates[j]) }
  }
}

spec fn has_same_items(a: [Continuation], b: [Continuation]) -> Bool {
  every item: Continuation {
    a.count(each => each == item) == b.count(each => each == item)
  }
}

// An insertion sort of just the first `limit` places.
inline fn move_likeliest_first(edit candidates: [Continuation], limit: Size) {
  require limit > 0
  claim has_same_items(candidates, old candidates)
  claim is_in_order(candidates, min(limit, candidates.size))
  claim every j in limit..candidates.size { may_precede(candidates[limit - 1], candidates[j]) }

  for next in 0..candidates.size {
    // The proof doesn't need this, but it's why one comparison can turn a candidate away.
    invariant is_in_order(candidates, min(limit, next))

    if next < limit {
      insert(edit candidates, next)
    } else if is_likelier(candidates[next], candidates[limit - 1]) {
      candidates.swap(next, limit - 1)
      insert(edit candidates, limit - 1)
    }
  }
}

// Moves the candidate at `last` to its place among those before it.
inline fn insert(edit candidates: [Continuation], last: Size) {
  require last < candidates.size
  proved require is_in_order(candidates, last)
  claim has_same_items(candidates, old candidates), is_in_order(candidates, last + 1)
  claim every j in last + 1..candidates.size { candidates[j] == (old candidates)[j] }
  claim candidates[last] == (old candidates)[last]
    or (last > 0 and candidates[last] == (old candidates)[last - 1])

  var at = last
  while at > 0 and is_likelier(candidates[at], candidates[at - 1]) {
    invariant every j in 0..candidates.size {
      if j < at or j > last { candidates[j] == (old candidates)[j] }
    }

    invariant every j in at + 1..=last {
      candidates[j] == (old candidates)[j - 1] and may_precede(candidates[at], candidates[j])
    }

    candidates.swap(at, at - 1)
    at -= 1
  }
}

inline fn is_likelier(a: Continuation, b: Continuation) -> Bool {
  (a.count > b.count) | ((a.count == b.count) & (a.alphabetical_rank < b.alphabetical_rank))
}
