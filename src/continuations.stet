// Finds the words that are likeliest to follow a phrase.
import ./phrases { Phrase }
import ./vocabulary { Vocabulary, Word }

// `count` is how often the word follows the phrase.
pub data Continuation { word: Word, count: u32, alphabetical_rank: u32 }

// Adds all the continuations of the first of `found`.
pub inline fn add_all(found: [Phrase], vocabulary: Vocabulary, edit best: List<Continuation>) {
  var at = 1
  while at < found[0].family {
    word = found[at].last_word
    alphabetical_rank = vocabulary.labels[word].alphabetical_rank
    best.push(Continuation { word, count: found[at].count, alphabetical_rank })
    at += found[at].family
  }
}

pub spec fn may_precede(a: Continuation, b: Continuation) -> Bool {
  a.count > b.count or (a.count == b.count and a.alphabetical_rank <= b.alphabetical_rank)
}

pub fn keep_likeliest(edit candidates: List<Continuation>, limit: Size) {
  // They rank by count, with ties in alphabetical order.
  tested claim every i in 0..candidates.size {
    every j in i + 1..candidates.size { may_precede(candidates[i], candidates[j]) }
  }

  // No place is left empty, and nothing is made up or shown twice.
  tested claim candidates.size == min(limit, (old candidates).size)
  tested claim every kept in candidates {
    candidates.count(each => each == kept) <= (old candidates).count(each => each == kept)
  }

  // A word is never passed over for a less likely one.
  tested claim every offered in old candidates {
    candidates.has(offered) or every kept in candidates { may_precede(kept, offered) }
  }

  if limit > max_insertions {
    candidates.sort_by(each => (-Int(each.count), each.alphabetical_rank))
  } else {
    for next in 1..candidates.size { insert(edit candidates, next, limit) }
  }

  candidates.truncate(limit)
}

const max_insertions = 16

// Moves a candidate to its place among the first `limit`, which are in order, if it has one.
inline fn insert(edit candidates: [Continuation], next: Size, limit: Size) {
  var at = next, before = min(next, limit)
  while before > 0 and is_likelier(candidates[at], candidates[before - 1]) {
    before -= 1
    candidates.swap(at, before)
    at = before
  }
}

inline fn is_likelier(a: Continuation, b: Continuation) -> Bool {
  (a.count > b.count) | ((a.count == b.count) & (a.alphabetical_rank < b.alphabetical_rank))
}
