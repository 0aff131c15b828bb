// Counts the phrases of every length in one scan over the sorted suffixes.
import ./parts { max_words }
import ./runs { Run, is_nested, next_of, size_of, total_at }
import ./vocabulary { Word }

// In a list of phrases, each is followed by all those that begin with it. So a phrase needs only
// its last word: the rest are those of the nearest earlier phrase that's one word shorter.
// `family` is the number of phrases that begin with it, including itself.
pub data Phrase { last_word: Word = 0, count: u32 = 0, family: Size = 0, length: u8 = 0 }

// Each phrase is at most one word longer than the one before it, and its family is all the longer
// ones that come straight after it.
pub spec fn has_families(found: [Phrase]) -> Bool {
  every at, phrase in found {
    end = at + phrase.family
    at < end <= found.size
      and (at == 0 or phrase.length <= found[at - 1].length + 1)
      and (every longer in at + 1..end { found[longer].length > phrase.length })
      and (end == found.size or found[end].length <= phrase.length)
  }
}

// All the words of a phrase, which shares all but the last with the one before it.
pub spec fn words_at(found: [Phrase], at: Int) -> [Int] {
  decreases max(at + 1, 0)

  phrase = found.get(at) else return []
  words_at(found, at - 1).first_items(max(phrase.length - 1, 0)) + [Int(phrase.last_word)]
}

data Total { suffixes: u32 = 0, phrases: Size = 0 }

// The scan goes backward, so a phrase's total is complete when it reaches the phrase's own run.
// Item n of the stack adds up the runs since the last one of n or fewer words.
pub fn count(runs: [Run]) -> List<Phrase> {
  proved require is_nested(runs)
  claim result.size == runs.size and has_families(result)

  // A phrase's count is the number of suffixes in its own run and in those that begin with it.
  claim every at, run in runs {
    result[at].last_word == run.last_word
      and result[at].length == run.length
      and result[at].count == total_at(runs, at)
  }

  // A phrase never has a higher count than any of its prefixes.
  claim every at, prefix in result {
    every longer in at..at + prefix.family { result[longer].count <= prefix.count }
  }

  var phrases = List.filled(runs.size, Phrase {}), stack = [Total {}; max_words + 1]
  for at, run in reverse runs {
    invariant every n in 0..=max_words {
      (from, to) = (next_of(runs, at, n + 1), next_of(runs, at, n))
      stack[n].phrases == to - from and stack[n].suffixes == size_of(runs[from..to])
    }

    invariant every done in at..runs.size {
      phrases[done].count == total_at(runs, done)
        and done + phrases[done].family == next_of(runs, done + 1, runs[done].length)
    }

    longer = replace(edit stack[run.length], Total {})
    phrase = Phrase {
      last_word: run.last_word,
      count: run.size + longer.suffixes,
      family: 1 + longer.phrases,
      length: run.length,
    }

    edit prefix = stack[run.length - 1]
    prefix.suffixes += phrase.count
    prefix.phrases += phrase.family
    phrases[at] = phrase
  }

  proof runs_within(runs)
  phrases
}

proof fn runs_within(runs: [Run]) {
  claim every at, run in runs {
    every longer in at..next_of(runs, at + 1, run.length) {
      total_at(runs, longer) <= total_at(runs, at)
    }
  }
}
