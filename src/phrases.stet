// Counts the phrases of every length in one scan over the sorted suffixes.
import ./corpus { max_words }
import ./suffixes { Run }
import ./vocabulary { Word }

// In a list of phrases, each is followed by all those that begin with it. So a phrase needs only
// its last word: the rest are those of the nearest earlier phrase that's one word shorter.
// `family` is the number of phrases that begin with it, including itself.
pub data Phrase { last_word: Word = 0, count: u32 = 0, family: Size = 0, length: u8 = 0 }

data Total { suffixes: u32 = 0, phrases: Size = 0 }

// The scan goes backward, so a phrase's total is complete when it reaches the phrase's own run.
// Item n of the stack adds up the runs since the last one of n or fewer words.
pub fn count(runs: [Run]) -> List<Phrase> {
  var phrases = List.filled(runs.size, Phrase {}), stack = [Total {}; max_words + 1]
  for at, run in reverse runs {
    longer = replace(edit stack[run.length], Total {})
    phrase = Phrase {
      last_word: run.last_word,
      count: run.size + longer.suffixes,
      family: 1 + longer.phrases,
      length: run.length,
    }

    edit prefix = stack[run.length - 1]
    prefix.suffixes += phrase.count
    prefix.phrases += phrase.family
    phrases[at] = phrase
  }

  phrases
}
