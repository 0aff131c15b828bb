// Counts the phrases of every length in one scan over the sorted suffixes.
import ./suffixes { Sorted, max_words }
import ./vocabulary { Word }

// In a list of phrases, each is followed by all those that begin with it. So a phrase needs only
// its last word: the rest are those of the nearest earlier phrase that's one word shorter.
pub data Phrase { last_word: Word, length: u8, count: u32 }

// A phrase that the latest suffix begins with. `first_suffix` is the first one that did.
data Open { phrase: Size = 0, first_suffix: Size = 0 }

pub fn count(text: [Word], sorted: Sorted) -> List<Phrase> {
  extents = sorted.extents
  var phrases = List<Phrase>(), stack = [Open {}; max_words], depth = 0
  for at, extent in extents {
    // No later suffix begins with a phrase that this one doesn't share, so its total is final.
    close(edit phrases, stack[extent.shared..depth], at)

    depth = extent.length
    for level in Int(extent.shared)..depth {
      stack[level] = Open { phrase: phrases.size, first_suffix: at }
      last_word = text[sorted.entries[at].position + level]
      phrases.push(Phrase { last_word, length: u8(level + 1), count: 0 })
    }
  }

  close(edit phrases, stack[..depth], extents.size)
  phrases
}

fn close(edit phrases: [Phrase], finished: [Open], end: Size) {
  for open in finished { phrases[open.phrase].count = u32(end - open.first_suffix) }
}
