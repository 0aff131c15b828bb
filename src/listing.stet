// Writes a line for each frequent phrase of a corpus.
import ./continuations { Continuation }
import ./corpus { Corpus }
import ./phrases { Phrase }
import ./ranges
import ./suffixes { Length, max_words }
import ./vocabulary { Threshold, Vocabulary, cut }

pub data Settings {
  max_length: Length = max_words,
  max_continuations: Size = 3,
  memory: Size = 1 << 30,  // This many bytes may be used for sorting and counting.
}

// Passes the listing to `print`, a piece at a time.
pub fn write<E>(corpus: Corpus, settings: Settings, print: fn([u8]) fails E) {
  needs = corpus.vocabulary.counts[1..].map(count => {
    bytes_needed(count, corpus.min_count, settings.max_length)
  })

  for range in ranges.divide(needs, settings.memory) {
    sorted = suffixes.sort(corpus, range.from + 1, range.to + 1, settings.max_length)
    print(lines(corpus.vocabulary, phrases.count(corpus.text, sorted), settings.max_continuations))
  }
}

// The memory that it can take to sort and count the suffixes of a word that occurs `count` times.
fn bytes_needed(count: u32, min_count: Threshold, max_length: Length) -> Size {
  suffix_bytes = 18  // This is an entry, a spare one for the radix sort, and an extent.
  phrase_bytes = 12

  // Each phrase of one length accounts for at least `min_count` of the suffixes.
  most_phrases = 1 + (max_length - 1) * (Int(count) / min_count)
  Int(count) * suffix_bytes + most_phrases * phrase_bytes
}

// A line has a count, a phrase and its continuations, with tabs between them.
fn lines(vocabulary: Vocabulary, found: [Phrase], max_continuations: Size) -> List<u8> {
  var out = List<u8>(), words = [cut; max_words], best = List<Continuation>()
  for index, phrase in found {
    words[phrase.length - 1] = phrase.last_word
    out.extend_number(phrase.count, 10)
    for at, word in words[..phrase.length] {
      out.push(if at == 0 { '\t' } else { ' ' })
      out.extend(vocabulary.texts[word])
    }

    out.push('\t')
    continuations.find(found[index..], vocabulary, max_continuations, edit best)
    for at, next in best {
      if at > 0 { out.push(' ') }
      out.extend(vocabulary.texts[next.word])
      out.push(':')
      out.extend_number(next.count, 10)
    }

    out.push('\n')
  }

  out
}
