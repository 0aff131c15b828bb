// Writes a line for each frequent phrase of a corpus.
import ./continuations { Continuation }
import ./corpus { Corpus }
import ./phrases { Phrase }
import ./suffixes { Length, max_words }
import ./vocabulary { Vocabulary, cut }

pub data Settings { max_length: Length = max_words, max_continuations: Size = 3 }

// Passes the listing to `print`, a piece at a time.
pub fn write<E>(corpus: Corpus, settings: Settings, print: fn([u8]) fails E) {
  sorted = suffixes.sort(corpus, 1, corpus.vocabulary.counts.size, settings.max_length)
  print(lines(corpus.vocabulary, phrases.count(corpus.text, sorted), settings.max_continuations))
}

// A line has a count, a phrase and its continuations, with tabs between them.
fn lines(vocabulary: Vocabulary, found: [Phrase], max_continuations: Size) -> List<u8> {
  var out = List<u8>(), words = [cut; max_words], best = List<Continuation>()
  for index, phrase in found {
    words[phrase.length - 1] = phrase.last_word
    out.extend_number(phrase.count, 10)
    for at, word in words[..phrase.length] {
      out.push(if at == 0 { '\t' } else { ' ' })
      out.extend(vocabulary.texts[word])
    }

    out.push('\t')
    continuations.find(found[index..], vocabulary, max_continuations, edit best)
    for at, next in best {
      if at > 0 { out.push(' ') }
      out.extend(vocabulary.texts[next.word])
      out.push(':')
      out.extend_number(next.count, 10)
    }

    out.push('\n')
  }

  out
}
