// Writes a line for each frequent phrase of a corpus.
import ./corpus { Corpus }
import ./phrases { Phrase }
import ./suffixes { Length, max_words }
import ./vocabulary { Vocabulary, cut }

pub data Settings { max_length: Length }

// Passes the listing to `print`, a piece at a time.
pub fn write<E>(corpus: Corpus, settings: Settings, print: fn([u8]) fails E) {
  sorted = suffixes.sort(corpus, 1, corpus.vocabulary.counts.size, settings.max_length)
  print(lines(corpus.vocabulary, phrases.count(corpus.text, sorted)))
}

fn lines(vocabulary: Vocabulary, found: [Phrase]) -> List<u8> {
  var out = List<u8>(), words = [cut; max_words]
  for phrase in found {
    words[phrase.length - 1] = phrase.last_word
    out.extend_number(phrase.count, 10)
    for at, word in words[..phrase.length] {
      out.push(if at == 0 { '\t' } else { ' ' })
      out.extend(vocabulary.texts[word])
    }

    out.push('\n')
  }

  out
}
