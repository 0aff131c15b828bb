// Writes a line for each frequent phrase of a corpus.
import parallel
import ./continuations { Continuation }
import ./corpus { Corpus }
import ./phrases { Phrase }
import ./ranges
import ./suffixes { Length, max_words }
import ./vocabulary { Threshold, Vocabulary, Word, cut }

pub data Settings {
  max_length: Length = max_words,
  max_continuations: Size = 3,
  memory: Size = 1 << 30,  // This many bytes may be used for sorting and counting.
  cores: Int where it >= 1 = 1,
  lines_per_job: Int where it >= 1 = 8192,
}

const jobs_per_write = 32

// Passes the listing to `print`, a piece at a time.
pub fn write<E>(corpus: Corpus, settings: Settings, print: fn([u8]) fails E) {
  needs = corpus.vocabulary.counts[1..].map(count => {
    bytes_needed(count, corpus.min_count, settings.max_length)
  })

  // Each range takes a pass over the text, so it's as large as one core's share allows. A round
  // is as many ranges as fit in memory together.
  word_ranges = ranges.divide(needs, min(settings.memory, needs.sum()).ceil_div(settings.cores))
  for round in ranges.divide(word_ranges.map(range => range.total), settings.memory) {
    counted = parallel.map(word_ranges[round.from..round.to], range => {
      sorted = suffixes.sort(corpus, range.from + 1, range.to + 1, settings.max_length)
      phrases.count(corpus.text, sorted)
    })

    for found in counted { write_lines(corpus.vocabulary, found, settings, print) }
  }
}

// The memory that it can take to sort and count the suffixes of a word that occurs `count` times.
fn bytes_needed(count: u32, min_count: Threshold, max_length: Length) -> Size {
  suffix_bytes = 18  // This is an entry, a spare one for the radix sort, and an extent.
  phrase_bytes = 12

  // Each phrase of one length accounts for at least `min_count` of the suffixes.
  most_phrases = 1 + (max_length - 1) * (Int(count) / min_count)
  Int(count) * suffix_bytes + most_phrases * phrase_bytes
}

// The lines of the phrases in `from..to`. `words` are those of the phrase before them.
data Job { from: Size, to: Size, words: [Word; max_words] }

fn write_lines<E>(
  vocabulary: Vocabulary,
  found: [Phrase],
  settings: Settings,
  print: fn([u8]) fails E,
) {
  var jobs = List<Job>(), words = [cut; max_words]
  for part in found.chunks(settings.lines_per_job) {
    from = jobs.last()?.to else 0
    jobs.push(Job { from, to: from + part.size, words })
    for phrase in part { words[phrase.length - 1] = phrase.last_word }
  }

  for batch in jobs.chunks(jobs_per_write) {
    pieces = parallel.map(batch, job => lines(vocabulary, found, job, settings.max_continuations))
    for piece in pieces { print(piece) }
  }
}

// A line has a count, a phrase and its continuations, with tabs between them.
fn lines(vocabulary: Vocabulary, found: [Phrase], job: Job, max_continuations: Size) -> List<u8> {
  var out = List<u8>(), words = job.words, best = List<Continuation>()
  for index in job.from..job.to {
    phrase = found[index]
    words[phrase.length - 1] = phrase.last_word
    out.extend_number(phrase.count, 10)
    for at, word in words[..phrase.length] {
      out.push(if at == 0 { '\t' } else { ' ' })
      out.extend(vocabulary.texts[word])
    }

    out.push('\t')
    continuations.find(found[index..], vocabulary, max_continuations, edit best)
    for at, next in best {
      if at > 0 { out.push(' ') }
      out.extend(vocabulary.texts[next.word])
      out.push(':')
      out.extend_number(next.count, 10)
    }

    out.push('\n')
  }

  out
}
