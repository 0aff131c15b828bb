// Writes a line for each frequent phrase of a corpus.
import cores
import ./buckets { Plan, Positions, position_bytes }
import ./continuations { Continuation }
import ./corpus { Corpus, max_words }
import ./phrases { Phrase }
import ./ranges
import ./suffixes { Length, Sorter }
import ./vocabulary { Vocabulary, cut }

pub data Settings {
  max_length: Length = max_words,
  max_continuations: Size = 3,
  memory: Size = 1 << 30,  // This many bytes may be used for sorting and counting.
  bucket_size: u32 = 1 << 15,
}

// Passes the listing to `print`, a piece at a time. The calls are in order, but on any core.
pub fn write<E: Copy>(text: Corpus, settings: Settings, print: concurrent fn([u8]) fails E) {
  plan = Plan.new(text, settings.bucket_size)
  sizes = List.filled_by(plan.buckets.size, bucket => plan.size(bucket, bucket + 1))

  // Each range of first words takes a pass over the text. A quarter of the memory is for the jobs.
  rounds = ranges.divide(sizes, settings.memory / 4 * 3 / position_bytes)
  var positions = Positions.new(rounds.map(round => round.total).max() else 0)
  for round in rounds {
    positions.collect(text, plan, round.from, round.to)
    jobs = ranges.divide(sizes[round.from..round.to], 4 * Int(settings.bucket_size))
    _ = cores.fold(
      jobs,
      :in_order,
      0,
      job => {
        var sorter = Sorter.new(text, settings.max_length), out = List<u8>()
        for bucket in round.from + job.from..round.from + job.to {
          found = phrases.count(sorter.sort(plan, positions, bucket))
          add_lines(text.vocabulary, found, settings.max_continuations, edit out)
        }

        out
      },
      (edit _, take lines) => print(lines),
    )
  }
}

// A line has a count, a phrase and its continuations, with tabs between them.
fn add_lines(vocabulary: Vocabulary, found: [Phrase], max_continuations: Size, edit out: List<u8>) {
  var words = [cut; max_words], best = List<Continuation>()
  for index, phrase in found {
    words[phrase.length - 1] = phrase.last_word
    out.extend_number(phrase.count, 10)
    for at, word in words[..phrase.length] {
      out.push(if at == 0 { '\t' } else { ' ' })
      out.extend(vocabulary.texts[word])
    }

    out.push('\t')
    continuations.find(found[index..], vocabulary, max_continuations, edit best)
    for at, next in best {
      if at > 0 { out.push(' ') }
      out.extend(vocabulary.texts[next.word])
      out.push(':')
      out.extend_number(next.count, 10)
    }

    out.push('\n')
  }
}
