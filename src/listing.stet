// Writes a line for each frequent phrase of a corpus.
import cores
import parallel
import ./buckets { Bucket, Plan }
import ./continuations { Continuation }
import ./corpus { Corpus, max_words }
import ./phrases { Phrase }
import ./ranges { Range }
import ./rows { Rows, row_bytes }
import ./suffixes { Length, Sorter }
import ./vocabulary { Vocabulary, Word, cut }

pub data Settings {
  max_length: Length = max_words,
  max_continuations: Size = 3,
  memory: Size = 1 << 30,  // This many bytes may be used for sorting and counting.
  bucket_size: u32 = 1 << 14,
}

// Passes the listing to `print`, a piece at a time. The calls are in order, but on any core.
pub fn write<E: Copy>(text: Corpus, settings: Settings, print: concurrent fn([u8]) fails E) {
  plan = Plan.new(text, settings.bucket_size)
  sizes = parallel.filled_by(plan.buckets.size, bucket => plan.size(bucket))

  // Each range of first words takes a pass over the text. An eighth of the memory is for the jobs.
  rounds = ranges.divide(sizes, settings.memory / 8 * 7 / row_bytes)
  var collected = Rows.new(rounds.map(round => round.total).max() else 0), waiting = Waiting {}
  for round in rounds {
    collected.collect(text, plan, round.from, round.to)
    waiting = cores.fold(
      jobs_for(plan, sizes, round, 8 * Int(settings.bucket_size)),
      :in_order,
      waiting,
      job => run(job, text, plan, collected, settings),
      (edit so_far, take done) => {
        for ready in so_far.add(done, text, settings.max_continuations) { print(ready) }
      },
    )
  }
}

// The buckets `from..to`, which have either whole first words or a share of one common word.
data Job { from: Size, to: Size, share: Share? = none }

// `largest_later` is the size of the word's largest bucket in any later job.
data Share { word: Word, is_first: Bool, largest_later: Size }

fn jobs_for(plan: Plan, sizes: [Size], round: Range, job_size: Size) -> List<Job> {
  var jobs = List<Job>(), start = round.from
  for alike in plan.buckets[round.from..round.to].chunks_by(bucket => if bucket.is_shared {
    bucket.from
  } else {
    0
  }) {
    for range in ranges.divide(sizes[start..start + alike.size], job_size) {
      (from, to) = (start + range.from, start + range.to)
      jobs.push(Job { from, to, share: share_of(plan.buckets, sizes, from, to) })
    }

    start += alike.size
  }

  jobs
}

fn share_of(buckets: [Bucket], sizes: [Size], from: Size, to: Size) -> Share? {
  word = buckets[from].from
  if not buckets[from].is_shared { return none }

  Share {
    word: Word(word),
    is_first: from == 0 or buckets[from - 1].from != word,
    largest_later: sizes[to..buckets.partition_point(bucket => bucket.from <= word)].max() else 0,
  }
}

// A share's lines leave out that of the common word itself, whose candidates are in `best`.
data Done { lines: List<u8>, share: Share?, best: List<Continuation> }

fn run(job: Job, text: Corpus, plan: Plan, collected: Rows, settings: Settings) -> Done {
  var sorter = Sorter.new(text, settings.max_length), out = List<u8>(), best = List<Continuation>()
  for bucket in job.from..job.to {
    found = phrases.count(sorter.sort(plan, collected, bucket))
    is_shared = job.share is not none
    if is_shared { continuations.add_all(found, text.vocabulary, edit best) }
    add_lines(text.vocabulary, found, Int(is_shared), settings.max_continuations, edit out)
  }

  continuations.keep_likeliest(edit best, settings.max_continuations)
  Done { lines: out, share: job.share, best }
}

// A common word's line comes before those of its phrases, so they wait until it can be written.
type Waiting {
  is_waiting: Bool = false,
  pieces: List<List<u8>> = [],
  best: List<Continuation> = [],
}

// Returns the pieces that are ready to print.
fn Waiting.add(
  edit self,
  take done: Done,
  text: Corpus,
  max_continuations: Size,
) -> List<List<u8>> {
  @pieces.push(take done.lines)
  share = done.share else return @pieces.take()
  if share.is_first { (@is_waiting, @best) = (true, []) }
  if not @is_waiting { return @pieces.take() }

  @best.extend(done.best)
  continuations.keep_likeliest(edit @best, max_continuations)

  // No continuation is more frequent than its bucket is large.
  is_settled = share.largest_later < text.min_count
    or (@best.size == max_continuations and @best.all(next => next.count > share.largest_later))
  if not is_settled { return [] }

  var line = List<u8>()
  add_line(text.vocabulary, text.vocabulary.counts[share.word], [share.word], @best, edit line)
  @pieces.insert(0, line)
  @is_waiting = false
  @pieces.take()
}

// Adds the lines of the phrases from `first` on.
fn add_lines(
  vocabulary: Vocabulary,
  found: [Phrase],
  first: Size,
  max_continuations: Size,
  edit out: List<u8>,
) {
  var words = [cut; max_words], best = List<Continuation>()
  for index, phrase in found {
    words[phrase.length - 1] = phrase.last_word
    if index < first { continue }
    best.clear()
    continuations.add_all(found[index..], vocabulary, edit best)
    continuations.keep_likeliest(edit best, max_continuations)
    add_line(vocabulary, phrase.count, words[..phrase.length], best, edit out)
  }
}

// A line has a count, a phrase and its continuations, with tabs between them.
fn add_line(
  vocabulary: Vocabulary,
  count: u32,
  words: [Word],
  best: [Continuation],
  edit out: List<u8>,
) {
  out.extend_number(count, 10)
  for at, word in words {
    out.push(if at == 0 { '\t' } else { ' ' })
    out.extend(vocabulary.texts[word])
  }

  out.push('\t')
  for at, next in best {
    if at > 0 { out.push(' ') }
    out.extend(vocabulary.texts[next.word])
    out.push(':')
    out.extend_number(next.count, 10)
  }

  out.push('\n')
}
