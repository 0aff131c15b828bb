// Writes a line for each frequent phrase of a corpus.
import cores
import parallel
import ./buckets { Bucket, Plan }
import ./continuations { Continuation }
import ./corpus { Corpus, max_words }
import ./lines
import ./phrases
import ./ranges { Range }
import ./rows { Rows, row_bytes }
import ./suffixes { Length, Sorter }
import ./vocabulary { Word }

pub data Settings {
  max_length: Length = max_words,
  max_continuations: Size = 3,
  memory: Size = 1 << 30,  // This many bytes may be used for sorting and counting.
  bucket_size: u32 = 1 << 14,
}

// Passes the listing to `print`, a piece at a time. The calls are in order, but on any core.
pub fn write<E: Copy>(text: Corpus, settings: Settings, print: concurrent fn([u8]) fails E) {
  plan = Plan.new(text, settings.bucket_size)
  sizes = parallel.filled_by(plan.buckets.size, bucket => plan.size(bucket))

  // Each range of first words takes a pass over the text. An eighth of the memory is for the jobs.
  rounds = ranges.divide(sizes, settings.memory / 8 * 7 / row_bytes)
  var collected = Rows.new(rounds.map(round => round.total).max() else 0), waiting = Waiting {}
  for round in rounds {
    collected.collect(text, plan, round.from, round.to)
    waiting = cores.fold(
      jobs_for(plan, sizes, round, 8 * Int(settings.bucket_size)),
      :in_order,
      waiting,
      job => run(job, text, plan, collected, settings),
      (edit so_far, take done) => {
        for ready in so_far.add(done, text, settings.max_continuations) { print(ready) }
      },
    )
  }
}

// The buckets `from..to`, which have either whole first words or a share of one common word.
data Job { from: Size, to: Size, share: Share? = none }

// `largest_later` is the size of the word's largest bucket in any later job.
data Share { word: Word, is_first: Bool, largest_later: Size }

fn jobs_for(plan: Plan, sizes: [Size], round: Range, job_size: Size) -> List<Job> {
  var jobs = List<Job>(), start = round.from
  for alike in plan.buckets[round.from..round.to].chunks_by(bucket => if bucket.is_shared {
    bucket.from
  } else {
    0
  }) {
    for range in ranges.divide(sizes[start..start + alike.size], job_size) {
      (from, to) = (start + range.from, start + range.to)
      jobs.push(Job { from, to, share: share_of(plan.buckets, sizes, from, to) })
    }

    start += alike.size
  }

  jobs
}

fn share_of(buckets: [Bucket], sizes: [Size], from: Size, to: Size) -> Share? {
  word = buckets[from].from
  if not buckets[from].is_shared { return none }

  Share {
    word: Word(word),
    is_first: from == 0 or buckets[from - 1].from != word,
    largest_later: sizes[to..buckets.partition_point(bucket => bucket.from <= word)].max() else 0,
  }
}

// A share's lines leave out that of the common word itself, whose candidates are in `best`.
data Done { lines: List<u8>, share: Share?, best: List<Continuation> }

fn run(job: Job, text: Corpus, plan: Plan, collected: Rows, settings: Settings) -> Done {
  var sorter = Sorter.new(text, settings.max_length), best = List<Continuation>()
  for bucket in job.from..job.to { sorter.sort(plan, collected, bucket) }
  found = phrases.count(sorter.runs())

  if job.share is not none {
    var at = 0
    while at < found.size {
      continuations.add_all(found[at..], text.vocabulary, edit best)
      at += found[at].family
    }

    continuations.keep_likeliest(edit best, settings.max_continuations)
  }

  min_length = if job.share is none { 1 } else { 2 }
  Done {
    lines: lines.of_phrases(found, min_length, text.vocabulary, settings.max_continuations),
    share: job.share,
    best,
  }
}

// A common word's line comes before those of its phrases, so they wait until it can be written.
type Waiting {
  is_waiting: Bool = false,
  pieces: List<List<u8>> = [],
  best: List<Continuation> = [],
}

// Returns the pieces that are ready to print.
fn Waiting.add(
  edit self,
  take done: Done,
  text: Corpus,
  max_continuations: Size,
) -> List<List<u8>> {
  @pieces.push(take done.lines)
  share = done.share else return @pieces.take()
  if share.is_first { (@is_waiting, @best) = (true, []) }
  if not @is_waiting { return @pieces.take() }

  @best.extend(done.best)
  continuations.keep_likeliest(edit @best, max_continuations)

  // No continuation is more frequent than its bucket is large.
  is_settled = share.largest_later < text.min_count
    or (@best.size == max_continuations and @best.all(next => next.count > share.largest_later))
  if not is_settled { return [] }

  @pieces.insert(0, lines.of_word(share.word, @best, text.vocabulary))
  @is_waiting = false
  @pieces.take()
}
