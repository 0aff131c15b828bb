// Writes a line for each frequent phrase of a corpus.
import cores
import parallel
import ./buckets { Plan }
import ./continuations { Likeliest, continuations_in }
import ./corpus { Corpus }
import ./jobs { Job }
import ./lines
import ./listed { are_found, phrases_in }
import ./parts { max_words }
import ./passes { Pass }
import ./phrases { Phrase, has_families }
import ./pool
import ./rows { Rows }
import ./suffixes { Length, Sorter }
import ./vocabulary { Vocabulary }

pub data Settings {
  max_length: Length = max_words,
  max_continuations: Size = 3,
  memory: Size = 1 << 30,  // This many bytes may be used for sorting and counting.
  bucket_size: u32 = 1 << 15,
}

// Passes the listing to `print`, a piece at a time. The calls are in order, but on any core.
pub fn write<E: Copy>(text: Corpus, settings: Settings, print: concurrent fn([u8]) fails E) {
  // The rows are held as `passes.plan` allows for this much memory, and jobs are small.
  claim before passes.plan(_, memory) { memory == settings.memory }
  claim before jobs.divide(_, _, _, size) { size <= 4 * settings.bucket_size }
  claim before Rows.collect(_, _, _, from, to) {
    last passes.plan returned planned
      and last Rows.set_room(_, room) returned _
      and planned.has(Pass { from, to, room })
  }

  plan = Plan.new(text, settings.bucket_size)
  sizes = parallel.filled_by(plan.buckets.size, bucket => plan.size(bucket))

  // If every phrase is listed, a bucket's lines are many times as large as its rows.
  job_size = Int(settings.bucket_size) * if text.min_count == 1 { 1 } else { 4 }
  var collected = Rows.new(0)
  var queue = Queue { next_words: Likeliest.new(settings.max_continuations) }
  with Sorters = pool.new() {
    for pass in passes.plan(sizes, settings.memory) {
      collected.set_room(pass.room)
      collected.collect(text, plan, pass.from, pass.to)

      // Jobs may finish in any order, so that one large bucket doesn't hold up the other cores.
      queue = cores.fold(
        jobs.divide(plan, sizes, pass, job_size),
        :any_order,
        queue,
        job => run(job, text, plan, collected, settings),
        (edit so_far, take done) => {
          for ready in so_far.add(done, text) { print(ready) }
        },
      )
    }
  }
}

locked port Sorters = pool.Pool<Sorter>

// A share's lines leave out that of the common word itself, whose candidates are in `next_words`.
data Done { job: Job, lines: List<u8>, next_words: Likeliest }

fn run(job: Job, text: Corpus, plan: Plan, collected: Rows, settings: Settings) -> Done {
  proved require collected.has_buckets(text.parts, plan, job.from, job.to)

  found = phrases_of(job, text, plan, collected, settings.max_length)
  (vocabulary, limit) = (text.vocabulary, settings.max_continuations)
  Done {
    job,
    lines: lines.of_phrases(found, if job.share is none { 1 } else { 2 }, vocabulary, limit),
    next_words: second_words(if job.share is none { [] } else { found }, vocabulary, limit),
  }
}

// A common word is found once for each of its buckets, with that bucket's continuations.
fn second_words(found: [Phrase], vocabulary: Vocabulary, limit: Size) -> Likeliest {
  proved require has_families(found), found.is_empty() or found[0].length == 1
  proved require every phrase in found { phrase.length >= 1 }
  claim result.limit == limit and result.offered == continuations_in(found, 2, vocabulary)

  var all = Likeliest.new(limit), in_bucket = Likeliest.new(limit), at = 0
  while at < found.size {
    invariant 0 <= at <= found.size and (at == found.size or found[at].length == 1)
    invariant all.offered == continuations_in(found[..at], 2, vocabulary)

    in_bucket.find(found[at..], vocabulary)
    all.merge(in_bucket)
    at += found[at].family
  }

  all
}

fn phrases_of(
  job: Job,
  text: Corpus,
  plan: Plan,
  collected: Rows,
  max_length: Length,
) -> List<Phrase> {
  proved require collected.has_buckets(text.parts, plan, job.from, job.to)

  // It finds the frequent phrases of its buckets, with their exact counts.
  claim are_found(result, phrases_in(text, plan, job.from, job.to, max_length), text.parts, plan)

  runs = pool.borrow(
    Sorters,
    _ => Sorter.new(),
    (edit sorter) => sorter.sort(text, plan, collected, job.from, job.to, max_length),
  )

  phrases.count(runs)
}

// Puts the lines in order. `early` has the jobs that finished before the one at `next_bucket`. A
// common word's line comes before those of its phrases, so they're `held` until it can be written.
type Queue {
  next_bucket: Size = 0,
  early: Map<Size, Done> = Map(),
  is_holding: Bool = false,
  held: List<List<u8>> = [],
  next_words: Likeliest,
}

// Returns the pieces that are ready to print.
fn Queue.add(edit self, take done: Done, text: Corpus) -> List<List<u8>> {
  var ready = List<List<u8>>()
  first_bucket = done.job.from
  @early[first_bucket] = done
  while @early.swap_remove(@next_bucket) is some(next) {
    @next_bucket = next.job.to
    @hold(next, text)
    if not @is_holding { ready.append(@held.take()) }
  }

  ready
}

fn Queue.hold(edit self, take done: Done, text: Corpus) {
  @held.push(take done.lines)
  share = done.job.share else return
  if share.is_first {
    (@is_holding, @next_words) = (true, Likeliest.new(@next_words.limit))
  }

  if not @is_holding { return }

  @next_words.merge(done.next_words)
  if @next_words.is_settled(text.min_count, share.largest_later) {
    @held.insert(0, lines.of_word(share.word, @next_words.best, text.vocabulary))
    @is_holding = false
  }
}
