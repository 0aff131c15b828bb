// Divides a pass into jobs, each of which one core sorts and counts.
import ./buckets { Bucket, Plan }
import ./codes { Unit }
import ./listed { count_in }
import ./parts { Part }
import ./passes { Pass }
import ./ranges
import ./vocabulary { Word, cut }

// The buckets `from..to`, which have either whole first words or a share of one common word.
pub data Job { from: Size, to: Size, share: Share? = none }

// `largest_later` is the size of the word's largest bucket in any later job.
pub data Share { word: Word, is_first: Bool, largest_later: Size }

pub fn divide(plan: Plan, sizes: [Size], pass: Pass, job_size: Size) -> List<Job> {
  proved require pass.from <= pass.to, are_sizes(sizes, plan)

  // Every bucket of the pass is in exactly one job.
  claim are_in_turn(result, pass.from, pass.to)
  claim every job in result { job.has_its_share(plan) }

  // A job is over the size only if it's a single bucket.
  claim every job in result {
    job.to == job.from + 1 or sizes[job.from..job.to].sum() <= job_size
  }

  var jobs = List<Job>(), start = pass.from
  alikes = plan.buckets[pass.from..pass.to].chunks_by(common_word)
  for done, alike in alikes {
    invariant start == pass.from + alikes[..done].sum(each => each.size)

    proof piece_is_in_place(alikes, done)
    prove alike == plan.buckets[start..start + alike.size]
    divided = ranges.divide(sizes[start..start + alike.size], job_size)
    for at, range in divided {
      invariant are_in_turn(jobs, pass.from, start + if at == 0 { 0 } else { divided[at - 1].to })

      (from, to) = (start + range.from, start + range.to)
      jobs.push(Job { from, to, share: share_of(plan, sizes, from, to) })
    }

    start += alike.size
  }

  jobs
}

pub spec fn are_in_turn(jobs: [Job], from: Int, to: Int) -> Bool {
  (if jobs.last() is some(last) { last.to } else { from }) == to and every at, job in jobs {
    from <= job.from < job.to <= to and job.from == if at == 0 { from } else { jobs[at - 1].to }
  }
}

pub spec fn are_sizes(sizes: [Size], plan: Plan) -> Bool {
  sizes.size == plan.buckets.size and every bucket, size in sizes { size == plan.size_of(bucket) }
}

pub spec fn Job.has_its_share(self, plan: Plan) -> Bool {
  @from < @to <= plan.buckets.size
    and if @share is some(share) {
      (every bucket in plan.buckets[@from..@to] { bucket.is_shared and bucket.from == share.word })
        and share.is_first == (every bucket in plan.buckets[..@from] { bucket.from != share.word })
        and every later in @to..plan.buckets.size {
          plan.buckets[later].from != share.word or plan.size_of(later) <= share.largest_later
        }
    } else {
      every bucket in plan.buckets[@from..@to] { not bucket.is_shared }
    }
}

// No continuation that a later job finds is more frequent than `largest_later`.
pub proof fn bounds_later_counts(job: Job, parts: [Part], plan: Plan, phrase: [Unit]) {
  require job.has_its_share(plan), plan.is_for(parts), phrase.size > 1, phrase[1] != 0
  require plan.router.bucket_for(phrase[0], phrase[1]) >= job.to
  claim if job.share is some(share) and share.word == phrase[0] {
    count_in(parts, phrase) <= share.largest_later
  }

  if job.share is some(share) and share.word == phrase[0] {
    prove plan.buckets[job.from].is_shared and plan.buckets[job.from].from == share.word
    listed.count_fits_bucket(parts, plan, phrase)
  }
}

fn common_word(bucket: Bucket) -> Word {
  if bucket.is_shared { Word(bucket.from) } else { cut }
}

fn share_of(plan: Plan, sizes: [Size], from: Size, to: Size) -> Share? {
  proved require are_sizes(sizes, plan), from < to <= sizes.size
  proved require every bucket in plan.buckets[from..to] {
    common_word(bucket) == common_word(plan.buckets[from])
  }

  claim Job { from, to, share: result }.has_its_share(plan)

  proof plan.buckets_are_in_order()
  buckets = plan.buckets
  word = buckets[from].from
  if not buckets[from].is_shared { return none }

  Share {
    word: Word(word),
    is_first: from == 0 or buckets[from - 1].from != word,
    largest_later: sizes[to..buckets.partition_point(bucket => bucket.from <= word)].max() else 0,
  }
}

proof fn piece_is_in_place(pieces: [[Bucket]], at: Int) {
  require 0 <= at < pieces.size

  spec start = pieces[..at].sum(each => each.size)
  claim pieces.flat_map(each => each).slice(start, start + pieces[at].size) == pieces[at]

  prove pieces == pieces[..at] + [pieces[at]] + pieces[at + 1..]
  prove pieces[..at].flat_map(each => each).size == start
}
