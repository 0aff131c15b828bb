// Says which phrases each bucket lists, and shows that they're the frequent phrases of the whole
// text. None of this is built.
import ./buckets { Plan, Router, are_starts, size_in }
import ./codes { Unit, first_lead, read, unit_count }
import ./corpus { Corpus }
import ./parts { Part }
import ./frequent {
  Query, are_counted, follow_on, is_whole, longer_phrases, occurrences, phrases_from, words_of,
}
import ./phrases { Phrase, has_families, words_at }
import ./runs { Run, next_of, size_of, total_at }

// How often some units are in the text. Each occurrence belongs to the part where it starts.
pub spec fn count_in(parts: [Part], phrase: [Unit]) -> Int {
  parts.sum(part => count_before(part.units, phrase, part.size))
}

pub spec fn count_before(units: [Unit], phrase: [Unit], end: Int) -> Int {
  range_list(0, end).count(at => phrase.is_prefix_of(suffix_at(units, at)))
}

pub spec fn suffix_at(units: [Unit], at: Int) -> [Unit] { units.slice(at, units.size) else [] }

// The spec's rule: a phrase is listed if it meets the threshold and has no cut in it.
pub spec fn is_frequent(text: Corpus, phrase: [Unit], max_length: Int) -> Bool {
  is_whole(phrase)
    and words_of(phrase).size <= max_length
    and not phrase.has(0)
    and count_in(text.parts, phrase) >= text.min_count
}

// The phrases of the buckets `from..to`, in order.
pub spec fn phrases_in(
  text: Corpus,
  plan: Plan,
  from: Int,
  to: Int,
  max_length: Int,
) -> [List<Unit>] {
  opaque

  decreases max(to - from, 0)

  if to <= from { return [] }
  earlier = phrases_in(text, plan, from, to - 1, max_length)
  bucket = plan.buckets.get(to - 1) else return earlier
  earlier + phrases_of_units(query_for(text, plan, to - 1, max_length), bucket.from, bucket.to)
}

pub spec fn phrases_of_units(query: Query, from: Int, to: Int) -> [List<Unit>] {
  opaque

  decreases max(to, 0)

  if not 0 <= from < to <= unit_count { return [] }
  phrases_of_units(query, from, to - 1) + phrases_from(query, [Unit(to - 1)])
}

pub spec fn query_for(text: Corpus, plan: Plan, bucket: Int, max_length: Int) -> Query {
  Query {
    suffixes: suffixes_in(text.parts, plan.router, bucket),
    min_count: text.min_count,
    max_length,
  }
}

pub spec fn suffixes_in(parts: [Part], router: Router, bucket: Int) -> [List<Unit>] {
  last = parts.last() else return []
  suffixes_in(parts[..parts.size - 1], router, bucket)
    + suffixes_at(last.units, router.positions(last.units, bucket, last.size))
}

pub spec fn suffixes_at(units: [Unit], positions: [Int]) -> [List<Unit>] {
  positions.map(at => suffix_at(units, at))
}

// A phrase of one unit has the vocabulary's count. A common word's is for `lines.of_word` to print.
pub spec fn is_count(count: Int, phrase: [Unit], parts: [Part], plan: Plan) -> Bool {
  if phrase.size == 1 {
    plan.is_shared(phrase[0]) or plan.unit_counts.get(phrase[0]) == count
  } else {
    count == count_in(parts, phrase)
  }
}

// There's a run for each phrase, whose total is the phrase's count.
pub spec fn are_runs_of(runs: [Run], phrases: [List<Unit>], parts: [Part], plan: Plan) -> Bool {
  runs.size == phrases.size and follow_on(phrases, []) and every at, phrase in phrases {
    runs[at].length == words_of(phrase).size
      and runs[at].last_word == read(phrase).word
      and is_count(total_at(runs, at), phrase, parts, plan)
  }
}

// What was found is these phrases, each with its words and its count.
pub spec fn are_found(found: [Phrase], expected: [List<Unit>], parts: [Part], plan: Plan) -> Bool {
  found.size == expected.size and has_families(found) and every at, phrase in expected {
    words_at(found, at) == words_of(phrase)
      and found[at].length == words_of(phrase).size
      and is_count(found[at].count, phrase, parts, plan)
  }
}

// Each frequent phrase of several units is listed once, by its own bucket, and no other is.
pub proof fn lists_each_frequent_phrase(
  text: Corpus,
  plan: Plan,
  from: Int,
  to: Int,
  max_length: Int,
  phrase: [Unit],
) {
  require 0 <= from <= to <= plan.buckets.size, max_length >= 1, phrase.size > 1
  decreases to
  claim phrases_in(text, plan, from, to, max_length).count_of(phrase) == Int(
    is_frequent(text, phrase, max_length)
      and from <= plan.router.bucket_for(phrase[0], phrase[1]) < to
  )

  if from == to { return }
  lists_each_frequent_phrase(text, plan, from, to - 1, max_length, phrase)
  bucket = plan.buckets[to - 1]
  units_list_each_once(query_for(text, plan, to - 1, max_length), bucket.from, bucket.to, phrase)
  bucket_has_occurrences(text.parts, plan.router, to - 1, phrase)
}

// A word of one unit is listed once, by its own bucket, unless it's shared among several.
pub proof fn lists_each_short_word(
  text: Corpus,
  plan: Plan,
  from: Int,
  to: Int,
  max_length: Int,
  unit: Unit,
) {
  require 0 <= from <= to <= plan.buckets.size, max_length >= 1, not plan.is_shared(unit)
  decreases to
  claim phrases_in(text, plan, from, to, max_length).count_of([unit])
    == Int(unit < first_lead and from <= plan.router.bucket_for(unit, 0) < to)

  if from == to { return }
  lists_each_short_word(text, plan, from, to - 1, max_length, unit)
  bucket = plan.buckets[to - 1]
  units_list_each_once(query_for(text, plan, to - 1, max_length), bucket.from, bucket.to, [unit])
}

proof fn units_list_each_once(query: Query, from: Int, to: Int, phrase: [Unit]) {
  require 1 <= from <= to <= unit_count, phrase.size > 0
  decreases to
  claim phrases_of_units(query, from, to).count_of(phrase) == Int(
    from <= phrase[0] < to
      and if phrase.size == 1 { is_whole(phrase) } else { frequent.is_listed(query, phrase) }
  )

  if from == to { return }
  units_list_each_once(query, from, to - 1, phrase)
  frequent.lists_what_is_frequent(query, [Unit(to - 1)], unit_count, phrase)
  frequent.lists_each_once(query, [Unit(to - 1)], unit_count, phrase)
}

// All of a phrase's occurrences are in one bucket.
pub proof fn bucket_has_occurrences(parts: [Part], router: Router, bucket: Int, phrase: [Unit]) {
  require phrase.size > 1, bucket >= 0
  decreases parts.size
  claim occurrences(suffixes_in(parts, router, bucket), phrase)
    == if phrase[1] != 0 and router.bucket_for(phrase[0], phrase[1]) == bucket {
      count_in(parts, phrase)
    } else {
      0
    }

  last = parts.last() else return
  bucket_has_occurrences(parts[..parts.size - 1], router, bucket, phrase)
  part_has_occurrences(last.units, router, bucket, phrase, last.size)
}

proof fn part_has_occurrences(
  units: [Unit],
  router: Router,
  bucket: Int,
  phrase: [Unit],
  end: Int,
) {
  require phrase.size > 1, bucket >= 0, end >= 0
  decreases end
  claim occurrences(suffixes_at(units, router.positions(units, bucket, end)), phrase)
    == if phrase[1] != 0 and router.bucket_for(phrase[0], phrase[1]) == bucket {
      count_before(units, phrase, end)
    } else {
      0
    }

  if end > 0 { part_has_occurrences(units, router, bucket, phrase, end - 1) }
}

// No phrase is more frequent than its bucket is large.
pub proof fn count_fits_bucket(parts: [Part], plan: Plan, phrase: [Unit]) {
  require plan.is_for(parts),
    phrase.size > 1,
    phrase[1] != 0,
    1 <= phrase[0] < plan.unit_counts.size
  claim count_in(parts, phrase) <= plan.size_of(plan.router.bucket_for(phrase[0], phrase[1]))

  bucket = plan.router.bucket_for(phrase[0], phrase[1])
  bucket_has_occurrences(parts, plan.router, bucket, phrase)
  size_counts_suffixes(parts, plan.starts, plan.router, plan.buckets.size, bucket)
}

proof fn size_counts_suffixes(
  parts: [Part],
  all_starts: [List<u32>],
  router: Router,
  bucket_count: Int,
  bucket: Int,
) {
  require all_starts.size == parts.size, 0 <= bucket < bucket_count
  require every index, part in parts { are_starts(all_starts[index], part, router, bucket_count) }
  decreases parts.size
  claim suffixes_in(parts, router, bucket).size == all_starts.sum(starts => size_in(starts, bucket))

  if parts.is_empty() { return }
  size_counts_suffixes(
    parts[..parts.size - 1],
    all_starts[..parts.size - 1],
    router,
    bucket_count,
    bucket,
  )
}

pub proof fn join_runs(
  a: [Run],
  of_a: [List<Unit>],
  b: [Run],
  of_b: [List<Unit>],
  parts: [Part],
  plan: Plan,
) {
  require are_runs_of(a, of_a, parts, plan), are_runs_of(b, of_b, parts, plan)
  claim are_runs_of(a + b, of_a + of_b, parts, plan)

  frequent.totals_of_joined(a, b)
}

// Takes the runs of one first unit from the counts in its bucket to those in the text. They're
// `sorted` as the sort left them, and `runs` once the first has the suffixes that had no rows.
pub proof fn count_in_text(
  text: Corpus,
  plan: Plan,
  bucket: Int,
  max_length: Int,
  unit: Unit,
  sorted: [Run],
  runs: [Run],
) {
  spec query = query_for(text, plan, bucket, max_length)

  require bucket >= 0, unit > 0, are_counted(sorted, phrases_from(query, [unit]), query.suffixes)
  require if unit < first_lead {
    runs.size == sorted.size > 0
      and runs[1..] == sorted[1..]
      and runs[0].length == sorted[0].length
      and runs[0].last_word == sorted[0].last_word
      and is_count(size_of(runs), [unit], text.parts, plan)
  } else {
    runs == sorted
  }

  claim are_runs_of(runs, phrases_from(query, [unit]), text.parts, plan)

  longer = longer_phrases(query, [unit], unit_count)
  frequent.longer_phrases_follow_on(query, [unit], unit_count)
  frequent.family_follows_on([], unit, longer)
  prove every phrase in longer {
    phrase.size > 1 and occurrences(query.suffixes, phrase) == count_in(text.parts, phrase)
  } by {
    frequent.lists_what_is_frequent(query, [unit], unit_count, phrase)
    bucket_has_occurrences(text.parts, plan.router, bucket, phrase)
  }

  if unit < first_lead {
    frequent.totals_of_joined([runs[0]], runs[1..])
    frequent.totals_of_joined([sorted[0]], sorted[1..])
    prove runs == [runs[0]] + runs[1..] and sorted == [sorted[0]] + sorted[1..]
    prove next_of(runs, 1, runs[0].length) == runs.size
  }
}
