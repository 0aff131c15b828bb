// Says which phrases are to be listed, in what order and with what counts. None of this is built:
// the sort claims to give the same, and the lemmas show that this is what the spec asks for.
//
// A suffix and a phrase are both lists of units.
import ./codes { Unit, read, unit_count }
import ./runs { Run, next_of, size_of, total_at }

pub spec data Query { suffixes: List<List<Unit>>, min_count: Int, max_length: Int }

pub spec fn occurrences(suffixes: [List<Unit>], phrase: [Unit]) -> Int {
  suffixes.count(suffix => phrase.is_prefix_of(suffix))
}

// The words whose codes are whole.
pub spec fn words_of(units: [Unit]) -> [Int] {
  if units.is_empty() { return [] }
  words_of(units[..units.size - 1]) + if is_whole(units) { [read(units).word] } else { [] }
}

pub spec fn is_whole(units: [Unit]) -> Bool { read(units).missing == 0 }

// The spec's rule: a phrase is listed if it meets the threshold and has no cut in it.
pub spec fn is_listed(query: Query, phrase: [Unit]) -> Bool {
  is_whole(phrase)
    and words_of(phrase).size <= query.max_length
    and not phrase.has(0)
    and occurrences(query.suffixes, phrase) >= query.min_count
}

// The phrases that begin with some frequent units.
pub spec fn phrases_from(query: Query, start: [Unit]) -> [List<Unit>] {
  own_phrase(start) + longer_phrases(query, start, unit_count)
}

pub spec fn own_phrase(units: [Unit]) -> [List<Unit>] {
  if is_whole(units) { [units] } else { [] }
}

// The phrases that go on from `start` with a unit that's less than `below`.
pub spec fn longer_phrases(query: Query, start: [Unit], below: Int) -> [List<Unit>] {
  opaque

  require below <= unit_count
  decreases (units_left(query, start), max(below, 0))

  if below <= 1 or words_of(start).size >= query.max_length { return [] }
  next = start + [Unit(below - 1)]
  earlier = longer_phrases(query, start, below - 1)
  if occurrences(query.suffixes, next) < query.min_count { return earlier }
  earlier + own_phrase(next) + longer_phrases(query, next, unit_count)
}

spec fn units_left(query: Query, start: [Unit]) -> Int {
  4 * max(query.max_length - words_of(start).size, 0)
    + if is_whole(start) { 4 } else { read(start).missing }
}

// There's a run for each phrase, whose total is the phrase's exact count.
pub spec fn are_counted(runs: [Run], phrases: [List<Unit>], suffixes: [List<Unit>]) -> Bool {
  runs.size == phrases.size and every at, phrase in phrases {
    runs[at].length == words_of(phrase).size
      and runs[at].last_word == read(phrase).word
      and total_at(runs, at) == occurrences(suffixes, phrase)
  }
}

// Every phrase that meets the threshold is there, and no other.
pub proof fn lists_what_is_frequent(query: Query, start: [Unit], below: Int, phrase: [Unit]) {
  require below <= unit_count, not start.has(0)
  decreases (units_left(query, start), max(below, 0))
  claim longer_phrases(query, start, below).has(phrase)
    == (goes_on(phrase, start, below) and is_listed(query, phrase))

  if goes_on(phrase, start, below) and is_whole(phrase) { has_more_words(start, phrase) }
  if below <= 1 or words_of(start).size >= query.max_length { return }
  next = start + [Unit(below - 1)]
  lists_what_is_frequent(query, start, below - 1, phrase)
  lists_what_is_frequent(query, next, unit_count, phrase)
}

// No phrase is there twice.
pub proof fn lists_each_once(query: Query, start: [Unit], below: Int, phrase: [Unit]) {
  require below <= unit_count, not start.has(0)
  decreases (units_left(query, start), max(below, 0))
  claim longer_phrases(query, start, below).count_of(phrase) <= 1

  if below <= 1 or words_of(start).size >= query.max_length { return }
  next = start + [Unit(below - 1)]
  lists_each_once(query, start, below - 1, phrase)
  lists_each_once(query, next, unit_count, phrase)
  lists_what_is_frequent(query, start, below - 1, phrase)
  lists_what_is_frequent(query, next, unit_count, phrase)
}

pub spec fn goes_on(phrase: [Unit], start: [Unit], below: Int) -> Bool {
  phrase.size > start.size and start.is_prefix_of(phrase) and phrase[start.size] < below
}

proof fn has_more_words(start: [Unit], phrase: [Unit]) {
  require start.is_prefix_of(phrase)
  decreases phrase.size
  claim words_of(start).is_prefix_of(words_of(phrase))
  claim if phrase.size > start.size and is_whole(phrase) {
    words_of(phrase).size > words_of(start).size
  }

  if phrase.size > start.size { has_more_words(start, phrase[..phrase.size - 1]) }
}

// Each phrase has `base` and more, and shares all but its last word with the phrase before it.
pub spec fn follow_on(phrases: [List<Unit>], base: [Int]) -> Bool {
  every at, phrase in phrases {
    words = words_of(phrase)
    before = if at == 0 { base } else { words_of(phrases[at - 1]) }
    is_whole(phrase)
      and words.size > base.size
      and base.is_prefix_of(words)
      and words[..words.size - 1].is_prefix_of(before)
  }
}

pub proof fn longer_phrases_follow_on(query: Query, start: [Unit], below: Int) {
  require below <= unit_count
  decreases (units_left(query, start), max(below, 0))
  claim follow_on(longer_phrases(query, start, below), words_of(start))

  if below <= 1 or words_of(start).size >= query.max_length { return }
  next = start + [Unit(below - 1)]
  longer_phrases_follow_on(query, start, below - 1)
  longer_phrases_follow_on(query, next, unit_count)
  joined_follow_on(
    longer_phrases(query, start, below - 1),
    phrases_from(query, next),
    words_of(start),
  )
}

pub proof fn family_follows_on(start: [Unit], unit: Unit, longer: [List<Unit>]) {
  require follow_on(longer, words_of(start + [unit]))
  claim follow_on(own_phrase(start + [unit]) + longer, words_of(start))
}

proof fn joined_follow_on(a: [List<Unit>], b: [List<Unit>], base: [Int]) {
  require follow_on(a, base), follow_on(b, base)
  claim follow_on(a + b, base)
}

pub proof fn rare_units_add_nothing(query: Query, start: [Unit], from: Int, to: Int) {
  require 0 <= from <= to <= unit_count
  require every unit in max(from, 1)..to {
    occurrences(query.suffixes, start + [Unit(unit)]) < query.min_count
  }

  decreases to
  claim longer_phrases(query, start, to) == longer_phrases(query, start, from)

  if from < to { rare_units_add_nothing(query, start, from, to - 1) }
}

// A total stops at a run that's no longer, so what comes after that doesn't change it.
pub proof fn totals_of_joined(a: [Run], b: [Run]) {
  claim every at in 0..b.size { total_at(a + b, a.size + at) == total_at(b, at) }
  claim every at in 0..a.size {
    if b.is_empty() or b[0].length <= a[at].length { total_at(a + b, at) == total_at(a, at) }
  }
}

// Adds the runs of one more frequent unit.
pub proof fn count_next_unit(
  query: Query,
  start: [Unit],
  unit: Unit,
  earlier: [Run],
  added: [Run],
) {
  require unit > 0, words_of(start).size < query.max_length
  require occurrences(query.suffixes, start + [unit]) >= query.min_count
  require are_counted(earlier, longer_phrases(query, start, unit), query.suffixes)
  require are_counted(added, phrases_from(query, start + [unit]), query.suffixes)
  claim are_counted(earlier + added, longer_phrases(query, start, unit + 1), query.suffixes)

  longer_phrases_follow_on(query, start + [unit], unit_count)
  count_joined(
    earlier,
    longer_phrases(query, start, unit),
    added,
    phrases_from(query, start + [unit]),
    words_of(start),
    query.suffixes,
  )
}

proof fn count_joined(
  a: [Run],
  of_a: [List<Unit>],
  b: [Run],
  of_b: [List<Unit>],
  base: [Int],
  suffixes: [List<Unit>],
) {
  require follow_on(of_a, base), follow_on(of_b, base)
  require are_counted(a, of_a, suffixes), are_counted(b, of_b, suffixes)
  claim are_counted(a + b, of_a + of_b, suffixes)

  totals_of_joined(a, b)
}

// Puts a phrase's own run before those of the longer ones.
pub proof fn count_own_phrase(query: Query, start: [Unit], own: Run, longer: [Run]) {
  require is_whole(start), own.length == words_of(start).size, own.last_word == read(start).word
  require own.size + size_of(longer) == occurrences(query.suffixes, start)
  require are_counted(longer, longer_phrases(query, start, unit_count), query.suffixes)
  claim are_counted([own] + longer, phrases_from(query, start), query.suffixes)

  longer_phrases_follow_on(query, start, unit_count)
}
