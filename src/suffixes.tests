import ./samples { corpus_of }

// Shows each run of truncated suffixes as its words and its size.
fn shown(text: Str, min_count: Int = 1, max_length: Length = max_words) -> Text {
  numbered = corpus_of(text, min_count)
  plan = Plan.new(numbered, 1 << 15)
  if plan.buckets.is_empty() { return "" }

  var collected = Rows.new(plan.size(0)), sorter = Sorter.new()
  collected.collect(numbered, plan, 0, 1)
  var letters = "", runs = List<Text>()
  for run in sorter.sort(numbered, plan, collected, 0, 1, max_length) {
    letters.truncate(run.length - 1)
    letters.add(numbered.vocabulary.text(run.last_word).utf8_lossy())
    runs.push("{letters}{run.size}")
  }

  runs.join(" ")
}

test "suffixes are sorted by word number, and stop at a sentence end" {
  expect shown("") == ""
  expect shown("b a b. b c") == "b1 ba0 bab1 bc1 a0 ab1 c1"
}

test "suffixes stop at the greatest length" {
  expect shown("a a a a", max_length: 2) == "a1 aa3"
  expect shown("a b a", max_length: 1) == "a2 b1"
  expect shown("a b c d e f g").starts_with("a0 ab0 abc0 abcd0 abcde0 abcdef1 b0")
}

test "suffixes stop where too few begin the same way" {
  expect shown("a b a. a b b. a a", min_count: 2) == "a3 ab2 b3"
}
