import ./samples { corpus_of }

test "only the positions in the range of buckets are collected" {
  numbered = corpus_of("a b a c b a d")
  plan = Plan.new(numbered, 3)
  expect plan.buckets.map(bucket => (bucket.from, bucket.to)) == [(1, 2), (2, 4), (4, 5)]

  var positions = Positions.new(3)
  positions.collect(numbered, plan, 1, 2)
  bytes = positions.in_part(plan, 1, 0)
  expect [0, 3, 6].map(at => position_at(bytes, at)) == [1, 3, 4]
}
