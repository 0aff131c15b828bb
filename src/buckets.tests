import ./samples { corpus_of }

test "only the positions in the range of buckets are collected" {
  numbered = corpus_of("a b a c b a d")
  plan = Plan.new(numbered, 3)
  expect plan.buckets.map(bucket => (bucket.from, bucket.to)) == [(1, 2), (2, 4), (4, 5)]

  var positions = Positions.new(3)
  positions.collect(numbered, plan, 1, 2)
  bytes = positions.in_part(plan, 1, 0)
  expect [0, 3, 6].map(at => position_at(bytes, at)) == [1, 3, 4]
}

test "a common word has a bucket for its sentence ends, and others for ranges of second words" {
  plan = Plan.new(corpus_of("a a a b a c a. b c a."), 2)
  expect plan.groups[0] == Group { from: 0, to: 4 }
  expect [0, 1, 2, 3].map(bucket => plan.size(bucket, bucket + 1)) == [2, 0, 2, 2]
}
