import ./samples { corpus_of }

test "rare first words share a bucket, and a common one is divided by the words that follow" {
  plan = Plan.new(corpus_of("a a a b a c a. b d a."), 2)
  expect plan.buckets.map(bucket => (bucket.from, bucket.to))
    == [(1, 2), (1, 2), (1, 2), (2, 3), (3, 5)]
  expect [0, 1, 2, 3, 4].map(bucket => plan.size(bucket)) == [2, 1, 1, 2, 2]
}
