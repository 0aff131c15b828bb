import random
import ./samples { corpus_of }

test "each bucket of a range gets its own suffixes, and no others" (seed: Int) {
  var rng = random.new(seed)
  text = List.filled_by(rng.between(1, 200), _ => {
    "w{rng.below(1 << rng.below(5))}{if rng.chance(0.1) { "." } else { "" }}"
  })

  numbered = corpus_of(text.join(" "), piece_size: 1 << rng.below(10))
  plan = Plan.new(numbered, rng.between(1, 30))
  from = rng.below(plan.buckets.size)
  to = rng.between(from + 1, plan.buckets.size)
  var collected = Rows.new(text.size)
  collected.collect(numbered, plan, from, to)
  for bucket in from..to {
    for index, part in numbered.parts {
      expected = List
        .filled_by(part.size, at => row_at(part.units, u32(at)))
        .filter(row => row[1] != 0 and plan.router.bucket_of(row[0], row[1]) == bucket)
      expect collected.in_part(plan, bucket, index) == expected
    }
  }
}

test "a row keeps a position of more than 16 bits" {
  expect position_of(row_at(List.filled(70_000, Unit(7)), 69_000)) == 69_000
}
