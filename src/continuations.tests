type Limit = Int where 0 <= it <= 2 * max_insertions

test "it keeps what a plain sort would" (counts: List<u8>, limit: Limit) {
  var candidates = List.filled_by(counts.size, at => {
    Continuation { word: u32(at), count: counts[at] % 4, alphabetical_rank: u32(at).reverse_bits() }
  })

  expected = candidates.sorted_by(each => (-Int(each.count), each.alphabetical_rank))
  keep_likeliest(edit candidates, limit)
  expect candidates == expected.first_items(limit)
}
