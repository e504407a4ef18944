type Part = Int where 1 <= it <= 10_000_000_000_000  // up to the largest Amount, in fils
type Parts = List<Part> where 1 <= it.size <= 100

test "the shares are those of the library's largest remainder method" (cost: Amount, parts: Parts) {
  weights = parts.map(part => Int(part))
  expect spread(cost, weights) == Aed(cost).split_by_weights(weights)
}

test "a part of zero gets nothing, and changes no other share" (
  cost: Amount,
  parts: Parts,
  place: u8,
) {
  var weights = parts.map(part => Int(part))
  var expected = spread(cost, weights)
  at = place % (parts.size + 1)
  weights.insert(at, 0)
  expected.insert(at, 0)
  expect spread(cost, weights) == expected
}

test "every part may be zero if there's nothing to share" { expect spread(0, [0, 0]) == [0, 0] }

test "of a hundred equal parts, the earliest get the spare fils" {
  expect spread(99_999_999_999.99, List.filled(100, 10_000_000_000_000))
    == List.filled(99, Aed(1_000_000_000)) + [999_999_999.99]
}
