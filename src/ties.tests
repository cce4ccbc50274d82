type Third = Int where 0 <= it <= 3

test "the ties are those of dealing every possible hand" (thirds: [Third; 6]) {
  // Tract 0 has two neighbors, so there are 10 hands from the 5 other tracts. Tract 5 has none.
  rates = thirds.map(third => F64(third) / 3.0)
  var hands = Tally {}
  for a in 1..6 {
    for b in 1..a {
      if rates[a] == rates[b] == max(rates[1], rates[2]) { hands.as_high += 1 }
      if rates[a] == rates[b] == min(rates[1], rates[2]) { hands.as_low += 1 }
    }
  }

  // A tenth of 1,001 is just over 100, and a part of a shuffle isn't counted.
  found = floors(Neighbors.of(6, [(0, 1), (0, 2), (3, 4)]), rates, 1001)
  expect found[0].as_high == 1001 * hands.as_high / 10
  expect found[0].as_low == 1001 * hands.as_low / 10
  expect found[5] == Tally {}
}

test "a rate of minus zero ties with zero" {
  found = floors(Neighbors.of(3, [(0, 1)]), [0.5, 0.0, -0.0], 100)
  expect found[0] == Tally { as_high: 100, as_low: 100 }
}
