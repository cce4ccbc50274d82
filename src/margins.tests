import ./helpers { estimate }

test "a rate's margin follows the Census Bureau's formulas" {
  // sqrt(50² - 0.2² × 150²) is 40.
  expect (published_variance(estimate(200, 1000, 50, 150)).sqrt() * 1.645).is_near(0.04, 1e-12)

  // 30² - 0.2² × 200² is negative, and sqrt(30² + 0.2² × 200²) is 50.
  expect (published_variance(estimate(200, 1000, 30, 200)).sqrt() * 1.645).is_near(0.05, 1e-12)
}

test "margins that cancel in the Bureau's formula leave nothing" {
  // In each, the count's margin is just its share of the population's.
  expect published_variance(estimate(476, 1104, 119, 276)) == 0.0
  expect published_variance(estimate(150, 2200, 15, 220)) == 0.0
}

test "the formula is the one that exact arithmetic chooses, at the line and beside it" (
  part: u8,
  rest: u8,
  size: u8,
  width: u8,
) {
  whole = Int(part) + Int(rest) + 1
  (count, population) = (Int(part) * (Int(size) + 1), whole * (Int(size) + 1))
  count_margin = max(Int(part) * Int(width) + each(-1, 0, 1), 0)
  population_margin = whole * Int(width)
  (own, share) = (i128(count_margin * population), i128(count * population_margin))
  exact = if own >= share { own * own - share * share } else { own * own + share * share }
  found = published_variance(estimate(count, population, F64(count_margin), F64(population_margin)))
  expect (found * 1.645.powi(2) * F64(population).powi(4)).is_near(F64(exact), F64(exact) * 1e-9)
}

test "taking tracts away leaves just the figures of the others" (
  removed: List<Estimate>,
  first: Estimate,
  others: List<Estimate>,
) {
  kept = Sums.of([first] + others)
  left = Sums.of(removed + [first] + others).without(Sums.of(removed))
  expect (left.count, left.population, left.margin())
    == (kept.count, kept.population, kept.margin())
}

test "a huge margin that's taken away doesn't swallow a small one" {
  (huge, small) = (estimate(5, 10, 1e10, 1e10), estimate(5, 10, each(0.0, 0.1, 1e-120, 5e-324)))
  expect Sums.of([huge, small]).without(Sums.of([huge])).margin() == Sums.of([small]).margin()
}

test "a total's margin is the unrounded root of the sum of the squares" (parts: List<u16>) {
  squares = parts.sum(part => Int(part) * Int(part))
  expect of_total(parts.map(part => F64(part))) == F64(squares).sqrt()
}

test "a total's margin is exact if it can be written exactly" {
  size = F64(each(0..200))
  scale = each(10.0, 1000.0)
  expect of_total([3.0 * size / scale, 4.0 * size / scale]) == 5.0 * size / scale
}

test "a part with no margin leaves the other's as it is, however small or large" {
  margin: Margin = each(0.0, 5e-324, 1e-200, 0.1, 14.142135623730951, 1e10)
  expect of_total([margin]) == margin and of_total([0.0, margin]) == margin
}

test "a total's margin doesn't depend on the order of its parts" (parts: List<Margin>) {
  expect of_total(parts) == of_total(parts.sorted_by(margin => margin))
}
