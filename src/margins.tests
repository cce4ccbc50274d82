import ./helpers { estimate }
import ./tracts { People }

// The margins of these counts out of 1,000, once they're moved to a rate of 10%.
fn moved_margins(counts: [People], margin_of: fn(F64) -> F64) -> List<F64> {
  estimates = counts.map(count => estimate(count, 1000, margin_of(F64(count))))
  variances_at(0.1, estimates).map(variance => variance.sqrt() * 1.645 * 1000.0)
}

fn survey_margin(count: F64) -> F64 { 6.0 * (count * (1.0 - count / 1000.0)).sqrt() }

test "a rate's margin follows the Census Bureau's formulas" {
  // sqrt(50² - 0.2² × 150²) is 40.
  expect (published_variance(estimate(200, 1000, 50, 150)).sqrt() * 1.645).is_near(0.04, 1e-12)

  // 30² - 0.2² × 200² is negative, and sqrt(30² + 0.2² × 200²) is 50.
  expect (published_variance(estimate(200, 1000, 30, 200)).sqrt() * 1.645).is_near(0.05, 1e-12)
}

test "margins that cancel in the Bureau's formula leave nothing" {
  // In each, the count's margin is just its share of the population's.
  expect published_variance(estimate(476, 1104, 119, 276)) == 0.0
  expect published_variance(estimate(150, 2200, 15, 220)) == 0.0
}

test "the formula is the one that exact arithmetic chooses, at the line and beside it" (
  part: u8,
  rest: u8,
  size: u8,
  width: u8,
) {
  whole = Int(part) + Int(rest) + 1
  (count, population) = (Int(part) * (Int(size) + 1), whole * (Int(size) + 1))
  count_margin = max(Int(part) * Int(width) + each(-1, 0, 1), 0)
  population_margin = whole * Int(width)
  (own, share) = (i128(count_margin * population), i128(count * population_margin))
  exact = if own >= share { own * own - share * share } else { own * own + share * share }
  found = published_variance(estimate(count, population, F64(count_margin), F64(population_margin)))
  expect (found * 1.645.powi(2) * F64(population).powi(4)).is_near(F64(exact), F64(exact) * 1e-9)
}

test "tracts that were surveyed alike get the same margin, whatever their counts" {
  margins = moved_margins([5, 40, 100, 300, 990], count => survey_margin(count))
  expect margins.all(margin => margin.is_near(survey_margin(100.0), 1e-9))
}

test "a count of nobody or of everybody is taken to have the margin of a count of 4" {
  margins = moved_margins([0, 3, 100, 1000], count => survey_margin(count.clamp(4.0, 996.0)))
  expect margins.all(margin => margin.is_near(survey_margin(100.0), 1e-9))
}

test "a count of nobody or of everybody isn't taken as exact when the others aren't" {
  extreme: People = each(0, 3, 997, 1000)
  margins = moved_margins([extreme, 4, 100, 300], count => {
    if count == F64(extreme) { 0.0 } else { survey_margin(count) }
  })

  expect margins[0].is_near(survey_margin(100.0) / 3.0.sqrt(), 1e-9)
}

test "the usual variance is the median, for tracts of any size" {
  // Variance × population is 1, 4 and 900 for these, and a third of 4 is the least for the last.
  estimates = [(100, 10.0), (400, 40.0), (1000, 948.7)].map(((population, error)) => {
    estimate(population / 2, population, 1.645 * error)
  })

  expect variances_at(0.5, estimates + [estimate(0, 200, 0.0)])[3].is_near(4.0 / 3.0 / 200.0, 1e-12)
}

test "a margin is moved all the way even if the higher rates are in the larger tracts" {
  estimates = [(10, 500), (200, 2000), (2400, 8000)].map(((count, population)) => {
    estimate(
      count,
      population,
      1.645 * 3.0 * (F64(count * (population - count)) / F64(population)).sqrt(),
    )
  })

  for at, variance in variances_at(0.1, estimates) {
    expect (variance * F64(estimates[at].population)).is_near(9.0 * 0.09, 1e-9)
  }
}

test "margins that don't grow with the count are left as they are" {
  fixed = each(0.0, 25.0)
  expect moved_margins([0, 40, 100, 300], _ => fixed).all(margin => margin.is_near(fixed, 1e-9))
  expect moved_margins([100, 400], count => 1000.0 / count)[1].is_near(2.5, 1e-9)
}

test "a margin is never moved further than a survey's would be" {
  expect moved_margins([100, 400], count => count)[1].is_near(400.0 * (0.09 / 0.24).sqrt(), 1e-9)
}

test "a moved variance is finite, and an exact count that isn't extreme stays exact" (
  estimates: List<Estimate>,
  overall: u8,
) {
  for at, variance in variances_at(F64(overall) / 255.0, estimates) {
    expect 0.0 <= variance < F64.infinity()
    expect published_variance(estimates[at]) > 0.0 or is_extreme(estimates[at]) or variance == 0.0
  }
}

test "taking tracts away leaves just the figures of the others" (
  removed: List<Estimate>,
  first: Estimate,
  others: List<Estimate>,
) {
  kept = Sums.of([first] + others)
  left = Sums.of(removed + [first] + others).without(Sums.of(removed))
  expect (left.count, left.population, left.margin())
    == (kept.count, kept.population, kept.margin())
}

test "a huge margin that's taken away doesn't swallow a small one" {
  (huge, small) = (estimate(5, 10, 1e10, 1e10), estimate(5, 10, each(0.0, 0.1, 1e-120, 5e-324)))
  expect Sums.of([huge, small]).without(Sums.of([huge])).margin() == Sums.of([small]).margin()
}

test "a total's margin is the unrounded root of the sum of the squares" (parts: List<u16>) {
  squares = parts.sum(part => Int(part) * Int(part))
  expect of_total(parts.map(part => F64(part))) == F64(squares).sqrt()
}

test "a total's margin is exact if it can be written exactly" {
  size = F64(each(0..200))
  scale = each(10.0, 1000.0)
  expect of_total([3.0 * size / scale, 4.0 * size / scale]) == 5.0 * size / scale
}

test "a part with no margin leaves the other's as it is, however small or large" {
  margin: Margin = each(0.0, 5e-324, 1e-200, 0.1, 14.142135623730951, 1e10)
  expect of_total([margin]) == margin and of_total([0.0, margin]) == margin
}

test "a total's margin doesn't depend on the order of its parts" (parts: List<Margin>) {
  expect of_total(parts) == of_total(parts.sorted_by(margin => margin))
}
