import ./helpers { estimate }

fn steady_islands(rates: [Rate]) -> Steadied { steady(rates, Neighbors.of(rates.size, [])) }

fn steady_all(estimates: [Estimate]) -> Steadied { steady_islands(rates_of(estimates)) }

test "a rate keeps its published margin beside the one at the overall rate" {
  // At the overall rate of 20%, both margins would be 2 × sqrt(count × 0.8).
  rates = rates_of([estimate(3000, 30_000, 2.0 * 2700.0.sqrt()), estimate(5000, 10_000, 100)])
  expect rates.map(found => (found.value, found.population)) == [(0.1, 30_000.0), (0.5, 10_000.0)]
  expect (rates[1].survey_variance.sqrt() * 1.645).is_near(0.01, 1e-12)
  expect (rates[1].typical_variance.sqrt() * 1.645).is_near(0.008, 1e-12)
}

test "two tracts, worked by hand" {
  // The overall rate is 0.2, the noise is 0.2 × 0.8 / 100 = 0.0016, and the rates' variance is
  // 0.01. So 84% of each difference is kept, and each tract is one standard deviation away.
  steadied = steady_all([estimate(10, 100), estimate(30, 100)])
  expect steadied.overall.is_near(0.2, 1e-12)
  expect steadied.rates[0].is_near(0.116, 1e-12) and steadied.rates[1].is_near(0.284, 1e-12)
  expect steadied.scores == [-1_000_000, 1_000_000]
}

test "a small tract, or one with a wide margin, is pulled further and scores lower" {
  steadied = steady_all([
    estimate(2000, 4000),
    estimate(5, 10),
    estimate(2000, 4000, 1500),
    estimate(800, 8000),
  ])
  for shaky in [1, 2] {
    expect steadied.overall < steadied.rates[shaky] < steadied.rates[0] - 0.05
    expect 0 < steadied.scores[shaky] < steadied.scores[0]
  }
}

test "one huge margin doesn't hide the differences among the rest" {
  expect not steady_all([
    estimate(100, 1000),
    estimate(300, 1000),
    estimate(200, 1000, 1e10),
  ]).is_all_noise
}

test "equal rates score nothing, even at 0% and 100%" {
  tenths = each(0, 1, 10)
  steadied = steady_all([
    estimate(tenths * 3, 30),
    estimate(tenths * 7, 70),
    estimate(tenths * 1100, 11_000),
  ])
  expect steadied.is_all_noise and steadied.scores == [0, 0, 0]
}

test "steadying never overshoots, and a score is on its rate's side" (
  first: Estimate,
  rest: List<Estimate>,
) {
  rates = rates_of(rest + [first])
  steadied = steady_islands(rates)
  for at, raw in rates {
    (low, high) = (min(raw.value, steadied.overall), max(raw.value, steadied.overall))
    expect low - 1e-15 <= steadied.rates[at] <= high + 1e-15
    expect F64(steadied.scores[at]) * (raw.value - steadied.overall) >= 0.0
  }
}

test "a low count isn't trusted more than a high one for having a narrower margin" {
  // Both margins are 2 × sqrt(count × (1 - count / population)), and both rates are 20 points off.
  scores = steady_all([estimate(1000, 10_000, 60), estimate(5000, 10_000, 100)]).scores
  expect scores == [-1_000_000, 1_000_000]
}

test "it's all noise if either the published margins or the moved ones say so" {
  (survey_variance, typical_variance) = each((0.01, 0.0), (0.0, 0.01))
  rates =
    [0.1, 0.3].map(value => Rate { value, population: 100.0, survey_variance, typical_variance })
  expect steady_islands(rates).is_all_noise
}

test "it isn't all noise if a few tracts that touch are too far out, by their wider margins" {
  (survey_variance, typical_variance) = each((1e-4, 1e-4), (1e-4, 1e-6), (1e-6, 1e-4))
  (errors, stands_out) = each((1.81, false), (1.83, true), (-1.81, false), (-1.83, true))

  // Four of 100 tracts are that many standard errors from 50%. With 100 places to try, chance
  // allows 3.48, and the four together reach 2 × errors / sqrt(1 + 4 × (errors² - 1) / 100).
  gap = errors * 0.01
  rates = List.filled_by(100, at => Rate {
    value: if at < 4 { 0.5 + gap } else { 0.5 - gap * 4.0 / 96.0 },
    population: 1e10,
    survey_variance,
    typical_variance,
  })

  expect steady(rates, Neighbors.of(100, [(0, 1), (0, 2), (0, 3)])).is_all_noise != stands_out
  expect steady_islands(rates).is_all_noise
}
