import ./helpers { estimate, grid }

// Returns what's ordinary on a map of 100 exact counts, each of 10,000 people.
fn ordinary_of(count_at: fn(Int) -> Int) -> Ordinary? {
  estimates = List.filled_by(100, at => estimate(count_at(at), 10_000))
  find_ordinary(estimates, steadying.steady(steadying.rates_of(estimates), grid(10)).scores)
}

test "the ordinary rate leaves out extreme tracts, on either side, up to about a fifth" {
  (extremes, usual, far) = (each(1, 19), each(0, 100, 10_000), each(3000, 9000))
  found = ordinary_of(at => if at < extremes { far } else { usual })
  expect found is some(ordinary) and ordinary.rate.is_near(F64(usual) / 10_000.0, 1e-6)
}

test "no tract is extreme on an even map, on a slope, or where a third are high" {
  usual = each(0, 100, 10_000)
  expect ordinary_of(_ => usual) is none
  expect ordinary_of(at => 100 * at) is none
  expect ordinary_of(at => if at < 33 { 3000 } else { 100 }) is none
}

test "a far tract only counts if it outweighs the rest" {
  // The other 99 are each one standard deviation out, and this one is 8 or 12.
  (count, counts) = each((5400, false), (5600, true))
  found = ordinary_of(at => if at == 0 { count } else { 4950 + 100 * (at % 2) })
  expect (found is not none) == counts
}

// Returns the floor of the middle tract of a row of five, in 10,000 shuffles. Each rate is
// that many standard errors of noise from the ordinary one.
fn middle_floor(errors: [F64], real_variance: F64 = 0.0) -> Tally {
  ordinary = Ordinary { rate: 0.5, real_variance, noises: List.filled(5, 1e-4) }
  row = Neighbors.of(5, [(0, 1), (1, 2), (2, 3), (3, 4)])
  ordinary.deviations(errors.map(error => 0.5 + 0.01 * error)).floors(row, 10_000)[2]
}

test "noise may be beaten by the neighbors, or by all within two steps" {
  // The normal distribution has 7.86% beyond the root of 2, and 2.27% beyond 2.
  expect middle_floor([-1.0, 1.0, 4.0, 1.0, -1.0]).as_high == 786
  expect middle_floor([1.0, 1.0, -4.0, 1.0, 1.0]).as_high == 227
  expect middle_floor([-1.0, -1.0, 0.0, -1.0, -1.0]) == Tally { as_high: 9213, as_low: 227 }
}

test "real differences add at most half to the noise" {
  // The two neighbors are 3 errors out together, beyond which is 0.13%.
  error = 1.5 * 3.0.sqrt()
  expect middle_floor([0.0, error, 0.0, error, 0.0], real_variance: each(5e-5, 1.0)).as_high == 13
}

test "one extreme neighbor is left out, and two are left to the shuffles" {
  expect middle_floor([-1.0, 30.0, 0.0, 2.0, -1.0]).as_high == 227
  expect middle_floor([0.0, 30.0, 0.0, 30.0, 0.0]) == Tally {}
}

test "a district with no extreme tract has to beat noise, or be unlikely to have none" {
  ordinary = Ordinary { rate: 0.5, real_variance: 0.0, noises: List.filled(8, 1e-4) }
  deviations = ordinary.deviations([0.49, 0.49, 0.5, 0.5, 0.5, 0.5, 0.9, 0.9])
  expect deviations.floor_for_district([0, 1], 1000) == Tally { as_high: 535, as_low: 78 }

  // Only 1 in 28 hands of six has neither extreme tract.
  expect deviations.floor_for_district([0, 1, 2, 3, 4, 5], 1000)
    == Tally { as_high: 35, as_low: 35 }
  expect deviations.floor_for_district([2, 6], 1000) == Tally {}
}
