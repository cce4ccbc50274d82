import ./helpers { estimate }
import ./tracts { People }

// The margins of these counts out of 1,000, once they're moved to a rate of 10%.
fn margins_at_a_tenth(counts: [People], margin_of: fn(F64) -> F64) -> List<F64> {
  estimates = counts.map(count => estimate(count, 1000, margin_of(F64(count))))
  variances_at(0.1, estimates).map(variance => variance.sqrt() * 1.645 * 1000.0)
}

fn survey_margin(count: F64) -> F64 { 6.0 * (count * (1.0 - count / 1000.0)).sqrt() }

test "tracts that were surveyed alike get the same margin, whatever their counts" {
  moved = margins_at_a_tenth([5, 40, 100, 300, 990], count => survey_margin(count))
  expect moved.all(margin => margin.is_near(survey_margin(100.0), 1e-9))
}

test "a count of nobody or of everybody is taken to have the margin of a count of 4" {
  moved = margins_at_a_tenth([0, 3, 100, 1000], count => survey_margin(count.clamp(4.0, 996.0)))
  expect moved.all(margin => margin.is_near(survey_margin(100.0), 1e-9))
}

test "a count of nobody or of everybody isn't taken as exact when the others aren't" {
  lopsided: People = each(0, 3, 997, 1000)
  moved = margins_at_a_tenth([lopsided, 4, 100, 300], count => {
    if count == F64(lopsided) { 0.0 } else { survey_margin(count) }
  })

  expect moved[0].is_near(survey_margin(100.0) / 3.0.sqrt(), 1e-9)
}

test "the usual variance is the median, for tracts of any size" {
  // Variance × population is 1, 4 and 900 for these, and a third of 4 is the least for the last.
  estimates = [(100, 10.0), (400, 40.0), (1000, 948.7)].map(((population, error)) => {
    estimate(population / 2, population, 1.645 * error)
  })

  expect variances_at(0.5, estimates + [estimate(0, 200, 0.0)])[3].is_near(4.0 / 3.0 / 200.0, 1e-12)
}

test "a margin is moved all the way even if the higher rates are in the larger tracts" {
  estimates = [(10, 500), (200, 2000), (2400, 8000)].map(((count, population)) => {
    estimate(
      count,
      population,
      1.645 * 3.0 * (F64(count * (population - count)) / F64(population)).sqrt(),
    )
  })

  for at, variance in variances_at(0.1, estimates) {
    expect (variance * F64(estimates[at].population)).is_near(9.0 * 0.09, 1e-9)
  }
}

test "margins that don't grow with the count are left as they are" {
  fixed = each(0.0, 25.0)
  expect margins_at_a_tenth([0, 40, 100, 300], _ => fixed)
    .all(margin => margin.is_near(fixed, 1e-9))
  expect margins_at_a_tenth([100, 400], count => 1000.0 / count)[1].is_near(2.5, 1e-9)
}

test "a margin is never moved further than a survey's would be" {
  expect margins_at_a_tenth([100, 400], count => count)[1]
    .is_near(400.0 * (0.09 / 0.24).sqrt(), 1e-9)
}

test "a moved variance is finite, and an exact count that isn't lopsided stays exact" (
  estimates: List<Estimate>,
  overall: u8,
) {
  for at, variance in variances_at(F64(overall) / 255.0, estimates) {
    expect 0.0 <= variance < F64.infinity()
    expect published_variance(estimates[at]) > 0.0 or is_lopsided(estimates[at]) or variance == 0.0
  }
}
