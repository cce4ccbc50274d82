// Moves each margin to what it would have been at the overall rate. This step is our own, and not
// the Census Bureau's.
//
// A survey's margin grows with its count. So a count that's low by luck looks precise, and one
// that's high by luck looks vague. If those margins were believed, a district of noisy tracts would
// seem cold.
import math
import ./margins { published_variance }
import ./tracts { Estimate }

// Margins stop shrinking near a count of zero, whose margin is about that of this count.
const least_count = 4.0

// A tract with a lopsided count gets at least this share of the usual variance for its size. It was
// chosen by simulation: with less, noisy districts seem cold, and with more, the rest of the map
// does.
const least_share_of_usual = 1.0 / 3.0

// Returns the variance that each estimate would have had, if it had come out at the overall rate.
pub fn variances_at(overall: F64, estimates: [Estimate]) -> List<F64> {
  power = growth(estimates)
  moved = estimates.map(estimate => {
    published_variance(estimate) * (spread_at(overall) / spread_of(estimate)).pow(power)
  })

  least = least_share_of_usual * usual_variance_per_person(estimates, moved)
  List.filled_by(estimates.size, at => {
    if not is_lopsided(estimates[at]) { return moved[at] }
    max(moved[at], least / F64(estimates[at].population))
  })
}

// A lopsided count is of almost nobody or almost everybody, so its margin says little about the
// survey. At 100%, the Bureau's formula even gives a variance of zero.
fn is_lopsided(estimate: Estimate) -> Bool { rarer_count(estimate) < least_count }

fn rarer_count(estimate: Estimate) -> F64 {
  F64(min(estimate.count, estimate.population - estimate.count))
}

// Returns the median of variance × population, over the tracts whose counts aren't lopsided.
fn usual_variance_per_person(estimates: [Estimate], variances: [F64]) -> F64 {
  var usual = List<F64>()
  for at, estimate in estimates {
    if not is_lopsided(estimate) { usual.push(variances[at] * F64(estimate.population)) }
  }

  if usual.is_empty() { return 0.0 }
  usual.sorted_by(variance => variance)[usual.size / 2]
}

// In a sample survey, the variance of a rate is in proportion to this.
fn spread_at(rate: F64) -> F64 { rate * (1.0 - rate) }

fn spread_of(estimate: Estimate) -> F64 {
  spread_at(min(max(rarer_count(estimate), least_count) / F64(estimate.population), 0.5))
}

// Estimates the power of the spread that the table's variances follow. It's 1 for a sample survey,
// and 0 if the margins don't depend on the counts.
fn growth(estimates: [Estimate]) -> F64 {
  uncertain = estimates.filter(estimate => published_variance(estimate) > 0.0)
  if uncertain.is_empty() { return 0.0 }

  // Each logarithm is compared with the spread itself. A fit of one logarithm to the other would be
  // too flat, since on average a noisy tract's spread has a lower logarithm, though it's no lower.
  mean = math.sum_of(uncertain, estimate => spread_of(estimate)) / F64(uncertain.size)
  var rise = 0.0, run = 0.0
  for estimate in uncertain {
    spread = spread_of(estimate)
    rise += (spread - mean) * (published_variance(estimate) * F64(estimate.population)).ln()
    run += (spread - mean) * spread.ln()
  }

  if run > 0.0 { (rise / run).clamp(0.0, 1.0) } else { 0.0 }
}
