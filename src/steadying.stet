// Steadies rates by empirical Bayes: the less a tract's rate can be trusted, the nearer it's pulled
// to the overall rate.
import math
import ./margins
import ./moved_margins
import ./neighbors { Neighbors }
import ./tracts { Estimate }

// Scores are whole millionths, so that a sum of them is the same in any order, and a tie between
// two sums is exact.
pub const score_scale = 1e6

// This is the most often that noise alone may seem to set some place apart from the map.
const chance_of_standing_out = 0.05

pub data Rate {
  value: F64,
  population: F64,
  survey_variance: F64,   // as published
  typical_variance: F64,  // as it would have been at the overall rate
}

pub data Steadied {
  overall: F64,
  is_all_noise: Bool,  // the rates differ no more than noise would explain
  rates: List<F64>,
  scores: List<Int>,
}

pub fn rates_of(estimates: [Estimate]) -> List<Rate> {
  require not estimates.is_empty()

  overall = F64(estimates.sum(estimate => estimate.count))
    / F64(estimates.sum(estimate => estimate.population))
  rates_around(overall, estimates)
}

// Returns the rates, with their margins moved to `overall`, which needn't be that of all of them.
pub fn rates_around(overall: F64, estimates: [Estimate]) -> List<Rate> {
  typical_variances = moved_margins.variances_at(overall, estimates)
  List.filled_by(estimates.size, at => Rate {
    value: F64(estimates[at].count) / F64(estimates[at].population),
    population: F64(estimates[at].population),
    survey_variance: margins.published_variance(estimates[at]),
    typical_variance: typical_variances[at],
  })
}

// Noise comes from the survey, and from the luck of who happens to live in a small tract.
pub fn Rate.noise_variance(self, overall: F64, from_survey: F64) -> F64 {
  overall * (1.0 - overall) / @population + from_survey
}

// A score is how far a steadied rate is from the overall rate, measured in that steadied rate's own
// standard deviations (Assunção and Reis, 1999). Steadied rates themselves mustn't be shuffled:
// those of large tracts vary more, so a district of large tracts would stand out by chance.
pub fn steady(rates: [Rate], neighbors: Neighbors) -> Steadied {
  require not rates.is_empty(), rates.size == neighbors.lists.size

  // A score is above or below zero only if its rate is on that side of the overall rate.
  claim result.scores.size == rates.size and every at, score in result.scores {
    (if score > 0 { rates[at].value > result.overall })
      and (if score < 0 { rates[at].value < result.overall })
  }

  overall = math.sum_of(rates, rate => rate.value * rate.population)
    / math.sum_of(rates, rate => rate.population)
  real_variance = max(variance_beyond_noise(rates, overall, rate => rate.typical_variance), 0.0)

  // Moving the margins mustn't find differences that the published ones would explain.
  beyond_published = variance_beyond_noise(rates, overall, rate => rate.survey_variance)
  varies_widely = real_variance > 0.0 and beyond_published > 0.0
  if not varies_widely and not stands_out_somewhere(rates, neighbors, overall) {
    return Steadied {
      overall,
      is_all_noise: true,
      rates: List.filled(rates.size, overall),
      scores: List.filled(rates.size, 0),
    }
  }

  var steadied = Steadied { overall, is_all_noise: false, rates: [], scores: [] }
  for rate in rates {
    variance = real_variance + rate.noise_variance(overall, rate.typical_variance)
    steadied.rates.push(overall + real_variance / variance * (rate.value - overall))
    score = (rate.value - overall) / variance.sqrt()
    steadied.scores.push((score * score_scale).round().to_int() else panic("a score is finite"))
  }

  steadied
}

// Estimates how much the tracts really differ. Each is weighted by its precision, so that one with
// a huge margin can't hide the differences among the rest.
pub fn variance_beyond_noise(rates: [Rate], overall: F64, from_survey: fn(Rate) -> F64) -> F64 {
  if overall <= 0.0 or overall >= 1.0 { return 0.0 }

  var excess = 0.0, total_weight = 0.0
  for rate in rates {
    noise = rate.noise_variance(overall, from_survey(rate))
    excess += ((rate.value - overall).powi(2) - noise) / noise
    total_weight += 1.0 / noise
  }

  excess / total_weight
}

// Says whether some tract and its neighbors, taken together, are too far from the overall rate to
// be chance. The whole map's variance can't show that, since each tract that's well within its
// margin counts against it, and a count of zero usually is.
fn stands_out_somewhere(rates: [Rate], neighbors: Neighbors, overall: F64) -> Bool {
  if overall <= 0.0 or overall >= 1.0 { return false }

  // This errs on the high side, since only the tracts that are beyond their noise count toward it.
  // With less, the precise tracts of a noisy map would stand out for their ordinary differences.
  real_variance = math.sum_of(rates, rate => {
    max((rate.value - overall).powi(2) / rate.widest_noise(overall) - 1.0, 0.0)
  }) / math.sum_of(rates, rate => 1.0 / rate.widest_noise(overall))

  deviations =
    rates.map(rate => (rate.value - overall) / (real_variance + rate.widest_noise(overall)).sqrt())

  var farthest = 0.0
  for tract, list in neighbors.lists {
    sum = deviations[tract] + math.sum_of(list, other => deviations[other])
    farthest = max(farthest, sum.abs() / F64(list.size + 1).sqrt())
  }

  // The two-sided p-value is multiplied by the number of places that were tried (Bonferroni).
  (farthest / 2.0.sqrt()).erfc() * F64(rates.size) <= chance_of_standing_out
}

fn Rate.widest_noise(self, overall: F64) -> F64 {
  @noise_variance(overall, max(@survey_variance, @typical_variance))
}
