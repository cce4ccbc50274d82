// Steadies rates by empirical Bayes: the less a tract's rate can be trusted, the nearer it's pulled
// to the overall rate.
import math
import ./margins
import ./tracts { Estimate }

// Scores are whole millionths, so that a sum of them is the same in any order, and a tie between
// two sums is exact.
pub const score_scale = 1e6

pub data Rate {
  value: F64,
  population: F64,
  survey_variance: F64,   // as published
  typical_variance: F64,  // as it would have been at the overall rate
}

pub data Steadied {
  overall: F64,
  is_all_noise: Bool,  // the rates differ no more than noise would explain
  rates: List<F64>,
  scores: List<Int>,
}

pub fn rates_of(estimates: [Estimate]) -> List<Rate> {
  require not estimates.is_empty()

  overall = F64(estimates.sum(estimate => estimate.count))
    / F64(estimates.sum(estimate => estimate.population))
  typical_variances = margins.variances_at(overall, estimates)
  List.filled_by(estimates.size, at => Rate {
    value: F64(estimates[at].count) / F64(estimates[at].population),
    population: F64(estimates[at].population),
    survey_variance: margins.published_variance(estimates[at]),
    typical_variance: typical_variances[at],
  })
}

// Noise comes from the survey, and from the luck of who happens to live in a small tract.
fn Rate.noise_variance(self, overall: F64, from_survey: F64) -> F64 {
  overall * (1.0 - overall) / @population + from_survey
}

// A score is how far a steadied rate is from the overall rate, measured in that steadied rate's own
// standard deviations (Assunção and Reis, 1999). Steadied rates themselves mustn't be shuffled:
// those of large tracts vary more, so a district of large tracts would stand out by chance.
pub fn steady(rates: [Rate]) -> Steadied {
  require not rates.is_empty()

  // A score is above or below zero only if its rate is on that side of the overall rate.
  claim result.scores.size == rates.size and every at, score in result.scores {
    (if score > 0 { rates[at].value > result.overall })
      and (if score < 0 { rates[at].value < result.overall })
  }

  overall = math.sum_of(rates, rate => rate.value * rate.population)
    / math.sum_of(rates, rate => rate.population)
  real_variance = variance_beyond_noise(rates, overall, rate => rate.typical_variance)

  // Moving the margins mustn't find differences that the published ones would explain.
  beyond_published = variance_beyond_noise(rates, overall, rate => rate.survey_variance)
  if real_variance <= 0.0 or beyond_published <= 0.0 {
    return Steadied {
      overall,
      is_all_noise: true,
      rates: List.filled(rates.size, overall),
      scores: List.filled(rates.size, 0),
    }
  }

  var steadied = Steadied { overall, is_all_noise: false, rates: [], scores: [] }
  for rate in rates {
    variance = real_variance + rate.noise_variance(overall, rate.typical_variance)
    steadied.rates.push(overall + real_variance / variance * (rate.value - overall))
    score = (rate.value - overall) / variance.sqrt()
    steadied.scores.push((score * score_scale).round().to_int() else panic("a score is finite"))
  }

  steadied
}

// Estimates how much the tracts really differ. Each is weighted by its precision, so that one with
// a huge margin can't hide the differences among the rest.
fn variance_beyond_noise(rates: [Rate], overall: F64, from_survey: fn(Rate) -> F64) -> F64 {
  if overall <= 0.0 or overall >= 1.0 { return 0.0 }

  var excess = 0.0, total_weight = 0.0
  for rate in rates {
    noise = rate.noise_variance(overall, from_survey(rate))
    excess += ((rate.value - overall).powi(2) - noise) / noise
    total_weight += 1.0 / noise
  }

  excess / total_weight
}
