// Steadies rates by empirical Bayes: the less a tract's rate can be trusted, the nearer it's pulled
// to the overall rate.
import math
import ./tracts { Estimate }

// A margin of error at 90% confidence is this many standard errors.
const errors_per_margin = 1.645

// Scores are whole millionths, so that a sum of them is the same in any order, and a tie between
// two sums is exact.
pub const score_scale = 1e6

pub data Rate { value: F64, population: F64, survey_variance: F64 }

pub data Steadied {
  overall: F64,
  is_all_noise: Bool,  // the rates differ no more than noise would explain
  rates: List<F64>,
  scores: List<Int>,
}

// The variance is the Census Bureau's for a proportion, or for a ratio where that would be
// negative.
pub fn Rate.of(estimate: Estimate) -> Rate {
  population = F64(estimate.population)
  value = F64(estimate.count) / population
  from_count = (estimate.count_margin / errors_per_margin).powi(2)
  from_population = (value * estimate.population_margin / errors_per_margin).powi(2)
  variance = if from_count >= from_population {
    from_count - from_population
  } else {
    from_count + from_population
  }

  Rate { value, population, survey_variance: variance / population.powi(2) }
}

// Noise comes from the survey, and from the luck of who happens to live in a small tract.
fn Rate.noise_variance(self, overall: F64) -> F64 {
  overall * (1.0 - overall) / @population + @survey_variance
}

// A score is how far a steadied rate is from the overall rate, measured in that steadied rate's own
// standard deviations (Assunção and Reis, 1999). Steadied rates themselves mustn't be shuffled:
// those of large tracts vary more, so a district of large tracts would stand out by chance.
pub fn steady(rates: [Rate]) -> Steadied {
  require not rates.is_empty()

  overall = math.sum_of(rates, rate => rate.value * rate.population)
    / math.sum_of(rates, rate => rate.population)
  real_variance = variance_beyond_noise(rates, overall)
  if real_variance <= 0.0 {
    return Steadied {
      overall,
      is_all_noise: true,
      rates: List.filled(rates.size, overall),
      scores: List.filled(rates.size, 0),
    }
  }

  var steadied = Steadied { overall, is_all_noise: false, rates: [], scores: [] }
  for rate in rates {
    variance = real_variance + rate.noise_variance(overall)
    steadied.rates.push(overall + real_variance / variance * (rate.value - overall))
    score = (rate.value - overall) / variance.sqrt()
    steadied.scores.push((score * score_scale).round().to_int() else panic("a score is finite"))
  }

  steadied
}

// Estimates how much the tracts really differ. Each is weighted by its precision, so that one with
// a huge margin can't hide the differences among the rest.
fn variance_beyond_noise(rates: [Rate], overall: F64) -> F64 {
  if overall <= 0.0 or overall >= 1.0 { return 0.0 }

  var excess = 0.0, total_weight = 0.0
  for rate in rates {
    noise = rate.noise_variance(overall)
    excess += ((rate.value - overall).powi(2) - noise) / noise
    total_weight += 1.0 / noise
  }

  excess / total_weight
}
