// Other modules' tests build their maps with these, since `ordinary` is private.

pub fn without_extremes(rates: [Rate], steadied: Steadied) -> ScoredMap {
  ScoredMap { rates, steadied, ordinary: none }
}

// Returns a map with just these rates and scores, which needn't agree. Its other figures are blank.
pub fn scored_as(values: [F64], scores: [Int]) -> ScoredMap {
  without_extremes(
    values.map(value => Rate {
      value,
      population: 0.0,
      survey_variance: 0.0,
      typical_variance: 0.0,
    }),
    Steadied { overall: 0.0, is_all_noise: false, rates: values, scores },
  )
}
