// Keeps together all that a p-value needs to know about a map's rates.
import ./extremes { Deviations, Ordinary }
import ./neighbors { Neighbors }
import ./steadying { Rate, Steadied }
import ./tracts { Estimate }

// The shuffles deal the scores in `steadied`. The rates and `ordinary` put floors under what the
// shuffles count, for ties and for extreme tracts.
pub type ScoredMap {
  pub readonly rates: List<Rate>,
  pub readonly steadied: Steadied,
  ordinary: Ordinary?,  // This is none unless a few extreme tracts dominate the map.
}

pub fn ScoredMap.of(estimates: [Estimate], neighbors: Neighbors) -> ScoredMap {
  rates = steadying.rates_of(estimates)
  steadied = steadying.steady(rates, neighbors)
  ordinary = extremes.find_ordinary(estimates, steadied.scores)
  ScoredMap { rates, steadied, ordinary }
}

// Redrawn rates are steadied and scored afresh, but keep what's ordinary on the real map.
pub fn ScoredMap.redrawn_as(self, take rates: List<Rate>, neighbors: Neighbors) -> ScoredMap {
  steadied = steadying.steady(rates, neighbors)
  ScoredMap { rates, steadied, ordinary: @ordinary }
}

pub fn ScoredMap.rate_values(self) -> List<F64> { @rates.map(rate => rate.value) }

// Returns none unless a few extreme tracts dominate the map.
pub fn ScoredMap.deviations(self) -> Deviations? { @ordinary?.deviations(@rate_values()) }
