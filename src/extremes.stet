// Keeps a few extreme tracts from making areas or districts of the others stand out.
//
// They swell the map's variance until the scores no longer allow for noise, and they move the
// overall rate, so that equal rates score by their tracts' sizes. Either way, a part of the map
// with small or large tracts beats the shuffles. So on such a map, ordinary tracts also have to
// differ from their own common rate by more than noise would explain.
import math
import ./neighbors { Neighbors }
import ./shuffling { Shuffles, Tally }
import ./steadying { Rate }
import ./tracts { Estimate }

// A tract is extreme if it's more than this many standard deviations from the ordinary rate.
const farthest_ordinary = 5.0

// Real differences may add this share to a tract's noise, and the shuffles judge the rest of them.
// It was chosen by simulation: with less, small tracts seem cold where the two are about equal, and
// with more, real cold areas are missed.
const most_added_to_noise = 0.5

// A tract is far vaguer than usual if it has this many times the noise, for its size.
const far_vaguer = 2.0

// What the map is like without its extreme tracts. `noises` has each tract's variance there.
pub type Ordinary { rate: F64, real_variance: F64, noises: List<F64> }

// Returns none unless the map has extreme tracts, and they account for most of its variation.
pub fn find_ordinary(estimates: [Estimate], scores: [Int]) -> Ordinary? {
  require not estimates.is_empty(), estimates.size == scores.size

  // This works outward from the middle, since extreme tracts hide in a variance that includes them.
  var is_ordinary = middle_four_fifths(scores)
  loop {
    ordinary = Ordinary.of(estimates, is_ordinary)
    distances = List.filled_by(estimates.size, at => {
      ordinary.distance(at, F64(estimates[at].count) / F64(estimates[at].population))
    })

    grown = List.filled_by(distances.size, at => is_ordinary[at] or not is_extreme(distances[at]))
    if grown == is_ordinary {
      return if is_dominated(distances) { ordinary } else { none }
    }

    is_ordinary = grown
  }
}

// Says which scores are among the four fifths that are nearest the median, or tie with those.
fn middle_four_fifths(scores: [Int]) -> List<Bool> {
  median = scores.sorted()[scores.size / 2]
  gaps = scores.map(score => (score - median).abs())
  widest = gaps.sorted()[gaps.size * 4 / 5]
  gaps.map(gap => gap <= widest)
}

fn Ordinary.of(estimates: [Estimate], is_ordinary: [Bool]) -> Ordinary {
  tracts = List.filled_by(estimates.size, at => at).filter(at => is_ordinary[at])

  // Half a person is added to each side, so that there's some noise even at 0% and 100%.
  pooled = (F64(tracts.sum(at => estimates[at].count)) + 0.5)
    / (F64(tracts.sum(at => estimates[at].population)) + 1.0)
  rates = steadying.rates_around(pooled, estimates)
  ordinary = tracts.map(at => rates[at])
  beyond_noise = steadying.variance_beyond_noise(ordinary, pooled, rate => rate.typical_variance)
  Ordinary {
    rate: common_rate(ordinary, pooled),
    real_variance: max(beyond_noise, 0.0),
    noises: rates.map(rate => rate.noise_variance(pooled, rate.typical_variance)),
  }
}

// Weights the rates by their people, but by less where they're far vaguer than usual, so that those
// can't pull it off the exact ones. Weighting by precision alone would favor counts that are low by
// luck.
fn common_rate(rates: [Rate], pooled: F64) -> F64 {
  precisions = rates.map(rate => 1.0 / rate.noise_variance(pooled, rate.typical_variance))
  usual_per_person = math.sum(precisions) / math.sum_of(rates, rate => rate.population)
  var sum = 0.0, total_weight = 0.0
  for at, rate in rates {
    weight = min(rate.population, far_vaguer * precisions[at] / usual_per_person)
    sum += weight * rate.value
    total_weight += weight
  }

  sum / total_weight
}

// Returns how many standard deviations this tract would be from the ordinary rate, at `rate`.
fn Ordinary.distance(self, tract: Size, rate: F64) -> F64 {
  (rate - @rate).abs() / (@real_variance + @noises[tract]).sqrt()
}

fn is_extreme(distance: F64) -> Bool { distance > farthest_ordinary }

// Noise alone puts some rare counts far out. Those don't distort the scores.
fn is_dominated(distances: [F64]) -> Bool {
  math.sum_of(distances.filter(distance => is_extreme(distance)), distance => distance.powi(2))
    > math.sum_of(distances, distance => distance.powi(2)) / 2.0
}

// Each tract's difference from the ordinary rate, in standard errors, or none if it's extreme.
pub type Deviations { by_tract: List<F64?>, ordinary_tracts: Size }

pub fn Ordinary.deviations(self, rates: [F64]) -> Deviations {
  by_tract: List<F64?> = List.filled_by(rates.size, tract => {
    if is_extreme(@distance(tract, rates[tract])) { return none }
    noise = @noises[tract]
    (rates[tract] - @rate) / (noise + min(@real_variance, most_added_to_noise * noise)).sqrt()
  })

  Deviations { by_tract, ordinary_tracts: by_tract.count(deviation => deviation is not none) }
}

// Returns how many of the shuffles noise alone would put as high as these tracts, and how many as
// low, leaving out any that are extreme.
fn Deviations.matched_by_noise(self, tracts: [Size], shuffles: Shuffles) -> Tally {
  var sum = 0.0, count = 0
  for tract in tracts {
    sum += @by_tract[tract] else continue
    count += 1
  }

  if count == 0 { return Tally { as_high: shuffles, as_low: shuffles } }

  as_high = (sum / (2.0 * F64(count)).sqrt()).erfc() / 2.0
  Tally { as_high: share_of(shuffles, as_high), as_low: share_of(shuffles, 1.0 - as_high) }
}

fn share_of(shuffles: Shuffles, chance: F64) -> Int {
  (chance * F64(shuffles)).to_int() else panic("a chance is from 0 to 1")
}

// Returns, for each tract, the least that its tally may be.
pub fn Deviations.floors(self, neighbors: Neighbors, shuffles: Shuffles) -> List<Tally> {
  require @by_tract.size == neighbors.lists.size

  var floors = List<Tally>()
  neighbors.each_within_two_steps((tract, nearby) => {
    floors.push(@floor_for_surroundings(neighbors.lists[tract], nearby, shuffles))
  })

  floors
}

// Noise can be beaten by the neighbors, or by all who are nearby, since a real area of small tracts
// may take that many. Extreme neighbors are left to the shuffles, but a lone one is no evidence.
fn Deviations.floor_for_surroundings(
  self,
  neighbors: [Size],
  nearby: [Size],
  shuffles: Shuffles,
) -> Tally {
  if neighbors.count(tract => @by_tract[tract] is none) >= 2 { return Tally {} }
  @matched_by_noise(neighbors, shuffles).at_most(@matched_by_noise(nearby, shuffles))
}

// Returns the least that a district's tally may be. One with no extreme tract has to beat noise,
// unless it's so large that few shuffles would deal it none.
pub fn Deviations.floor_for_district(self, tracts: [Size], shuffles: Shuffles) -> Tally {
  if tracts.any(tract => @by_tract[tract] is none) { return Tally {} }

  var chance = 1.0
  for dealt in 0..tracts.size {
    chance *= F64(@ordinary_tracts - dealt) / F64(@by_tract.size - dealt)
  }

  with_none = share_of(shuffles, chance)
  @matched_by_noise(tracts, shuffles).at_most(Tally { as_high: with_none, as_low: with_none })
}
