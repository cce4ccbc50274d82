// Local Moran statistics, and the label that each tract earns.
import math
import ./correction { Chances }
import ./methods { Method }
import ./neighbors { Neighbors }
import ./scoring { ScoredMap }
import ./shuffling { Tally }
import ./ties

// An outlier's surroundings stand out, but it isn't on their side of the overall rate.
pub type Label = hot | cold | outlier | not_significant | no_neighbors

// The test of one tract that has neighbors. Its p-value is `chances` in `Method.outcomes`.
pub data Local { score: Int, neighbor_sum: Int, tally: Tally, chances: Chances }

// Both lists have an item for each tract.
pub data Findings { locals: List<Local?>, labels: List<Label> }

pub fn test_map(neighbors: Neighbors, scored: ScoredMap, method: Method) -> Findings {
  require scored.rates.size == neighbors.lists.size
  require scored.steadied.scores.size == neighbors.lists.size

  claim result.labels.size == neighbors.lists.size and result.locals.size == neighbors.lists.size

  // A tract is tested, and can be part of a cluster, only if it has neighbors.
  claim every tract, list in neighbors.lists {
    list.is_empty() == (result.locals[tract] is none)
      and list.is_empty() == (result.labels[tract] == :no_neighbors)
  }

  // A hot or cold tract has passed the correction.
  claim every tract, label in result.labels {
    if label is :hot | :cold { is_corrected(result.locals, tract, method) }
  }

  claim every tract, label in result.labels {
    is_on_its_side(label, tract, neighbors, scored.steadied.scores)
  }

  // A p-value is twice the share of outcomes in the rarer tail, where the real map is one of them.
  claim every tested in result.locals {
    if tested is some(local) {
      local.chances
        == min(2 * min(local.tally.as_high, local.tally.as_low) + 2, method.shuffles + 1)
    }
  }

  // A tract that passes is hot just when it's on the high side and so is its rarer tail, and cold
  // likewise. So none is held back.
  claim every tract, tested in result.locals {
    if tested is some(local) and is_corrected(result.locals, tract, method) {
      label = if local.tally.as_high < local.tally.as_low { Label.hot } else { :cold }
      (result.labels[tract] is :hot | :cold)
        == is_on_its_side(label, tract, neighbors, scored.steadied.scores)
    }
  }

  scores = scored.steadied.scores
  sums = shuffling.neighbor_sums(neighbors, scores)
  tallies = count_against_tracts(neighbors, scored, method)
  locals: List<Local?> = List.filled_by(scores.size, tract => {
    if neighbors.lists[tract].is_empty() { return none }
    tally = tallies[tract]
    Local {
      score: scores[tract],
      neighbor_sum: sums[tract],
      tally,
      chances: method.two_sided_chances(tally.in_rarer_tail()),
    }
  })

  cutoff = correction.cutoff(p_values(locals), method.outcomes(), method.level)
  Findings { locals, labels: locals.map(local => label_of(local, cutoff)) }
}

// Returns, for each tract, how many shuffles count against it in each tail.
//
// With a tract's own score held still, its Moran's I depends only on the sum of its neighbors'. So
// the shuffles compare those sums. Ties and extreme tracts can only raise what they count.
fn count_against_tracts(neighbors: Neighbors, scored: ScoredMap, method: Method) -> List<Tally> {
  var rng = method.rng(:tract_shuffles)
  var tallies = shuffling.tally(neighbors, scored.steadied.scores, method.shuffles, edit rng)
  raise(edit tallies, ties.floors(neighbors, scored.rate_values(), method.shuffles))
  if scored.deviations() is some(deviations) {
    raise(edit tallies, deviations.floors(neighbors, method.shuffles))
  }

  tallies
}

fn raise(edit tallies: [Tally], floors: [Tally]) {
  for tract, floor in floors { tallies[tract] = tallies[tract].at_least(floor) }
}

// Says that a hot tract and its surroundings both score above zero, which is the overall rate, that
// a cold one's are both below it, and that an outlier isn't on its surroundings' side.
pub spec fn is_on_its_side(label: Label, tract: Size, neighbors: Neighbors, scores: [Int]) -> Bool {
  own = scores.get(tract) else return false
  list = neighbors.lists.get(tract) else return false
  around = list.sum(other => scores.get(other) else 0)
  match label {
    :hot => own > 0 and around > 0
    :cold => own < 0 and around < 0
    :outlier => (own <= 0 and around > 0) or (own >= 0 and around < 0)
    :not_significant | :no_neighbors => true
  }
}

// Says that the tract's p-value is within a limit that the tests of the whole map justify.
pub spec fn is_corrected(locals: [Local?], tract: Int, method: Method) -> Bool {
  tested = locals.filter_map(local => local?.chances)
  locals.get(tract) is some(some(local)) and any limit in tested {
    local.chances <= limit
      and correction.is_justified(
        limit,
        method.shuffles + 1,
        method.level,
        tested.count(p => p <= limit),
        tested.size,
      )
  }
}

fn p_values(locals: [Local?]) -> List<Chances> { locals.filter_map(local => local?.chances) }

fn label_of(tested: Local?, cutoff: Chances?) -> Label {
  local = tested else return :no_neighbors
  limit = cutoff else return :not_significant
  if local.chances > limit { return :not_significant }

  // A few large tracts can put the overall rate far from that of a typical one. Surroundings can
  // then be higher than the shuffles' and still be below the overall rate, which isn't hot.
  is_high = local.tally.as_high < local.tally.as_low
  if is_high and local.neighbor_sum > 0 {
    return if local.score > 0 { :hot } else { :outlier }
  }

  if not is_high and local.neighbor_sum < 0 {
    return if local.score < 0 { :cold } else { :outlier }
  }

  :not_significant
}

// Returns each tested tract's local Moran's I: its score times the mean of its neighbors', over the
// map's mean squared score. It's none for all if every score is zero.
pub fn statistics(neighbors: Neighbors, scores: [Int]) -> List<F64?> {
  mean_square = math.sum_of(scores, score => F64(score).powi(2)) / F64(scores.size)
  sums = shuffling.neighbor_sums(neighbors, scores)
  List.filled_by(scores.size, tract => {
    degree = neighbors.lists[tract].size
    if degree == 0 or mean_square == 0.0 { return none }
    F64(scores[tract]) * F64(sums[tract]) / F64(degree) / mean_square
  })
}
