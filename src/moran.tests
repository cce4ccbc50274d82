import random
import ./helpers { grid }
import ./scoring { scored_as }

const method = Method { shuffles: 9999, level: 500, seed: 1 }

// The rates are tied just where the scores are.
fn findings(neighbors: Neighbors, scores: [Int], seed: Int = method.seed) -> Findings {
  test_map(neighbors, scored_as(scores.map(score => F64(score)), scores), Method { ..method, seed })
}

// Scores for a 12 by 12 grid, which are high in its first 4 columns and low in its last 4.
fn three_bands() -> List<Int> { List.filled_by(144, tract => 10 - 10 * (tract % 12 / 4)) }

test "high among high is hot, and low among low is cold" {
  labels = findings(grid(12), three_bands()).labels
  expect labels[60..63] == [:hot, :hot, :hot]
  expect labels[65..67] == [:not_significant, :not_significant]
  expect labels[69..72] == [:cold, :cold, :cold]
}

test "a tract that disagrees with its surroundings is an outlier" {
  var scores = three_bands()
  scores[61] = -10
  scores[70] = 10
  labels = findings(grid(12), scores).labels
  expect labels[61] == :outlier and labels[70] == :outlier
}

test "an island isn't tested, however extreme it is" {
  found = findings(grid(12, islands: 2), three_bands() + [1000, -1000])
  expect found.labels[144..] == [:no_neighbors, :no_neighbors]
  expect p_values(found.locals).size == 144
}

test "ties are never evidence" {
  expect findings(grid(6), List.filled(36, each(-5, 0, 5))).labels.all(l => l == :not_significant)
}

test "nothing is hot where the surroundings are below the overall rate" {
  var scores = three_bands().map(score => score - 20)
  scores[61] = 1
  expect not findings(grid(12), scores).labels.has(:hot)
}

test "nothing is cold where the surroundings are above the overall rate" {
  var scores = three_bands().map(score => score + 20)
  scores[70] = -1
  labels = findings(grid(12), scores).labels
  expect not labels.has(:cold) and labels[69..72].all(label => label == :not_significant)
}

test "a p-value doubles the rarer tail, and counts the real map" {
  expect method.two_sided_chances(Tally { as_high: 0, as_low: 9999 }.in_rarer_tail()) == 2
  expect method.two_sided_chances(Tally { as_high: 9990, as_low: 24 }.in_rarer_tail()) == 50
  expect method.two_sided_chances(Tally { as_high: 9999, as_low: 9999 }.in_rarer_tail()) == 10_000
}

test "a random map has tracts that would pass alone, and the correction stops them" {
  var rng = random.new(7)
  found = findings(grid(20), List.filled_by(400, _ => rng.between(-1000, 1000)))
  expect p_values(found.locals).count(chances => chances <= 500) >= 10
  expect found.labels.all(label => label == :not_significant)
}

test "the seed chooses the shuffles" {
  first = findings(grid(12), three_bands())
  expect findings(grid(12), three_bands()) == first
  expect findings(grid(12), three_bands(), seed: 2).locals != first.locals
}

test "Moran's I, worked by hand" {
  // The mean squared score is (9 + 1 + 1 + 4 + 25) / 5 = 8.
  row = Neighbors.of(5, [(0, 1), (1, 2), (2, 3)])
  expect statistics(row, [3, 1, -1, -2, 5]) == [0.375, 0.125, 0.0625, 0.25, none]
  expect statistics(row, [0; 5]).all(statistic => statistic is none)
}
