// Compares each tract's surroundings with shuffled maps. The tract keeps its own score, and its
// neighbors get those of other tracts, drawn at random (conditional permutation, Anselin 1995).
//
// One shuffle serves every tract. It deals a hand of tracts, and a tract with k neighbors takes the
// first k that aren't itself. Nearly all tracts with k neighbors thus get the same sum, so a
// shuffle costs one binary search for each k, however large the map is.
import random
import ./neighbors { Neighbors }

pub type Shuffles = Int where 1 <= it <= 1_000_000_000

pub type Tail = high | low

// How many shuffles gave a tract's neighbors a sum at least as high as their real one, and how many
// at least as low. A tie counts as both.
pub data Tally { as_high: Int = 0, as_low: Int = 0 }

// The tracts that have `degree` neighbors, in order of their neighbors' real sums.
data Group {
  degree: Size,
  tracts: List<Size>,
  sums: List<Int>,
  // The item at i counts the shuffles whose sum was at least that of exactly i of the tracts.
  reached: List<Int>,
  // The same, for those that were more than that of exactly i.
  exceeded: List<Int>,
}

pub fn neighbor_sums(neighbors: Neighbors, scores: [Int]) -> List<Int> {
  neighbors.lists.map(list => list.sum(other => scores[other]))
}

pub fn tally(
  neighbors: Neighbors,
  scores: [Int],
  shuffles: Shuffles,
  edit rng: random.Rng,
) -> List<Tally> {
  require scores.size == neighbors.lists.size

  degrees: List<Size> = neighbors.lists.map(list => list.size)
  hand_size = (degrees.max() else return []) + 1
  sums = neighbor_sums(neighbors, scores)
  var groups = group_by_degree(degrees, sums), tallies = List.filled(scores.size, Tally {})
  var deck = List.filled_by(scores.size, tract => tract)
  var totals = List.filled(hand_size + 1, 0)  // The item at k is the sum of the hand's first k.
  for _ in 0..shuffles {
    deal(edit deck, hand_size, edit rng)
    for at in 0..hand_size { totals[at + 1] = totals[at] + scores[deck[at]] }
    for edit group in groups { group.record(totals[group.degree]) }

    // A tract that was dealt to itself takes the next one, so its group's sum is wrong for it.
    for at, tract in deck[..hand_size] {
      degree = degrees[tract]
      if at >= degree { continue }
      tallies[tract].add(totals[degree], sums[tract], times: -1)
      tallies[tract].add(totals[degree + 1] - scores[tract], sums[tract], times: 1)
    }
  }

  for group in groups { group.add_to(edit tallies, shuffles) }
  tallies
}

// Moves a random `count` of the deck's items to its front, in a random order.
pub fn deal(edit deck: [Int], count: Int, edit rng: random.Rng) {
  for at in 0..count { deck.swap(at, at + rng.below(deck.size - at)) }
}

fn Tally.add(edit self, shuffled_sum: Int, real_sum: Int, times: Int) {
  if shuffled_sum >= real_sum { @as_high += times }
  if shuffled_sum <= real_sum { @as_low += times }
}

pub fn Tally.in_tail(self, tail: Tail) -> Int {
  if tail == :high { @as_high } else { @as_low }
}

pub fn Tally.in_rarer_tail(self) -> Int { min(@as_high, @as_low) }

pub fn Tally.at_least(self, least: Tally) -> Tally {
  Tally { as_high: max(@as_high, least.as_high), as_low: max(@as_low, least.as_low) }
}

pub fn Tally.at_most(self, most: Tally) -> Tally {
  Tally { as_high: min(@as_high, most.as_high), as_low: min(@as_low, most.as_low) }
}

fn group_by_degree(degrees: [Size], sums: [Int]) -> List<Group> {
  var by_degree = Map<Size, List<Size>>()
  for tract, degree in degrees { by_degree.get_or_insert(degree, []).push(tract) }

  var groups = List<Group>()
  for degree, members in by_degree {
    tracts = members.sorted_by(tract => sums[tract])
    groups.push(Group {
      degree,
      tracts,
      sums: tracts.map(tract => sums[tract]),
      reached: List.filled(tracts.size + 1, 0),
      exceeded: List.filled(tracts.size + 1, 0),
    })
  }

  groups
}

fn Group.record(edit self, shuffled_sum: Int) {
  lower = @sums.partition_point(sum => sum < shuffled_sum)
  is_tied = @sums.get(lower) == shuffled_sum
  @exceeded[lower] += 1
  @reached[if is_tied { @sums.partition_point(sum => sum <= shuffled_sum) } else { lower }] += 1
}

fn Group.add_to(self, edit tallies: [Tally], shuffles: Shuffles) {
  var as_high: Int = shuffles, as_low = 0
  for rank, tract in @tracts {
    as_high -= @reached[rank]
    as_low += @exceeded[rank]
    tallies[tract].as_high += as_high
    tallies[tract].as_low += as_low
  }
}
