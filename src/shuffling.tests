type Place = Int where 0 <= it < 8
type Score = Int where -3 <= it <= 3  // There are few, so that sums often tie.

// Gives every tract its own pass over each hand.
fn plain_tally(neighbors: Neighbors, scores: [Int], shuffles: Int, seed: Int) -> List<Tally> {
  var rng = random.new(seed), deck = List.filled_by(scores.size, tract => tract)
  var tallies = List.filled(scores.size, Tally {})
  most_neighbors = neighbors.lists.map(list => list.size).max() else 0
  for _ in 0..shuffles {
    deal(edit deck, most_neighbors + 1, edit rng)
    for tract, list in neighbors.lists {
      real = list.sum(other => scores[other])
      shuffled = deck.filter(other => other != tract)[..list.size].sum(other => scores[other])
      if shuffled >= real { tallies[tract].as_high += 1 }
      if shuffled <= real { tallies[tract].as_low += 1 }
    }
  }

  tallies
}

test "the tallies are those of testing one tract at a time" (
  values: [Score; 8],
  links: List<(Place, Place)>,
  seed: u8,
) {
  scores = values.map(value => Int(value))
  var pairs = List<(Size, Size)>()
  for (a, b) in links {
    if a != b { pairs.push((a, b)) }
  }

  neighbors = Neighbors.of(8, pairs)
  var rng = random.new(seed)
  expect tally(neighbors, scores, 30, edit rng) == plain_tally(neighbors, scores, 30, seed)
}

test "the shuffles approach the exact odds" {
  // Tract 0's neighbors sum to 10. Of the 6 pairs of other tracts, 2 sum to that or more, and 5 to
  // that or less. Its own score is never among them.
  neighbors = Neighbors.of(5, [(0, 2), (0, 4)])
  var rng = random.new(1)
  found = tally(neighbors, [100, 1, 2, 4, 8], 60_000, edit rng)[0]
  expect (found.as_high - 20_000).abs() < 400 and (found.as_low - 50_000).abs() < 400
}

test "a map may be empty" {
  var rng = random.new(1)
  expect tally(Neighbors.of(0, []), [], 9, edit rng) == []
}
