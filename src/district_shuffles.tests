import ./scoring { scored_as }

type Half = Int where 0 <= it <= 2  // There are few rates and scores, so that they often tie.
type Score = Int where -3 <= it <= 3
data Drawn { halves: Half, score: Score, is_inside: Bool }

const method = Method { shuffles: 20_000, level: 500, seed: 1 }

// Deals every possible hand, and returns the share of them that count against the group.
fn exact_share(group: Group, rates: [F64], scores: [Int]) -> F64 {
  everyone = List.filled_by(rates.size, tract => tract)
  hands = List
    .filled_by(1 << rates.size, bits => everyone.filter(tract => (bits >> tract) % 2 == 1))
    .filter(hand => hand.size == group.tracts.size)
  own_rates = group.tracts.map(tract => rates[tract]).sorted_by(rate => rate)
  (sign, extreme) = if group.tail == :high {
    (1, own_rates.last())
  } else {
    (-1, own_rates.first())
  }

  matching = hands.count(hand => {
    sign * hand.sum(tract => scores[tract]) >= sign * group.tracts.sum(tract => scores[tract])
      or hand.map(tract => rates[tract]).sorted_by(rate => rate) == own_rates
  })

  of_one_rate = hands.count(hand => hand.all(tract => rates[tract] == extreme))
  F64(max(matching, of_one_rate)) / F64(hands.size)
}

test "the tallies of a district and of its rest approach the exact odds" (
  drawn: [Drawn; 7],
  tail: Tail,
  rest_tail: Tail,
) {
  (rates, scores) = (drawn.map(each => F64(each.halves) / 2.0), drawn.map(each => Int(each.score)))
  everyone: List<Size> = List.filled_by(7, tract => tract)
  groups = [
    Group { tracts: everyone.filter(tract => drawn[tract].is_inside), tail },
    Group { tracts: everyone.filter(tract => not drawn[tract].is_inside), tail: rest_tail },
  ].filter(group => not group.tracts.is_empty())
  for at, found in count_against(groups, scored_as(rates, scores), method) {
    // This is over five standard errors, and less than one hand in 35.
    expect (F64(found) / 20_000.0).is_near(exact_share(groups[at], rates, scores), 0.02)
  }
}

test "every shuffle that's asked for is dealt, once" (extra: u8, tail: Tail) {
  shuffles = Int(extra) + 1
  group = Group { tracts: [0, 1], tail }
  expect count_against([group], scored_as([0.1, 0.2, 0.3], [0, 0, 0]), Method {
    ..method,
    shuffles,
  }) == [shuffles]
}

test "one high tract doesn't set a district apart, though its zeros score above the other zeros" {
  // Half of all hands have the one tract that isn't zero.
  rates = List.filled_by(40, tract => if tract == 0 { 0.3 } else { 0.0 })
  scores = List.filled_by(40, tract => if tract == 0 { 90 } else if tract < 20 { -1 } else { -2 })
  group = Group { tracts: List.filled_by(20, tract => tract), tail: :high }
  expect (count_against([group], scored_as(rates, scores), method)[0] - 10_000).abs() < 280
}

test "the seed chooses the shuffles" {
  group = Group { tracts: [1, 2], tail: :high }
  found = [1, 1, 2].map(seed => {
    count_against([group], scored_as([0.1, 0.2, 0.3, 0.4], [1, 2, 3, 4]), Method { ..method, seed })
  })

  expect found[0] == found[1] and found[0] != found[2]
}

test "there may be no groups" {
  expect count_against([], scored_as([0.5], [0]), method) == []
}
