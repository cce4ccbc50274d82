// Compares the sum of a district's scores with the sums for as many tracts dealt from the whole
// map.
//
// One shuffle serves every district: one with k tracts takes the first k that are dealt. One with
// most of the map takes all but the first few, so a shuffle never deals more than half of the map.
import parallel
import random
import ./methods { Method }
import ./scoring { ScoredMap }
import ./shuffling { Tail, Tally }
import ./ties { Deck }

// A district's tracts, by their positions on the map, and the tail to count for them.
pub data Group { tracts: List<Size>, tail: Tail }

// Each different rate has a random mark, and `marks` is the wrapping sum of a hand's. So hands with
// the same rates have the same `marks`, and any others do only once in 2^64.
data Hand { score: Int = 0, marks: u64 = 0 }

// A group's own hand, and how many shuffles have matched it: those with the same rates, and those
// with other rates that scored at least as far out in its tail.
data Contest { size: Size, tail: Tail, real: Hand, same_rates: Int = 0, as_far_out: Int = 0 }

const parallel_parts = 32

// Returns, for each group, how many shuffles count against it in its tail. Ties and extreme tracts
// can only raise what the shuffles count.
pub fn count_against(groups: [Group], scored: ScoredMap, method: Method) -> List<Size> {
  require scored.rates.size == scored.steadied.scores.size

  rates = scored.rate_values()
  contests = play_in_parallel(groups, cards_of(rates, scored.steadied.scores), method)
  deck = Deck.of(rates)
  deviations = scored.deviations()
  List.filled_by(groups.size, at => {
    Group { tracts, tail } = groups[at]
    has_one_rate = tracts.all(tract => rates[tract] == rates[tracts[0]])
    of_one_rate = deck.ties_with(tracts, none, method.shuffles).in_tail(tail)
    floor = deviations?.floor_for_district(tracts, method.shuffles) else Tally {}
    max(contests[at].count_with_ties(of_one_rate, has_one_rate), floor.in_tail(tail))
  })
}

// Hands of a single rate are worked out, as for tracts. If the group has just one rate, those are
// all of its ties.
fn Contest.count_with_ties(self, of_one_rate: Int, has_one_rate: Bool) -> Int {
  if has_one_rate { return @as_far_out + of_one_rate }
  max(@as_far_out + @same_rates, of_one_rate)
}

// Returns each tract as a hand of one.
fn cards_of(rates: [F64], scores: [Int]) -> List<Hand> {
  List.filled_by(rates.size, tract => {
    var rng = random.new(rates[tract].bits())
    Hand { score: scores[tract], marks: rng.next() }
  })
}

fn play_in_parallel(groups: [Group], cards: [Hand], method: Method) -> List<Contest> {
  unplayed = groups.map(group => Contest {
    size: group.tracts.size,
    tail: group.tail,
    real: total(group.tracts.map(tract => cards[tract])),
  })

  parts = parallel.filled_by(parallel_parts, part => {
    var rng = method.rng(:district_shuffles(part))
    play(unplayed, cards, (method.shuffles + part) / parallel_parts, edit rng)
  })

  List.filled_by(groups.size, at => Contest {
    ..unplayed[at],
    same_rates: parts.sum(part => part[at].same_rates),
    as_far_out: parts.sum(part => part[at].as_far_out),
  })
}

fn play(
  take contests: List<Contest>,
  cards: [Hand],
  shuffles: Int,
  edit rng: random.Rng,
) -> List<Contest> {
  dealt = contests.map(contest => min(contest.size, cards.size - contest.size)).max() else return []
  whole = total(cards)
  var deck = List.filled_by(cards.size, tract => tract)
  var hands = List.filled(dealt + 1, Hand {})  // The item at k has the first k that were dealt.
  for _ in 0..shuffles {
    shuffling.deal(edit deck, dealt, edit rng)
    for at in 0..dealt { hands[at + 1] = hands[at].plus(cards[deck[at]]) }
    for edit contest in contests {
      rest = cards.size - contest.size
      contest.record(
        if contest.size <= rest { hands[contest.size] } else { whole.minus(hands[rest]) }
      )
    }
  }

  contests
}

fn Contest.record(edit self, hand: Hand) {
  is_as_far_out = if @tail == :high { hand.score >= @real.score } else { hand.score <= @real.score }
  if hand.marks == @real.marks { @same_rates += 1 } else if is_as_far_out { @as_far_out += 1 }
}

fn total(cards: [Hand]) -> Hand {
  var sum = Hand {}
  for card in cards { sum = sum.plus(card) }
  sum
}

fn Hand.plus(self, other: Hand) -> Hand {
  Hand { score: @score + other.score, marks: @marks +% other.marks }
}

fn Hand.minus(self, other: Hand) -> Hand {
  Hand { score: @score - other.score, marks: @marks -% other.marks }
}
