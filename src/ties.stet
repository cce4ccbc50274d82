// Keeps equal rates from counting as evidence.
//
// Tracts with the same rate get different scores if their sizes or margins differ. So where most
// rates are 0%, the largest tracts always score lowest, and few shuffles score as low as a district
// of them. Yet a shuffle that deals that district other rates of 0% is really a tie.
import ./neighbors { Neighbors }
import ./shuffling { Shuffles, Tally }

data Deck { rates: [F64], sorted: List<F64> }

// Returns, for each tract, how many shuffles are expected to deal all of its neighbors the highest
// of their own rates, and how many the lowest. Those are as high, or as low, whatever they score.
pub fn tally(neighbors: Neighbors, rates: [F64], shuffles: Shuffles) -> List<Tally> {
  require rates.size == neighbors.lists.size

  deck = Deck { rates, sorted: rates.sorted_by(rate => rate) }
  List.filled_by(rates.size, tract => {
    around = neighbors.lists[tract].map(other => rates[other]).sorted_by(rate => rate)
    if around.is_empty() { return Tally {} }

    Tally {
      as_high: deck.hands_of(around[around.size - 1], tract, around.size, shuffles),
      as_low: deck.hands_of(around[0], tract, around.size, shuffles),
    }
  })
}

// Returns how many hands are expected to hold nothing but `rate`, if `tract` is never dealt.
fn Deck.hands_of(self, rate: F64, tract: Size, hand_size: Size, shuffles: Shuffles) -> Int {
  var alike =
    @sorted.partition_point(each => each <= rate) - @sorted.partition_point(each => each < rate)
  if @rates[tract] == rate { alike -= 1 }
  if alike < hand_size { return 0 }

  var hands = F64(shuffles)
  for dealt in 0..hand_size { hands *= F64(alike - dealt) / F64(@rates.size - 1 - dealt) }
  hands.to_int() else panic("there are no more hands than shuffles")
}
