// Keeps equal rates from counting as evidence.
//
// Tracts with the same rate get different scores if their sizes or margins differ. So where most
// rates are 0%, the largest tracts always score lowest, and few shuffles score as low as a district
// of them. Yet a shuffle that deals that district other rates of 0% is really a tie.
import ./neighbors { Neighbors }
import ./shuffling { Shuffles, Tally }

pub type Deck { rates: [F64], sorted: List<F64> }

pub fn Deck.of(rates: [F64]) -> Deck { Deck { rates, sorted: rates.sorted_by(rate => rate) } }

// Returns, for each tract, the least that its tally may be, which is the ties with its neighbors.
pub fn floors(neighbors: Neighbors, rates: [F64], shuffles: Shuffles) -> List<Tally> {
  require rates.size == neighbors.lists.size

  deck = Deck.of(rates)
  List.filled_by(rates.size, tract => deck.ties_with(neighbors.lists[tract], tract, shuffles))
}

// Returns how many shuffles are expected to deal all of these tracts the highest of their own
// rates, and how many the lowest. Those are as high, or as low, whatever they score.
pub fn Deck.ties_with(self, tracts: [Size], never_dealt: Size?, shuffles: Shuffles) -> Tally {
  own = tracts.map(tract => @rates[tract]).sorted_by(rate => rate)
  if own.is_empty() { return Tally {} }

  Tally {
    as_high: @hands_of(own[own.size - 1], never_dealt, own.size, shuffles),
    as_low: @hands_of(own[0], never_dealt, own.size, shuffles),
  }
}

// Returns how many hands are expected to hold nothing but `rate`.
fn Deck.hands_of(self, rate: F64, never_dealt: Size?, hand_size: Size, shuffles: Shuffles) -> Int {
  var alike =
    @sorted.partition_point(each => each <= rate) - @sorted.partition_point(each => each < rate)
  var cards = @rates.size
  if never_dealt is some(tract) {
    cards -= 1
    if @rates[tract] == rate { alike -= 1 }
  }

  if alike < hand_size { return 0 }

  var hands = F64(shuffles)
  for dealt in 0..hand_size { hands *= F64(alike - dealt) / F64(cards - dealt) }
  hands.to_int() else panic("there are no more hands than shuffles")
}
