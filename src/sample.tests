// Made-up findings, for the tests of what's printed. No two areas or tracts share their figures, so
// a figure that's printed in the wrong place shows.
import ./areas { Area }
import ./helpers { square }
import ./methods { Method }
import ./moran { Findings, Label, Local }
import ./neighbors { Neighbors }
import ./redrawing { Survival }
import ./scoring { without_extremes }
import ./shuffling { Tally }
import ./steadying { Steadied }
import ./study { Member, Plan, Study }
import ./tracts { Estimate, Table, Tract }

pub const sample_plan = Plan {
  method: Method { shuffles: 999, level: 250, seed: 3 },
  redraws: 40,
  snap: 0.0,
}

// These tracts lie in a row from west to east, and g is an island.
table Sample | count: Int | population: Int | steadied: F64 | score: Int | label: Label
    | chances: Int | survivals: Int | count_margin: F64 {
  a | 10   | 1000 | 0.02 | -4 | :cold         | 2  | 10 | 6.0
  b | 800  | 2000 | 0.35 | 2  | :outlier      | 4  | 0  | 70.0
  c | 900  | 3000 | 0.28 | 1  | :hot          | 6  | 20 | 90.0
  d | 600  | 4000 | 0.16 | -1 | :outlier      | 8  | 0  | 50.0
  e | 500  | 1000 | 0.45 | 3  | :hot          | 10 | 40 | 60.0
  f | 1800 | 3000 | 0.55 | 5  | :hot          | 12 | 29 | 80.0
  g | 100  | 500  | 0.21 | 0  | :no_neighbors | 1  | 0  | 20.0
}

fn Sample.estimate(self) -> Estimate { helpers.estimate(@count, @population, @count_margin) }

pub fn sample_table() -> Table {
  studied = Sample.all.map(tract => Tract { id: tract.name, values: :known(tract.estimate()) })
  Table {
    tracts: studied
      + [Tract { id: "h", values: :suppressed }, Tract { id: "i", values: :no_people }],
    has_population_margins: true,
  }
}

pub fn sample_study() -> Study {
  all = Sample.all
  locals: List<Local?> = all.map(tract => {
    if tract.label == :no_neighbors { return none }
    Local { score: tract.score, neighbor_sum: 0, tally: Tally {}, chances: tract.chances }
  })

  steadied = Steadied {
    overall: 0.25,
    is_all_noise: false,
    rates: all.map(tract => tract.steadied),
    scores: all.map(tract => tract.score),
  }

  Study {
    members: all.map(tract => Member { id: tract.name, estimate: tract.estimate() }),
    boundaries: List.filled_by(all.size, at => square(at, 0)),
    suppressed_boundaries: [],
    neighbors: Neighbors.of(all.size, [(0, 1), (1, 2), (2, 3), (3, 4), (4, 5)]),
    scored: without_extremes(steadying.rates_of(all.map(tract => tract.estimate())), steadied),
    findings: Findings { locals, labels: all.map(tract => tract.label) },
    areas: [
      Area { label: :cold, tracts: [0] },
      Area { label: :hot, tracts: [2] },
      Area { label: :hot, tracts: [5, 4] },
    ],
    survival: Survival { by_area: [10, 20, 29], by_tract: all.map(tract => tract.survivals) },
  }
}
