// Maps and estimates for the tests of several modules.
import ./boundaries { Boundary, Corner }
import ./neighbors { Neighbors }
import ./tracts { Estimate, Margin, People, Tract, Values }

pub fn ring(corners: [(F64, F64)]) -> List<Corner> { corners.map(((x, y)) => Corner { x, y }) }

pub fn rectangle(left: F64, bottom: F64, right: F64, top: F64) -> Boundary {
  Boundary { rings: [ring([(left, bottom), (right, bottom), (right, top), (left, top)])] }
}

pub fn square(x: Int, y: Int) -> Boundary { rectangle(F64(x), F64(y), F64(x + 1), F64(y + 1)) }

// A square of tracts, numbered row by row, which touch at edges and corners. The islands come last.
pub fn grid(side: Size, islands: Size = 0) -> Neighbors {
  var pairs = List<(Size, Size)>()
  for a in 0..side * side {
    for b in 0..a {
      if a / side - b / side <= 1 and (a % side - b % side).abs() <= 1 { pairs.push((a, b)) }
    }
  }

  Neighbors.of(side * side + islands, pairs)
}

pub fn estimate(
  count: People,
  population: People,
  count_margin: Margin = 0.0,
  population_margin: Margin = 0.0,
) -> Estimate {
  Estimate { count, population, count_margin, population_margin }
}

pub fn known(count: People, population: People, count_margin: Margin = 0.0) -> Values {
  :known(estimate(count, population, count_margin))
}

pub data NamedMap { tracts: List<Tract> = [], names: Map<Text, Text> = Map() }

// Each row has a tract's district, which is blank for none, and its values.
pub fn named_map(rows: [(Text, Values)]) -> NamedMap {
  var map = NamedMap {}
  for at, (name, values) in rows {
    map.tracts.push(Tract { id: "{at}", values })
    if name != "" { map.names["{at}"] = name }
  }

  map
}

pub type Side = east | middle | west
pub data DrawnTract { side: Side?, values: Values }

pub fn DrawnTract.row(self) -> (Text, Values) { (@side?.name else "", @values) }
