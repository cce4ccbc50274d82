// Maps for the tests of several modules.
import ./boundaries { Boundary, Corner }
import ./neighbors { Neighbors }
import ./tracts { Estimate, Tract, Values }

pub fn ring(corners: [(F64, F64)]) -> List<Corner> { corners.map(((x, y)) => Corner { x, y }) }

pub fn rectangle(left: F64, bottom: F64, right: F64, top: F64) -> Boundary {
  Boundary { rings: [ring([(left, bottom), (right, bottom), (right, top), (left, top)])] }
}

// A square of tracts, numbered row by row, which touch at edges and corners. The islands come last.
pub fn grid(side: Size, islands: Size = 0) -> Neighbors {
  var pairs = List<(Size, Size)>()
  for a in 0..side * side {
    for b in 0..a {
      if a / side - b / side <= 1 and (a % side - b % side).abs() <= 1 { pairs.push((a, b)) }
    }
  }

  Neighbors.of(side * side + islands, pairs)
}

pub fn known(count: Int, population: Int, count_margin: F64 = 0.0) -> Values {
  :known(Estimate { count, population, count_margin, population_margin: 0.0 })
}

pub data NamedMap { tracts: List<Tract> = [], names: Map<Text, Text> = Map() }

// Each row has a tract's district, which is blank for none, and its values.
pub fn named_map(rows: [(Text, Values)]) -> NamedMap {
  var map = NamedMap {}
  for at, (name, values) in rows {
    map.tracts.push(Tract { id: "{at}", values })
    if name != "" { map.names["{at}"] = name }
  }

  map
}

pub type Side = east | middle | west
pub data DrawnTract { side: Side?, values: Values }

pub fn DrawnTract.row(self) -> (Text, Values) { (@side?.name else "", @values) }
