// Maps for the tests of several modules.
import ./boundaries { Boundary, Corner }
import ./neighbors { Neighbors }

pub fn ring(corners: [(F64, F64)]) -> List<Corner> { corners.map(((x, y)) => Corner { x, y }) }

pub fn rectangle(left: F64, bottom: F64, right: F64, top: F64) -> Boundary {
  Boundary { rings: [ring([(left, bottom), (right, bottom), (right, top), (left, top)])] }
}

// A square of tracts, numbered row by row, which touch at edges and corners. The islands come last.
pub fn grid(side: Size, islands: Size = 0) -> Neighbors {
  var pairs = List<(Size, Size)>()
  for a in 0..side * side {
    for b in 0..a {
      if a / side - b / side <= 1 and (a % side - b % side).abs() <= 1 { pairs.push((a, b)) }
    }
  }

  Neighbors.of(side * side + islands, pairs)
}
