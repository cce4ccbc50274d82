// Maps for the tests of several modules.
import ./boundaries { Boundary, Corner }

pub fn ring(corners: [(F64, F64)]) -> List<Corner> { corners.map(((x, y)) => Corner { x, y }) }

pub fn rectangle(left: F64, bottom: F64, right: F64, top: F64) -> Boundary {
  Boundary { rings: [ring([(left, bottom), (right, bottom), (right, top), (left, top)])] }
}
