// The outline of a tract.

// A coordinate may be in degrees, meters or feet. The range is far beyond any of them, and keeps
// squared distances finite.
pub type Coordinate = F64 where -1e12 <= it <= 1e12

pub data Corner { x: Coordinate, y: Coordinate }

// Each ring lists the corners around one piece or one hole, in order. The last joins the first.
pub data Boundary { rings: List<List<Corner>> }
