// Says which part of the map an area is in, since a list of tract ids doesn't.
import math
import ./boundaries { Boundary }

// The names of the ninths of the map, from bottom to top and from left to right.
const parts: List<List<Text>> = [
  ["southwest", "south", "southeast"],
  ["west", "middle", "east"],
  ["northwest", "north", "northeast"],
]

// Returns, for each list of tracts, the ninth of the map that the mean of their centers is in. The
// map reaches as far as the centers of all the boundaries.
pub fn locate(areas: [List<Size>], boundaries: [Boundary]) -> List<Text> {
  wraps = crosses_180th_meridian(boundaries)
  centers = boundaries.map(boundary => center_of(boundary, wraps))
  (xs, ys) = (centers.map(center => center.0), centers.map(center => center.1))
  (x_span, y_span) = (span_of(xs), span_of(ys))
  areas.map(tracts => {
    x = math.sum_of(tracts, tract => xs[tract]) / F64(tracts.size)
    y = math.sum_of(tracts, tract => ys[tract]) / F64(tracts.size)
    parts[y_span.third_with(y)][x_span.third_with(x)]
  })
}

data Span { low: F64, high: F64 }

fn span_of(values: [F64]) -> Span {
  var span = Span { low: values[0], high: values[0] }
  for value in values {
    span = Span { low: min(span.low, value), high: max(span.high, value) }
  }

  span
}

fn Span.middle(self) -> F64 { (@low + @high) / 2.0 }

fn Span.third_with(self, value: F64) -> Int {
  third = (@high - @low) / 3.0
  if third == 0.0 { return 1 }
  if value < @low + third { 0 } else if value > @high - third { 2 } else { 1 }
}

// Says whether the map could be in degrees, and its two hemispheres are over 180 degrees apart by
// way of Greenwich.
fn crosses_180th_meridian(boundaries: [Boundary]) -> Bool {
  // These are the nearest longitudes to Greenwich, on each side of it.
  var west = -F64.infinity(), east = F64.infinity()
  for boundary in boundaries {
    for corner in boundary.rings.join([]) {
      if corner.x.abs() > 180.0 or corner.y.abs() > 90.0 { return false }
      if corner.x < 0.0 { west = max(west, corner.x) } else { east = min(east, corner.x) }
    }
  }

  180.0 < east - west <= 360.0
}

// If the map `wraps`, its longitudes go on rising past 180.
fn center_of(boundary: Boundary, wraps: Bool) -> (F64, F64) {
  corners = boundary.rings.join([])
  (
    span_of(corners.map(corner => if wraps and corner.x < 0.0 {
      corner.x + 360.0
    } else {
      corner.x
    })).middle(),
    span_of(corners.map(corner => corner.y)).middle(),
  )
}
