// Says which part of the map an area is in, since a list of tract ids doesn't.
import math
import ./boundaries { Boundary }

// The names of the ninths of the map, from bottom to top and from left to right.
const parts: List<List<Text>> = [
  ["southwest", "south", "southeast"],
  ["west", "middle", "east"],
  ["northwest", "north", "northeast"],
]

// Returns, for each list of tracts, the ninth of the map that the mean of their centers is in.
pub fn locate(areas: [List<Size>], boundaries: [Boundary]) -> List<Text> {
  centers = boundaries.map(boundary => center_of(boundary))
  (xs, ys) = (centers.map(center => center.0), centers.map(center => center.1))
  (x_span, y_span) = (span_of(xs), span_of(ys))
  areas.map(tracts => {
    x = math.sum_of(tracts, tract => xs[tract]) / F64(tracts.size)
    y = math.sum_of(tracts, tract => ys[tract]) / F64(tracts.size)
    parts[y_span.third_with(y)][x_span.third_with(x)]
  })
}

data Span { low: F64, high: F64 }

fn span_of(values: [F64]) -> Span {
  var span = Span { low: values[0], high: values[0] }
  for value in values {
    span = Span { low: min(span.low, value), high: max(span.high, value) }
  }

  span
}

fn Span.middle(self) -> F64 { (@low + @high) / 2.0 }

fn Span.third_with(self, value: F64) -> Int {
  third = (@high - @low) / 3.0
  if third == 0.0 { return 1 }
  if value < @low + third { 0 } else if value > @high - third { 2 } else { 1 }
}

fn center_of(boundary: Boundary) -> (F64, F64) {
  corners = boundary.rings.join([])
  (
    span_of(corners.map(corner => corner.x)).middle(),
    span_of(corners.map(corner => corner.y)).middle(),
  )
}
