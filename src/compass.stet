// Says which part of the map an area is in, since a list of tract ids doesn't.
import graph { Graph }
import math
import ./boundaries { Boundary }
import ./touching

// The names of the ninths of the map, from bottom to top and from left to right.
const parts: List<List<Text>> = [
  ["southwest", "south", "southeast"],
  ["west", "middle", "east"],
  ["northwest", "north", "northeast"],
]

// Returns, for each list of tracts, the ninth of the map that the mean of their centers is in, or
// is nearest to. The map reaches as far as the centers of its main tracts.
pub fn locate(areas: [List<Size>], boundaries: [Boundary], snap: F64) -> List<Text> {
  main = main_tracts(boundaries, snap)

  // An island may lie across the 180th meridian, but can't hide that the main tracts cross it.
  wraps = crosses_180th_meridian(boundaries, main)
    or crosses_180th_meridian(boundaries, every_tract(boundaries))
  centers = boundaries.map(boundary => center_of(boundary, wraps))
  (xs, ys) = (centers.map(center => center.0), centers.map(center => center.1))
  (x_span, y_span) = (span_of(main.map(tract => xs[tract])), span_of(main.map(tract => ys[tract])))
  areas.map(tracts => {
    x = math.sum_of(tracts, tract => xs[tract]) / F64(tracts.size)
    y = math.sum_of(tracts, tract => ys[tract]) / F64(tracts.size)
    parts[y_span.third_with(y)][x_span.third_with(x)]
  })
}

// Returns the group of touching tracts that holds at least nine in ten, or else all of them.
fn main_tracts(boundaries: [Boundary], snap: F64) -> List<Int> {
  neighbors = touching.find_neighbors(boundaries, snap)
  groups = Graph
    .of(neighbors.lists, (edit links, list) => {
      for other in list { links.add(other) }
    })
    .connected_components()
    .to_lists()
  groups.first_where(group => 10 * group.size >= 9 * boundaries.size) else every_tract(boundaries)
}

fn every_tract(boundaries: [Boundary]) -> List<Int> { List.filled_by(boundaries.size, at => at) }

data Span { low: F64, high: F64 }

fn span_of(values: [F64]) -> Span {
  var span = Span { low: values[0], high: values[0] }
  for value in values {
    span = Span { low: min(span.low, value), high: max(span.high, value) }
  }

  span
}

fn Span.middle(self) -> F64 { (@low + @high) / 2.0 }

fn Span.third_with(self, value: F64) -> Int {
  third = (@high - @low) / 3.0
  if third == 0.0 { return 1 }
  if value < @low + third { 0 } else if value > @high - third { 2 } else { 1 }
}

// Says whether these tracts could be in degrees, and their two hemispheres are over 180 degrees
// apart by way of Greenwich.
fn crosses_180th_meridian(boundaries: [Boundary], tracts: [Int]) -> Bool {
  // These are the nearest longitudes to Greenwich, on each side of it.
  var west = -F64.infinity(), east = F64.infinity()
  for tract in tracts {
    for corner in boundaries[tract].rings.join([]) {
      if corner.x.abs() > 180.0 or corner.y.abs() > 90.0 { return false }
      if corner.x < 0.0 { west = max(west, corner.x) } else { east = min(east, corner.x) }
    }
  }

  180.0 < east - west <= 360.0
}

// If the map `wraps`, its longitudes go on rising past 180.
fn center_of(boundary: Boundary, wraps: Bool) -> (F64, F64) {
  corners = boundary.rings.join([])
  (
    span_of(corners.map(corner => if wraps and corner.x < 0.0 {
      corner.x + 360.0
    } else {
      corner.x
    })).middle(),
    span_of(corners.map(corner => corner.y)).middle(),
  )
}
