// Finds the tracts that touch: those where a corner of one lies on the boundary of the other.
import parallel
import ./boundaries { Boundary, Corner }
import ./neighbors { Neighbors }

data OwnedCorner { corner: Corner, tract: Size }
data Extent { left: F64, right: F64, bottom: F64, top: F64 }

// Every corner on the map is in one strip. The strips run from left to right and are equally full,
// so a crowded city gets narrow ones. Each one's corners run from bottom to top.
data Strip { left: F64, right: F64, corners: List<OwnedCorner> }

// A corner counts as lying on a boundary if it's no farther from it than `snap`.
pub fn find_neighbors(boundaries: [Boundary], snap: F64) -> Neighbors {
  claim result.lists.size == boundaries.size

  strips = cut_into_strips(boundaries)
  touched = parallel.map(boundaries, boundary => tracts_on(boundary, strips, snap))
  var pairs = List<(Size, Size)>()
  for tract, others in touched {
    for other in others {
      if other != tract { pairs.push((tract, other)) }
    }
  }

  Neighbors.of(boundaries.size, pairs)
}

fn cut_into_strips(boundaries: [Boundary]) -> List<Strip> {
  var all = List<OwnedCorner>()
  for tract, boundary in boundaries {
    for ring in boundary.rings {
      for corner in ring { all.push(OwnedCorner { corner, tract }) }
    }
  }

  all.sort_by(owned => owned.corner.x)
  var strips = List<Strip>()
  for chunk in all.chunks(all.size.isqrt() + 1) {
    strips.push(Strip {
      left: chunk[0].corner.x,
      right: chunk[chunk.size - 1].corner.x,
      corners: chunk.sorted_by(owned => owned.corner.y),
    })
  }

  strips
}

// Returns the tracts that have a corner on this boundary, including its own tract.
fn tracts_on(boundary: Boundary, strips: [Strip], snap: F64) -> List<Size> {
  var tracts = List<Size>()
  for ring in boundary.rings {
    for at, start in ring {
      end = ring[(at + 1) % ring.size]
      each_corner_in(strips, extent_around(start, end, snap), owned => {
        if distance_to_edge(owned.corner, start, end) <= snap { tracts.push_unique(owned.tract) }
      })
    }
  }

  tracts
}

fn extent_around(start: Corner, end: Corner, padding: F64) -> Extent {
  Extent {
    left: min(start.x, end.x) - padding,
    right: max(start.x, end.x) + padding,
    bottom: min(start.y, end.y) - padding,
    top: max(start.y, end.y) + padding,
  }
}

fn each_corner_in(strips: [Strip], extent: Extent, visit: fn(OwnedCorner)) {
  for strip in strips[strips.partition_point(each => each.right < extent.left)..] {
    if strip.left > extent.right { break }
    lowest = strip.corners.partition_point(each => each.corner.y < extent.bottom)
    for owned in strip.corners[lowest..] {
      if owned.corner.y > extent.top { break }
      if extent.left <= owned.corner.x <= extent.right { visit(owned) }
    }
  }
}

fn distance_to_edge(corner: Corner, start: Corner, end: Corner) -> F64 {
  (edge_x, edge_y) = (end.x - start.x, end.y - start.y)
  (x, y) = (corner.x - start.x, corner.y - start.y)
  along = x * edge_x + y * edge_y
  if along <= 0.0 { return x.hypot(y) }
  if along >= edge_x * edge_x + edge_y * edge_y { return (x - edge_x).hypot(y - edge_y) }
  (x * edge_y - y * edge_x).abs() / edge_x.hypot(edge_y)
}
