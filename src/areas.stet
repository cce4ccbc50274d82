// Joins hot tracts that touch into areas, and cold ones likewise.
import ./moran { Label }
import ./neighbors { Neighbors }

pub data Area { label: Label, tracts: List<Size> }

// Says that the area's tracts all have its label, and that each after the first touches an earlier
// one.
pub spec fn is_one_piece(area: Area, neighbors: Neighbors, labels: [Label]) -> Bool {
  area.tracts.size > 0
    and (every tract in area.tracts { tract < labels.size and labels[tract] == area.label })
    and every at in 1..area.tracts.size {
      any before in 0..at { touches(neighbors, area.tracts[before], area.tracts[at]) }
    }
}

spec fn touches(neighbors: Neighbors, a: Size, b: Size) -> Bool {
  a < neighbors.lists.size and neighbors.lists[a].has(b)
}

// Says that every hot or cold tract is in one of the areas.
pub spec fn is_complete(areas: [Area], labels: [Label]) -> Bool {
  every tract, label in labels {
    if label is :hot | :cold {
      any area in areas { area.tracts.has(tract) }
    }
  }
}

pub fn find_areas(neighbors: Neighbors, labels: [Label]) -> List<Area> {
  require labels.size == neighbors.lists.size

  claim every area in result {
    area.label is :hot | :cold and is_one_piece(area, neighbors, labels)
  }

  claim is_complete(result, labels)

  var areas = List<Area>(), is_taken = List.filled(labels.size, false)
  for tract, label in labels {
    invariant every at, taken in is_taken {
      if taken {
        any area in areas { area.tracts.has(at) }
      }
    }

    if label is :hot | :cold and not is_taken[tract] {
      areas.push(spread_from(tract, neighbors, labels, edit is_taken))
    }
  }

  areas
}

fn spread_from(start: Size, neighbors: Neighbors, labels: [Label], edit is_taken: [Bool]) -> Area {
  claim result.label == labels[start] and is_one_piece(result, neighbors, labels)
  claim is_taken[start]
  claim every at, taken in is_taken { taken == ((old is_taken)[at] or result.tracts.has(at)) }

  var area = Area { label: labels[start], tracts: [start] }, next = 0
  is_taken[start] = true
  while next < area.tracts.size {
    for other in neighbors.lists[area.tracts[next]] {
      if labels[other] == area.label and not is_taken[other] {
        is_taken[other] = true
        area.tracts.push(other)
      }
    }

    next += 1
  }

  area
}
