// Which tracts are neighbors. A tract is known by its position in the study's list.

pub type Neighbors { pub readonly lists: List<List<Size>> }
  // Being neighbors is mutual, and no tract is its own neighbor.
  claim every tract, list in @lists {
    every other in list {
      other < @lists.size and other != tract and @lists[other].has(tract)
    }
  }

// Returns a map of `size` tracts on which the two tracts of each pair are neighbors. A pair may
// come in either order, or more than once.
pub fn Neighbors.of(size: Size, pairs: [(Size, Size)]) -> Neighbors {
  require every (a, b) in pairs { a < size and b < size and a != b }

  claim result.lists.size == size
  claim every (a, b) in pairs { result.lists[a].has(b) }
  claim every a, list in result.lists {
    every b in list { pairs.has((a, b)) or pairs.has((b, a)) }
  }

  var neighbors = Neighbors { lists: List.filled(size, List<Size>()) }
  for (a, b) in pairs { neighbors.link(a, b) }
  neighbors
}

fn Neighbors.link(edit self, a: Size, b: Size) {
  require a < @lists.size, b < @lists.size, a != b

  @lists[a].push_unique(b)
  @lists[b].push_unique(a)
}

// Passes each tract to `visit`, in order, with the others that are one or two steps from it.
pub fn Neighbors.each_within_two_steps(self, visit: fn(Size, [Size])) {
  var last_reached_from = List<Size?>.filled(@lists.size, none), nearby = List<Size>()
  for tract, list in @lists {
    nearby.clear()
    nearby.extend(list)
    last_reached_from[tract] = tract
    for neighbor in list { last_reached_from[neighbor] = tract }
    for neighbor in list {
      for other in @lists[neighbor] {
        if last_reached_from[other] != tract { nearby.push(other) }
        last_reached_from[other] = tract
      }
    }

    visit(tract, nearby)
  }
}

test "a pair is linked both ways, and only once" {
  expect Neighbors.of(4, [(0, 1), (1, 0), (2, 1), (0, 1)]).lists == [[1], [0, 2], [1], []]
}

test "a tract within two steps is listed once, however many ways lead to it" {
  // The first four make a ring, 4 hangs from 2, and 5 is an island.
  var found = List<List<Size>>()
  Neighbors.of(6, [(0, 1), (1, 2), (2, 3), (3, 0), (2, 4)])
    .each_within_two_steps((_, nearby) => found.push(nearby.sorted()))
  expect found == [[1, 2, 3], [0, 2, 3, 4], [0, 1, 3, 4], [0, 1, 2, 4], [1, 2, 3], []]
}
