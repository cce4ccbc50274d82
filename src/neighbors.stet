// Which tracts are neighbors. A tract is known by its position in the study's list.

pub type Neighbors { pub readonly lists: List<List<Size>> }
  // Being neighbors is mutual, and no tract is its own neighbor.
  claim every tract, list in @lists {
    every other in list {
      other < @lists.size and other != tract and @lists[other].has(tract)
    }
  }

// Returns a map of `size` tracts on which the two tracts of each pair are neighbors. A pair may
// come in either order, or more than once.
pub fn Neighbors.of(size: Size, pairs: [(Size, Size)]) -> Neighbors {
  require every (a, b) in pairs { a < size and b < size and a != b }

  claim result.lists.size == size
  claim every (a, b) in pairs { result.lists[a].has(b) }
  claim every a, list in result.lists {
    every b in list { pairs.has((a, b)) or pairs.has((b, a)) }
  }

  var neighbors = Neighbors { lists: List.filled(size, List<Size>()) }
  for (a, b) in pairs { neighbors.link(a, b) }
  neighbors
}

fn Neighbors.link(edit self, a: Size, b: Size) {
  require a < @lists.size, b < @lists.size, a != b

  @lists[a].push_unique(b)
  @lists[b].push_unique(a)
}

test "a pair is linked both ways, and only once" {
  expect Neighbors.of(4, [(0, 1), (1, 0), (2, 1), (0, 1)]).lists == [[1], [0, 2], [1], []]
}
