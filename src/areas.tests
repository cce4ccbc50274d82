import ./helpers { grid }

table Cell | label: Label {
  h        | :hot
  c        | :cold
  o        | :outlier
}

test "areas join at corners, and never mix hot with cold" {
  cells: List<Cell> = [:h, :o, :h, :c, :h, :o, :c, :o, :c]
  expect find_areas(grid(3), cells.map(cell => cell.label)) == [
    Area { label: :hot, tracts: [0, 4, 2] },
    Area { label: :cold, tracts: [3, 6] },
    Area { label: :cold, tracts: [8] },
  ]
}

test "each hot or cold tract is in one area, with all its like neighbors" (cells: [Cell; 25]) {
  (neighbors, labels) = (grid(5), cells.map(cell => cell.label))
  areas = find_areas(neighbors, labels)
  for tract, label in labels {
    expect areas.sum(area => area.tracts.count(each => each == tract))
      == if label == :outlier { 0 } else { 1 }
  }

  for area in areas {
    for tract in area.tracts {
      expect neighbors.lists[tract].all(
        other => labels[other] != area.label or area.tracts.has(other)
      )
    }
  }
}
