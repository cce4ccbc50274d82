import ./helpers { rectangle, square }

test "x grows to the east, and y to the north" {
  map = List.filled_by(9, at => square(at % 3 - 90, at / 3))
  expect locate([[0], [2, 5, 8], [6], [7], [3, 4, 5]], map, snap: 0.0)
    == ["southwest", "east", "northwest", "north", "middle"]
}

test "a single row has no north or south" {
  expect locate([[0], [2]], [square(0, 0), square(1, 0), square(2, 0)], snap: 0.0)
    == ["west", "east"]
}

test "only a map in degrees is taken to cross the 180th meridian" {
  expect locate([[0]], [square(170, 0), square(-170, 0)], snap: 0.0) == ["west"]
  expect locate([[0]], [square(170, 100), square(-170, 100)], snap: 0.0) == ["east"]
  expect locate([[0]], [square(190, 0), square(-170, 0)], snap: 0.0) == ["east"]
  expect locate([[0]], [square(170, 0), square(0, 0), square(-170, 0)], snap: 0.0) == ["east"]
}

// Returns 18 tracts, in three rows of six, that start at this longitude.
fn mainland(left: Int) -> List<Boundary> {
  List.filled_by(18, at => square((left + at % 6 + 180) % 360 - 180, at / 6))
}

test "an area beyond the main group gets the nearest ninth" {
  map = mainland(0) + [square(-40, 40), square(2, -9)]
  expect locate([[18], [19], [5]], map, snap: 0.0) == ["northwest", "south", "southeast"]
}

test "tracts within the snap of the main group are part of it" {
  map = mainland(0) + [rectangle(6.5, 0.0, 60.0, 1.0)]
  expect locate([[5]], map, snap: 0.4) == ["southeast"]
  expect locate([[5]], map, snap: 0.5) == ["southwest"]
}

test "an island may be across the 180th meridian, or far from a main group that crosses it" {
  expect locate([[18]], mainland(170) + [square(-170, 1)], snap: 0.0) == ["east"]

  // Only a tract with a piece on each side joins the two halves.
  astride = Boundary { rings: square(179, 3).rings + square(-180, 3).rings }
  expect locate([[6], [11]], mainland(177) + [astride, square(0, 50)], snap: 0.0)
    == ["west", "east"]
}
