import ./helpers { rectangle }

fn square(x: Int, y: Int) -> Boundary { rectangle(F64(x), F64(y), F64(x + 1), F64(y + 1)) }

test "x grows to the east, and y to the north" {
  map = List.filled_by(9, at => square(at % 3 - 90, at / 3))
  expect locate([[0], [2, 5, 8], [6], [7], [3, 4, 5]], map)
    == ["southwest", "east", "northwest", "north", "middle"]
}

test "a single row has no north or south" {
  expect locate([[0], [2]], [square(0, 0), square(1, 0), square(2, 0)]) == ["west", "east"]
}

test "only a map in degrees is taken to cross the 180th meridian" {
  expect locate([[0]], [square(170, 0), square(-170, 0)]) == ["west"]
  expect locate([[0]], [square(170, 100), square(-170, 100)]) == ["east"]
  expect locate([[0]], [square(190, 0), square(-170, 0)]) == ["east"]
  expect locate([[0]], [square(170, 0), square(0, 0), square(-170, 0)]) == ["east"]
}
