import ./helpers { rectangle, ring }

fn touch(a: Boundary, b: Boundary, snap: F64 = 0.0) -> Bool {
  find_neighbors([a, b], snap).lists[0].has(1)
}

test "tracts touch along an edge, or at a single corner" {
  expect touch(rectangle(0, 0, 1, 1), rectangle(1, 0, 2, 1))
  expect touch(rectangle(0, 0, 1, 1), rectangle(1, 1, 2, 2))
  expect not touch(rectangle(0, 0, 1, 1), rectangle(2, 0, 3, 1))
}

test "a small tract touches a long edge that has no corner there" {
  expect touch(rectangle(0, 0, 1, 10), rectangle(1, 4, 2, 5))
  expect touch(rectangle(1, 4, 2, 5), rectangle(0, 0, 1, 10))
}

test "a corner has to be on a slanting edge, and not just near it" {
  triangle = Boundary { rings: [ring([(0.0, 0.0), (10.0, 0.0), (0.0, 10.0)])] }
  expect touch(triangle, rectangle(3, 7, 9, 9))
  expect not touch(triangle, rectangle(4, 7, 9, 9))
}

test "snapping closes a gap no wider than itself" {
  expect touch(rectangle(0, 0, 1, 1), rectangle(1.25, 0, 2, 1), snap: 0.25)
  expect not touch(rectangle(0, 0, 1, 1), rectangle(1.25, 0, 2, 1), snap: 0.24)
  expect not touch(rectangle(0, 0, 1, 1), rectangle(1.25, 1.25, 2, 2), snap: 0.3)
}

test "a tract touches the one in its hole, but not one between its pieces" {
  with_hole = Boundary { rings: rectangle(0, 0, 9, 9).rings + rectangle(4, 4, 5, 5).rings }
  expect touch(with_hole, rectangle(4, 4, 5, 5))
  islands = Boundary { rings: rectangle(0, 0, 1, 1).rings + rectangle(8, 0, 9, 1).rings }
  expect not touch(islands, rectangle(4, 0, 5, 1))
}

type Step = Int where 0 <= it <= 6
data Block { left: Step, bottom: Step, width: Step, height: Step }

fn Block.has_on_outline(self, x: Int, y: Int) -> Bool {
  (right, top) = (@left + @width, @bottom + @height)
  is_within = @left <= x <= right and @bottom <= y <= top
  is_within and (x == @left or x == right or y == @bottom or y == top)
}

fn Block.has_corner_on(self, other: Block) -> Bool {
  [@left, @left + @width].any(
    x => [@bottom, @bottom + @height].any(y => other.has_on_outline(x, y))
  )
}

test "the strips find what comparing every pair does" (blocks: List<Block>) {
  boundaries = blocks.map(b => {
    rectangle(F64(b.left), F64(b.bottom), F64(b.left + b.width), F64(b.bottom + b.height))
  })

  found = find_neighbors(boundaries, 0.0)
  for i, a in blocks {
    for j, b in blocks {
      expect found.lists[i].has(j) == (i != j and (a.has_corner_on(b) or b.has_corner_on(a)))
    }
  }
}

data Point { x: Step, y: Step }

// Says in exact arithmetic whether the point is within `twentieths` / 20 of the edge from a to b.
fn Point.is_near(self, a: Point, b: Point, twentieths: Int) -> Bool {
  is_near_an_end = [a, b].any(end => 400 * @dot(end, end) <= twentieths.pow(2))
  is_beside = a.dot(self, b) > 0 and b.dot(self, a) > 0
  twice_area = (a.x - @x) * (b.y - @y) - (a.y - @y) * (b.x - @x)
  is_near_an_end or (is_beside and 400 * twice_area.pow(2) <= twentieths.pow(2) * a.dot(b, b))
}

// The dot product of the steps from this point to a and to b.
fn Point.dot(self, a: Point, b: Point) -> Int { (a.x - @x) * (b.x - @x) + (a.y - @y) * (b.y - @y) }

fn has_corner_near(first: [Point; 3], second: [Point; 3], twentieths: Int) -> Bool {
  [a, b, c] = second
  first.any(
    corner => [(a, b), (b, c), (c, a)].any(((from, to)) => corner.is_near(from, to, twentieths))
  )
}

test "snapping finds what measuring every corner against every edge does" (
  triangles: List<[Point; 3]>,
) {
  boundaries =
    triangles.map(corners => Boundary { rings: [ring(corners.map(p => (F64(p.x), F64(p.y))))] })
  for twentieths in [0, 11, 23, 41] {
    found = find_neighbors(boundaries, F64(twentieths) / 20.0)
    for i, a in triangles {
      for j, b in triangles {
        expect found.lists[i].has(j)
          == (i != j and (has_corner_near(a, b, twentieths) or has_corner_near(b, a, twentieths)))
      }
    }
  }
}

test "a gap is closed on every side" {
  (x, y) = each((0.0, 4.0), (10.0, 4.0), (4.0, 0.0), (4.0, 10.0))
  expect touch(rectangle(1.25, 1.25, 9.75, 9.75), rectangle(x, y, x + 1.0, y + 1.0), snap: 0.25)
}
