import ./helpers { ring }

test "corners are gathered by tract and ring, even if their rows are mixed" {
  found = read_corners(
    """
      tract,ring,x,y
      a,1,0,0
      b,1,-7.5,7
      a,2,5,5
      a,1,1,0
      a,1,0,1
      a,2,6,5
      a,2,5,6
      b,1,8,7
      b,1,7,8
      """,
    ["a", "b"],
  )
  expect found.keys() == ["a", "b"]
  expect found["a"].rings
    == [ring([(0.0, 0.0), (1.0, 0.0), (0.0, 1.0)]), ring([(5.0, 5.0), (6.0, 5.0), (5.0, 6.0)])]
  expect found["b"].rings == [ring([(-7.5, 7.0), (8.0, 7.0), (7.0, 8.0)])]
}

test "a blank coordinate isn't read as zero" {
  expect read_corners("tract,x,y\na,1,\n", ["a"]) fails BadInput {
    message: `line 2: y has to be a map coordinate, but is ""`,
  }
}

test "a boundary needs three corners" {
  expect read_corners("tract,x,y\na,0,0\na,1,1\n", ["a"]) fails BadInput {
    message: "tract a has a boundary with fewer than 3 corners",
  }
}
