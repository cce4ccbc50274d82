test "the example in Benjamini and Hochberg's paper" {
  p_values: List<Chances> = [
    1, 4, 19, 95, 201, 278, 298, 344, 459, 3240, 4262, 5719, 6528, 7590, 10_000,
  ]
  expect cutoff(p_values.reversed(), 10_000, 500) == 95
}

test "a p-value that would pass alone doesn't pass among many" {
  expect cutoff([10], 1000, 500) == 10
  expect cutoff([10, 900, 900, 900, 900], 1000, 500) == 10
  expect cutoff([10, 900, 900, 900, 900, 900], 1000, 500) is none
}

test "ties pass together" { expect cutoff([50, 50, 50], 1000, 500) == 50 }

test "nothing passes if nothing was tested" { expect cutoff([], 1000, 500) is none }
