import ./samples { at, matrix_of }

test "order, spelling and stored zeros make no difference" {
  a = matrix_of([(1, 1, "0.5"), (2, 3, "7"), (3, 3, "0")])
  b = matrix_of([(1, 2, "-0.0"), (2, 3, "70e-1 0"), (1, 1, "5D-1")])
  expect Comparison.of(a, b, none) == :same_but_for_zeros
  expect Comparison.of(a, a, none) == :same
}

test "each differing position is listed once, in column order" {
  a = matrix_of([(1, 3, "1"), (2, 2, "5"), (1, 2, "2")])
  b = matrix_of([(1, 2, "2 1"), (2, 2, "5"), (3, 1, "1")])
  expect Comparison.of(a, b, none) == :different_values([at(3, 1), at(1, 2), at(1, 3)])
}

test "the shape matters, and a pattern isn't a matrix of ones" {
  ones = matrix_of([(1, 1, "1")])
  expect Comparison.of(ones, matrix_of([(1, 1, "1")], columns: 4), none) == :different_shapes
  expect Comparison.of(ones, matrix_of([(1, 1, "1")], is_pattern: true), none)
    == :only_one_is_pattern
}
