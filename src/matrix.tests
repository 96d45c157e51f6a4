import ./samples { matrix_of }

test "dropping zeros keeps tiny and imaginary values" {
  var sample = matrix_of([(1, 1, "0"), (1, 2, "1e-999"), (1, 3, "0 1"), (2, 2, "-0 0e5")])
  expect sample.zero_count() == 2
  sample.drop_zeros()
  expect sample == matrix_of([(1, 2, "1e-999"), (1, 3, "0 1")])
}
