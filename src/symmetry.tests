import ./matrix { Shape }
import ./samples { at, matrix_of }

fn symmetries(a: Matrix) -> List<Symmetry> {
  Symmetry.all.filter(symmetry => symmetry.holds_for(a))
}

test "each symmetry is recognized" {
  expect symmetries(matrix_of([(1, 1, "4"), (2, 1, "1.5"), (1, 2, "15e-1")]))
    == [:general, :symmetric, :hermitian]
  expect symmetries(matrix_of([(2, 1, "1 2"), (1, 2, "1 2")])) == [:general, :symmetric]
  expect symmetries(matrix_of([(1, 1, "0"), (2, 1, "1 2"), (1, 2, "-1 -2")])) == [:general, :skew]
  expect symmetries(matrix_of([(1, 1, "4"), (2, 1, "1 2"), (1, 2, "1 -2")]))
    == [:general, :hermitian]
}

test "nearly symmetric isn't symmetric" {
  expect symmetries(matrix_of([(2, 1, "0.1"), (1, 2, "0.10000000000000000001")])) == [:general]
  expect symmetries(matrix_of([(1, 2, "1e-999")])) == [:general]
}

test "the diagonal is its own mirror" {
  expect symmetries(matrix_of([(1, 1, "4"), (2, 1, "1"), (1, 2, "-1")])) == [:general]
  expect symmetries(matrix_of([(1, 1, "4 1"), (2, 1, "1 2"), (1, 2, "1 -2")])) == [:general]
}

test "a matrix of zeros has every symmetry, if it's square" {
  zeros = matrix_of([(1, 2, "0")])
  expect symmetries(zeros) == Symmetry.all
  expect symmetries(Matrix.new(Shape { rows: 2, columns: 3 }, false, zeros.entries)) == [:general]
}

test "the first breach is the first in column order" {
  sample = matrix_of([(2, 3, "1"), (1, 3, "2"), (3, 1, "5"), (1, 1, "9")])
  expect Symmetry.symmetric.first_breach(sample) == at(3, 1)
}
