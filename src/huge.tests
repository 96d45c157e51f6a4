// These fall on both sides of `near`, and are often close enough to cancel.
type Cluster = Int where 0 <= it <= 3
type Offset = Int where 0 <= it <= 3

data Piece { coefficient: Int, cluster: Cluster, offset: Offset }

fn Piece.zeros(self) -> Zeros { @cluster * near + @offset }
fn huge(coefficient: Int, zeros: Zeros) -> Huge { Huge.new(Integer.from_int(coefficient), zeros) }

// Returns the pieces' sum as a Huge, and also written out in full.
fn sum_of(pieces: [Piece]) -> (Huge, Integer) {
  var sum = huge(0, 0), full = Integer.from_int(0)
  for piece in pieces {
    sum = sum.plus(huge(piece.coefficient, piece.zeros()))
    full = full.add(Integer.from_int(10).pow(piece.zeros()).mul_int(piece.coefficient))
  }

  (sum, full)
}

test "arithmetic matches that of integers written out in full" (pieces: [List<Piece>; 3]) {
  (a, full_a) = sum_of(pieces[0])
  (b, full_b) = sum_of(pieces[1])
  (c, full_c) = sum_of(pieces[2])
  expect a.compare(b) == full_a.compare(full_b)

  error = each(-1, 0, 1)
  expected = full_a.sub(full_b).mul(full_c)
  expect Huge.new(expected.add_int(error), 0).compare(a.minus(b).times(c)) == error
}

test "the smallest term decides when the others cancel, however far away it is" {
  far = 4_000_000_000_000_000_000
  square = huge(1, far).minus(huge(1, 0)).squared()
  nearly = huge(1, 2 * far).minus(huge(2, far))
  expect square.compare(nearly) == 1
  expect square.compare(nearly.plus(huge(1, 0))) == 0
  expect square.compare(nearly.plus(huge(2, 0))) == -1
}

test "many small terms can outweigh a large one" {
  count = each(142, 143)
  small = List.filled(count, Term { coefficient: Integer.from_int(-7), zeros: 0 })
  large = Term { coefficient: Integer.from_int(1), zeros: 3 }
  expect sign_of_sum(small + [large]) == (1000 - 7 * count).sign()
}

test "the places around a term are right, and tight" {
  for bits in 1..2500 {
    lowest = Integer.from_int(1).shl(bits - 1)
    highest = lowest.shl(1).sub_int(1)
    expect Term { coefficient: lowest, zeros: 0 }.place_below() == lowest.decimal().size - 1
    expect Term { coefficient: highest, zeros: 0 }.place_above() - highest.decimal().size is 0 | 1
  }
}
