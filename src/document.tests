import ./samples { at, file_of, matrix_of }

fn parsed(lines: Str, policy: Policy = :reject) -> Document {
  Document.parse(file_of(lines), policy)
}

test "mirror entries are filled in, and the diagonal is left alone" {
  expect parsed("coordinate real symmetric; 3 3 3; 1 1 4; 3 1 2; 3 2 0").matrix
    == matrix_of([(1, 1, "4"), (3, 1, "2"), (1, 3, "2"), (3, 2, "0"), (2, 3, "0")])
  expect parsed("coordinate complex skew-symmetric; 3 3 1; 2 1 1 2").matrix
    == matrix_of([(2, 1, "1 2"), (1, 2, "-1 -2")])
  expect parsed("coordinate complex hermitian; 3 3 1; 2 1 1 2").matrix
    == matrix_of([(2, 1, "1 2"), (1, 2, "1 -2")])
}

test "a skew-symmetric array stores zeros on its diagonal" {
  expect parsed("array real skew-symmetric; 2 2; 5").matrix
    == parsed("array real general; 2 2; 0; 5; -5; 0").matrix
}

test "the upper triangle leaves no doubt, and nor do both if they agree" (policy: Policy) {
  has_both = each(false, true)
  body = if has_both { "3 3 2; 1 2 -5; 2 1 5" } else { "3 3 1; 1 2 -5" }
  file = parsed("coordinate real skew-symmetric; {body}", policy)
  expect file.matrix == matrix_of([(2, 1, "5"), (1, 2, "-5")])

  var expected: List<Flaw> = [:outside_triangle(:skew, 3, at(1, 2))]
  if has_both and policy is :sum { expected.push(:halves_not_added(:skew, 1)) }
  expect file.flaws == expected and not file.is_in_doubt()
}

test "if a listed pair disagrees, the file is read as general" {
  file = parsed("coordinate real symmetric; 3 3 3; 2 1 5; 1 2 6; 3 1 7")
  expect file.matrix == matrix_of([(2, 1, "5"), (1, 2, "6"), (3, 1, "7")])
  expect file.flaws.last() == :pair_disagrees(:symmetric, at(2, 1), 1) and file.is_in_doubt()
}

test "a mixture of triangles is mirrored, but in doubt" {
  file = parsed("coordinate real symmetric; 3 3 2; 2 1 5; 1 3 6")
  expect file.matrix == matrix_of([(2, 1, "5"), (1, 2, "5"), (3, 1, "6"), (1, 3, "6")])
  expect file.flaws.last() == :partly_mirrored(:symmetric, at(2, 1)) and file.is_in_doubt()
}

test "a diagonal that breaks the symmetry is kept, but in doubt" {
  file = parsed("coordinate real skew-symmetric; 3 3 2; 2 1 5; 3 3 1")
  expect file.matrix == matrix_of([(2, 1, "5"), (1, 2, "-5"), (3, 3, "1")])
  expect file.flaws.last() == :bad_diagonal(:skew, at(3, 3)) and file.is_in_doubt()
  expect parsed("array complex hermitian; 1 1; 1 2").flaws == [:bad_diagonal(:hermitian, at(1, 1))]
}

test "a sum of duplicates is mirrored too" {
  file = parsed("coordinate real symmetric; 3 3 2; 2 1 0.1; 2 1 0.2", :sum)
  expect file.matrix == matrix_of([(2, 1, "0.3"), (1, 2, "0.3")])
  expect file.listed_count == 2 and file.duplicate_count == 1
}

test "a pattern's duplicates count once" {
  expect parsed("coordinate pattern general; 3 3 2; 2 1; 2 1", :sum).matrix
    == parsed("coordinate pattern general; 3 3 1; 2 1").matrix
}
