// The other messages are tested with the commands that print them.
import ./samples { at }

fn mismatch(found: Flaw) -> Text { "{found}".trim_prefix("the header says ") }

test "a flaw says what the header and the file each show" {
  expect mismatch(:wrong_format(:array, :coordinate))
    == "array, but the size line is in coordinate form"
  expect mismatch(:wrong_field(:real, :complex)) == "real, but the file lists complex entries"
  expect mismatch(:hermitian_but_not_complex) == "hermitian, but the entries aren't complex"
  expect mismatch(:not_square(:skew, Shape { rows: 2, columns: 3 }))
    == "skew-symmetric, but a 2 x 3 matrix isn't square"
  expect mismatch(:partly_mirrored(:symmetric, at(1, 3)))
    == "symmetric, but the file uses both triangles, and lists (1, 3) without its mirror"
  expect mismatch(:bad_diagonal(:hermitian, at(2, 2)))
    == "hermitian, but the value at (2, 2) rules that out"
}
