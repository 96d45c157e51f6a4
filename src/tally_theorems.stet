// What follows from a tally's being right.
part of tally

// Close matrices are those whose tally has nothing beyond the tolerance.
pub proof fn none_beyond(found: Tally, a: Matrix, b: Matrix, tolerance: Tolerance) {
  require found.is_between(a, b, tolerance), a.shape == b.shape, not a.is_pattern, not b.is_pattern
  claim found.beyond.is_empty() == are_close(a, b, tolerance)

  if found.beyond.size > 0 { prove found.beyond.has(found.beyond[0]) }
}

// Swapping the matrices, or storing them another way, changes neither the counts nor what's listed.
pub proof fn comparison_goes_by_values(
  one: Tally,
  a: Matrix,
  b: Matrix,
  other: Tally,
  c: Matrix,
  d: Matrix,
  tolerance: Tolerance,
) {
  require one.is_between(a, b, tolerance), other.is_between(c, d, tolerance)
  require (is_same_matrix(a, c) and is_same_matrix(b, d))
    or (is_same_matrix(a, d) and is_same_matrix(b, c))
  claim one.reads_as(other)

  prove every at: Position {
    a.exact_at(at).squared_distance(b.exact_at(at))
        == c.exact_at(at).squared_distance(d.exact_at(at))
      and is_within(tolerance, a.exact_at(at), b.exact_at(at))
        == is_within(tolerance, c.exact_at(at), d.exact_at(at))
  }

  only_one_tally(
    one,
    other,
    at => Target.matrix(b).squared_distance(a, at),
    at => Target.matrix(d).squared_distance(c, at),
  )
}

// Nor does storage change them under a symmetry.
pub proof fn pairs_go_by_values(
  kind: Symmetry,
  one: Tally,
  a: Matrix,
  other: Tally,
  b: Matrix,
  tolerance: Tolerance,
) {
  require one.is_under(kind, a, tolerance), other.is_under(kind, b, tolerance), is_same_matrix(a, b)
  claim one.reads_as(other)

  prove every at: Position {
    a.exact_at(at) == b.exact_at(at) and implied(kind, a, at) == implied(kind, b, at)
  }

  only_one_tally(
    one,
    other,
    at => Target.mirrors(kind).squared_distance(a, at),
    at => Target.mirrors(kind).squared_distance(b, at),
  )
}
