// Counts the differences that are beyond a tolerance, and finds the worst of them.
part proofs/worst

import ./matrix { Matrix, Position, is_same_matrix, lists_differences }
import ./ranking { Difference, rank }
import ./symmetry { Symmetry, mirrored_kinds, stored_pairs }
import ./value { Exact, Value }
import ./tolerance { Tolerance, is_within }

pub const max_shown = 10

pub data Tally {
  differing: List<Position>,
  beyond: List<Position>,  // those of `differing` that are beyond the tolerance
  worst: List<Position>,   // those of `beyond` that are shown, worst first
}

// The tally is right, where x and y give the two values that ought to agree at each position.
pub spec fn Tally.is_right(self, a: Matrix, target: Target, tolerance: Tolerance) -> Bool {
  lists_once(@differing, at => target.counts(at) and a.exact_at(at) != target.exact_at(a, at))
    and lists_once(
      @beyond,
      at => target.counts(at) and not is_within(tolerance, a.exact_at(at), target.exact_at(a, at)),
    )
    and are_ten_worst(@worst, @beyond, at => target.squared_distance(a, at))
}

spec fn Target.counts(self, at: Position) -> Bool { self is :matrix(_) or at.row >= at.column }

spec fn Target.squared_distance(self, a: Matrix, at: Position) -> Int {
  a.exact_at(at).squared_distance(@exact_at(a, at))
}

pub spec fn lists_once(positions: [Position], belongs: fn(Position) -> Bool) -> Bool {
  positions.all_distinct(at => at) and every at: Position { positions.has(at) == belongs(at) }
}

pub spec fn are_ten_worst(
  shown: [Position],
  all: [Position],
  distance: fn(Position) -> Int,
) -> Bool {
  opaque
  shown.size == min(10, all.size)
    and (every at in shown { all.has(at) })
    and (every i in 0..shown.size {
      every j in 0..i {
        rank(shown[j], distance(shown[j])) < rank(shown[i], distance(shown[i]))
      }
    })
    and every other in all {
      shown.has(other)
        or every at in shown { rank(at, distance(at)) < rank(other, distance(other)) }
    }
}

pub spec fn Tally.is_between(self, a: Matrix, b: Matrix, tolerance: Tolerance) -> Bool {
  opaque
  @is_right(a, :matrix(b), tolerance)
}

pub spec fn Tally.is_under(self, kind: Symmetry, a: Matrix, tolerance: Tolerance) -> Bool {
  opaque
  @is_right(a, :mirrors(kind), tolerance)
}

// Without a tolerance, or with a pattern, no matrices are close.
pub spec fn are_close(a: Matrix, b: Matrix, allowed: Tolerance?) -> Bool {
  tolerance = allowed else return false
  a.shape == b.shape and not a.is_pattern and not b.is_pattern and every position: Position {
    is_within(tolerance, a.exact_at(position), b.exact_at(position))
  }
}

// Close matrices are those whose tally has nothing beyond the tolerance.
pub proof fn none_beyond(found: Tally, a: Matrix, b: Matrix, tolerance: Tolerance) {
  require found.is_between(a, b, tolerance), a.shape == b.shape, not a.is_pattern, not b.is_pattern
  claim found.beyond.is_empty() == are_close(a, b, tolerance)

  if found.beyond.size > 0 { prove found.beyond.has(found.beyond[0]) }
}

// Judges the positions at which two matrices differ.
pub fn between(
  a: Matrix,
  b: Matrix,
  take differing: List<Position>,
  tolerance: Tolerance,
) -> Tally {
  proved require lists_differences(differing, a, b)
  claim result.is_between(a, b, tolerance)

  beyond = positions_beyond(a, b, differing, tolerance)
  worst = ten_worst(a, :matrix(b), beyond)
  prove every at: Position { differing.has(at) == (a.exact_at(at) != b.exact_at(at)) }

  prove every at: Position {
    beyond.has(at) == not is_within(tolerance, a.exact_at(at), b.exact_at(at))
  }

  Tally { differing, beyond, worst }
}

fn positions_beyond(
  a: Matrix,
  b: Matrix,
  positions: [Position],
  tolerance: Tolerance,
) -> List<Position> {
  claim result == positions.filter(at => not is_within(tolerance, a.exact_at(at), b.exact_at(at)))

  positions.filter(position => not tolerance.allows(a.value_at(position), b.value_at(position)))
}

// Finds the first symmetry that has the fewest pairs beyond the tolerance, and judges the pairs by
// it.
pub fn nearest(a: Matrix, tolerance: Tolerance) -> (Symmetry, Tally) {
  claim result.0 is not :general
  claim result.1.is_under(result.0, a, tolerance)
  claim if stored_pairs(a) returns stored {
    every other: Symmetry {
      other is :general
        or (result.1.beyond.size, tie_rank(result.0))
          <= (stored.count(at => is_beyond(other, a, at, tolerance)), tie_rank(other))
    }
  }

  pairs = stored_pairs(a)
  var best = mirrored_kinds[0], beyond = pairs_beyond(best, a, pairs, tolerance, pairs.size)
  for next in 1..mirrored_kinds.size {
    // It's the nearest of those that were tried.
    invariant tie_rank(best) < next
    invariant beyond == pairs.filter(at => is_beyond(best, a, at, tolerance))
    invariant every other: Symmetry {
      if tie_rank(other) < next {
        (beyond.size, tie_rank(best))
          <= (pairs.count(at => is_beyond(other, a, at, tolerance)), tie_rank(other))
      }
    }

    kind = mirrored_kinds[next]
    found = pairs_beyond(kind, a, pairs, tolerance, beyond.size)
    if found.size < beyond.size {
      best = kind
      beyond = found
    }
  }

  found = Tally {
    differing: differing_pairs(best, a, pairs),
    beyond,
    worst: ten_worst(a, :mirrors(best), beyond),
  }

  // A pair of gaps agrees under every symmetry.
  prove every at: Position {
    if at.row >= at.column and not pairs.has(at) { a.exact_at(at) == implied(best, a, at) }
  }

  prove every at: Position {
    found.beyond.has(at)
      == (at.row >= at.column and not is_within(tolerance, a.exact_at(at), implied(best, a, at)))
  }

  (best, found)
}

fn differing_pairs(kind: Symmetry, a: Matrix, pairs: [Position]) -> List<Position> {
  proved require kind is not :general, pairs.all_distinct(at => at)
  claim lists_once(result, at => pairs.has(at) and a.exact_at(at) != implied(kind, a, at))

  pairs.filter(position => a.value_at(position) != implied_at(kind, a, position))
}

// What a matrix's values ought to agree with.
pub type Target = matrix(read Matrix) | mirrors(Symmetry)

fn Target.value_at(self, a: Matrix, position: Position) -> Value {
  claim self is :mirrors(:general) or result.exact() == @exact_at(a, position)

  match self {
    :matrix(other) => other.value_at(position)
    :mirrors(kind) => implied_at(kind, a, position)
  }
}

spec fn Target.exact_at(self, a: Matrix, position: Position) -> Exact {
  match self {
    :matrix(other) => other.exact_at(position)
    :mirrors(kind) => implied(kind, a, position)
  }
}

fn ten_worst(a: Matrix, target: Target, beyond: [Position]) -> List<Position> {
  proved require target is not :mirrors(:general), beyond.all_distinct(at => at)
  claim are_ten_worst(result, beyond, at => target.squared_distance(a, at))

  differences = beyond.map(position => Difference {
    position,
    squared_distance: a.value_at(position).squared_distance(target.value_at(a, position)),
  })

  worst = ranking.worst(differences, max_shown)
  proof worst_by_position(worst, differences, beyond, at => target.squared_distance(a, at))
  worst.map(found => found.position)
}

// Stops once it has found `enough` to show that this symmetry isn't the nearest.
fn pairs_beyond(
  kind: Symmetry,
  a: Matrix,
  pairs: [Position],
  tolerance: Tolerance,
  enough: Size,
) -> List<Position> {
  proved require kind is not :general
  spec all = pairs.filter(at => is_beyond(kind, a, at, tolerance))
  claim result.size == min(enough, all.size)
  claim if all.size <= enough { result == all }

  var beyond = List<Position>()
  for done, position in pairs {
    invariant beyond.size <= enough
      and beyond == pairs[..done].filter(at => is_beyond(kind, a, at, tolerance))

    if beyond.size == enough { break }
    if not tolerance.allows(a.value_at(position), implied_at(kind, a, position)) {
      beyond.push(position)
    }
  }

  beyond
}

// A tie goes to the lower rank. The order is repeated from README.md, so that a change to
// `mirrored_kinds` is noticed.
pub spec fn tie_rank(kind: Symmetry) -> Int {
  match kind {
    :symmetric => 0
    :skew => 1
    :hermitian => 2
    :general => 3
  }
}

pub spec fn is_beyond(kind: Symmetry, a: Matrix, position: Position, tolerance: Tolerance) -> Bool {
  opaque
  not is_within(tolerance, a.exact_at(position), implied(kind, a, position))
}

// The value of a position's mirror: as it is, negated or conjugated.
pub spec fn implied(kind: Symmetry, a: Matrix, position: Position) -> Exact {
  across = a.exact_at(position.transposed())
  Exact {
    real: if kind is :skew { -across.real } else { across.real },
    imaginary: if kind is :symmetric { across.imaginary } else { -across.imaginary },
  }
}

fn implied_at(kind: Symmetry, a: Matrix, position: Position) -> Value {
  claim kind is :general or result.exact() == implied(kind, a, position)

  kind.mirror_value(a.value_at(kind.mirror(position)))
}

// Swapping the matrices, or storing them another way, changes neither the counts nor what's listed.
pub proof fn comparison_goes_by_values(
  one: Tally,
  a: Matrix,
  b: Matrix,
  other: Tally,
  c: Matrix,
  d: Matrix,
  tolerance: Tolerance,
) {
  require one.is_between(a, b, tolerance), other.is_between(c, d, tolerance)
  require (is_same_matrix(a, c) and is_same_matrix(b, d))
    or (is_same_matrix(a, d) and is_same_matrix(b, c))
  claim one.reads_as(other)

  prove every at: Position {
    a.exact_at(at).squared_distance(b.exact_at(at))
        == c.exact_at(at).squared_distance(d.exact_at(at))
      and is_within(tolerance, a.exact_at(at), b.exact_at(at))
        == is_within(tolerance, c.exact_at(at), d.exact_at(at))
  }

  only_one_tally(
    one,
    other,
    at => Target.matrix(b).squared_distance(a, at),
    at => Target.matrix(d).squared_distance(c, at),
  )
}

// Nor does storage change them under a symmetry.
pub proof fn pairs_go_by_values(
  kind: Symmetry,
  one: Tally,
  a: Matrix,
  other: Tally,
  b: Matrix,
  tolerance: Tolerance,
) {
  require one.is_under(kind, a, tolerance), other.is_under(kind, b, tolerance), is_same_matrix(a, b)
  claim one.reads_as(other)

  prove every at: Position {
    a.exact_at(at) == b.exact_at(at) and implied(kind, a, at) == implied(kind, b, at)
  }

  only_one_tally(
    one,
    other,
    at => Target.mirrors(kind).squared_distance(a, at),
    at => Target.mirrors(kind).squared_distance(b, at),
  )
}

pub spec fn Tally.reads_as(self, other: Tally) -> Bool {
  @differing.size == other.differing.size
    and @beyond.size == other.beyond.size
    and @worst == other.worst
}
