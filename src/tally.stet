// Counts the differences that are beyond a tolerance, and finds the worst of them.
part tally_definitions, tally_theorems, proofs/worst

import ./matrix { Matrix, Position, is_same_matrix, lists_differences }
import ./ranking { Difference, rank }
import ./symmetry { Symmetry, mirrored_kinds, stored_pairs }
import ./value { Exact, Value }
import ./tolerance { Tolerance, is_within }

pub const max_shown = 10

pub data Tally {
  differing: List<Position>,
  beyond: List<Position>,  // those of `differing` that are beyond the tolerance
  worst: List<Position>,   // those of `beyond` that are shown, worst first
}

// What a matrix's values ought to agree with: another matrix's, or its own mirrors under a
// symmetry.
pub type Target = matrix(read Matrix) | mirrors(Symmetry)

// Judges the positions at which two matrices differ.
pub fn between(
  a: Matrix,
  b: Matrix,
  take differing: List<Position>,
  tolerance: Tolerance,
) -> Tally {
  proved require lists_differences(differing, a, b)
  claim result.is_between(a, b, tolerance)

  beyond = positions_beyond(a, b, differing, tolerance)
  worst = ten_worst(a, :matrix(b), beyond)

  prove every at: Position {
    beyond.has(at) == not is_within(tolerance, a.exact_at(at), b.exact_at(at))
  }

  Tally { differing, beyond, worst }
}

fn positions_beyond(
  a: Matrix,
  b: Matrix,
  positions: [Position],
  tolerance: Tolerance,
) -> List<Position> {
  claim result == positions.filter(at => not is_within(tolerance, a.exact_at(at), b.exact_at(at)))

  positions.filter(position => not tolerance.allows(a.value_at(position), b.value_at(position)))
}

// Finds the first symmetry that has the fewest pairs beyond the tolerance, and judges the pairs by
// it.
pub fn nearest(a: Matrix, tolerance: Tolerance) -> (Symmetry, Tally) {
  claim result.0 is not :general
  claim result.1.is_under(result.0, a, tolerance)
  claim if stored_pairs(a) returns stored {
    every other: Symmetry {
      other is :general
        or (result.1.beyond.size, tie_rank(result.0))
          <= (stored.count(at => is_beyond(other, a, at, tolerance)), tie_rank(other))
    }
  }

  pairs = stored_pairs(a)
  var best = mirrored_kinds[0], beyond = pairs_beyond(best, a, pairs, tolerance, pairs.size)
  for next in 1..mirrored_kinds.size {
    // It's the nearest of those that were tried.
    invariant tie_rank(best) < next
    invariant beyond == pairs.filter(at => is_beyond(best, a, at, tolerance))
    invariant every other: Symmetry {
      if tie_rank(other) < next {
        (beyond.size, tie_rank(best))
          <= (pairs.count(at => is_beyond(other, a, at, tolerance)), tie_rank(other))
      }
    }

    kind = mirrored_kinds[next]
    found = pairs_beyond(kind, a, pairs, tolerance, beyond.size)
    if found.size < beyond.size {
      best = kind
      beyond = found
    }
  }

  found = Tally {
    differing: differing_pairs(best, a, pairs),
    beyond,
    worst: ten_worst(a, :mirrors(best), beyond),
  }

  // A pair of gaps agrees under every symmetry.
  prove every at: Position {
    if at.row >= at.column and not pairs.has(at) { a.exact_at(at) == implied(best, a, at) }
  }

  prove every at: Position {
    found.beyond.has(at)
      == (at.row >= at.column and not is_within(tolerance, a.exact_at(at), implied(best, a, at)))
  }

  (best, found)
}

// Stops once it has found `enough` to show that this symmetry isn't the nearest.
fn pairs_beyond(
  kind: Symmetry,
  a: Matrix,
  pairs: [Position],
  tolerance: Tolerance,
  enough: Size,
) -> List<Position> {
  proved require kind is not :general
  spec all = pairs.filter(at => is_beyond(kind, a, at, tolerance))
  claim result.size == min(enough, all.size)
  claim if all.size <= enough { result == all }

  var beyond = List<Position>()
  for done, position in pairs {
    invariant beyond.size <= enough
      and beyond == pairs[..done].filter(at => is_beyond(kind, a, at, tolerance))

    if beyond.size == enough { break }
    if not tolerance.allows(a.value_at(position), implied_at(kind, a, position)) {
      beyond.push(position)
    }
  }

  beyond
}

fn differing_pairs(kind: Symmetry, a: Matrix, pairs: [Position]) -> List<Position> {
  proved require kind is not :general, pairs.all_distinct(at => at)
  claim lists_once(result, at => pairs.has(at) and a.exact_at(at) != implied(kind, a, at))

  pairs.filter(position => a.value_at(position) != implied_at(kind, a, position))
}

fn ten_worst(a: Matrix, target: Target, beyond: [Position]) -> List<Position> {
  proved require target is not :mirrors(:general), beyond.all_distinct(at => at)
  claim are_ten_worst(result, beyond, at => target.squared_distance(a, at))

  differences = beyond.map(position => Difference {
    position,
    squared_distance: a.value_at(position).squared_distance(target.value_at(a, position)),
  })

  worst = ranking.worst(differences, max_shown)
  proof worst_by_position(worst, differences, beyond, at => target.squared_distance(a, at))
  worst.map(found => found.position)
}

fn Target.value_at(self, a: Matrix, position: Position) -> Value {
  claim self is :mirrors(:general) or result.exact() == @exact_at(a, position)

  match self {
    :matrix(other) => other.value_at(position)
    :mirrors(kind) => implied_at(kind, a, position)
  }
}

fn implied_at(kind: Symmetry, a: Matrix, position: Position) -> Value {
  claim kind is :general or result.exact() == implied(kind, a, position)

  kind.mirror_value(a.value_at(kind.mirror(position)))
}
