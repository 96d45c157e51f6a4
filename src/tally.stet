// Counts the differences that are beyond a tolerance, and finds the worst of them.
import ./matrix { Matrix, Position }
import ./ranking { Difference }
import ./symmetry { Symmetry, stored_pairs }
import ./value { Value }
import ./tolerance { Tolerance, is_within }

pub const max_shown = 10

pub data Tally {
  differing: List<Position>,
  beyond: List<Position>,  // those of `differing` that are beyond the tolerance
  worst: List<Position>,   // those of `beyond` that are shown, worst first
}

// Without a tolerance, or with a pattern, no matrices are close.
pub spec fn are_close(a: Matrix, b: Matrix, allowed: Tolerance?) -> Bool {
  tolerance = allowed else return false
  a.shape == b.shape and not a.is_pattern and not b.is_pattern and every position: Position {
    is_within(tolerance, a.value_at(position).exact(), b.value_at(position).exact())
  }
}

// Judges the positions at which two matrices differ.
pub fn between(
  a: Matrix,
  b: Matrix,
  take differing: List<Position>,
  tolerance: Tolerance,
) -> Tally {
  beyond =
    differing.filter(position => not tolerance.allows(a.value_at(position), b.value_at(position)))
  differences = beyond.map(position => Difference {
    position,
    squared_distance: a.value_at(position).squared_distance(b.value_at(position)),
  })

  Tally { differing, beyond, worst: worst_positions(differences) }
}

// Finds the first symmetry that has the fewest pairs beyond the tolerance, and judges the pairs by
// it.
pub fn nearest(a: Matrix, tolerance: Tolerance) -> (Symmetry, Tally) {
  pairs = stored_pairs(a)
  var best = Symmetry.symmetric, beyond = pairs_beyond(best, a, pairs, tolerance, pairs.size)
  for kind in [Symmetry.skew, Symmetry.hermitian] {
    found = pairs_beyond(kind, a, pairs, tolerance, beyond.size)
    if found.size < beyond.size {
      best = kind
      beyond = found
    }
  }

  differing = pairs.filter(position => not best.holds_at(a, position))
  differences = beyond.map(position => Difference {
    position,
    squared_distance: a.value_at(position).squared_distance(implied_at(best, a, position)),
  })

  (best, Tally { differing, beyond, worst: worst_positions(differences) })
}

// Stops once it has found `enough` to show that this symmetry isn't the nearest.
fn pairs_beyond(
  kind: Symmetry,
  a: Matrix,
  pairs: [Position],
  tolerance: Tolerance,
  enough: Size,
) -> List<Position> {
  var beyond = List<Position>()
  for position in pairs {
    if beyond.size == enough { break }
    if not tolerance.allows(a.value_at(position), implied_at(kind, a, position)) {
      beyond.push(position)
    }
  }

  beyond
}

fn implied_at(kind: Symmetry, a: Matrix, position: Position) -> Value {
  kind.mirror_value(a.value_at(kind.mirror(position)))
}

fn worst_positions(differences: [Difference]) -> List<Position> {
  ranking.worst(differences, max_shown).map(found => found.position)
}
