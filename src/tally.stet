// Counts the differences that are beyond a tolerance, and finds the worst of them.
import ./matrix { Matrix, Position }
import ./ranking { Difference }
import ./symmetry { Symmetry, mirrored_kinds }
import ./value { Value }
import ./tolerance { Tolerance, is_within }

pub const max_shown = 10

pub data Tally {
  differing: List<Position>,
  beyond: List<Position>,  // those of `differing` that are beyond the tolerance
  worst: List<Position>,   // those of `beyond` that are shown, worst first
}

// Without a tolerance, or with a pattern, no matrices are close.
pub spec fn are_close(a: Matrix, b: Matrix, allowed: Tolerance?) -> Bool {
  tolerance = allowed else return false
  a.shape == b.shape and not a.is_pattern and not b.is_pattern and every position: Position {
    is_within(tolerance, a.value_at(position).exact(), b.value_at(position).exact())
  }
}

// Judges the positions at which two matrices differ.
pub fn between(
  a: Matrix,
  b: Matrix,
  take differing: List<Position>,
  tolerance: Tolerance,
) -> Tally {
  beyond =
    differing.filter(position => not tolerance.allows(a.value_at(position), b.value_at(position)))
  differences = beyond.map(position => Difference {
    position,
    squared_distance: a.value_at(position).squared_distance(b.value_at(position)),
  })

  Tally { differing, beyond, worst: worst_positions(differences) }
}

// Judges the pairs of a square matrix under one symmetry.
fn under(kind: Symmetry, a: Matrix, tolerance: Tolerance) -> Tally {
  differing = kind.differing_pairs(a)
  beyond = differing.filter(
    position => not tolerance.allows(a.value_at(position), implied_at(kind, a, position))
  )
  differences = beyond.map(position => Difference {
    position,
    squared_distance: a.value_at(position).squared_distance(implied_at(kind, a, position)),
  })

  Tally { differing, beyond, worst: worst_positions(differences) }
}

fn implied_at(kind: Symmetry, a: Matrix, position: Position) -> Value {
  kind.mirror_value(a.value_at(kind.mirror(position)))
}

// Returns the first symmetry that has the fewest pairs beyond the tolerance.
pub fn nearest(a: Matrix, tolerance: Tolerance) -> (Symmetry, Tally) {
  tallies = mirrored_kinds.map(kind => (kind, under(kind, a, tolerance)))
  tallies.min_by(((_, found)) => found.beyond.size) else panic("there are three symmetries")
}

fn worst_positions(differences: [Difference]) -> List<Position> {
  ranking.worst(differences, max_shown).map(found => found.position)
}
