// Works out all that `check` says about a file that could be read.
import ./banner { Banner }
import ./compact
import ./document { Document }
import ./flaw { Flaw }
import ./matrix { Matrix, Position, Shape }
import ./symmetry { Symmetry }
import ./tally
import ./tolerance { Tolerance }
import ./value { Value }

pub data Inspection {
  flaws: List<Flaw>,
  is_in_doubt: Bool,
  declared: Banner,
  shape: Shape,
  listed_count: Int,
  duplicate_count: Int,
  stored_count: Int,
  zero_count: Int,
  symmetry: TrueSymmetry,
  nearest: Nearest?,
  compact: CompactForm,
  without_zeros: CompactForm?,  // This is none if no zeros are stored.
}

// The symmetry that a matrix has, or the reason that it's general.
pub type TrueSymmetry = has(Symmetry) | not_square | ruled_out_by(List<Pair>)

// The value at a position, and the one across the diagonal from it.
pub data Pair { position: Position, own: Value, across: Value }

pub data Nearest { symmetry: Symmetry, differing_count: Int, beyond_count: Int, worst: List<Pair> }

pub data CompactForm { banner: Banner, listed_count: Int }

// This uses the file up, since dropping its zeros from a copy would take twice the memory.
pub fn Inspection.of(take file: Document, allowed: Tolerance?) -> Inspection {
  found = true_symmetry(file.matrix)
  var inspection = Inspection {
    flaws: file.flaws,
    is_in_doubt: file.is_in_doubt(),
    declared: file.declared,
    shape: file.matrix.shape,
    listed_count: file.listed_count,
    duplicate_count: file.duplicate_count,
    stored_count: file.matrix.entries.size,
    zero_count: file.matrix.zero_count(),
    nearest: nearest_symmetry(file.matrix, found, allowed),
    symmetry: found,
    compact: compact_form(file.matrix),
    without_zeros: none,
  }

  if inspection.zero_count > 0 {
    file.matrix.drop_zeros()
    inspection.without_zeros = compact_form(file.matrix)
  }

  inspection
}

fn true_symmetry(a: Matrix) -> TrueSymmetry {
  if a.shape.rows != a.shape.columns { return :not_square }
  found = Symmetry.detect(a)
  if found is not :general { return :has(found) }
  :ruled_out_by(pairs_at(a, symmetry.counterexamples(a)))
}

// There's only a nearest symmetry under a tolerance, for a square, general matrix that has values.
fn nearest_symmetry(a: Matrix, exact: TrueSymmetry, allowed: Tolerance?) -> Nearest? {
  if a.is_pattern or exact is not :ruled_out_by(_) { return none }

  (kind, found) = tally.nearest(a, try allowed)
  Nearest {
    symmetry: kind,
    differing_count: found.differing.size,
    beyond_count: found.beyond.size,
    worst: pairs_at(a, found.worst),
  }
}

fn pairs_at(a: Matrix, positions: [Position]) -> List<Pair> {
  positions.map(position => Pair {
    position,
    own: a.value_at(position),
    across: a.value_at(position.mirror()),
  })
}

fn compact_form(a: Matrix) -> CompactForm {
  banner = compact.choose_form(a)
  CompactForm {
    banner,
    listed_count: a.entries.count((position, _) => banner.symmetry.lists(position)),
  }
}
