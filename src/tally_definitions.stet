// What it means for a tally to be right. Only claims use this.
part of tally

pub spec fn Tally.is_between(self, a: Matrix, b: Matrix, tolerance: Tolerance) -> Bool {
  opaque
  @is_right(a, :matrix(b), tolerance)
}

pub spec fn Tally.is_under(self, kind: Symmetry, a: Matrix, tolerance: Tolerance) -> Bool {
  opaque
  @is_right(a, :mirrors(kind), tolerance)
}

pub spec fn Tally.is_right(self, a: Matrix, target: Target, tolerance: Tolerance) -> Bool {
  lists_once(@differing, at => target.counts(at) and a.exact_at(at) != target.exact_at(a, at))
    and lists_once(
      @beyond,
      at => target.counts(at) and not is_within(tolerance, a.exact_at(at), target.exact_at(a, at)),
    )
    and are_ten_worst(@worst, @beyond, at => target.squared_distance(a, at))
}

// A pair is counted once, at its lower position.
spec fn Target.counts(self, at: Position) -> Bool { self is :matrix(_) or at.row >= at.column }

spec fn Target.exact_at(self, a: Matrix, position: Position) -> Exact {
  match self {
    :matrix(other) => other.exact_at(position)
    :mirrors(kind) => implied(kind, a, position)
  }
}

spec fn Target.squared_distance(self, a: Matrix, at: Position) -> Int {
  a.exact_at(at).squared_distance(@exact_at(a, at))
}

// The value of a position's mirror: as it is, negated or conjugated.
pub spec fn implied(kind: Symmetry, a: Matrix, position: Position) -> Exact {
  across = a.exact_at(position.transposed())
  Exact {
    real: if kind is :skew { -across.real } else { across.real },
    imaginary: if kind is :symmetric { across.imaginary } else { -across.imaginary },
  }
}

pub spec fn lists_once(positions: [Position], belongs: fn(Position) -> Bool) -> Bool {
  positions.all_distinct(at => at) and every at: Position { positions.has(at) == belongs(at) }
}

pub spec fn are_ten_worst(
  shown: [Position],
  all: [Position],
  distance: fn(Position) -> Int,
) -> Bool {
  opaque
  shown.size == min(10, all.size)
    and (every at in shown { all.has(at) })
    and (every i in 0..shown.size {
      every j in 0..i {
        rank(shown[j], distance(shown[j])) < rank(shown[i], distance(shown[i]))
      }
    })
    and every other in all {
      shown.has(other)
        or every at in shown { rank(at, distance(at)) < rank(other, distance(other)) }
    }
}

pub spec fn is_beyond(kind: Symmetry, a: Matrix, position: Position, tolerance: Tolerance) -> Bool {
  opaque
  not is_within(tolerance, a.exact_at(position), implied(kind, a, position))
}

// A tie goes to the lower rank. The order is repeated from README.md, so that a change to
// `mirrored_kinds` is noticed.
pub spec fn tie_rank(kind: Symmetry) -> Int {
  match kind {
    :symmetric => 0
    :skew => 1
    :hermitian => 2
    :general => 3
  }
}

// Without a tolerance, or with a pattern, no matrices are close.
pub spec fn are_close(a: Matrix, b: Matrix, allowed: Tolerance?) -> Bool {
  tolerance = allowed else return false
  a.shape == b.shape and not a.is_pattern and not b.is_pattern and every position: Position {
    is_within(tolerance, a.exact_at(position), b.exact_at(position))
  }
}

// Both would be reported with the same counts and positions.
pub spec fn Tally.reads_as(self, other: Tally) -> Bool {
  @differing.size == other.differing.size
    and @beyond.size == other.beyond.size
    and @worst == other.worst
}
