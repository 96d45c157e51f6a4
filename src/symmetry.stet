// The symmetries that Matrix Market knows, and whether a matrix has them.
import ./matrix { Matrix, Position, in_column_order }
import ./value { Exact, Value }

pub table Symmetry | word: Str {
  general          | "general"
  symmetric        | "symmetric"
  skew             | "skew-symmetric"
  hermitian        | "hermitian"
}

// These three are the textbook definitions. They call none of the code that's checked against them.
pub spec fn has_symmetry(a: Matrix, symmetry: Symmetry) -> Bool {
  symmetry is :general
    or (a.shape.rows == a.shape.columns and every position: Position {
      pair_agrees(symmetry, a.value_at(position).exact(), a.value_at(position.transposed()).exact())
    })
}

pub spec fn pair_agrees(symmetry: Symmetry, here: Exact, across: Exact) -> Bool {
  match symmetry {
    :general => true
    :symmetric => across.real == here.real and across.imaginary == here.imaginary
    :skew => across.real == -here.real and across.imaginary == -here.imaginary
    :hermitian => across.real == here.real and across.imaginary == -here.imaginary
  }
}

// A symmetry leaves out what's above the diagonal, and skew symmetry leaves out the diagonal too.
pub spec fn is_listed(symmetry: Symmetry, position: Position) -> Bool {
  if position.column > position.row { return symmetry is :general }
  position.column < position.row or symmetry is not :skew
}

// In a general matrix, each entry is tied only to itself.
pub fn Symmetry.mirror(self, position: Position) -> Position {
  claim result == if self is :general { position } else { position.transposed() }

  if self is :general { position } else { position.mirror() }
}

// Returns what has to be at an entry's mirror.
pub fn Symmetry.mirror_value(self, stored: Value) -> Value {
  claim pair_agrees(self, stored.exact(), result.exact())

  match self {
    :general | :symmetric => stored
    :skew => stored.negated()
    :hermitian => stored.conjugate()
  }
}

// Returns true if the position is in the part that a file with this symmetry lists.
pub fn Symmetry.lists(self, position: Position) -> Bool {
  claim result == is_listed(self, position)

  match self {
    :general => true
    :symmetric | :hermitian => position.row >= position.column
    :skew => position.row > position.column
  }
}

// This is about values alone, so a stored zero agrees with a mirror that isn't stored.
pub fn Symmetry.holds_for(self, a: Matrix) -> Bool {
  claim result == has_symmetry(a, self)

  self is :general
    or (a.shape.rows == a.shape.columns and a.entries.all((position, _) => @holds_at(a, position)))
}

// A real symmetric matrix is Hermitian too, so the plainest symmetry comes first.
pub const mirrored_kinds = [Symmetry.symmetric, Symmetry.skew, Symmetry.hermitian]

pub fn Symmetry.detect(a: Matrix) -> Symmetry {
  claim has_symmetry(a, result)
  claim every other: Symmetry {
    if result is :general and has_symmetry(a, other) { other is :general }
  }

  mirrored_kinds.first_where(kind => kind.holds_for(a)) else :general
}

// Returns positions whose pairs, between them, show that a square matrix is general.
pub fn counterexamples(a: Matrix) -> List<Position> {
  proved require a.shape.rows == a.shape.columns
  claim every kind: Symmetry {
    has_symmetry(a, kind) or any position in result {
      not pair_agrees(kind, a.value_at(position).exact(), a.value_at(position.transposed()).exact())
    }
  }

  var breaches = List<Position>()
  for kind in mirrored_kinds {
    position = kind.first_breach(a) else continue
    if mirrored_kinds.all(other => not other.holds_at(a, position)) { return [position] }
    _ = breaches.push_unique(position)
  }

  breaches
}

// Returns the lower position of each pair that has a stored entry.
pub fn stored_pairs(a: Matrix) -> List<Position> {
  claim result.all_distinct(position => position)
  claim every position: Position {
    result.has(position)
      == (position.row >= position.column
        and (a.entries.has(position) or a.entries.has(position.transposed())))
  }

  stored = a.entries.keys()
  gaps = stored
    .map(position => position.mirror())
    .filter(position => position.row > position.column and not a.entries.has(position))
  stored.filter(position => position.row >= position.column) + gaps
}

// Returns the first stored entry, in column order, that disagrees with its mirror.
fn Symmetry.first_breach(self, a: Matrix) -> Position? {
  claim if result is some(position) {
    not @holds_at(a, position)
  } else {
    a.shape.rows != a.shape.columns or has_symmetry(a, self)
  }

  in_column_order(a.entries.keys().filter(position => not @holds_at(a, position))).first()
}

fn Symmetry.holds_at(self, a: Matrix, position: Position) -> Bool {
  claim result
    == pair_agrees(self, a.value_at(position).exact(), a.value_at(position.transposed()).exact())

  a.value_at(@mirror(position)) == @mirror_value(a.value_at(position))
}
