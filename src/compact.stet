// Chooses the most compact form that holds exactly the entries that a matrix stores.
part proofs/counting

import ./banner { Banner, Field, Format }
import ./matrix { Matrix, Position, Shape, in_column_order, is_in_column_order }
import ./mirrors { own_or_implied }
import ./symmetry { Symmetry, has_symmetry, is_listed }
import ./value { Value }

pub fn choose_form(a: Matrix) -> Banner {
  // No stored entry is lost, changed or made up, even if it's a zero. So symmetric storage is
  // chosen only when every mirrored pair agrees.
  claim holds_exactly(result, a)

  // Of the faithful symmetries, it picks the one that NOTES.md prefers. General comes last.
  claim every other: Symmetry {
    if has_symmetry(a, other) and is_faithful(a, result.format, other) {
      rank(result.format, result.symmetry) <= rank(result.format, other)
    }
  }

  // An array has no way to show a gap. It's chosen for any other matrix that has values.
  claim (result.format is :array)
    == (has_no_gaps(a) and not a.is_pattern and not a.entries.is_empty())

  // The field is the narrowest that can hold every value.
  claim every other: Field {
    if can_hold(other, a) { Int(result.field) <= Int(other) }
  }

  format: Format = if is_full(a) { :array } else { :coordinate }
  Banner { format, field: narrowest_field(a), symmetry: choose_symmetry(a, format) }
}

// A file in this form would lose, change and make up nothing.
pub spec fn holds_exactly(form: Banner, a: Matrix) -> Bool {
  opaque
  can_hold(form.field, a)
    and has_symmetry(a, form.symmetry)
    and is_faithful(a, form.format, form.symmetry)
    and (form.format is :coordinate or (has_no_gaps(a) and not a.is_pattern))
}

// Expanding the listed part gives back what the matrix stores. A skew array implies zeros on its
// diagonal.
spec fn is_faithful(a: Matrix, format: Format, symmetry: Symmetry) -> Bool {
  every position: Position {
    if format is :array and symmetry is :skew and position.row == position.column {
      a.value_at(position).is_zero()
    } else {
      own = listed_at(a, symmetry, position)
      across = listed_at(a, symmetry, position.transposed())
      own_or_implied(symmetry, own, across) == a.entries.get(position)
    }
  }
}

spec fn listed_at(a: Matrix, symmetry: Symmetry, position: Position) -> Value? {
  if is_listed(symmetry, position) and a.entries.get(position) is some(stored) {
    stored
  } else {
    none
  }
}

spec fn rank(format: Format, symmetry: Symmetry) -> Int {
  match symmetry {
    :skew if format is :array => 0
    :symmetric => 1
    :skew => 2
    :hermitian => 3
    :general => 4
  }
}

spec fn can_hold(field: Field, a: Matrix) -> Bool {
  (field is :pattern) == a.is_pattern
    and every _, stored in a.entries { can_hold_value(field, stored) }
}

pub spec fn can_hold_value(field: Field, stored: Value) -> Bool {
  match field {
    :pattern => stored.is_one()
    :integer => stored.imaginary.exact() == 0 and stored.real.is_int()
    :real => stored.imaginary.exact() == 0
    :complex => true
  }
}

spec fn has_no_gaps(a: Matrix) -> Bool {
  every position: Position {
    if a.shape.contains(position) { a.entries.has(position) }
  }
}

// An array would turn every gap into a stored zero, so it only suits a matrix without gaps.
fn is_full(a: Matrix) -> Bool {
  claim result == (has_no_gaps(a) and not a.is_pattern and not a.entries.is_empty())

  proof count_shows_gaps(a)
  not a.is_pattern
    and not a.entries.is_empty()
    and a.shape.rows.checked_mul(a.shape.columns) == a.entries.size
}

fn narrowest_field(a: Matrix) -> Field {
  claim (result is :pattern) == a.is_pattern
  claim if result is :integer | :real {
    every _, stored in a.entries { stored.is_real() }
  }

  if a.is_pattern { return :pattern }
  if a.entries.any((_, stored) => not stored.is_real()) { return :complex }
  if a.entries.all((_, stored) => stored.real.to_int() is not none) { :integer } else { :real }
}

fn choose_symmetry(a: Matrix, format: Format) -> Symmetry {
  // Where several fit they list the same entries, except that a skew array saves its diagonal.
  if format is :array and fits(a, format, :skew) { return :skew }
  if fits(a, format, :symmetric) { return :symmetric }
  if fits(a, format, :skew) { return :skew }
  if fits(a, format, :hermitian) { :hermitian } else { :general }
}

fn fits(a: Matrix, format: Format, symmetry: Symmetry) -> Bool {
  claim result == (has_symmetry(a, symmetry) and is_faithful(a, format, symmetry))

  symmetry.holds_for(a) and a.entries.all((position, _) => {
    if position.is_diagonal() {
      symmetry.lists(position) or format is :array
    } else {
      a.entries.has(symmetry.mirror(position))
    }
  })
}

// Returns the positions that a file with this symmetry lists, in the order that it lists them.
pub fn listed_positions(a: Matrix, symmetry: Symmetry) -> List<Position> {
  claim every position: Position {
    result.has(position) == (a.entries.has(position) and is_listed(symmetry, position))
  }

  claim is_in_column_order(result)

  in_column_order(a.entries.keys().filter(position => symmetry.lists(position)))
}

// What's written doesn't depend on the order in which entries were stored, which `==` ignores.
pub proof fn order_is_ignored(a: Matrix, b: Matrix, symmetry: Symmetry) {
  require a == b
  claim choose_form(a) == choose_form(b)
  claim listed_positions(a, symmetry) == listed_positions(b, symmetry)

  prove every position: Position { a.entries.get(position) == b.entries.get(position) }
  prove every position: Position { a.value_at(position) == b.value_at(position) }
  prove every field: Field { can_hold(field, a) == can_hold(field, b) }
  prove every kind: Symmetry { has_symmetry(a, kind) == has_symmetry(b, kind) }

  if choose_form(a) returns for_a and choose_form(b) returns for_b {
    prove a.entries.size == b.entries.size and for_a.format == for_b.format
    prove has_symmetry(a, for_b.symmetry) and is_faithful(a, for_a.format, for_b.symmetry)
    prove has_symmetry(b, for_a.symmetry) and is_faithful(b, for_b.format, for_a.symmetry)

    // Each choice was open to the other matrix, so neither ranks before the other.
    prove rank(for_a.format, for_a.symmetry) == rank(for_b.format, for_b.symmetry)
  }

  if listed_positions(a, symmetry) returns from_a and listed_positions(b, symmetry) returns from_b {
    same_members_sorted(from_a, from_b, (p, q) => (p.column, p.row) < (q.column, q.row))
  }
}
