// A matrix apart from any file, and what it means for two of them to be the same.
import ./value { Exact, Value }

// Rows and columns count from 1, as they do in a file.
pub data Position { row: Int, column: Int }

pub Position is Shown {
  fn text(self) -> Text { "({@row}, {@column})" }
}

pub fn Position.is_diagonal(self) -> Bool { @row == @column }

// Returns the position across the diagonal.
pub fn Position.mirror(self) -> Position {
  claim result == @transposed()

  Position { row: @column, column: @row }
}

// The same for claims, which don't lean on the code that they check.
pub spec fn Position.transposed(self) -> Position { Position { row: @column, column: @row } }

pub data Shape { rows: Int, columns: Int }

pub Shape is Shown {
  fn text(self) -> Text { "{@rows} x {@columns}" }
}

pub spec fn Shape.contains(self, position: Position) -> Bool {
  1 <= position.row <= @rows and 1 <= position.column <= @columns
}

// `entries` has every stored entry, including stored zeros and the mirrors that a file implied.
// A pattern has positions but no values, and holds a 1 at each.
pub type Matrix {
  pub readonly shape: Shape,
  pub readonly is_pattern: Bool,
  pub readonly entries: Map<Position, Value>,
}
  claim @shape.rows >= 0 and @shape.columns >= 0
  claim every position, _ in @entries { @shape.contains(position) }
  claim if @is_pattern {
    every _, stored in @entries { stored.is_one() }
  }

pub fn Matrix.new(shape: Shape, is_pattern: Bool, take entries: Map<Position, Value>) -> Matrix {
  proved require shape.rows >= 0 and shape.columns >= 0
  proved require every position, _ in entries { shape.contains(position) }
  proved require if is_pattern {
    every _, stored in entries { stored.is_one() }
  }

  Matrix { shape, is_pattern, entries }
}

pub fn Matrix.value_at(self, position: Position) -> Value {
  // A gap counts as zero.
  claim if @entries.has(position) {
    result == @entries[position]
  } else {
    result.exact() == Exact.zero()
  }

  if @entries.get(position) is some(stored) { stored } else { Value.zero() }
}

pub spec fn Matrix.exact_at(self, position: Position) -> Exact { @value_at(position).exact() }

pub fn Matrix.zero_count(self) -> Int { @entries.count((_, stored) => stored.is_zero()) }

pub fn Matrix.drop_zeros(edit self) {
  claim every _, stored in @entries { not stored.is_zero() }
  claim is_same_matrix(self, old self)

  @entries.retain((_, stored) => not stored.is_zero())
}

pub spec fn is_same_matrix(a: Matrix, b: Matrix) -> Bool {
  a.shape == b.shape
    and a.is_pattern == b.is_pattern
    and every position: Position { a.value_at(position) == b.value_at(position) }
}

pub spec fn lists_differences(positions: [Position], a: Matrix, b: Matrix) -> Bool {
  positions.all_distinct(position => position) and every position: Position {
    positions.has(position) == (a.value_at(position) != b.value_at(position))
  }
}

pub fn differing_positions(a: Matrix, b: Matrix) -> List<Position> {
  claim lists_differences(result, a, b)

  stored = a.entries.keys() + b.entries.keys().filter(position => not a.entries.has(position))

  // Everywhere else, both have a gap.
  prove every position: Position {
    stored.has(position) or a.value_at(position) == b.value_at(position)
  }

  // None is repeated, since the second matrix only adds those that the first lacks.
  prove stored.all_distinct(position => position)
  in_column_order(stored.filter(position => a.value_at(position) != b.value_at(position)))
}

// Each position comes after the one before it, so none is repeated.
pub spec fn is_in_column_order(positions: [Position]) -> Bool {
  every i in 1..positions.size {
    (positions[i - 1].column, positions[i - 1].row) < (positions[i].column, positions[i].row)
  }
}

// Sorts by column and then by row, which is the order of an array file.
pub fn in_column_order(take positions: List<Position>) -> List<Position> {
  positions.sort_by(position => (position.column, position.row))
  positions
}
