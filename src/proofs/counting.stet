// Why counting a matrix's entries is enough to tell whether it has gaps.
part of compact

proof fn count_shows_gaps(a: Matrix) {
  claim has_no_gaps(a) == (a.entries.size == a.shape.rows * a.shape.columns)

  stored = a.entries.keys()
  grid = first_columns(a.shape, a.shape.columns)
  pigeonhole(stored, position => position, grid)
  if has_no_gaps(a) { pigeonhole(grid, position => position, stored) }
}

spec fn first_columns(shape: Shape, count: Int) -> List<Position> {
  require shape.rows >= 0, 0 <= count <= shape.columns
  claim result.size == shape.rows * count and result.all_distinct(position => position)
  claim every position: Position {
    result.has(position) == (shape.contains(position) and position.column <= count)
  }

  if count == 0 {
    []
  } else {
    first_columns(shape, count - 1) + top_of_column(shape, count, shape.rows)
  }
}

spec fn top_of_column(shape: Shape, column: Int, count: Int) -> List<Position> {
  require 1 <= column <= shape.columns, 0 <= count <= shape.rows
  claim result.size == count and result.all_distinct(position => position)
  claim every position: Position {
    result.has(position) == (position.column == column and 1 <= position.row <= count)
  }

  if count == 0 {
    []
  } else {
    top_of_column(shape, column, count - 1) + [Position { row: count, column }]
  }
}
