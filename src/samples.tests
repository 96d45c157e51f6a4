// Builds the values and matrices that the tests use.
import ./matrix { Matrix, Position, Shape }
import ./number { Number }
import ./tolerance { Tolerance }
import ./value { Value }

pub fn at(row: Int, column: Int) -> Position { Position { row, column } }

// Reads "1.5", or "1.5 -2" for a complex value.
pub fn value_of(text: Str) -> Value {
  (real, imaginary) = text.cut(' ')
  Value { real: Number.parse(real), imaginary: Number.parse(imaginary else "0") }
}

pub fn tolerance_of(relative: Str, absolute: Str) -> Tolerance {
  Tolerance.new(Number.parse(relative), Number.parse(absolute))
}

// Returns a matrix of three rows that stores these rows, columns and values.
pub fn matrix_of(stored: [(Int, Int, Str)], columns: Int = 3, is_pattern: Bool = false) -> Matrix {
  entries = Map.of(stored, ((row, column, text)) => (at(row, column), value_of(text)))
  Matrix.new(Shape { rows: 3, columns }, is_pattern, entries)
}

// Returns a file's text, given the end of its banner and its other lines with "; " between them.
pub fn file_of(lines: Str) -> Text { "%%MatrixMarket matrix {lines.replace("; ", "\n")}\n" }
