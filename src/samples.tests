// Builds the values, matrices and files that the tests use.
import ./banner { Banner }
import ./compact
import ./document { Document }
import ./matrix { Matrix, Position, Shape }
import ./number { Number }
import ./portable
import ./tolerance { Tolerance }
import ./value { Value }
import ./writer

pub fn at(row: Int, column: Int) -> Position { Position { row, column } }

// Reads "1.5", or "1.5 -2" for a complex value.
pub fn value_of(text: Str) -> Value {
  (real, imaginary) = text.cut(' ')
  Value { real: Number.parse(real), imaginary: Number.parse(imaginary else "0") }
}

pub fn tolerance_of(relative: Str, absolute: Str) -> Tolerance {
  Tolerance.new(Number.parse(relative), Number.parse(absolute))
}

// Returns a matrix of three rows that stores these rows, columns and values.
pub fn matrix_of(stored: [(Int, Int, Str)], columns: Int = 3, is_pattern: Bool = false) -> Matrix {
  entries = Map.of(stored, ((row, column, text)) => (at(row, column), value_of(text)))
  Matrix.new(Shape { rows: 3, columns }, is_pattern, entries)
}

// Returns a file's text, given the end of its banner and its other lines with "; " between them.
pub fn file_of(lines: Str) -> Text { "%%MatrixMarket matrix {lines.replace("; ", "\n")}\n" }

// Returns what `rewrite` would write.
pub fn written(file: Document) -> List<u8> { written_as(file, compact.choose_form(file.matrix)) }

// Returns what `rewrite --portable` would write, or none if it would refuse.
pub fn written_portably(file: Document) -> List<u8>? {
  form = portable.form_for(file.matrix) catch _ { return none }
  written_as(file, form)
}

fn written_as(file: Document, form: Banner) -> List<u8> {
  var output = List<u8>()
  _ = writer.write(file.matrix, form, file.comments, piece => output.extend(piece))
  output
}
