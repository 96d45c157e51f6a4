// Reads what a file lists, and notes where its header says otherwise. Duplicates and mirror entries
// are dealt with later.
import ./banner { Banner, Field, Format }
import ./flaw { Flaw }
import ./matrix { Position, Shape }
import ./number { Number, is_integer_text }
import ./source { Invalid, Line, Source }
import ./symmetry { Symmetry }
import ./value { Value }

pub data Entry { line: Int, position: Position, value: Value }

pub data Listing {
  declared: Banner,
  actual: Banner,  // This differs from `declared` where the rest of the file doesn't fit that.
  shape: Shape,
  entries: List<Entry> = [],
  comments: List<List<u8>> = [],
  flaws: List<Flaw> = [],
}

pub fn Listing.parse(contents: [u8]) -> Listing {
  var input = Source.new(contents)
  declared = Banner.read(edit input)
  banner_line = input.line_number
  sizes = input.next_line()
    else fail Invalid { line: input.line_number, reason: "the file ends before its size line" }

  var listed = Listing.from_header(declared, sizes)
  match listed.actual.format {
    :coordinate => listed.read_coordinates(edit input, size_at(sizes, 2, "number of entries"))
    :array => listed.read_array(edit input)
  }

  if listed.actual.field is :pattern
      and (listed.actual.symmetry is :skew or listed.actual.format is :array) {
    fail Invalid { line: banner_line, reason: "a pattern can't be skew-symmetric or an array" }
  }

  listed.note_symmetry_flaws()
  listed.comments = input.comments
  listed
}

fn size_at(sizes: Line, index: Size, what: Str) -> Int {
  sizes.int_at(index, what, 0, Int.max_value())
}

fn Listing.from_header(declared: Banner, sizes: Line) -> Listing {
  format: Format = match sizes.words.size {
    2 => :array
    3 => :coordinate
    else => fail sizes.invalid("expected 'ROWS COLUMNS ENTRIES', or 'ROWS COLUMNS' for an array")
  }

  shape = Shape {
    rows: size_at(sizes, 0, "number of rows"),
    columns: size_at(sizes, 1, "number of columns"),
  }

  var listed = Listing { declared, actual: Banner { ..declared, format }, shape }
  if format != declared.format { listed.flaws.push(:wrong_format(declared.format, format)) }
  if declared.symmetry is not :general and shape.rows != shape.columns {
    listed.flaws.push(:not_square(declared.symmetry, shape))
    listed.actual.symmetry = :general
  }

  listed
}

fn Listing.read_coordinates(edit self, edit input: Source, declared_count: Int) {
  var values = ValueReader { format: :coordinate, field: @declared.field }
  while input.next_line() is some(line) {
    listed_value = values.read(line)
    position = Position {
      row: line.int_at(0, "row", 1, @shape.rows),
      column: line.int_at(1, "column", 1, @shape.columns),
    }

    @entries.push(Entry { line: line.number, position, value: listed_value })
  }

  @note_field(values)
  if @entries.size != declared_count { @flaws.push(:wrong_count(declared_count, @entries.size)) }
}

fn Listing.read_array(edit self, edit input: Source) {
  var values = ValueReader { format: :array, field: @declared.field }
  var numbered = List<(Int, Value)>()
  while input.next_line() is some(line) { numbered.push((line.number, values.read(line))) }
  @note_field(values)

  // Some writers list the whole matrix whatever the header says. With any other count, there's no
  // telling where each value belongs.
  layout = if array_size(@shape, :general) == numbered.size {
    Symmetry.general
  } else {
    @actual.symmetry
  }

  needed = array_size(@shape, layout)
  if needed != numbered.size {
    found = numbered.size.with_noun("value", "values")
    reason = "the file has {found}, but a {layout.word} {@shape} array needs {needed}"
    fail Invalid { line: input.line_number, reason }
  }

  positions = array_positions(@shape, layout)
  for index, (line, listed_value) in take numbered {
    @entries.push(Entry { line, position: positions[index], value: listed_value })
  }
}

fn array_size(shape: Shape, layout: Symmetry) -> i128 {
  whole = i128(shape.rows) * shape.columns
  match layout {
    :general => whole
    :symmetric | :hermitian => (whole + shape.rows) / 2
    :skew => (whole - shape.rows) / 2
  }
}

fn array_positions(shape: Shape, layout: Symmetry) -> List<Position> {
  var positions = List<Position>()
  if shape.rows == 0 { return positions }  // It may have far too many columns to loop over.
  for column in 1..=shape.columns {
    for row in 1..=shape.rows {
      position = Position { row, column }
      if layout.lists(position) { positions.push(position) }
    }
  }

  positions
}

fn Listing.note_field(edit self, values: ValueReader) {
  @actual.field = values.field
  if values.field != @declared.field { @flaws.push(:wrong_field(@declared.field, values.field)) }
  if values.first_non_integer is some(line) {
    @actual.field = :real
    @flaws.push(:not_an_integer(line))
  }
}

fn Listing.note_symmetry_flaws(edit self) {
  kind = @actual.symmetry
  if kind is :hermitian and @actual.field is not :complex {
    @flaws.push(:hermitian_but_not_complex)
  }

  if @entries.first_where(entry => not kind.lists(entry.position)) is some(stray) {
    @flaws.push(:outside_triangle(kind, stray.line, stray.position))
  }
}

// Reads the value at the end of each entry. The first entry may overrule the header's field, and
// the others have to be like it.
type ValueReader {
  format: Format,
  field: Field,
  is_first: Bool = true,
  first_non_integer: Int? = none,  // This is a line number, and is only set for the integer field.
}

fn ValueReader.read(edit self, line: Line) -> Value {
  start = @format.index_words
  if @is_first { @field = field_for(@field, line.words.size - start) }
  @is_first = false

  expected = start + @field.value_words
  if line.words.size != expected {
    fail line.invalid(
      "expected {expected.with_noun("number", "numbers")}, but found {line.words.size}"
    )
  }

  if @field is :integer and @first_non_integer is none and not is_integer_text(line.words[start]) {
    @first_non_integer = line.number
  }

  match @field {
    :pattern => Value.of(Number.one())
    :integer | :real => Value.of(line.number_at(start))
    :complex => Value { real: line.number_at(start), imaginary: line.number_at(start + 1) }
  }
}

table field_for(declared: Field, value_words: Int) -> Field {
  _        | 0 => :pattern
  :integer | 1 => :integer
  _        | 1 => :real
  _        | 2 => :complex
  _        | _ => declared
}
