// Reads what a file lists, and notes where its header says otherwise. Duplicates and mirror entries
// are dealt with later.
import ./banner { Banner, Field, Format }
import ./flaw { Flaw, any_leaves_doubt }
import ./file_body { Body, have_width_of, is_array_order, spells_entry, spells_value }
import ./matrix { Position, Shape, is_in_column_order }
import ./number { Number, is_integer_text }
import ./source { Invalid, Line, Source, Words, are_comments, file_lines }
import ./symmetry { Symmetry, is_listed }
import ./value { Value }

pub data Entry { line: Int, position: Position, value: Value }

pub data Listing {
  declared: Banner,
  actual: Banner,  // This differs from `declared` where the rest of the file doesn't fit that.
  shape: Shape,
  entries: List<Entry> = [],
  comments: List<List<u8>> = [],
  flaws: List<Flaw> = [],
}

// There's an entry for each line, in order, with that line's position and exact value.
pub spec fn Listing.has_entries_of(self, lines: [Words]) -> Bool {
  positions = @entries.map(entry => entry.position)
  spell_entries(lines, @actual.format, @actual.field, @entries)
    and (every entry in @entries { @shape.contains(entry.position) })
    and (@actual.format is :coordinate
      or is_array_order(positions, @shape, @actual.symmetry)
      or is_array_order(positions, @shape, :general))
}

spec fn spell_entries(lines: [Words], format: Format, field: Field, entries: [Entry]) -> Bool {
  entries.size == lines.size and every index, entry in entries {
    spells_entry(lines[index], format, field, entry.position, entry.value)
  }
}

pub fn Listing.parse(contents: [u8]) -> Listing {
  spec body = Body.of(contents)
  claim if succeeds {
    file_lines(contents).first() is some(first) and result.declared.is_named_by(first)
  }

  claim if succeeds { body.has_sizes(result.actual.format, result.shape) }
  claim if succeeds { result.shape.rows >= 0 and result.shape.columns >= 0 }
  claim if succeeds {
    result.has_entries_of(body.lines) and are_comments(result.comments)
  }

  claim if succeeds and result.actual.field is :pattern { result.actual.symmetry is not :skew }
  claim if succeeds and body.lines.size == 0 { result.actual.field == result.declared.field }

  // The header's symmetry is only set aside here if the matrix isn't square.
  claim if succeeds {
    result.actual.symmetry
      == if result.shape.rows == result.shape.columns { result.declared.symmetry } else { :general }
  }

  // It notices every wrong format, count, field or shape, and doubts nothing else.
  claim if succeeds {
    any_leaves_doubt(result.flaws)
      == (not body.has_form_of(result.declared)
        or result.actual.symmetry != result.declared.symmetry)
  }

  var input = Source.new(contents)
  declared = Banner.read(edit input)
  banner_line = input.line_number
  sizes = input.next_line()
    else fail Invalid { line: input.line_number, reason: "the file ends before its size line" }

  var listed = Listing.from_header(declared, sizes)
  match listed.actual.format {
    :coordinate => listed.read_coordinates(edit input, size_at(sizes, 2, "number of entries"))
    :array => listed.read_array(edit input)
  }

  if listed.actual.field is :pattern
      and (listed.actual.symmetry is :skew or listed.actual.format is :array) {
    fail Invalid { line: banner_line, reason: "a pattern can't be skew-symmetric or an array" }
  }

  listed.note_symmetry_flaws()
  listed.comments = input.comments
  listed
}

fn size_at(sizes: Line, index: Size, what: Str) -> Int {
  sizes.int_at(index, what, 0, Int.max_value())
}

fn Listing.from_header(declared: Banner, sizes: Line) -> Listing {
  format: Format = match sizes.words.size {
    2 => :array
    3 => :coordinate
    else => fail sizes.invalid("expected 'ROWS COLUMNS ENTRIES', or 'ROWS COLUMNS' for an array")
  }

  shape = Shape {
    rows: size_at(sizes, 0, "number of rows"),
    columns: size_at(sizes, 1, "number of columns"),
  }

  var listed = Listing { declared, actual: Banner { ..declared, format }, shape }
  if format != declared.format { listed.flaws.push(:wrong_format(declared.format, format)) }
  if declared.symmetry is not :general and shape.rows != shape.columns {
    listed.flaws.push(:not_square(declared.symmetry, shape))
    listed.actual.symmetry = :general
  }

  listed
}

spec fn Listing.has_header_of(self, other: Listing) -> Bool {
  @declared == other.declared
    and @shape == other.shape
    and @actual.format == other.actual.format
    and @actual.symmetry == other.actual.symmetry
}

fn Listing.read_coordinates(edit self, edit input: Source, declared_count: Int) {
  proved require @entries.is_empty() and @actual.format is :coordinate
  spec lines = (old input).data_left()
  claim if succeeds { @has_entries_of(lines) }
  claim if succeeds and lines.size == 0 { @actual.field == @declared.field }
  claim @has_header_of(old self)
  claim if succeeds {
    any_leaves_doubt(@flaws)
      == (any_leaves_doubt(old @flaws)
        or lines.size != declared_count
        or not have_width_of(lines, :coordinate, @declared.field))
  }

  var values = ValueReader { format: :coordinate, field: @declared.field }
  while input.next_line() is some(line) {
    invariant @entries.size <= lines.size and input.data_left() == lines[@entries.size..]
    invariant values.format is :coordinate
      and values.has_read(lines[..@entries.size], @declared.field)
    invariant every index, entry in @entries {
      @shape.contains(entry.position)
        and spells_entry(lines[index], :coordinate, values.field, entry.position, entry.value)
    }

    listed_value = values.read(line)
    position = Position {
      row: line.int_at(0, "row", 1, @shape.rows),
      column: line.int_at(1, "column", 1, @shape.columns),
    }

    @entries.push(Entry { line: line.number, position, value: listed_value })
  }

  @note_field(values)
  if @entries.size != declared_count { @flaws.push(:wrong_count(declared_count, @entries.size)) }
}

fn Listing.read_array(edit self, edit input: Source) {
  proved require @entries.is_empty() and @actual.format is :array
  proved require @shape.rows >= 0 and @shape.columns >= 0
  proved require @actual.symmetry is :general or @shape.rows == @shape.columns
  spec lines = (old input).data_left()
  claim if succeeds { @has_entries_of(lines) }
  claim if succeeds and lines.size == 0 { @actual.field == @declared.field }
  claim @has_header_of(old self)
  claim if succeeds {
    any_leaves_doubt(@flaws)
      == (any_leaves_doubt(old @flaws) or not have_width_of(lines, :array, @declared.field))
  }

  var values = ValueReader { format: :array, field: @declared.field }
  var numbered = List<(Int, Value)>()
  while input.next_line() is some(line) {
    invariant numbered.size <= lines.size and input.data_left() == lines[numbered.size..]
    invariant values.format is :array and values.has_read(lines[..numbered.size], @declared.field)
    invariant every index, item in numbered { spells_value(lines[index], values.field, item.1) }

    numbered.push((line.number, values.read(line)))
  }

  @note_field(values)

  // Some writers list the whole matrix whatever the header says. With any other count, there's no
  // telling where each value belongs.
  layout = if array_size(@shape, :general) == numbered.size {
    Symmetry.general
  } else {
    @actual.symmetry
  }

  needed = array_size(@shape, layout)
  if needed != numbered.size {
    found = numbered.size.with_noun("value", "values")
    reason = "the file has {found}, but a {layout.word} {@shape} array needs {needed}"
    fail Invalid { line: input.line_number, reason }
  }

  positions = array_positions(@shape, layout)
  for index, (line, listed_value) in take numbered {
    invariant @entries.size == index

    @entries.push(Entry { line, position: positions[index], value: listed_value })
  }

  prove @entries.map(entry => entry.position) == positions
}

// Twice the number of values that an array lists in its first columns.
spec fn twice_listed(rows: Int, columns: Int, layout: Symmetry) -> Int {
  match layout {
    :general => 2 * rows * columns
    :symmetric | :hermitian => columns * (2 * rows - columns + 1)
    :skew => columns * (2 * rows - columns - 1)
  }
}

fn array_size(shape: Shape, layout: Symmetry) -> i128 {
  whole = i128(shape.rows) * shape.columns
  match layout {
    :general => whole
    :symmetric | :hermitian => (whole + shape.rows) / 2
    :skew => (whole - shape.rows) / 2
  }
}

fn array_positions(shape: Shape, layout: Symmetry) -> List<Position> {
  proved require shape.rows >= 0 and shape.columns >= 0
  proved require layout is :general or shape.rows == shape.columns
  claim is_array_order(result, shape, layout)
  claim result.size == array_size(shape, layout)

  var positions = List<Position>()
  if shape.rows == 0 { return positions }  // It may have far too many columns to loop over.
  for column in 1..=shape.columns {
    // The earlier columns are complete.
    invariant every other: Position {
      positions.has(other)
        == (shape.contains(other) and is_listed(layout, other) and other.column < column)
    }

    invariant 2 * positions.size == twice_listed(shape.rows, column - 1, layout)

    spec start = positions.size
    spec first_row = match layout {
      :general => 1
      :skew => column + 1
      :symmetric | :hermitian => column
    }

    for row in 1..=shape.rows {
      invariant is_in_column_order(positions)
      invariant every other: Position {
        positions.has(other)
          == (shape.contains(other)
            and is_listed(layout, other)
            and (other.column, other.row) < (column, row))
      }

      invariant positions.size == start + max(row - first_row, 0)

      position = Position { row, column }
      if layout.lists(position) { positions.push(position) }
    }
  }

  positions
}

fn Listing.note_field(edit self, values: ValueReader) {
  claim any_leaves_doubt(@flaws)
    == (any_leaves_doubt(old @flaws) or values.field != @declared.field)

  @actual.field = values.field
  if values.field != @declared.field { @flaws.push(:wrong_field(@declared.field, values.field)) }
  if values.first_non_integer is some(line) {
    @actual.field = :real
    @flaws.push(:not_an_integer(line))
  }
}

fn Listing.note_symmetry_flaws(edit self) {
  claim any_leaves_doubt(@flaws) == any_leaves_doubt(old @flaws)

  kind = @actual.symmetry
  if kind is :hermitian and @actual.field is not :complex {
    @flaws.push(:hermitian_but_not_complex)
  }

  if @entries.first_where(entry => not kind.lists(entry.position)) is some(stray) {
    @flaws.push(:outside_triangle(kind, stray.line, stray.position))
  }
}

// Reads the value at the end of each entry. The first entry may overrule the header's field, and
// the others have to be like it.
type ValueReader {
  format: Format,
  field: Field,
  is_first: Bool = true,
  first_non_integer: Int? = none,  // This is a line number, and is only set for the integer field.
}
  claim @first_non_integer is none or (@field is :integer and not @is_first)

spec fn ValueReader.has_read(self, lines: [Words], declared: Field) -> Bool {
  @is_first == (lines.size == 0)
    and have_width_of(lines, @format, @field)
    and (@field == declared or (not @is_first and @field.value_words != declared.value_words))
}

fn ValueReader.read(edit self, line: Line) -> Value {
  claim @format == old @format and not @is_first
  claim @field == old @field or (old @is_first and @field.value_words != (old @field).value_words)
  claim if succeeds {
    @format.index_words <= line.words.size
      and spells_value(line.as_words()[@format.index_words..], @field, result)
  }

  start = @format.index_words
  if @is_first { @field = field_for(@field, line.words.size - start) }
  @is_first = false

  expected = start + @field.value_words
  if line.words.size != expected {
    fail line.invalid(
      "expected {expected.with_noun("number", "numbers")}, but found {line.words.size}"
    )
  }

  if @field is :integer and @first_non_integer is none and not is_integer_text(line.words[start]) {
    @first_non_integer = line.number
  }

  match @field {
    :pattern => Value.of(Number.one())
    :integer | :real => Value.of(line.number_at(start))
    :complex => Value { real: line.number_at(start), imaginary: line.number_at(start + 1) }
  }
}

table field_for(declared: Field, value_words: Int) -> Field {
  _        | 0 => :pattern
  :integer | 1 => :integer
  _        | 1 => :real
  _        | 2 => :complex
  _        | _ => declared
}
