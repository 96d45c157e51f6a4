// Draws small files for the tests, and spells them out. This calls none of the program. Every
// number is kept doubled, so that 0.5 is an Int too.
import ./banner { Banner, Field, Format }
import ./samples { file_of }
import ./symmetry { Symmetry }

pub type Side = Int where 1 <= it <= 3
pub type Doubled = Int where -2 <= it <= 2  // The number is half of this, so it's from -1 to 1.
pub type Spelling = plain | scientific | fortran

pub data Row { row: Int, column: Int, value: (Int, Int), spelling: Spelling = :plain }

pub data File { header: Banner, height: Side, width: Side, rows: List<Row> }

pub fn across(symmetry: Symmetry, value: (Int, Int)) -> (Int, Int) {
  match symmetry {
    :general | :symmetric => value
    :skew => (-value.0, -value.1)
    :hermitian => (value.0, -value.1)
  }
}

fn spelled(doubled: Int, spelling: Spelling) -> Text {
  match spelling {
    :plain => "{F64(doubled) / 2.0}"
    :scientific => "{doubled * 500}E-003"
    :fortran => "{doubled * 5}.0d-1"
  }
}

pub fn banner_text(header: Banner) -> Text {
  symmetry = if header.symmetry is :skew { "skew-symmetric" } else { header.symmetry.name }
  "{header.format.name} {header.field.name} {symmetry}"
}

pub fn File.text(self) -> Text { @text_under(@header, @rows.size) }

// The lines keep their true form, whatever banner and count are put above them.
pub fn File.text_under(self, banner: Banner, count: Int) -> Text {
  is_coordinate = @header.format is :coordinate
  var text = "{banner_text(banner)}; {@height} {@width}"
  if is_coordinate { text.add(" {count}") }
  for row in @rows {
    var words = List<Text>()
    if is_coordinate { words.push("{row.row + 1} {row.column + 1}") }
    if @header.field is not :pattern { words.push(spelled(row.value.0, row.spelling)) }
    if @header.field is :complex { words.push(spelled(row.value.1, row.spelling)) }
    text.add("; {words.join(" ")}")
  }

  file_of(text)
}

// Moves the chosen entries to the other triangle, if the file has a way to say that.
pub fn File.flip(edit self, is_chosen: fn(Int) -> Bool) {
  if @header.format is :array or @height != @width { return }
  for index, edit entry in @rows {
    if is_chosen(index) {
      entry = Row {
        ..entry,
        row: entry.column,
        column: entry.row,
        value: across(@header.symmetry, entry.value),
      }
    }
  }
}

pub data Item { row: u8, column: u8, real: Doubled, imaginary: Doubled, spelling: Spelling }

pub data Sample {
  height: Side,
  other_width: Side?,  // This only applies to a general matrix, as the others have to be square.
  format: Format,
  field: Field,
  symmetry: Symmetry,
  is_declared: Bool,  // If not, the header says general, and the file lists both halves.
  items: List<Item>,
} where field is not :pattern or (format is :coordinate and symmetry is not :skew)

pub fn Sample.file(self) -> File {
  symmetry = if @is_declared { @symmetry } else { Symmetry.general }
  header = Banner { format: @format, field: @field, symmetry }
  File { header, height: @height, width: @width(), rows: @rows(not @is_declared) }
}

fn Sample.width(self) -> Side {
  if @symmetry is :general { @other_width else @height } else { @height }
}

// An array has to list each position of its triangle once, so it uses the items in turn.
fn Sample.array_items(self) -> List<Item> {
  zero = Item { row: 0, column: 0, real: 0, imaginary: 0, spelling: :plain }
  var placed = List<Item>()
  for column in 0..@width() {
    for row in 0..@height {
      if row < column and @symmetry is not :general { continue }
      item = if @items.is_empty() { zero } else { @items[placed.size % @items.size] }
      placed.push(Item { ..item, row: u8(row), column: u8(column) })
    }
  }

  placed
}

// Turns the items into entries that a file with the sample's symmetry could list.
fn Sample.rows(self, with_mirrors: Bool) -> List<Row> {
  items = if @format is :array { @array_items() } else { @items }
  var rows = List<Row>()
  for item in items {
    (i, j) = (Int(item.row) % @height, Int(item.column) % @width())
    if i == j and @symmetry is :skew {
      if with_mirrors and @format is :array { rows.push(Row { row: i, column: j, value: (0, 0) }) }
      continue
    }

    value: (Int, Int) = match @field {
      :pattern => (2, 0)
      :integer => (2 * item.real, 0)
      :real => (item.real, 0)
      :complex => (item.real, if i == j and @symmetry is :hermitian { 0 } else { item.imaginary })
    }

    (row, column) = if @symmetry is :general { (i, j) } else { (max(i, j), min(i, j)) }
    spelling = if @field is :integer { Spelling.plain } else { item.spelling }
    rows.push(Row { row, column, value, spelling })
    if with_mirrors and i != j and @symmetry is not :general {
      rows.push(Row { row: column, column: row, value: across(@symmetry, value) })
    }
  }

  if @format is :array { rows.sort_by(r => (r.column, r.row)) }
  rows
}

// What a file lists of a pair. On the diagonal, both halves are the same position.
pub type Pairing = neither | lower | upper | agreeing | opposite

// A sample seldom breaks its symmetry in two ways at once, so this draws each pair by itself.
pub data Patchwork { field: Field, symmetry: Symmetry, pairs: [(Pairing, Doubled, Doubled); 6] }

pub fn Patchwork.file(self) -> File {
  var rows = List<Row>()
  for index, (row, column) in [(2, 0), (1, 1), (1, 0), (0, 0), (2, 1), (2, 2)] {
    (pairing, real, imaginary) = @pairs[index]
    value: (Int, Int) = (real, if @field is :complex { imaginary } else { 0 })
    lower = Row { row, column, value }
    upper = Row { row: column, column: row, value: across(@symmetry, value) }
    rows.append(match pairing {
      :neither => []
      :lower => [lower]
      :upper => [upper]
      :agreeing => [upper, lower]
      :opposite => [lower, Row { ..upper, value: across(:skew, upper.value) }]
    })
  }

  // A pattern's lines can't show a sign, so its values are all 1, and stay so if they're flipped.
  var header = Banner { format: :coordinate, field: @field, symmetry: @symmetry }
  if @field is :pattern {
    header.symmetry = :symmetric
    for edit entry in rows { entry.value = (2, 0) }
  }

  File { header, height: 3, width: 3, rows }
}
