// Tries the whole path from text to text on generated files, against a slow and obvious model. The
// model keeps a grid of small complex numbers, counted in halves, and calls none of the program.
import ./document { Document }
import ./duplicates { Policy }
import ./matrix
import ./report
import ./samples { file_of }
import ./symmetry { Symmetry }
import ./writer

type Side = Int where 1 <= it <= 3
type Halves = Int where -2 <= it <= 2
type Spelling = plain | scientific | fortran
type Cell = (Int, Int)?

data Item { row: u8, column: u8, real: Halves, imaginary: Halves, spelling: Spelling }

data Sample {
  side: Side,
  is_complex: Bool,
  symmetry: Symmetry,
  is_declared: Bool,  // If not, the header says general, and the file lists both halves.
  items: List<Item>,
}

data Row { row: Int, column: Int, value: (Int, Int), spelling: Spelling = :plain }

fn across(symmetry: Symmetry, value: (Int, Int)) -> (Int, Int) {
  match symmetry {
    :general | :symmetric => value
    :skew => (-value.0, -value.1)
    :hermitian => (value.0, -value.1)
  }
}

// Turns the items into entries that a file with the sample's symmetry could list.
fn Sample.rows(self, with_mirrors: Bool) -> List<Row> {
  var rows = List<Row>()
  for item in @items {
    (i, j) = (Int(item.row) % @side, Int(item.column) % @side)
    if i == j and @symmetry is :skew { continue }
    is_real = not @is_complex or (i == j and @symmetry is :hermitian)
    value: (Int, Int) = (item.real, if is_real { 0 } else { item.imaginary })
    (row, column) = if @symmetry is :general { (i, j) } else { (max(i, j), min(i, j)) }
    rows.push(Row { row, column, value, spelling: item.spelling })
    if with_mirrors and i != j and @symmetry is not :general {
      rows.push(Row { row: column, column: row, value: across(@symmetry, value) })
    }
  }

  rows
}

fn spelled(halves: Int, spelling: Spelling) -> Text {
  match spelling {
    :plain => "{F64(halves) / 2.0}"
    :scientific => "{halves * 500}E-003"
    :fortran => "{halves * 5}.0d-1"
  }
}

fn file_text(format: Str, field: Str, symmetry: Symmetry, side: Int, rows: [Row]) -> Text {
  var text = "{format} {field} {symmetry.word}; {side} {side}"
  if format == "coordinate" { text.add(" {rows.size}") }
  for row in rows {
    text.add(if format == "coordinate" { "; {row.row + 1} {row.column + 1} " } else { "; " })
    text.add(spelled(row.value.0, row.spelling))
    if field == "complex" { text.add(" {spelled(row.value.1, row.spelling)}") }
  }

  file_of(text)
}

fn Sample.file(self) -> Text {
  field = if @is_complex { "complex" } else { "real" }
  declared = if @is_declared { @symmetry } else { Symmetry.general }
  file_text("coordinate", field, declared, @side, @rows(not @is_declared))
}

// Returns the grid in column order, or none if the policy refuses the file.
fn Sample.grid(self, policy: Policy, drops_zeros: Bool) -> List<Cell>? {
  var grid = List<Cell>.filled(@side * @side, none)
  for row in @rows(true) {
    edit cell = grid[row.column * @side + row.row]
    earlier = cell else {
      cell = row.value
      continue
    }

    if policy is :reject or (policy is :equal and earlier != row.value) { return none }
    if policy is :sum { cell = (earlier.0 + row.value.0, earlier.1 + row.value.1) }
    if policy is :last { cell = row.value }
  }

  for edit cell in grid {
    if drops_zeros and cell == (0, 0) { cell = none }
  }

  grid
}

fn expected_output(grid: [Cell], side: Side) -> Text {
  var rows = List<Row>()
  for index, cell in grid {
    if cell is some(value) {
      rows.push(Row { row: index % side, column: index / side, value })
    }
  }

  // Tries every symmetry, and keeps the first that lists the fewest entries.
  is_array = rows.size == grid.size
  var best = Symmetry.general, best_rows = rows
  for symmetry in [Symmetry.symmetric, Symmetry.skew, Symmetry.hermitian] {
    if rows.any(r => grid[r.row * side + r.column] != across(symmetry, r.value)) { continue }
    if symmetry is :skew and not is_array and rows.any(r => r.row == r.column) { continue }
    listed = rows.filter(r => r.row > r.column or (r.row == r.column and symmetry is not :skew))
    if best is :general or listed.size < best_rows.size {
      best = symmetry
      best_rows = listed
    }
  }

  real_field = if rows.all(r => r.value.0 % 2 == 0) { "integer" } else { "real" }
  field = if rows.all(r => r.value.1 == 0) { real_field } else { "complex" }
  file_text(if is_array { "array" } else { "coordinate" }, field, best, side, best_rows)
}

fn written(file: Document) -> List<u8> {
  var output = List<u8>()
  _ = writer.write(file.matrix, file.comments, piece => output.extend(piece))
  output
}

fn expect_round_trip(file: Document) {
  again = Document.parse(written(file), :reject)
  expect again.flaws == [] and again.matrix == file.matrix
  expect written(again) == written(file)
}

test "a rewrite matches the model" (sample: Sample, policy: Policy, drops_zeros: Bool) {
  grid = sample.grid(policy, drops_zeros) else {
    expect Document.parse(sample.file(), policy) fails _
    return
  }

  var file = Document.parse(sample.file(), policy)
  if drops_zeros { file.matrix.drop_zeros() }
  expect written(file).utf8_lossy() == expected_output(grid, sample.side)
  expect_round_trip(file)
}

test "a comparison matches the model" (sample: Sample, extra: Item?) {
  var other = Sample {
    ..sample,
    is_declared: not sample.is_declared,
    items: sample.items.reversed(),
  }

  if extra is some(item) { other.items.push(item) }
  a = Document.parse(sample.file(), :sum)
  b = Document.parse(other.file(), :sum)
  expect (matrix.compare(a.matrix, b.matrix) is :same)
    == (sample.grid(:sum, true) == other.grid(:sum, true))
}

table Original  | lines: Str {
  hermitian     | "coordinate complex hermitian; % note; 3 3 3; 1 1 1 0; 3 2 -1.5e-3 2D+1; 3 2 1 1"
  skew_array    | "array real skew-symmetric; 3 3; 1; 0; 2.5"
  general_array | "array integer general; 2 2; 1; 2; 2; 100"
  pattern       | "coordinate pattern symmetric; 3 3 2; 2 1; 3 2"
}

// Most damage is drawn from these, so that the file is often still readable.
const likely_bytes = "01239 \n-.e%"

test "a damaged file is refused, or else is described and rewritten faithfully" (
  original: Original,
  damage: [(u8, u8?); 2],
  policy: Policy,
) {
  var input = file_of(original.lines).into_bytes()
  for (from_end, change) in damage {
    if input.is_empty() { break }
    index = input.size - 1 - Int(from_end) % input.size
    match change {
      some(byte) => input[index] = likely_bytes.get(byte) else byte
      none => input.truncate(index)
    }
  }

  file = Document.parse(input, policy) catch _ { return }
  expect report.summary("a", file).starts_with("a: ok\n") == file.flaws.is_empty()
  expect_round_trip(file)
}
