// Tries the whole path from text to text on generated files, against a slow and obvious model. The
// model keeps a grid of small complex numbers, doubled as in drawn_files.tests, and calls none of
// the program.
import ./banner { Banner, Field, Format }
import ./comparison { Comparison }
import ./document { Document }
import ./drawn_files { File, Item, Patchwork, Row, Sample, Side, across }
import ./duplicates { Policy }
import ./round_trip { expect_no_silent_loss, expect_round_trip }
import ./samples { written, written_portably }
import ./symmetry { Symmetry }

type Cell = (Int, Int)?

// The cells are in column order.
data Grid { height: Side, width: Side, is_pattern: Bool, cells: List<Cell> }

// Returns just what's listed, or none if the policy refuses the file.
fn File.grid(self, policy: Policy) -> Grid? {
  is_pattern = @header.field is :pattern
  var cells = List<Cell>.filled(@height * @width, none)
  for row in @rows {
    edit cell = cells[row.column * @height + row.row]
    earlier = cell else {
      cell = row.value
      continue
    }

    if policy is :reject or (policy is :equal and earlier != row.value) { return none }
    if policy is :sum and not is_pattern {
      cell = (earlier.0 + row.value.0, earlier.1 + row.value.1)
    }

    if policy is :last { cell = row.value }
  }

  Grid { height: @height, width: @width, is_pattern, cells }
}

fn Sample.grid(self, policy: Policy, drops_zeros: Bool) -> Grid? {
  var grid = try Sample { ..self, is_declared: false }.file().grid(policy)
  for edit cell in grid.cells {
    if drops_zeros and cell == (0, 0) { cell = none }
  }

  grid
}

fn Grid.rows(self) -> List<Row> {
  var rows = List<Row>()
  for index, cell in @cells {
    if cell is some(value) {
      rows.push(Row { row: index % @height, column: index / @height, value })
    }
  }

  rows
}

fn Grid.mirror_of(self, entry: Row) -> Cell { @cells[entry.row * @height + entry.column] }

fn expected_output(grid: Grid) -> Text {
  rows = grid.rows()

  // Tries every symmetry, and keeps the first that lists the fewest entries.
  is_array = rows.size == grid.cells.size and not grid.is_pattern
  var best = Symmetry.general, best_rows = rows
  for symmetry in [Symmetry.symmetric, Symmetry.skew, Symmetry.hermitian] {
    if grid.height != grid.width { break }
    if rows.any(r => grid.mirror_of(r) != across(symmetry, r.value)) { continue }
    if symmetry is :skew and not is_array and rows.any(r => r.row == r.column) { continue }
    listed = rows.filter(r => r.row > r.column or (r.row == r.column and symmetry is not :skew))
    if best is :general or listed.size < best_rows.size {
      best = symmetry
      best_rows = listed
    }
  }

  real_field: Field = if rows.all(r => r.value.0 % 2 == 0) { :integer } else { :real }
  value_field: Field = if rows.all(r => r.value.1 == 0) { real_field } else { :complex }
  header = Banner {
    format: if is_array { :array } else { :coordinate },
    field: if grid.is_pattern { :pattern } else { value_field },
    symmetry: best,
  }

  File { header, height: grid.height, width: grid.width, rows: best_rows }.text()
}

// Returns none if a real file can't hold the grid.
fn expected_portable_output(grid: Grid) -> Text? {
  rows = grid.rows()
  if grid.is_pattern or rows.any(r => r.value.1 != 0) { return none }
  header = Banner { format: :coordinate, field: :real, symmetry: :general }
  File { header, height: grid.height, width: grid.width, rows }.text()
}

// Returns what `rewrite --duplicates last` has to write.
pub fn expected_rewrite(sample: Sample) -> Text {
  expected_output(sample.grid(:last, false) else panic("`last` refuses nothing"))
}

test "a rewrite matches the model" (sample: Sample, policy: Policy, drops_zeros: Bool) {
  grid = sample.grid(policy, drops_zeros) else {
    expect Document.parse(sample.file().text(), policy) fails _
    return
  }

  var file = Document.parse(sample.file().text(), policy)
  if drops_zeros { file.matrix.drop_zeros() }
  expect written(file).utf8_lossy() == expected_output(grid)
  expect written_portably(file)?.utf8_lossy() == expected_portable_output(grid)
  expect_round_trip(file)
}

test "a comparison matches the model" (sample: Sample, extra: Item?) {
  var other = Sample {
    ..sample,
    is_declared: not sample.is_declared,
    items: sample.items.reversed(),
  }

  if extra is some(item) { other.items.push(item) }
  a = Document.parse(sample.file().text(), :sum)
  b = Document.parse(other.file().text(), :sum)
  expect (Comparison.of(a.matrix, b.matrix, none) is :same | :same_but_for_zeros)
    == (sample.grid(:sum, true) == other.grid(:sum, true))
}

type Miscount = Int where -1 <= it <= 1

type Mistake = format(Format) | field(Field) | count(Miscount) | flip_entry(u8) | flip_all

// What a file turns out to hold, and each problem that's reported on the way, in order.
data Reading { grid: Grid, problems: List<Text> = [], is_in_doubt: Bool = false }

fn Reading.note(edit self, mismatch: Str) { @problems.push("the header says {mismatch}") }

// Notes a problem that calls for --repair.
fn Reading.doubt(edit self, mismatch: Str) {
  @note(mismatch)
  @is_in_doubt = true
}

// Reads the file under this banner and count, as README.md's table of wrong headers says. Returns
// none if it has to be refused.
fn File.read_under(self, banner: Banner, count: Int, policy: Policy) -> Reading? {
  (format, declared) = (@header.format, banner.symmetry)
  is_square = @height == @width
  field: Field = match @header.field {
    _ if @rows.is_empty() => banner.field
    :integer | :real => if banner.field is :integer { :integer } else { :real }
    :pattern | :complex => @header.field
  }

  if field is :pattern and ((declared is :skew and is_square) or format is :array) { return none }
  placed = try @placed_as(declared)
  var reading = Reading { grid: Grid { ..try placed.grid(policy), is_pattern: field is :pattern } }

  if banner.format != format {
    reading.doubt("{banner.format.name}, but the size line is in {format.name} form")
  }

  if declared is not :general and not is_square {
    reading.doubt("{declared.word}, but a {@height} x {@width} matrix isn't square")
  }

  if banner.field != field {
    reading.doubt("{banner.field.name}, but the file lists {field.name} entries")
  }

  non_integer = @rows.find_where(r => r.spelling is not :plain or r.value.0 % 2 != 0)
  if field is :integer and non_integer is some(index) {
    reading.note("integer, but the value on line {index + 3} isn't written as one")
  }

  if format is :coordinate and count != @rows.size {
    reading.doubt("{count.with_noun("entry", "entries")}, but the file lists {@rows.size}")
  }

  if declared is :general or not is_square { return reading }
  if declared is :hermitian and field is not :complex {
    reading.note("hermitian, but the entries aren't complex")
  }

  reading.apply_symmetry(placed, declared, policy)
  reading
}

// Gives an array's values the positions that their count calls for, if there are any.
fn File.placed_as(self, declared: Symmetry) -> File? {
  if @header.format is :coordinate or @rows.size == @height * @width { return self }
  if declared is :general or @height != @width { return none }

  var rows = List<Row>()
  for column in 0..@width {
    for row in column + Int(declared is :skew)..@height {
      rows.push(Row { ..try @rows.get(rows.size), row, column })
    }
  }

  if rows.size == @rows.size { File { ..self, rows } } else { none }
}

fn Row.place(self) -> Text { "({@row + 1}, {@column + 1})" }

// Notes each breach of the symmetry, at the first position in the file that shows it. Then fills in
// the mirrors, unless a pair disagrees.
fn Reading.apply_symmetry(edit self, file: File, declared: Symmetry, policy: Policy) {
  listed = @grid
  settled = listed.rows()
  rows = file.rows.flat_map(r => settled.filter(s => s.row == r.row and s.column == r.column))
  unpaired = settled.filter(r => listed.mirror_of(r) is none)
  wrong =
    rows.filter(r => listed.mirror_of(r) is some(value) and value != across(declared, r.value))
  bad_pair = wrong.first_where(r => r.row != r.column)
  but = "{declared.word}, but"

  stray = rows.find_where(r => r.row < r.column or (r.row == r.column and declared is :skew))
  if stray is some(index) {
    @note("{but} line {index + 3} lists {rows[index].place()}, which isn't below the diagonal")
  }

  if bad_pair is some(half) {
    lost = unpaired.size
    loss = ["", ", so 1 mirror is left out", ", so {lost} mirrors are left out"][min(lost, 2)]
    @doubt("{but} {half.place()} disagrees with ({half.column + 1}, {half.row + 1}){loss}")
  }

  if wrong.first_where(r => r.row == r.column) is some(entry) {
    @doubt("{but} the value at {entry.place()} rules that out")
  }

  if bad_pair is not none { return }

  uses_both = rows.any(r => r.row < r.column) and rows.any(r => r.row > r.column)
  if uses_both and rows.first_where(r => unpaired.has(r)) is some(lone) {
    @doubt("{but} the file uses both triangles, and lists {lone.place()} without its mirror")
  }

  pairs = settled.count(r => r.row != r.column and not unpaired.has(r)) / 2
  if policy is :sum and not listed.is_pattern and pairs > 0 {
    noun = if pairs == 1 { "pair" } else { "pairs" }
    @note("{but} both halves of {pairs} {noun} are listed, and sum counts each pair once")
  }

  for r in unpaired {
    @grid.cells[r.row * file.height + r.column] = across(declared, r.value)
  }

  for edit cell in @grid.cells {
    if file.header.format is :array and cell is none { cell = (0, 0) }
  }
}

fn expect_judged_as_modeled(take file: File, mistakes: [Mistake?], policy: Policy) {
  var count = file.rows.size
  var banner = Banner { ..file.header, symmetry: each(Symmetry.all) }
  for mistake in mistakes {
    match mistake {
      none => {}
      some(:format(format)) => banner.format = format
      some(:field(field)) => banner.field = field
      some(:count(change)) => count = max(count + change, 0)
      some(:flip_entry(index)) => file.flip(at => at == Int(index) % max(count, 1))
      some(:flip_all) => file.flip(_ => true)
    }
  }

  text = file.text_under(banner, count)
  expected = file.read_under(banner, count, policy) else {
    expect Document.parse(text, policy) fails _
    return
  }

  parsed = Document.parse(text, policy)
  expect parsed.flaws.map(found => "{found}") == expected.problems
  expect parsed.is_in_doubt() == expected.is_in_doubt
  expect written(parsed).utf8_lossy() == expected_output(expected.grid)
  expect written_portably(parsed)?.utf8_lossy() == expected_portable_output(expected.grid)
  expect_no_silent_loss(parsed)
  expect_round_trip(parsed)
}

test "a misdescribed file is judged and rewritten as the model says" (
  sample: Sample,
  mistakes: [Mistake?; 3],
  policy: Policy,
) {
  expect_judged_as_modeled(sample.file(), mistakes, policy)
}

test "so is one that breaks its symmetry in several ways" (
  patchwork: Patchwork,
  mistakes: [Mistake?; 2],
) {
  var file = patchwork.file()
  if each(false, true) { file.rows.append(copy file.rows.first_items(2)) }
  expect_judged_as_modeled(file, mistakes, each(Policy.first, Policy.sum))
}
