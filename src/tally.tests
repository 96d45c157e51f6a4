// Tries the reports under a tolerance against a slow and obvious model. It keeps a full grid of
// small complex integers, and calls none of the program.
import ./comparison { Comparison }
import ./document { Document }
import ./inspection { Inspection }
import ./report
import ./samples { file_of, tolerance_of }

const side = 5  // This has room for more than ten pairs.

type Part = Int where -3 <= it <= 3
type Tenths = Int where 0 <= it <= 9
type Whole = Int where 0 <= it <= 3
type Complex = (Int, Int)

data Grid { cells: [(Part, Part)?; side * side], is_complex: Bool }
data Limits { tenths: Tenths, absolute: Whole }

// Two values that ought to agree, and the line that would blame them.
data Pair { x: Complex, y: Complex, line: Text }

fn Grid.at(self, row: Int, column: Int) -> Complex {
  (real, imaginary) = @cells[(row - 1) * side + column - 1] else return (0, 0)
  (real, if @is_complex { imaginary } else { 0 })
}

fn Grid.document(self) -> Document {
  var lines = "coordinate complex general; {side} {side} {@cells.count(cell => cell is not none)}"
  for index, cell in @cells {
    (row, column) = (index / side + 1, index % side + 1)
    (real, imaginary) = @at(row, column)
    if cell is not none { lines.add("; {row} {column} {real} {imaginary}") }
  }

  Document.parse(file_of(lines), :reject)
}

fn Limits.tolerance(self) -> Tolerance { tolerance_of("0.{@tenths}", "{@absolute}") }

fn spelled(z: Complex) -> Text {
  if z.1 == 0 { "{z.0}" } else if z.1 < 0 { "{z.0}{z.1}i" } else { "{z.0}+{z.1}i" }
}

fn norm(z: Complex) -> Int { z.0 * z.0 + z.1 * z.1 }
fn Pair.gap(self) -> Int { norm((@x.0 - @y.0, @x.1 - @y.1)) }

// The pairs come in column order, which the sort keeps for ties.
fn Limits.blamed(self, pairs: [Pair]) -> List<Pair> {
  pairs
    .filter(pair => pair.gap() > @absolute * @absolute)
    .filter(pair => 100 * pair.gap() > @tenths * @tenths * max(norm(pair.x), norm(pair.y)))
    .sorted_by(pair => -pair.gap())
}

fn Limits.findings(self, pairs: [Pair], noun: Str, indent: Str) -> Text {
  count = pairs.count(pair => pair.x != pair.y)
  blamed = @blamed(pairs)
  var text = "{count} {noun}{if count == 1 { " differs" } else { "s differ" }}"
  text.add(", {blamed.size} beyond tolerance")
  for pair in blamed.first_items(10) { text.add("\n{indent}{pair.line}") }
  if blamed.size > 10 { text.add("\n{indent}and {blamed.size - 10} more") }
  text
}

test "a comparison under a tolerance matches the model" (
  first: Grid,
  second: Grid,
  limits: Limits,
) {
  var pairs = List<Pair>()
  for column in 1..=side {
    for row in 1..=side {
      (x, y) = (first.at(row, column), second.at(row, column))
      pairs.push(Pair { x, y, line: "({row}, {column}): {spelled(x)} versus {spelled(y)}" })
    }
  }

  (a, b) = (first.document().matrix, second.document().matrix)
  outcome = Comparison.of(a, b, limits.tolerance())
  if outcome is not :tallied(_) {
    expect pairs.all(pair => pair.x == pair.y)
    return
  }

  answer = if limits.blamed(pairs).is_empty() { "close" } else { "different" }
  expect report.comparison(outcome, a, b)
    == "{answer} matrices: {limits.findings(pairs, "position", "  ")}"
}

// A symmetry multiplies the two parts of a mirror's value by these signs.
fn Grid.pairs(self, signs: (Int, Int)) -> List<Pair> {
  var pairs = List<Pair>()
  for column in 1..=side {
    for row in column..=side {
      (x, across) = (@at(row, column), @at(column, row))
      (lower, upper) = ("({row}, {column})", "({column}, {row})")
      var line = "{lower} is {spelled(x)} but {upper} is {spelled(across)}"
      if x == across { line = "{lower} and {upper} are both {spelled(x)}" }
      if row == column { line = "{lower} is {spelled(x)}" }
      pairs.push(Pair { x, y: (signs.0 * across.0, signs.1 * across.1), line })
    }
  }

  pairs
}

test "a check under a tolerance matches the model, and is otherwise as before" (
  grid: Grid,
  limits: Limits,
) {
  choices = [
    ("symmetric", grid.pairs((1, 1))),
    ("skew-symmetric", grid.pairs((-1, -1))),
    ("hermitian", grid.pairs((1, -1))),
  ]

  var expected = report.summary("a", Inspection.of(grid.document(), none))
  if choices.all(choice => choice.1.any(pair => pair.x != pair.y)) {
    (word, pairs) = choices.sorted_by(choice => limits.blamed(choice.1).size)[0]
    added = "  nearest:       {word}, {limits.findings(pairs, "pair", "    ")}"
    expected = expected.replace("  compact form:", "{added}\n  compact form:")
  }

  expect report.summary("a", Inspection.of(grid.document(), limits.tolerance())) == expected
}
