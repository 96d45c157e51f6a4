// Checks what has to hold for any file that can be read, on files that are too odd for the model:
// those with extreme sizes and values, and those that are damaged.
import ./banner { Banner }
import ./document { Document }
import ./drawn_files { banner_text }
import ./duplicates { Policy }
import ./inspection { Inspection }
import ./report
import ./samples { at, file_of, written, written_portably }
import ./symmetry { Symmetry }

pub fn expect_round_trip(file: Document) {
  again = Document.parse(written(file), :reject)
  expect again.flaws == [] and again.matrix == file.matrix
  expect written(again) == written(file)

  if written_portably(file) is some(output) {
    reloaded = Document.parse(output, :reject)
    expect reloaded.flaws == [] and reloaded.matrix == file.matrix
    expect reloaded.comments == file.comments
    expect reloaded.listed_count == file.matrix.entries.size
  }
}

// This goes by the matrix that was read, whatever the reason that it has no mirrors.
pub fn expect_no_silent_loss(file: Document) {
  (shape, stored) = (file.matrix.shape, file.matrix.entries)
  if file.declared.symmetry is :general or shape.rows != shape.columns { return }

  lost = stored.count((position, _) => not stored.has(at(position.column, position.row)))
  told = file.flaws.map(found => "{found}").filter(problem => problem.ends_with(" left out"))
  ending = if lost == 1 { " 1 mirror is left out" } else { " {lost} mirrors are left out" }
  expect told.size == min(lost, 1) and told.all(problem => problem.ends_with(ending))
}

type Dimension = Int where it >= 1

// This leaves room under the limit for a coefficient's trailing zeros.
type WideExponent = Int where -999_999_999_999_999_980 <= it <= 999_999_999_999_999_980

test "a file with extreme sizes and values is rewritten faithfully" (
  side: Dimension,
  symmetry: Symmetry,
  stored: List<(Dimension, Dimension, [(Int, WideExponent); 2])>,
) {
  is_complex = each(false, true)
  header = Banner {
    format: :coordinate,
    field: if is_complex { :complex } else { :real },
    symmetry,
  }

  var lines = "{banner_text(header)}; {side} {side} {stored.size}"
  for (row, column, parts) in stored {
    lines.add("; {min(row, side)} {min(column, side)} {parts[0].0}e{parts[0].1}")
    if is_complex { lines.add(" {parts[1].0}D{parts[1].1}") }
  }

  file = Document.parse(file_of(lines), :last)
  expect_no_silent_loss(file)
  expect_round_trip(file)
}

table Original  | lines: Str {
  hermitian     | "coordinate complex hermitian; % note; 3 3 3; 1 1 1 0; 3 2 -1.5e-3 2D+1; 3 2 1 1"
  skew_array    | "array real skew-symmetric; 3 3; 1; 0; 2.5"
  general_array | "array integer general; 2 2; 1; 2; 2; 100"
  pattern       | "coordinate pattern symmetric; 3 3 2; 2 1; 3 2"
}

// Most damage is drawn from these, so that the file is often still readable.
const likely_bytes = "01239 \n-.e%"

test "a damaged file is refused, or else is described and rewritten faithfully" (
  original: Original,
  damage: [(u8, u8?); 2],
  policy: Policy,
) {
  var input = file_of(original.lines).into_bytes()
  for (from_end, change) in damage {
    if input.is_empty() { break }
    index = input.size - 1 - Int(from_end) % input.size
    match change {
      some(byte) => input[index] = likely_bytes.get(byte) else byte
      none => input.truncate(index)
    }
  }

  file = Document.parse(input, policy) catch _ { return }
  expect report.summary("a", Inspection.of(file, none)).starts_with("a: ok\n")
    == file.flaws.is_empty()
  expect_no_silent_loss(file)
  expect_round_trip(file)
}
