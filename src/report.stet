// Words what the commands found.
import printf { replace_control_chars }
import ./compact
import ./document { Document }
import ./matrix { Comparison, Matrix, Position }
import ./source { Invalid }
import ./symmetry { Symmetry }
import ./tally { Tally, max_shown }
import ./tolerance { Tolerance }

pub fn comparison(outcome: Comparison, a: Matrix, b: Matrix) -> Text {
  match outcome {
    :same if a.entries == b.entries => "same matrix"
    :same => "same matrix, though the files store different zeros"
    :different_shapes => "different matrices: {a.shape} versus {b.shape}"
    :only_one_is_pattern => "different matrices: one is a pattern, and the other has values"
    :different_values(positions) => differences(positions, a, b)
  }
}

fn differences(positions: [Position], a: Matrix, b: Matrix) -> Text {
  shown = positions.first_items(max_shown).map(position => values_at(a, b, position))
  "different matrices: {positions_differ(positions.size)}{list("  ", shown, positions.size)}"
}

pub fn tolerant_comparison(found: Tally, a: Matrix, b: Matrix) -> Text {
  answer = if found.beyond.is_empty() { "close" } else { "different" }
  counts = "{positions_differ(found.differing.size)}, {beyond_tolerance(found)}"
  shown = found.worst.map(position => values_at(a, b, position))
  "{answer} matrices: {counts}{list("  ", shown, found.beyond.size)}"
}

fn positions_differ(count: Int) -> Text { count.with_noun("position differs", "positions differ") }
fn beyond_tolerance(found: Tally) -> Text { "{found.beyond.size.with_commas()} beyond tolerance" }

fn values_at(a: Matrix, b: Matrix, position: Position) -> Text {
  "{position}: {a.value_at(position)} versus {b.value_at(position)}"
}

// Starts a new line for each item that's shown, and one for the rest of the total.
fn list(indent: Str, shown: [Text], total: Int) -> Text {
  var text = ""
  for line in shown { text.add("\n{indent}{line}") }
  if shown.size < total { text.add("\n{indent}and {total - shown.size} more") }
  text
}

pub fn unreadable(name: Str, mistake: Invalid) -> Text {
  replace_control_chars("{name}: can't be read: {mistake}")
}

pub fn summary(name: Str, take file: Document, allowed: Tolerance?) -> Text {
  var lines: List<Text> = ["{replace_control_chars(name)}: {verdict(file)}"]
  for found in file.flaws { lines.push(item("problem", "{found}")) }

  zeros = file.matrix.zero_count()
  lines.push(item("header", "{file.declared}"))
  lines.push(item("size", "{file.matrix.shape}"))
  lines.push(
    item(
      "listed",
      "{entries(file.listed_count)}, {file.duplicate_count.with_noun("duplicate", "duplicates")}",
    )
  )
  lines.push(
    item(
      "expanded",
      "{entries(file.matrix.entries.size)}, {zeros.with_noun("stored zero", "stored zeros")}",
    )
  )
  lines.push(item("symmetry", true_symmetry(file.matrix)))
  if allowed is some(limit) and nearest_symmetry(file.matrix, limit) is some(detail) {
    lines.push(item("nearest", detail))
  }

  lines.push(item("compact form", compact_form(file.matrix)))
  if zeros > 0 {
    file.matrix.drop_zeros()
    lines.push(item("without zeros", compact_form(file.matrix)))
  }

  lines.join("\n")
}

fn item(label: Str, detail: Str) -> Text { "  {"{label}:".pad_end(15)}{detail}" }
fn entries(count: Int) -> Text { count.with_noun("entry", "entries") }

fn verdict(file: Document) -> Str {
  if file.flaws.is_empty() { return "ok" }
  if file.is_in_doubt() { "misdescribed, and needs --repair" } else { "misdescribed" }
}

// For a square matrix without any symmetry, this names the pairs that rule them out.
fn true_symmetry(a: Matrix) -> Text {
  found = Symmetry.detect(a)
  if found is not :general { return found.word }
  if a.shape.rows != a.shape.columns { return "general, as it isn't square" }

  pairs = symmetry.counterexamples(a).map(position => pair_at(a, position))
  "general, as {pairs.join(", while ")}"
}

fn nearest_symmetry(a: Matrix, allowed: Tolerance) -> Text? {
  if a.is_pattern or a.shape.rows != a.shape.columns or Symmetry.detect(a) is not :general {
    return none
  }

  (kind, found) = tally.nearest(a, allowed)
  differ = found.differing.size.with_noun("pair differs", "pairs differ")
  shown = found.worst.map(position => pair_at(a, position))
  "{kind.word}, {differ}, {beyond_tolerance(found)}{list("    ", shown, found.beyond.size)}"
}

fn pair_at(a: Matrix, here: Position) -> Text {
  own = a.value_at(here)
  if here.is_diagonal() { return "{here} is {own}" }

  across = Symmetry.symmetric.mirror(here)
  if a.value_at(across) == own { return "{here} and {across} are both {own}" }
  "{here} is {own} but {across} is {a.value_at(across)}"
}

fn compact_form(a: Matrix) -> Text {
  form = compact.choose_form(a)
  "{form}, {entries(a.entries.count((position, _) => form.symmetry.lists(position)))}"
}
