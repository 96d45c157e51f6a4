// Words what the commands found.
import printf { replace_control_chars }
import ./compact
import ./comparison { Comparison }
import ./document { Document }
import ./matrix { Matrix, Position }
import ./source { Invalid }
import ./symmetry { Symmetry }
import ./tally { max_shown }
import ./tolerance { Tolerance }

pub fn comparison(outcome: Comparison, a: Matrix, b: Matrix) -> Text {
  detail = match outcome {
    :same => return "same matrix"
    :same_but_for_zeros => return "same matrix, though the files store different zeros"
    :different_shapes => "{a.shape} versus {b.shape}"
    :only_one_is_pattern => "one is a pattern, and the other has values"
    :different_values(all) => differences(a, b, all.size, none, all.first_items(max_shown))
    :tallied(found) => differences(a, b, found.differing.size, found.beyond.size, found.worst)
  }

  "{if outcome.is_match() { "close" } else { "different" }} matrices: {detail}"
}

// Under a tolerance, the positions that are shown are some of those beyond it.
fn differences(a: Matrix, b: Matrix, count: Int, beyond_count: Int?, shown: [Position]) -> Text {
  var counts = count.with_noun("position differs", "positions differ")
  if beyond_count is some(beyond) { counts.add(", {beyond_tolerance(beyond)}") }
  lines = shown.map(at => "{at}: {a.value_at(at)} versus {b.value_at(at)}")
  counts + list("  ", lines, beyond_count else count)
}

fn beyond_tolerance(count: Int) -> Text { "{count.with_commas()} beyond tolerance" }

// Starts a new line for each item that's shown, and one for the rest of the total.
fn list(indent: Str, shown: [Text], total: Int) -> Text {
  var text = ""
  for line in shown { text.add("\n{indent}{line}") }
  if shown.size < total { text.add("\n{indent}and {total - shown.size} more") }
  text
}

pub fn unreadable(name: Str, mistake: Invalid) -> Text {
  replace_control_chars("{name}: can't be read: {mistake}")
}

pub fn summary(name: Str, take file: Document, allowed: Tolerance?) -> Text {
  var lines: List<Text> = ["{replace_control_chars(name)}: {verdict(file)}"]
  for found in file.flaws { lines.push(item("problem", "{found}")) }

  zeros = file.matrix.zero_count()
  lines.push(item("header", "{file.declared}"))
  lines.push(item("size", "{file.matrix.shape}"))
  lines.push(
    item(
      "listed",
      "{entries(file.listed_count)}, {file.duplicate_count.with_noun("duplicate", "duplicates")}",
    )
  )
  lines.push(
    item(
      "expanded",
      "{entries(file.matrix.entries.size)}, {zeros.with_noun("stored zero", "stored zeros")}",
    )
  )
  lines.push(item("symmetry", true_symmetry(file.matrix)))
  if allowed is some(limit) and nearest_symmetry(file.matrix, limit) is some(detail) {
    lines.push(item("nearest", detail))
  }

  lines.push(item("compact form", compact_form(file.matrix)))
  if zeros > 0 {
    file.matrix.drop_zeros()
    lines.push(item("without zeros", compact_form(file.matrix)))
  }

  lines.join("\n")
}

fn item(label: Str, detail: Str) -> Text { "  {"{label}:".pad_end(15)}{detail}" }
fn entries(count: Int) -> Text { count.with_noun("entry", "entries") }

fn verdict(file: Document) -> Str {
  if file.flaws.is_empty() { return "ok" }
  if file.is_in_doubt() { "misdescribed, and needs --repair" } else { "misdescribed" }
}

// For a square matrix without any symmetry, this names the pairs that rule them out.
fn true_symmetry(a: Matrix) -> Text {
  found = Symmetry.detect(a)
  if found is not :general { return found.word }
  if a.shape.rows != a.shape.columns { return "general, as it isn't square" }

  pairs = symmetry.counterexamples(a).map(position => pair_at(a, position))
  "general, as {pairs.join(", while ")}"
}

fn nearest_symmetry(a: Matrix, allowed: Tolerance) -> Text? {
  if a.is_pattern or a.shape.rows != a.shape.columns or Symmetry.detect(a) is not :general {
    return none
  }

  (kind, found) = tally.nearest(a, allowed)
  differ = found.differing.size.with_noun("pair differs", "pairs differ")
  shown = found.worst.map(position => pair_at(a, position))
  "{kind.word}, {differ}, {beyond_tolerance(found.beyond.size)}{list("    ", shown, found.beyond.size)}"
}

fn pair_at(a: Matrix, here: Position) -> Text {
  own = a.value_at(here)
  if here.is_diagonal() { return "{here} is {own}" }

  across = here.mirror()
  if a.value_at(across) == own { return "{here} and {across} are both {own}" }
  "{here} is {own} but {across} is {a.value_at(across)}"
}

fn compact_form(a: Matrix) -> Text {
  form = compact.choose_form(a)
  "{form}, {entries(a.entries.count((position, _) => form.symmetry.lists(position)))}"
}
