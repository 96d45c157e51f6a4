// Words what the commands found.
import printf { replace_control_chars }
import ./comparison { Comparison }
import ./inspection { CompactForm, Inspection, Nearest, Pair, TrueSymmetry }
import ./matrix { Matrix, Position }
import ./source { Invalid }
import ./tally { max_shown }

pub fn comparison(outcome: Comparison, a: Matrix, b: Matrix) -> Text {
  detail = match outcome {
    :same => return "same matrix"
    :same_but_for_zeros => return "same matrix, though the files store different zeros"
    :different_shapes => "{a.shape} versus {b.shape}"
    :only_one_is_pattern => "one is a pattern, and the other has values"
    :different_values(all) => differences(a, b, all.size, none, all.first_items(max_shown))
    :tallied(found) => differences(a, b, found.differing.size, found.beyond.size, found.worst)
  }

  "{if outcome.is_match() { "close" } else { "different" }} matrices: {detail}"
}

// Under a tolerance, the positions that are shown are some of those beyond it.
fn differences(a: Matrix, b: Matrix, count: Int, beyond_count: Int?, shown: [Position]) -> Text {
  var counts = count.with_noun("position differs", "positions differ")
  if beyond_count is some(beyond) { counts.add(", {beyond_tolerance(beyond)}") }
  lines = shown.map(at => "{at}: {a.value_at(at)} versus {b.value_at(at)}")
  counts + list("  ", lines, beyond_count else count)
}

fn beyond_tolerance(count: Int) -> Text { "{count.with_commas()} beyond tolerance" }

// Starts a new line for each item that's shown, and one for the rest of the total.
fn list(indent: Str, shown: [Text], total: Int) -> Text {
  var text = ""
  for line in shown { text.add("\n{indent}{line}") }
  if shown.size < total { text.add("\n{indent}and {total - shown.size} more") }
  text
}

pub fn unreadable(name: Str, mistake: Invalid) -> Text {
  replace_control_chars("{name}: can't be read: {mistake}")
}

pub fn summary(name: Str, file: Inspection) -> Text {
  duplicates = file.duplicate_count.with_noun("duplicate", "duplicates")
  zeros = file.zero_count.with_noun("stored zero", "stored zeros")

  var lines: List<Text> = ["{replace_control_chars(name)}: {verdict(file)}"]
  for found in file.flaws { lines.push(item("problem", "{found}")) }
  lines.push(item("header", "{file.declared}"))
  lines.push(item("size", "{file.shape}"))
  lines.push(item("listed", "{entries(file.listed_count)}, {duplicates}"))
  lines.push(item("expanded", "{entries(file.stored_count)}, {zeros}"))
  lines.push(item("symmetry", true_symmetry(file.symmetry)))
  if file.nearest is some(nearest) { lines.push(item("nearest", nearest_symmetry(nearest))) }
  lines.push(item("compact form", compact_form(file.compact)))
  if file.without_zeros is some(form) { lines.push(item("without zeros", compact_form(form))) }
  lines.join("\n")
}

fn item(label: Str, detail: Str) -> Text { "  {"{label}:".pad_end(15)}{detail}" }
fn entries(count: Int) -> Text { count.with_noun("entry", "entries") }

fn verdict(file: Inspection) -> Str {
  if file.flaws.is_empty() { return "ok" }
  if file.is_in_doubt { "misdescribed, and needs --repair" } else { "misdescribed" }
}

fn true_symmetry(found: TrueSymmetry) -> Text {
  match found {
    :has(kind) => kind.word
    :not_square => "general, as it isn't square"
    :ruled_out_by(pairs) => "general, as {pairs.map(values_of).join(", while ")}"
  }
}

fn nearest_symmetry(found: Nearest) -> Text {
  differ = found.differing_count.with_noun("pair differs", "pairs differ")
  worst = list("    ", found.worst.map(values_of), found.beyond_count)
  "{found.symmetry.word}, {differ}, {beyond_tolerance(found.beyond_count)}{worst}"
}

fn values_of(pair: Pair) -> Text {
  (here, mirror) = (pair.position, pair.position.mirror())
  if here.is_diagonal() { return "{here} is {pair.own}" }
  if pair.across == pair.own { return "{here} and {mirror} are both {pair.own}" }
  "{here} is {pair.own} but {mirror} is {pair.across}"
}

fn compact_form(form: CompactForm) -> Text { "{form.banner}, {entries(form.listed_count)}" }
