// The ways in which a header can misdescribe a file that's still readable.
import ./banner { Field, Format }
import ./matrix { Position, Shape }
import ./symmetry { Symmetry }

pub type Flaw =
  | wrong_format(declared: Format, actual: Format)
  | wrong_count(declared: Int, actual: Int)
  | wrong_field(declared: Field, actual: Field)
  | not_an_integer(line: Int)
  | hermitian_but_not_complex
  | not_square(declared: Symmetry, shape: Shape)
  | outside_triangle(declared: Symmetry, line: Int, position: Position)
  | partly_mirrored(declared: Symmetry, unpaired: Position)
  | pair_disagrees(declared: Symmetry, position: Position, mirrors_left_out: Int)
  | bad_diagonal(declared: Symmetry, position: Position)
  | halves_not_added(declared: Symmetry, pair_count: Int)

// Returns true if the file may be damaged, or may mean another matrix than its entries show.
pub fn Flaw.leaves_doubt(self) -> Bool {
  match self {
    :wrong_format(_, _) | :wrong_count(_, _) | :wrong_field(_, _) | :not_square(_, _) => true
    :partly_mirrored(_, _) | :pair_disagrees(_, _, _) | :bad_diagonal(_, _) => true
    :not_an_integer(_) | :hermitian_but_not_complex | :outside_triangle(_, _, _) => false
    :halves_not_added(_, _) => false
  }
}

pub spec fn any_leaves_doubt(flaws: [Flaw]) -> Bool {
  any found in flaws { found.leaves_doubt() }
}

pub Flaw is Shown {
  fn text(self) -> Text {
    mismatch = match self {
      :wrong_format(declared, actual) =>
        "{declared.name}, but the size line is in {actual.name} form"
      :wrong_count(declared, actual) =>
        "{declared.with_noun("entry", "entries")}, but the file lists {actual}"
      :wrong_field(declared, actual) => "{declared.name}, but the file lists {actual.name} entries"
      :not_an_integer(line) => "integer, but the value on line {line} isn't written as one"
      :hermitian_but_not_complex => "hermitian, but the entries aren't complex"
      :not_square(declared, shape) => "{declared.word}, but a {shape} matrix isn't square"
      :outside_triangle(declared, line, position) =>
        "{declared.word}, but line {line} lists {position}, which isn't below the diagonal"
      :partly_mirrored(declared, unpaired) =>
        "{declared.word}, but the file uses both triangles, and lists {unpaired} without its mirror"
      :pair_disagrees(declared, position, count) =>
        "{declared.word}, but {position} disagrees with {declared.mirror(position)}"
          + left_out(count)
      :bad_diagonal(declared, position) =>
        "{declared.word}, but the value at {position} rules that out"
      :halves_not_added(declared, count) =>
        "{declared.word}, but both halves of {count} {if count == 1 { "pair" } else { "pairs" }} "
          + "are listed, and sum counts each pair once"
    }

    "the header says {mismatch}"
  }
}

fn left_out(mirror_count: Int) -> Text {
  match mirror_count {
    0 => ""
    1 => ", so 1 mirror is left out"
    else => ", so {mirror_count} mirrors are left out"
  }
}
