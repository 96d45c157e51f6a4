// Words what the commands found.
import ./matrix { Comparison, Matrix, Position }

const max_differences_shown = 10

pub fn comparison(outcome: Comparison, a: Matrix, b: Matrix) -> Text {
  match outcome {
    :same if a.entries == b.entries => "same matrix"
    :same => "same matrix, though the files store different zeros"
    :different_shapes => "different matrices: {a.shape} versus {b.shape}"
    :only_one_is_pattern => "different matrices: one is a pattern, and the other has values"
    :different_values(positions) => differences(positions, a, b)
  }
}

fn differences(positions: [Position], a: Matrix, b: Matrix) -> Text {
  var text =
    "different matrices: {positions.size.with_noun("position differs", "positions differ")}"
  shown = positions.first_items(max_differences_shown)
  for position in shown {
    text.add("\n  {position}: {a.value_at(position)} versus {b.value_at(position)}")
  }

  if shown.size < positions.size { text.add("\n  and {positions.size - shown.size} more") }
  text
}
