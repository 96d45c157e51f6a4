// Decides whether two matrices are the same, close or different.
import ./matrix { Matrix, Position, differing_positions, is_same_matrix, lists_differences }
import ./tally { Tally, are_close }
import ./tolerance { Tolerance }

pub type Comparison =
  | same
  | same_but_for_zeros
  | different_shapes
  | only_one_is_pattern
  | different_values(List<Position>)  // No tolerance applies to these.
  | tallied(Tally)                    // Values differ, and the tolerance has judged them.

pub fn Comparison.of(a: Matrix, b: Matrix, allowed: Tolerance?) -> Comparison {
  claim (result is :same | :same_but_for_zeros) == is_same_matrix(a, b)
  claim result.is_match() == (is_same_matrix(a, b) or are_close(a, b, allowed))
  claim if result is :different_values(positions) { lists_differences(positions, a, b) }
  claim if result is :tallied(found) { allowed is some(given) and found.is_between(a, b, given) }

  if a.shape != b.shape { return :different_shapes }
  if a.is_pattern != b.is_pattern { return :only_one_is_pattern }

  positions = differing_positions(a, b)
  if positions.is_empty() {
    return if a.entries == b.entries { :same } else { :same_but_for_zeros }
  }

  // A pattern has no values that could be rounded.
  if a.is_pattern { return :different_values(positions) }
  tolerance = allowed else return :different_values(positions)
  found = tally.between(a, b, positions, tolerance)
  proof tally.none_beyond(found, a, b, tolerance)
  :tallied(found)
}

// Returns true if the matrices are the same, or within the tolerance.
pub fn Comparison.is_match(self) -> Bool {
  match self {
    :same | :same_but_for_zeros => true
    :different_shapes | :only_one_is_pattern | :different_values(_) => false
    :tallied(found) => found.beyond.is_empty()
  }
}
