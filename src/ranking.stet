// Picks the worst of many differences.
import ./huge { Huge }
import ./matrix { Position }

pub data Difference { position: Position, squared_distance: Huge }

// The lowest rank is the worst: the largest distance, with ties by column and then row.
pub spec fn rank(position: Position, squared_distance: Int) -> (Int, Int, Int) {
  (-squared_distance, position.column, position.row)
}

pub spec fn Difference.rank(self) -> (Int, Int, Int) { rank(@position, @squared_distance.value()) }

fn Difference.is_worse_than(self, other: Difference) -> Bool {
  claim result == (@rank() < other.rank())

  order = @squared_distance.compare(other.squared_distance)
  if order != 0 { return order > 0 }
  (@position.column, @position.row) < (other.position.column, other.position.row)
}

// Returns at most `count` differences, worst first. This is a merge sort that keeps only that many
// from each merge. One running list of the worst would compare its last with every other
// difference, which is slow if that one has a great many digits.
pub fn worst(differences: [Difference], count: Size) -> List<Difference> {
  if differences.size <= 1 { return copy differences.first_items(count) }

  half = differences.size / 2
  merged(worst(differences[..half], count), worst(differences[half..], count), count)
}

fn merged(left: [Difference], right: [Difference], count: Size) -> List<Difference> {
  var kept = List<Difference>(), i = 0, j = 0
  while kept.size < min(count, left.size + right.size) {
    if j == right.size or (i < left.size and left[i].is_worse_than(right[j])) {
      kept.push(left[i])
      i += 1
    } else {
      kept.push(right[j])
      j += 1
    }
  }

  kept
}
