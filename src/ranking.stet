// Picks the worst of many differences.
import ./huge { Huge }
import ./matrix { Position }

pub data Difference { position: Position, squared_distance: Huge }

// The lowest rank is the worst: the largest distance, with ties by column and then row.
pub spec fn rank(position: Position, squared_distance: Int) -> (Int, Int, Int) {
  (-squared_distance, position.column, position.row)
}

pub spec fn Difference.rank(self) -> (Int, Int, Int) { rank(@position, @squared_distance.value()) }

fn Difference.is_worse_than(self, other: Difference) -> Bool {
  claim result == (@rank() < other.rank())

  order = @squared_distance.compare(other.squared_distance)
  if order != 0 { return order > 0 }
  (@position.column, @position.row) < (other.position.column, other.position.row)
}

// The list is worst first and has no repeats. Whatever it has no room for is milder than all of it.
pub spec fn are_worst(shown: [Difference], all: [Difference], count: Int) -> Bool {
  shown.size == min(count, all.size)
    and (every found in shown { all.has(found) })
    and is_ranked(shown)
    and every other in all {
      shown.has(other)
        or (shown.size == count and every found in shown { found.rank() < other.rank() })
    }
}

pub spec fn is_ranked(shown: [Difference]) -> Bool {
  every i in 0..shown.size {
    every j in 0..i { shown[j].rank() < shown[i].rank() }
  }
}

// Returns at most `count` differences, worst first. This is a merge sort that keeps only that many
// from each merge. One running list of the worst would compare its last with every other
// difference, which is slow if that one has a great many digits.
pub fn worst(differences: [Difference], count: Size) -> List<Difference> {
  proved require differences.all_distinct(found => found.position)
  claim are_worst(result, differences, count)

  if differences.size <= 1 { return copy differences.first_items(count) }

  half = differences.size / 2
  merged(worst(differences[..half], count), worst(differences[half..], count), count)
}

fn merged(left: [Difference], right: [Difference], count: Size) -> List<Difference> {
  proved require is_ranked(left) and is_ranked(right)
  proved require every a in left {
    every b in right { a.position != b.position }
  }

  claim are_worst(result, left + right, count)

  // What a full half left out is milder than all that's kept.
  claim if left.size == count {
    every found in result { found.rank() <= left[count - 1].rank() }
  }

  claim if right.size == count {
    every found in result { found.rank() <= right[count - 1].rank() }
  }

  var kept = List<Difference>(), i = 0, j = 0
  while kept.size < min(count, left.size + right.size) {
    invariant 0 <= i <= left.size
      and 0 <= j <= right.size
      and kept.size == i + j
      and kept.size <= count

    // What's kept is just the front of each half.
    invariant every found in kept { left[..i].has(found) or right[..j].has(found) }
    invariant every at in 0..i { kept.has(left[at]) }
    invariant every at in 0..j { kept.has(right[at]) }

    // It's in order, and worse than all that remains.
    invariant is_ranked(kept)
    invariant every found in kept {
      every at in i..left.size { found.rank() < left[at].rank() }
    }

    invariant every found in kept {
      every at in j..right.size { found.rank() < right[at].rank() }
    }

    if j == right.size or (i < left.size and left[i].is_worse_than(right[j])) {
      kept.push(left[i])
      i += 1
    } else {
      kept.push(right[j])
      j += 1
    }
  }

  kept
}
