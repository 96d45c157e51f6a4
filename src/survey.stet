// Judges the symmetry that a header declares by the entries that the file lists.
import ./flaw { Flaw, any_leaves_doubt }
import ./matrix { Position }
import ./mirrors { are_unpaired }
import ./symmetry { Symmetry, pair_agrees }
import ./value { Value }

// What's wrong with the declared symmetry, and so how the file is to be read.
pub data Findings {
  flaws: List<Flaw> = [],
  read_as: Symmetry = :general,
  unpaired: List<Position> = [],  // the entries whose mirrors that reading leaves to be filled in
  pair_count: Int = 0,            // the pairs that it counts once, though both halves are listed
}

pub fn judge(listed: Map<Position, Value>, declared: Symmetry) -> Findings {
  spec is_mirrored = declared is not :general and not has_bad_pair(listed, declared)
  claim result.read_as == if is_mirrored { declared } else { :general }
  claim are_unpaired(result.unpaired, listed, result.read_as)
  claim result.pair_count == if is_mirrored { count_pairs(listed) } else { 0 }

  claim any_leaves_doubt(result.flaws) == casts_doubt_on(listed, declared)
  claim every found in result.flaws { found.leaves_doubt() }

  // No mistake hides another, except where the file is read as general.
  claim (any found in result.flaws { found is :pair_disagrees(_, _, _) })
    == has_bad_pair(listed, declared)
  claim (any found in result.flaws { found is :bad_diagonal(_, _) })
    == has_bad_diagonal(listed, declared)
  claim (any found in result.flaws { found is :partly_mirrored(_, _) })
    == (is_mirrored and is_mixture(listed))

  claim every found in result.flaws {
    if found is :pair_disagrees(_, _, count) { count == count_unpaired(listed) }
  }

  if declared is :general { return Findings {} }

  survey = Survey.of(listed, declared)
  var flaws = List<Flaw>()
  bad_pair = survey.conflicts.first_where(position => not position.is_diagonal())
  if bad_pair is some(position) {
    flaws.push(:pair_disagrees(declared, position, survey.unpaired.size))
  }

  if survey.conflicts.first_where(position => position.is_diagonal()) is some(position) {
    flaws.push(:bad_diagonal(declared, position))
  }

  // A pair that disagrees shows that the file is really a general one, where triangles and pairs
  // mean nothing.
  if bad_pair is not none { return Findings { flaws, read_as: :general } }

  // Either triangle is clear enough, and so is the whole matrix. A mixture may be a general matrix.
  if survey.uses_upper and survey.uses_lower and survey.unpaired.first() is some(position) {
    flaws.push(:partly_mirrored(declared, position))
  }

  Findings { flaws, read_as: declared, unpaired: survey.unpaired, pair_count: survey.pair_count }
}

// What one pass over the listed entries shows. Looking up their mirrors is too slow to repeat.
data Survey {
  conflicts: List<Position> = [],
  unpaired: List<Position> = [],
  pair_count: Int = 0,  // These are off the diagonal, and have both halves listed.
  uses_upper: Bool = false,
  uses_lower: Bool = false,
}

fn Survey.of(listed: Map<Position, Value>, declared: Symmetry) -> Survey {
  proved require declared is not :general
  claim are_unpaired(result.unpaired, listed, declared)
  claim result.unpaired.size == count_unpaired(listed) and result.pair_count == count_pairs(listed)
  claim result.uses_upper == any position, _ in listed { position.row < position.column }
  claim result.uses_lower == any position, _ in listed { position.row > position.column }
  claim every position: Position {
    result.conflicts.has(position)
      == (listed.get(position) is some(own)
        and listed.get(position.transposed()) is some(across)
        and not pair_agrees(declared, own.exact(), across.exact()))
  }

  var found = Survey {}
  for position, own in listed {
    if position.row < position.column { found.uses_upper = true }
    if position.row > position.column { found.uses_lower = true }
    if listed.get(declared.mirror(position)) is some(across) {
      if across != declared.mirror_value(own) { found.conflicts.push(position) }
      if position.row > position.column { found.pair_count += 1 }
    } else {
      found.unpaired.push(position)
    }
  }

  found
}

// Both halves of some pair are listed, and they disagree.
pub spec fn has_bad_pair(listed: Map<Position, Value>, symmetry: Symmetry) -> Bool {
  any position, own in listed {
    position.row != position.column
      and listed.get(position.transposed()) is some(across)
      and not pair_agrees(symmetry, own.exact(), across.exact())
  }
}

spec fn has_bad_diagonal(listed: Map<Position, Value>, symmetry: Symmetry) -> Bool {
  any position, own in listed {
    position.row == position.column and not pair_agrees(symmetry, own.exact(), own.exact())
  }
}

// Both triangles are used, and some mirror is missing.
spec fn is_mixture(listed: Map<Position, Value>) -> Bool {
  (any position, _ in listed { position.row < position.column })
    and (any position, _ in listed { position.row > position.column })
    and (any position, _ in listed { not listed.has(position.transposed()) })
}

// The listed entries rule the symmetry out, or could just as well be a general matrix's.
pub spec fn casts_doubt_on(listed: Map<Position, Value>, symmetry: Symmetry) -> Bool {
  symmetry is not :general
    and (has_bad_pair(listed, symmetry) or has_bad_diagonal(listed, symmetry) or is_mixture(listed))
}

pub spec fn count_unpaired(listed: Map<Position, Value>) -> Int {
  listed.keys().count(position => not listed.has(position.transposed()))
}

// The pairs off the diagonal that have both halves listed.
spec fn count_pairs(listed: Map<Position, Value>) -> Int {
  listed.keys()
    .count(position => position.row > position.column and listed.has(position.transposed()))
}
