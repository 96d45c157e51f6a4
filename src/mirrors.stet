// Fills in the mirror entries that a symmetric, skew-symmetric or Hermitian file implies.
import ./flaw { Flaw, any_leaves_doubt }
import ./matrix { Position }
import ./symmetry { Symmetry, pair_agrees }
import ./value { Value }

// What a position holds, in a file that lists these entries.
pub spec fn expanded_at(
  listed: Map<Position, Value>,
  symmetry: Symmetry,
  position: Position,
) -> Value? {
  own_or_implied(symmetry, listed.get(position), listed.get(position.transposed()))
}

// The same, given just what's listed at the position and across the diagonal from it.
pub spec fn own_or_implied(symmetry: Symmetry, own: Value?, across: Value?) -> Value? {
  if own is not none or symmetry is :general { own } else { symmetry.mirror_value(try across) }
}

pub fn expand(edit entries: Map<Position, Value>, symmetry: Symmetry) {
  claim every position: Position {
    entries.get(position) == expanded_at(old entries, symmetry, position)
  }

  // A listed value is never replaced or doubled, even if its mirror is listed too.
  claim every position, listed in old entries { entries.get(position) == listed }

  pending = unpaired(entries, symmetry)
  for done, position in pending {
    invariant every other: Position {
      is_filled = pending[..done].has(symmetry.mirror(other))
      entries.get(other)
        == if is_filled {
          expanded_at(old entries, symmetry, other)
        } else {
          (old entries).get(other)
        }
    }

    entries[symmetry.mirror(position)] = symmetry.mirror_value(entries[position])
  }
}

fn unpaired(listed: Map<Position, Value>, symmetry: Symmetry) -> List<Position> {
  claim every position: Position {
    result.has(position) == (listed.has(position) and not listed.has(symmetry.mirror(position)))
  }

  listed.keys().filter(position => not listed.has(symmetry.mirror(position)))
}

// Both halves of some pair are listed, and they disagree.
pub spec fn has_bad_pair(listed: Map<Position, Value>, symmetry: Symmetry) -> Bool {
  any position, own in listed {
    position.row != position.column
      and listed.get(position.transposed()) is some(across)
      and not pair_agrees(symmetry, own.exact(), across.exact())
  }
}

spec fn has_bad_diagonal(listed: Map<Position, Value>, symmetry: Symmetry) -> Bool {
  any position, own in listed {
    position.row == position.column and not pair_agrees(symmetry, own.exact(), own.exact())
  }
}

// Both triangles are used, and some mirror is missing.
spec fn is_mixture(listed: Map<Position, Value>) -> Bool {
  (any position, _ in listed { position.row < position.column })
    and (any position, _ in listed { position.row > position.column })
    and (any position, _ in listed { not listed.has(position.transposed()) })
}

// The listed entries rule the symmetry out, or could just as well be a general matrix's.
pub spec fn casts_doubt_on(listed: Map<Position, Value>, symmetry: Symmetry) -> Bool {
  symmetry is not :general
    and (has_bad_pair(listed, symmetry) or has_bad_diagonal(listed, symmetry) or is_mixture(listed))
}

pub spec fn count_unpaired(listed: Map<Position, Value>) -> Int {
  listed.keys().count(position => not listed.has(position.transposed()))
}

// The pairs off the diagonal that have both halves listed.
spec fn count_pairs(listed: Map<Position, Value>) -> Int {
  listed.keys()
    .count(position => position.row > position.column and listed.has(position.transposed()))
}

// What one pass over the listed entries shows. Looking up their mirrors is too slow to repeat.
data Survey {
  conflicts: List<Position> = [],
  first_unpaired: Position? = none,
  unpaired_count: Int = 0,
  pair_count: Int = 0,  // These are off the diagonal, and have both halves listed.
  uses_upper: Bool = false,
  uses_lower: Bool = false,
}

fn Survey.of(listed: Map<Position, Value>, declared: Symmetry) -> Survey {
  proved require declared is not :general
  claim result.unpaired_count == count_unpaired(listed) and result.pair_count == count_pairs(listed)
  claim result.uses_upper == any position, _ in listed { position.row < position.column }
  claim result.uses_lower == any position, _ in listed { position.row > position.column }
  claim (result.first_unpaired is none)
    == every position, _ in listed { listed.has(position.transposed()) }
  claim every position: Position {
    result.conflicts.has(position)
      == (listed.get(position) is some(own)
        and listed.get(position.transposed()) is some(across)
        and not pair_agrees(declared, own.exact(), across.exact()))
  }

  var found = Survey {}
  for position, own in listed {
    if position.row < position.column { found.uses_upper = true }
    if position.row > position.column { found.uses_lower = true }
    if listed.get(declared.mirror(position)) is some(across) {
      if across != declared.mirror_value(own) { found.conflicts.push(position) }
      if position.row > position.column { found.pair_count += 1 }
    } else {
      if found.first_unpaired is none { found.first_unpaired = position }
      found.unpaired_count += 1
    }
  }

  found
}

// Returns each kind of evidence that the listed entries give against the declared symmetry. If
// duplicates were summed, it also tells of the pairs whose halves weren't.
pub fn find_flaws(listed: Map<Position, Value>, declared: Symmetry, is_summed: Bool) -> List<Flaw> {
  claim any_leaves_doubt(result) == casts_doubt_on(listed, declared)
  claim (any found in result { found is :pair_disagrees(_, _, _) })
    == has_bad_pair(listed, declared)
  claim every found in result { found.leaves_doubt() or found is :halves_not_added(_, _) }

  // No mistake hides another, except where the file is read as general.
  spec is_mirrored = declared is not :general and not has_bad_pair(listed, declared)
  claim (any found in result { found is :bad_diagonal(_, _) }) == has_bad_diagonal(listed, declared)
  claim (any found in result { found is :partly_mirrored(_, _) })
    == (is_mirrored and is_mixture(listed))
  claim (any found in result { found is :halves_not_added(_, _) })
    == (is_mirrored and is_summed and count_pairs(listed) > 0)

  claim every found in result {
    match found {
      :pair_disagrees(_, _, count) => count == count_unpaired(listed)
      :halves_not_added(_, count) => count == count_pairs(listed)
      else => true
    }
  }

  var flaws = List<Flaw>()
  if declared is :general { return flaws }

  survey = Survey.of(listed, declared)
  bad_pair = survey.conflicts.first_where(position => not position.is_diagonal())
  if bad_pair is some(position) {
    flaws.push(:pair_disagrees(declared, position, survey.unpaired_count))
  }

  if survey.conflicts.first_where(position => position.is_diagonal()) is some(position) {
    flaws.push(:bad_diagonal(declared, position))
  }

  // The file will be read as general, where triangles and pairs mean nothing.
  if bad_pair is not none { return flaws }

  // Either triangle is clear enough, and so is the whole matrix. A mixture may be a general matrix.
  if survey.uses_upper and survey.uses_lower and survey.first_unpaired is some(position) {
    flaws.push(:partly_mirrored(declared, position))
  }

  if is_summed and survey.pair_count > 0 {
    flaws.push(:halves_not_added(declared, survey.pair_count))
  }

  flaws
}
