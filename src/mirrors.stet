// Fills in the entries that a symmetric, skew-symmetric or Hermitian file implies and doesn't list.
import ./matrix { Position }
import ./symmetry { Symmetry }
import ./value { Value }

// Gives each of the `unpaired` entries its mirror.
pub fn expand(edit entries: Map<Position, Value>, symmetry: Symmetry, unpaired: [Position]) {
  proved require are_unpaired(unpaired, entries, symmetry)
  claim every position: Position {
    entries.get(position) == expanded_at(old entries, symmetry, position)
  }

  // A listed value is never replaced or doubled, even if its mirror is listed too.
  claim every position, listed in old entries { entries.get(position) == listed }

  for done, position in unpaired {
    invariant every other: Position {
      is_filled = unpaired[..done].has(symmetry.mirror(other))
      entries.get(other)
        == if is_filled {
          expanded_at(old entries, symmetry, other)
        } else {
          (old entries).get(other)
        }
    }

    entries[symmetry.mirror(position)] = symmetry.mirror_value(entries[position])
  }
}

// Stores a zero in each gap on the diagonal of a matrix that has `side` rows and columns.
pub fn fill_diagonal(edit entries: Map<Position, Value>, side: Int) {
  claim every position: Position {
    if position.row == position.column
        and 1 <= position.row <= side
        and not (old entries).has(position) {
      entries.get(position) is some(filled) and filled.is_zero()
    } else {
      entries.get(position) == (old entries).get(position)
    }
  }

  for index in 1..=side {
    _ = entries.get_or_insert(Position { row: index, column: index }, Value.zero())
  }
}

// These are just the listed positions whose mirror isn't listed. A general file has none.
pub spec fn are_unpaired(
  positions: [Position],
  listed: Map<Position, Value>,
  symmetry: Symmetry,
) -> Bool {
  every position: Position {
    positions.has(position)
      == (symmetry is not :general
        and listed.has(position)
        and not listed.has(position.transposed()))
  }
}

// What a position holds, in a file that lists these entries.
pub spec fn expanded_at(
  listed: Map<Position, Value>,
  symmetry: Symmetry,
  position: Position,
) -> Value? {
  own_or_implied(symmetry, listed.get(position), listed.get(position.transposed()))
}

// The same, given just what's listed at the position and across the diagonal from it.
pub spec fn own_or_implied(symmetry: Symmetry, own: Value?, across: Value?) -> Value? {
  if own is not none or symmetry is :general { own } else { symmetry.mirror_value(try across) }
}
