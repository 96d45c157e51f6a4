// Lemmas about the list of the worst positions.
part of tally

proof fn worst_by_position(
  shown: [Difference],
  all: [Difference],
  positions: [Position],
  distance: fn(Position) -> Int,
) {
  require ranking.are_worst(shown, all, 10), all.size == positions.size
  require every i in 0..all.size {
    all[i].position == positions[i] and all[i].squared_distance.value() == distance(positions[i])
  }

  claim are_ten_worst(shown.map(found => found.position), positions, distance)

  prove every found in all {
    positions.has(found.position) and found.rank() == rank(found.position, distance(found.position))
  }

  prove every found in shown {
    positions.has(found.position) and found.rank() == rank(found.position, distance(found.position))
  }
}

proof fn same_members_same_size(a: [Position], b: [Position]) {
  require a.all_distinct(at => at), b.all_distinct(at => at)
  require every at: Position { a.has(at) == b.has(at) }
  claim a.size == b.size

  pigeonhole(a, at => at, b)
  pigeonhole(b, at => at, a)
}

// If `b` lacked one of `a`, then all of `b` would be worse than that, and `a` would have no room
// for it.
proof fn worst_are_shared(
  a: [Position],
  all_a: [Position],
  b: [Position],
  all_b: [Position],
  distance: fn(Position) -> Int,
) {
  require are_ten_worst(a, all_a, distance), are_ten_worst(b, all_b, distance)
  require all_a.size == all_b.size, every at: Position { all_a.has(at) == all_b.has(at) }
  claim every at in a { b.has(at) }

  if a.first_where(at => not b.has(at)) is some(missing) { pigeonhole(b + [missing], at => at, a) }
}

proof fn only_one_tally(
  a: Tally,
  b: Tally,
  distance: fn(Position) -> Int,
  same_distance: fn(Position) -> Int,
) {
  require a.differing.all_distinct(at => at), lists_once(b.differing, at => a.differing.has(at))
  require a.beyond.all_distinct(at => at), lists_once(b.beyond, at => a.beyond.has(at))
  require are_ten_worst(a.worst, a.beyond, distance),
    are_ten_worst(b.worst, b.beyond, same_distance)
  require every at: Position { distance(at) == same_distance(at) }
  claim a.reads_as(b)

  same_members_same_size(a.differing, b.differing)
  same_members_same_size(a.beyond, b.beyond)
  worst_are_shared(a.worst, a.beyond, b.worst, b.beyond, distance)
  worst_are_shared(b.worst, b.beyond, a.worst, a.beyond, distance)
  same_members_sorted(a.worst, b.worst, (p, q) => rank(p, distance(p)) < rank(q, distance(q)))
}
