// Settles positions that a file lists more than once.
import ./banner { Field }
import ./listing { Entry }
import ./matrix { Position }
import ./source { Invalid }
import ./value { Exact, Value }

pub type Policy = reject | equal | sum | first | last

// A pattern has no values to add up, so `sum` just keeps one of its duplicates.
pub fn Policy.for_field(self, field: Field) -> Policy {
  if self is :sum and field is :pattern { :first } else { self }
}

pub fn merge(entries: [Entry], policy: Policy) -> Map<Position, Value> {
  // No position is lost or made up.
  claim if succeeds {
    every position: Position {
      result.has(position) == entries.any(entry => entry.position == position)
    }
  }

  // A listed value is kept as it is, unless the policy lets another entry change it.
  claim if succeeds {
    every index, entry in entries {
      may_be_overruled(entries, index, policy) or result.get(entry.position) == entry.value
    }
  }

  // Only `sum` can give a position a value that wasn't listed there.
  claim if succeeds and policy is not :sum {
    every position, kept in result {
      any entry in entries { entry.position == position and entry.value == kept }
    }
  }

  // Under `sum`, each position holds the exact total of all that's listed there.
  claim if succeeds and policy is :sum {
    every position, total in result { total.exact() == total_at(entries, position) }
  }

  claim fails == is_refused(entries, policy)
  claim if policy is :reject { fails == has_duplicates(entries) }
  claim if fails { has_duplicates(entries) and policy is not :first | :last }

  var merged = Map<Position, Value>()
  merged.reserve(entries.size)
  for done, entry in entries {
    invariant every position: Position {
      merged.has(position) == entries[..done].any(earlier => earlier.position == position)
    }

    invariant every index in 0..done {
      may_be_overruled(entries[..done], index, policy)
        or merged.get(entries[index].position) == entries[index].value
    }

    invariant if policy is :sum {
      every position: Position {
        total_at(entries[..done], position)
          == if merged.get(position) is some(total) { total.exact() } else { Exact.zero() }
      }
    }

    invariant every index in 0..done { not is_refused_at(entries, index, policy) }

    merged[entry.position] = match merged.get(entry.position) {
      none => entry.value
      some(earlier) => settle(earlier, entry, policy)
    }
  }

  merged
}

fn settle(earlier: Value, again: Entry, policy: Policy) -> Value {
  match policy {
    :reject => fail repeated(again, "so choose a policy with --duplicates")
    :equal if again.value != earlier => fail repeated(again, "as {again.value} after {earlier}")
    :equal | :first => earlier
    :last => again.value
    :sum => earlier.plus(again.value)
      else fail repeated(again, "and the exact sum is too large to write out")
  }
}

fn repeated(entry: Entry, detail: Str) -> Invalid {
  Invalid { line: entry.line, reason: "{entry.position} is listed again, {detail}" }
}

spec fn total_at(entries: [Entry], position: Position) -> Exact {
  Exact {
    real: entries.sum(entry => if entry.position == position {
      entry.value.real.exact()
    } else {
      0
    }),
    imaginary: entries.sum(entry => if entry.position == position {
      entry.value.imaginary.exact()
    } else {
      0
    }),
  }
}

pub spec fn is_refused(entries: [Entry], policy: Policy) -> Bool {
  any index in 0..entries.size { is_refused_at(entries, index, policy) }
}

spec fn is_refused_at(entries: [Entry], index: Int, policy: Policy) -> Bool {
  entry = entries.get(index) else return false
  match policy {
    :reject => any earlier in 0..index { entries[earlier].position == entry.position }
    :equal => any earlier in 0..index {
      entries[earlier].position == entry.position and entries[earlier].value != entry.value
    }
    :sum => not total_at(entries[..index], entry.position).can_add(entry.value.exact())
    :first | :last => false
  }
}

spec fn has_duplicates(entries: [Entry]) -> Bool {
  any i in 0..entries.size {
    any j in 0..i { entries[j].position == entries[i].position }
  }
}

spec fn may_be_overruled(entries: [Entry], index: Int, policy: Policy) -> Bool {
  0 <= index < entries.size and any other in 0..entries.size {
    entries[other].position == entries[index].position and match policy {
      :reject | :equal => false
      :sum => other != index
      :first => other < index
      :last => other > index
    }
  }
}
