// Settles positions that a file lists more than once.
import ./listing { Entry }
import ./matrix { Position }
import ./source { Invalid }
import ./value { Value }

pub type Policy = reject | equal | sum | first | last

pub fn merge(entries: [Entry], policy: Policy) -> Map<Position, Value> {
  // No position is lost or made up.
  claim if succeeds {
    every position: Position {
      result.has(position) == entries.any(entry => entry.position == position)
    }
  }

  // A listed value is kept as it is, unless the policy lets another entry change it.
  claim if succeeds {
    every index, entry in entries {
      may_be_overruled(entries, index, policy) or result.get(entry.position) == entry.value
    }
  }

  claim if policy is :reject { fails == has_duplicates(entries) }
  claim if fails { has_duplicates(entries) and policy is not :first | :last }

  var merged = Map<Position, Value>()
  merged.reserve(entries.size)
  for entry in entries {
    merged[entry.position] = match merged.get(entry.position) {
      none => entry.value
      some(earlier) => settle(earlier, entry, policy)
    }
  }

  merged
}

fn settle(earlier: Value, again: Entry, policy: Policy) -> Value {
  match policy {
    :reject => fail repeated(again, "so choose a policy with --duplicates")
    :equal if again.value != earlier => fail repeated(again, "as {again.value} after {earlier}")
    :equal | :first => earlier
    :last => again.value
    :sum => earlier.plus(again.value)
      else fail repeated(again, "and the exact sum is too large to write out")
  }
}

fn repeated(entry: Entry, detail: Str) -> Invalid {
  Invalid { line: entry.line, reason: "{entry.position} is listed again, {detail}" }
}

spec fn has_duplicates(entries: [Entry]) -> Bool {
  any i in 0..entries.size {
    any j in 0..i { entries[j].position == entries[i].position }
  }
}

spec fn may_be_overruled(entries: [Entry], index: Int, policy: Policy) -> Bool {
  0 <= index < entries.size and any other in 0..entries.size {
    entries[other].position == entries[index].position and match policy {
      :reject | :equal => false
      :sum => other != index
      :first => other < index
      :last => other > index
    }
  }
}
