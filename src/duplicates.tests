import ./samples { at, value_of }

// Lists each value at (1, 2), and returns what's left there or the reason for refusing.
fn outcome(values: [Str], policy: Policy) -> Text {
  entries = List.filled_by(values.size, i => Entry {
    line: i + 1,
    position: at(1, 2),
    value: value_of(values[i]),
  })

  merged = merge(entries, policy) catch e { return "{e}" }
  "{merged[at(1, 2)]}"
}

test "a single entry is kept under any policy" (policy: Policy) {
  expect outcome(["5"], policy) == "5"
}

test "each policy settles duplicates in its own way" {
  expect outcome(["0.1", "0.2", "0 3"], :sum) == "0.3+3i"
  expect outcome(["1", "-1"], :sum) == "0"
  expect outcome(["1", "2", "3"], :first) == "1"
  expect outcome(["1", "2", "3"], :last) == "3"
  expect outcome(["1", "1.0", "10e-1"], :equal) == "1"
}

test "or says why it can't" {
  start = "line 2: (1, 2) is listed again"
  expect outcome(["1", "1"], :reject) == "{start}, so choose a policy with --duplicates"
  expect outcome(["1", "2"], :equal) == "{start}, as 2 after 1"
  expect outcome(["1", "1e999999999"], :sum)
    == "{start}, and the exact sum is too large to write out"
}

test "the limit on a sum applies to the running total, in the file's order" {
  expect outcome(["1e200000", "-1e200000", "1"], :sum) == "1"
  expect outcome(["1e200000", "1", "-1e200000"], :sum)
    == "line 2: (1, 2) is listed again, and the exact sum is too large to write out"
}

test "short lines can't lengthen a total without end" {
  expect outcome(["1", "1e-100000", "1e-200000", "1e-300000", "1e-400000"], :sum)
    == "line 5: (1, 2) is listed again, and the exact sum is too large to write out"
}
