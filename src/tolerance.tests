import ./samples { tolerance_of, value_of }

// Tries the values both ways round.
fn allows(relative: Str, absolute: Str, x: Str, y: Str) -> Bool {
  tolerance = tolerance_of(relative, absolute)
  answer = tolerance.allows(value_of(x), value_of(y))
  expect tolerance.allows(value_of(y), value_of(x)) == answer
  answer
}

test "a relative tolerance goes by the larger value, and includes its edge" {
  expect allows("0.01", "0", "100", "99")
  expect not allows("0.01", "0", "100", "98.999999999999999999999999")
  expect not allows("0.999999", "0", "1e-300", each("0", "-1e-300"))
}

test "the two tolerances aren't added together" {
  expect allows("0.01", "2", "100", "98")
  expect not allows("0.01", "2", "100", "97.9")
}

test "a complex value is measured by its modulus" {
  expect allows("0", "0.5", "1 1", "1.3 1.4")
  expect not allows("0", "0.5", "1 1", each("1.4 1.4", "1.3 0.59999999999999999999"))
  expect allows("0.2", "0", "3 4", "2 4")
  expect not allows("0.2", "0", "3 4", "1.99999999999999999999 4")
}

test "values at the two ends of the range of exponents are judged exactly" {
  (vast, tiny) = ("1e1000000000000000000", "1e-1000000000000000000")
  expect allows("0", vast, vast, tiny)
  expect not allows("0", vast, vast, "-{tiny}")
  expect not allows("0", vast, vast, "0 {tiny}")
  expect allows("0", vast, vast, "{tiny} 1.4")
  expect not allows("0", vast, vast, "{tiny} 1.5")
  expect allows(tiny, tiny, "{vast} 1", vast)
  expect not allows(tiny, tiny, "{vast} 1", "{vast} -{tiny}")
  expect not allows("0.9", tiny, "{vast} {tiny}", "-{tiny} -{vast}")
}

type Small = Int where -6 <= it <= 6
type Digit = Int where 0 <= it <= 9

test "the rule matches that for small integers, at any scale" (
  parts: [Small; 4],
  tenths: Digit,
  absolute: Digit,
  scale: i32,
) {
  [a, b, c, d] = parts
  distance = (a - c) * (a - c) + (b - d) * (b - d)
  larger = max(a * a + b * b, c * c + d * d)
  expect allows(
    "0.{tenths}",
    "{absolute}e{scale}",
    "{a}e{scale} {b}e{scale}",
    "{c}e{scale} {d}e{scale}",
  ) == (100 * distance <= max(tenths * tenths * larger, 100 * absolute * absolute))
}
