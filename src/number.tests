test "a number is the same however it's written" {
  spelling = each(
    "+1500",
    "001500.000",
    "1500.",
    "1.5e3",
    "1.5E+03",
    ".15D+04",
    "0.15+004",
    "15q2",
    "150000-2",
    "15e000000000000000000000000000002",
  )
  expect Number.parse(spelling) == Number.parse("1500")
}

test "every zero is the same zero" {
  expect Number.parse(each("0", "-0.0", "+.0", "0e999", "000D-7")) == Number.zero()
}

// A double can't tell these pairs apart.
expect Number.parse("0.1") != Number.parse("0.10000000000000000000000000000000000000001")
expect Number.parse("9007199254740993") != Number.parse("9007199254740992")
expect Number.parse("1e-999") != Number.zero()
expect Number.parse("1e999") != Number.parse("1e998")

test "anything else is refused" {
  word = each(
    "",
    "-",
    ".",
    "e5",
    "1e",
    "1e+",
    "1+",
    "1.2.3",
    "0.0.0",
    "--1",
    "-+1",
    "1e1.5",
    "1e--1",
    "0x10",
    "1,5",
    "1_000",
    "1é",
    "0z",
  )
  expect Number.parse(word) fails :malformed
}

test "NaN and infinity are refused by name" {
  expect Number.parse(each("NaN", "-nan", "inf", "-Inf", "+Infinity")) fails :not_finite
}

test "an exponent out of range is refused" {
  word = each("10e1000000000000000000", "1e99999999999999999999", ".01e-9223372036854775807")
  expect Number.parse(word) fails :out_of_range
}

test "the limit is on the place of the last nonzero digit" {
  expect Number.parse("0.1e1000000000000000001") == Number.parse("1e1000000000000000000")
  expect Number.parse("10e-1000000000000000001") == Number.parse("1e-1000000000000000000")
  expect Number.parse(each("1e1000000000000000001", "1.5e-1000000000000000000")) fails :out_of_range
}

test "a refusal for an exponent gives a reason that's true of the word" (
  zeros: u8,
  places: u8,
  margin: i8,
) {
  limit = i128(1_000_000_000_000_000_000)
  written = each(limit, -limit, 10 * limit, -10 * limit) + margin
  (significand, last_digit) = each(
    ("7{"0".repeat(zeros)}", written + zeros),
    ("0.{"0".repeat(places)}7{"0".repeat(zeros)}", written - places - 1),
    ("0.0", i128(0)),
  )

  _ = Number.parse("{significand}e{written}") catch e {
    // Unless it says otherwise, "an exponent" is the one that's written.
    names_last_digit = e.reason.contains("at its last nonzero digit")
    names_written = e.reason.contains("as written") or not names_last_digit
    expect e.reason.starts_with("has an exponent beyond 10^18")
    expect (names_written and not -limit <= written <= limit)
      or (names_last_digit and not -limit <= last_digit <= limit)
    return
  }

  expect -limit <= last_digit <= limit
}

test "a number prints in the shorter notation" {
  word = each(
    "0",
    "-7",
    "100",
    "1e3",
    "1500",
    "15000",
    "1.5e5",
    "12.5",
    "0.01",
    "1e-3",
    "-0.0015",
    "1.5e-4",
    "1e1000000000000000000",
    "-1.25e-999999999999",
  )
  expect "{Number.parse(word)}" == word
}

test "moving the point and the exponent together changes nothing" (
  digits: u64,
  exponent: i32,
  zeros: u8,
) {
  number = Number.parse("{digits}e{exponent}")
  padding = "0".repeat(zeros)
  expect Number.parse("{digits}{padding}e{Int(exponent) - zeros}") == number
  expect Number.parse("0.{padding}{digits}D{Int(exponent) + zeros + "{digits}".size}") == number
}

test "what's printed reads back the same" (whole: Int, fraction: u64, exponent: i8) {
  number = Number.parse("{whole}.{fraction}e{exponent}")
  expect Number.parse("{number}") == number
}

type DoubleExponent = Int where -400 <= it <= 400

test "so does one with any exponent up to the limit" (
  digits: Int,
  double: DoubleExponent,
  wide: Exponent,
  margin: u8,
) {
  exponent = each(Int(double), wide, max_exponent - Int(margin), Int(margin) - max_exponent)
  number = Number.parse("{digits}7e{exponent}")
  expect number.exponent == exponent
  expect Number.parse("{number}") == number
}

test "any text is read or refused, without a panic" (word: Text) {
  _ = Number.parse(word) catch _ { return }
}

fn sum(a: Str, b: Str) -> Text? {
  Number.parse(a).plus(Number.parse(b)).map(total => "{total}")
}

test "sums are exact" {
  expect sum("0.1", "0.2") == "0.3"
  expect sum("0.25", "-25e-2") == "0"
  expect sum("1e20", "-1e-3") == "99999999999999999999.999"
  expect sum("9".repeat(5000), "1") == "1e5000"
  expect sum("1e999999999", "2e999999999") == "3e999999999"
  expect sum("0", "1e999999999") == "1e999999999"
}

test "a sum that's too large to write out is refused" {
  expect sum("1e100000", "1")?.size == 100_001
  expect sum("1e100001", "1") is none
  expect sum("1".repeat(301_030), "1")?.size == 301_030
  expect sum("1".repeat(301_031), "1") is none
  expect sum("5e1000000000000000000", "5e1000000000000000000") is none
}

test "arithmetic matches that of integers" (a: i32, b: i32, exponent: i16) {
  scaled = Number.parse("{a}e{exponent}")
  expect scaled.plus(Number.parse("{b}e{exponent}")) == Number.parse("{Int(a) + b}e{exponent}")
  expect scaled.negated() == Number.parse("{-Int(a)}e{exponent}")
}

test "a whole number converts to an Int" (n: Int) { expect Number.parse("{n}.0").to_int() == n }

test "no other number does" {
  expect Number.parse(each("0.5", "1e19", "9223372036854775808", "1e999999999")).to_int() is none
}
