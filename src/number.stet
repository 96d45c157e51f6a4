// Exact decimal numbers, with any number of digits.
import big { Integer, power }
import system

const max_exponent = 1_000_000_000_000_000_000

type Exponent = Int where -max_exponent <= it <= max_exponent

// The number `coefficient * 10^exponent`.
pub type Number { coefficient: Integer, exponent: Exponent }
  // Each number has just one form, which is what lets `==` compare values.
  claim if @coefficient.value() == 0 { @exponent == 0 } else { @coefficient.value() % 10 != 0 }

pub table Unreadable | reason: Str {
  malformed          | "isn't a decimal number"
  not_finite         | "isn't finite, so it has no exact decimal value"
  out_of_range       | "has an exponent beyond 10^18"
}

pub fn Number.zero() -> Number { Number { coefficient: Integer.from_int(0), exponent: 0 } }
pub fn Number.one() -> Number { Number { coefficient: Integer.from_int(1), exponent: 0 } }
pub fn Number.is_zero(self) -> Bool { @coefficient.is_zero() }

const significand_chars = ascii_set("0123456789.")
const exponent_letters = ascii_set("eEdDqQ")

// Reads a number as C or Fortran prints it: 1500, 1.5e3, .15D+04 or 0.15+004.
pub fn Number.parse(word: Str) -> Number {
  unsigned = word.strip_prefix("-") else word.trim_prefix("+")
  end = unsigned.skip(0, significand_chars)
  if end == 0 and names_non_finite(unsigned) { fail Unreadable.not_finite }

  (whole, fraction) = unsigned[..end].cut('.')
  digits = whole + (fraction else "")
  if digits.is_empty() or digits.has('.') { fail Unreadable.malformed }
  written_exponent = parse_exponent(unsigned[end..])

  last = digits.bytes.find_last_where(digit => digit != '0') else return Number.zero()
  magnitude =
    big.Nat.parse_decimal(digits[..last + 1], system.no_limit) else panic("only digits are left")
  exponent = written_exponent.checked_add(whole.size - (last + 1)) else fail Unreadable.out_of_range
  Number {
    coefficient: Integer.from_sign_and_magnitude(word.starts_with("-"), magnitude),
    exponent: Exponent.of(exponent) else fail Unreadable.out_of_range,
  }
}

fn names_non_finite(word: Str) -> Bool { word.lower_ascii() is "nan" | "inf" | "infinity" }

// Fortran leaves out the letter when an exponent has three digits, so it's optional.
fn parse_exponent(suffix: Str) -> Int {
  if suffix.is_empty() { return 0 }
  signed = if exponent_letters.has(suffix[0]) { suffix[1..] } else { suffix }
  digits = signed.strip_prefix("-") else signed.trim_prefix("+")
  if digits.is_empty() or not digits.bytes.all(byte => byte.is_digit()) {
    fail Unreadable.malformed
  }

  signed.to_int() else fail Unreadable.out_of_range
}

// A number prints in plain notation, unless scientific notation is shorter.
pub Number is Shown {
  fn text(self) -> Text {
    digits = @coefficient.magnitude.decimal()
    point = digits.size + @exponent
    scientific = scientific_notation(digits, point)
    is_shorter = scientific.size < plain_size(digits.size, point)
    unsigned = if is_shorter { scientific } else { plain_notation(digits, point) }
    if @coefficient.negative { "-{unsigned}" } else { unsigned }
  }
}

// In these three, the decimal point is `point` places to the right of the start of the digits.
fn scientific_notation(digits: Str, point: Int) -> Text {
  if digits.size == 1 { "{digits}e{point - 1}" } else { "{digits[..1]}.{digits[1..]}e{point - 1}" }
}

fn plain_notation(digits: Str, point: Int) -> Text {
  if point <= 0 { return "0.{"0".repeat(-point)}{digits}" }
  if point < digits.size { return "{digits[..point]}.{digits[point..]}" }
  digits + "0".repeat(point - digits.size)
}

fn plain_size(digit_count: Size, point: Int) -> Int {
  if point <= 0 {
    2 - point + digit_count
  } else if point < digit_count {
    digit_count + 1
  } else {
    point
  }
}
