// Exact decimal numbers, with any number of digits.
part proofs/arithmetic, proofs/digits, proofs/printing

import big { Integer, power }
import system
import ./huge { Huge }
import ./spelling { Spelling, are_digits, has_one_spelling, is_suffix, letter_size, sign_size }

const max_exponent = 1_000_000_000_000_000_000

// Adding 1 to 1e999999999 would take a billion digits. Even quadruple precision spans only about
// 10,000 places, so no sum of a library's values comes near this.
const max_sum_gap = 100_000

// Without this, each further line could lengthen a total by that gap. It's about 300,000 digits.
const max_sum_bits = 1_000_000

type Exponent = Int where -max_exponent <= it <= max_exponent

// The number `coefficient * 10^exponent`.
pub type Number { coefficient: Integer, exponent: Exponent }
  // Each number has just one form, which is what lets `==` compare values.
  claim if @coefficient.value() == 0 { @exponent == 0 } else { @coefficient.value() % 10 != 0 }

pub table Unreadable | reason: Str {
  malformed          | "isn't a decimal number"
  not_finite         | "isn't finite, so it has no exact decimal value"
  out_of_range       | "has an exponent beyond 10^18, as written or at its last nonzero digit"
}

pub fn Number.zero() -> Number {
  claim result.exact() == 0

  Number { coefficient: Integer.from_int(0), exponent: 0 }
}

pub fn Number.one() -> Number {
  claim result.exact() == exact_one()

  Number { coefficient: Integer.from_int(1), exponent: 0 }
}

pub spec fn Number.is_one(self) -> Bool { @coefficient.value() == 1 and @exponent == 0 }

pub fn Number.is_zero(self) -> Bool {
  claim result == (@exact() == 0)

  @coefficient.is_zero()
}

// The number as a count of 10^unit. It's exact for any unit up to the number's exponent.
spec fn Number.in_units(self, unit: Int) -> Int {
  @coefficient.value() * power(10, @exponent - unit)
}

// The number as a count of the finest unit that any number has. This puts all numbers on one scale,
// where claims can add, negate and compare them as plain integers.
pub spec fn Number.exact(self) -> Int {
  opaque
  @in_units(-max_exponent)
}

// The number 1 on that scale.
pub spec fn exact_one() -> Int {
  opaque

  claim result > 0

  power(10, max_exponent)
}

// Returns the number on that scale, for arithmetic that has no limits.
pub fn Number.to_huge(self) -> Huge {
  claim result.value() == @exact()

  Huge.new(@coefficient, @exponent + max_exponent)
}

pub fn Number.is_negative(self) -> Bool {
  claim result == (@exact() < 0)

  @coefficient.sign() < 0
}

pub fn Number.is_below(self, other: Number) -> Bool {
  claim result == (@exact() < other.exact())

  @to_huge().compare(other.to_huge()) < 0
}

// Two numbers are `==` just when they're the same count of the finer of their two units.
pub proof fn equality_in_finer_unit(a: Number, b: Number) {
  spec unit = min(a.exponent, b.exponent)
  claim (a == b) == (a.in_units(unit) == b.in_units(unit))

  a.coefficient.equals_by_value(b.coefficient)
}

// So they're `==` just when they have the same value on the scale that all numbers share.
pub proof fn equality_on_common_scale(a: Number, b: Number) {
  about a.exact(), b.exact()
  claim (a == b) == (a.exact() == b.exact())

  unit = min(a.exponent, b.exponent)
  equality_in_finer_unit(a, b)
  rescale(a, unit)
  rescale(b, unit)  // Both are scaled by the same factor.
}

pub fn Number.negated(self) -> Number {
  claim result.exponent == @exponent and result.coefficient.value() == -@coefficient.value()
  claim result.exact() == -@exact()

  Number { coefficient: @coefficient.neg(), exponent: @exponent }
}

// Whether two `exact()` values can be added within the limits. Those are repeated from NOTES.md, so
// that a change to a constant is noticed.
pub spec fn can_add(a: Int, b: Int) -> Bool {
  a == 0
    or b == 0
    or (-100_000 <= last_place(a) - last_place(b) <= 100_000
      and last_place(a + b) <= 1_000_000_000_000_000_000
      and significant_bits(a + b) <= 1_000_000)
}

// The power of ten that the last nonzero digit stands for.
spec fn last_place(exact: Int) -> Int { trailing_zeros(exact) - max_exponent }

spec fn trailing_zeros(count: Int) -> Int {
  decreases if count < 0 { -count } else { count }
  claim result >= 0

  if count == 0 or count % 10 != 0 { 0 } else { 1 + trailing_zeros(count / 10) }
}

spec fn significant_bits(count: Int) -> Int {
  decreases if count < 0 { -count } else { count }

  if count != 0 and count % 10 == 0 { return significant_bits(count / 10) }
  big.bit_size(if count < 0 { -count } else { count })
}

// Returns the exact sum, or none if it's too large to write out.
pub fn Number.plus(self, other: Number) -> Number? {
  claim if result is some(sum) { sum.exact() == @exact() + other.exact() }
  claim (result is not none) == can_add(@exact(), other.exact())

  // However many numbers are added up, the work for each stays bounded.
  claim if result is some(sum) and not @is_zero() and not other.is_zero() {
    big.bit_size(sum.coefficient.magnitude.value()) <= 1_000_000
  }

  // The gap between the exponents is the gap between the last digits.
  proof {
    zeros_follow_exponent(self)
    zeros_follow_exponent(other)
  }

  if @is_zero() { return other }
  if other.is_zero() { return self }
  if (@exponent - other.exponent).abs() > max_sum_gap { return none }

  unit = min(@exponent, other.exponent)

  // A sum in this unit is a sum on the common scale too.
  proof {
    rescale(self, unit)
    rescale(other, unit)
  }

  total = try normalized(@scaled_to(unit).add(other.scaled_to(unit)), unit)
  proof zeros_add_no_bits(total.coefficient.value(), total.exponent + max_exponent)
  if total.coefficient.magnitude.bit_length() > max_sum_bits { return none }
  total
}

// A coefficient doesn't end in 0, so a number with a negative exponent isn't whole.
pub spec fn Number.is_int(self) -> Bool { @exponent >= 0 and fits_64_bits(@in_units(0)) }

// Returns none unless the number is whole and fits in an Int.
pub fn Number.to_int(self) -> Int? {
  claim (result is not none) == @is_int()
  claim if result is some(n) { n == @in_units(0) and @is_written_as(signed_decimal(n)) }

  proof if @is_int() { integer_notation(self) }
  proof if @exponent > 18 { too_large_for_int(self) }
  if not 0 <= @exponent <= 18 { return none }  // 10^19 is already too large.
  @scaled_to(0).to_int()
}

fn power_of_ten(exponent: Size) -> Integer { Integer.from_int(10).pow(exponent) }

fn Number.scaled_to(self, unit: Exponent) -> Integer {
  require 0 <= @exponent - unit <= max_sum_gap
  claim result.value() == @in_units(unit)

  @coefficient.mul(power_of_ten(@exponent - unit))
}

// Returns `count * 10^unit`, or none if its exponent is out of range.
fn normalized(count: Integer, unit: Exponent) -> Number? {
  spec exact = count.value() * power(10, unit + max_exponent)
  claim if result is some(number) {
    number.in_units(unit) == count.value() and (number.is_zero() or number.exponent >= unit)
  }

  claim if result is some(number) { number.exact() == exact } by {
    if result is some(found) { rescale(found, unit) }
  }

  claim (result is none) == (last_place(exact) > max_exponent)

  if count.is_zero() { return Number.zero() }

  // The step doubles while it succeeds, so that a long run of zeros takes few divisions.
  var coefficient = count, exponent = unit, step = 1
  loop {
    invariant coefficient.value() * power(10, exponent - unit) == count.value()

    proof shift_adds_zeros(coefficient.value(), exponent - unit)
    division = coefficient.div_rem_truncated(power_of_ten(step)) else panic("10^step isn't 0")
    if division.remainder.is_zero() {
      proof big.exponents_add(10, step, exponent - unit)
      proof shift_adds_zeros(division.quotient.value(), step)
      coefficient = division.quotient
      exponent = try Exponent.of(exponent + step)
      step *= 2
    } else if step > 1 {
      step = 1
    } else {
      return Number { coefficient, exponent }
    }
  }
}

const significand_chars = ascii_set("0123456789.")
const exponent_letters = ascii_set("eEdDqQ")

// The number is exactly what the spelling stands for.
pub spec fn Number.is_spelled(self, spelling: Spelling) -> Bool {
  spelling.is_valid()
    and @in_units(spelling.unit()) == spelling.count()
    and (spelling.count() == 0 or spelling.unit() <= @exponent)
}

// The limit is on the place of the last nonzero digit.
spec fn is_in_range(spelling: Spelling) -> Bool {
  place = spelling.unit() + trailing_zeros(spelling.count())
  fits_64_bits(spelling.written_exponent())
    and (spelling.count() == 0 or -1_000_000_000_000_000_000 <= place <= 1_000_000_000_000_000_000)
}

spec fn fits_64_bits(n: Int) -> Bool { -(1 << 63) <= n < (1 << 63) }

// Reads a number as C or Fortran prints it: 1500, 1.5e3, .15D+04 or 0.15+004.
pub fn Number.parse(word: Str) -> Number {
  spec written = Spelling.of(word)
  claim succeeds == (written.is_valid() and is_in_range(written))
  claim if succeeds { result.is_spelled(written) }

  unsigned = without_sign(word)
  end = unsigned.skip(0, significand_chars)
  if end == 0 and names_non_finite(unsigned) { fail Unreadable.not_finite }

  (whole, fraction) = unsigned[..end].cut('.')
  digits = whole + (fraction else "")
  prove written.whole == whole and written.whole + written.fraction == digits
  prove are_digits(written.whole)
  prove digits.has('.') == not are_digits(written.fraction)
  if digits.is_empty() or digits.has('.') { fail Unreadable.malformed }
  written_exponent = parse_exponent(unsigned[end..])
  prove written.is_valid() and written.written_exponent() == written_exponent

  proof if every digit in digits.bytes { digit == '0' } { zeros_at_end(digits, 0) }
  last = digits.bytes.find_last_where(digit => digit != '0') else return Number.zero()
  proof significant_digits(written, last)
  magnitude =
    big.Nat.parse_decimal(digits[..last + 1], system.no_limit) else panic("only digits are left")
  exponent = written_exponent.checked_add(whole.size - (last + 1)) else fail Unreadable.out_of_range
  Number {
    coefficient: Integer.from_sign_and_magnitude(word.starts_with("-"), magnitude),
    exponent: Exponent.of(exponent) else fail Unreadable.out_of_range,
  }
}

fn without_sign(word: Str) -> Str {
  claim result == word.bytes[sign_size(word)..]

  word.strip_prefix("-") else word.trim_prefix("+")
}

// Returns true for digits with an optional sign, however many there are.
pub fn is_integer_text(word: Str) -> Bool {
  claim result == (parsed_int(word) is not none)

  digits = without_sign(word)
  not digits.is_empty() and digits.bytes.all(byte => byte.is_digit())
}

fn names_non_finite(word: Str) -> Bool { word.lower_ascii() is "nan" | "inf" | "infinity" }

// Fortran leaves out the letter when an exponent has three digits, so it's optional.
fn parse_exponent(suffix: Str) -> Int {
  proved require suffix.is_empty() or not suffix[0].is_digit()  // The significand took those.
  spec letter = suffix.bytes[..letter_size(suffix)]
  spec exponent = suffix.bytes[letter_size(suffix)..]
  claim succeeds == (is_suffix(letter, exponent) and fits_64_bits(parsed_int(exponent) else 0))
  claim if succeeds { result == (parsed_int(exponent) else 0) }

  if suffix.is_empty() { return 0 }
  signed = if exponent_letters.has(suffix[0]) { suffix[1..] } else { suffix }
  if not is_integer_text(signed) { fail Unreadable.malformed }
  signed.to_int() else fail Unreadable.out_of_range
}

// The word spells the number, with an exponent that's short enough to read.
pub spec fn Number.is_written_as(self, word: [u8]) -> Bool {
  opaque
  @is_spelled(Spelling.of(word)) and fits_64_bits(Spelling.of(word).written_exponent())
}

// However a number is written, it's read as that same number.
pub proof fn any_spelling_reads_back(number: Number, word: Str) {
  require number.is_written_as(word)
  claim Number.parse(word) == number

  spelling_fixes_number(number, Spelling.of(word))
  if Number.parse(word) returns parsed {
    spelling_fixes_number(parsed, Spelling.of(word))
    parsed.coefficient.equals_by_value(number.coefficient)
  }
}

// So every number that's printed reads back the same.
pub proof fn printed_number_reads_back(number: Number) {
  claim Number.parse(number.text()) == number

  if number.text() returns word { any_spelling_reads_back(number, word) }
}

// A number prints in plain notation, unless scientific notation is shorter.
pub Number is Shown {
  fn text(self) -> Text {
    claim @is_written_as(result)

    digits = @coefficient.magnitude.decimal()
    point = digits.size + @exponent
    scientific = scientific_notation(digits, point)
    is_shorter = scientific.size < plain_size(digits.size, point)
    unsigned = if is_shorter { scientific } else { plain_notation(digits, point) }
    proof signed_notation(
      self,
      if is_shorter { scientific_spelling(digits, point) } else { plain_spelling(digits, point) },
    )
    if @coefficient.negative { "-{unsigned}" } else { unsigned }
  }
}

// An option's value is spelled as in a file.
pub Number is FromText {
  misfit = "has to be a decimal number, such as 1e-12, with an exponent within 10^18"

  fn read(text: Str) -> Number? {
    Number.parse(text) catch _ { return none }
  }
}

// In these three, the decimal point is `point` places to the right of the start of the digits.
fn scientific_notation(digits: Str, point: Int) -> Text {
  proved require digits.size > 0 and are_digits(digits)
  claim result == scientific_spelling(digits, point).word()

  if digits.size == 1 { "{digits}e{point - 1}" } else { "{digits[..1]}.{digits[1..]}e{point - 1}" }
}

fn plain_notation(digits: Str, point: Int) -> Text {
  proved require digits.size > 0 and are_digits(digits)
  claim result == plain_spelling(digits, point).word()

  if point <= 0 { return "0.{"0".repeat(-point)}{digits}" }
  if point < digits.size { return "{digits[..point]}.{digits[point..]}" }
  digits + "0".repeat(point - digits.size)
}

fn plain_size(digit_count: Size, point: Int) -> Int {
  if point <= 0 {
    2 - point + digit_count
  } else if point < digit_count {
    digit_count + 1
  } else {
    point
  }
}
