// Lemmas about printed numbers.
part of number

// An unsigned spelling of `digits`, with the decimal point `point` places from their start.
spec fn is_notation(spelling: Spelling, digits: [u8], point: Int) -> Bool {
  padding = point - digits.size - spelling.unit()
  spelling.is_valid()
    and spelling.sign == ""
    and (spelling.written_exponent() == 0 or spelling.written_exponent() == point - 1)
    and padding >= 0
    and spelling.count() == value_of_digits(digits, 10) * power(10, padding)
}

spec fn scientific_spelling(digits: [u8], point: Int) -> Spelling {
  require digits.size > 0, are_digits(digits)
  claim is_notation(result, digits, point)

  int_reads_back(point - 1, 0)
  prove digits[..1] + digits[1..] == digits
  Spelling {
    whole: digits[..1],
    point: if digits.size == 1 { "" } else { "." },
    fraction: digits[1..],
    letter: "e",
    exponent: signed_decimal(point - 1),
  }
}

spec fn plain_spelling(digits: [u8], point: Int) -> Spelling {
  require digits.size > 0, are_digits(digits)
  claim is_notation(result, digits, point)

  if point <= 0 {
    zeros_at_start(-point, digits)
    prove "0" + (repeated_byte('0', -point) + digits) == repeated_byte('0', 1 - point) + digits
    zeros_at_start(1 - point, digits)
    return Spelling { whole: "0", point: ".", fraction: repeated_byte('0', -point) + digits }
  }

  if point < digits.size {
    prove digits[..point] + digits[point..] == digits
    return Spelling { whole: digits[..point], point: ".", fraction: digits[point..] }
  }

  padded = digits + repeated_byte('0', point - digits.size)
  zeros_at_end(padded, digits.size)
  Spelling { whole: padded }
}

// Putting the number's sign before a notation of its digits spells the number.
proof fn signed_notation(number: Number, unsigned: Spelling) {
  spec digits = decimal(number.coefficient.magnitude.value())
  spec word = if number.coefficient.negative { "-" + unsigned.word() } else { unsigned.word() }

  require digits.size <= Size.max_items(),
    is_notation(unsigned, digits, digits.size + number.exponent)

  claim number.is_written_as(word)

  signed = Spelling { ..unsigned, sign: if number.coefficient.negative { "-" } else { "" } }
  prove signed.word() == word
  has_one_spelling(signed)
  prove number.is_spelled(signed)
}

proof fn integer_notation(number: Number) {
  require number.exponent >= 0
  claim number.is_written_as(signed_decimal(number.in_units(0)))

  n = number.in_units(0)
  magnitude = if n < 0 { -n } else { n }
  written = Spelling { sign: if n < 0 { "-" } else { "" }, whole: decimal(magnitude) }
  decimal_back(magnitude)
  prove written.word() == signed_decimal(n)
  has_one_spelling(written)
}

// A spelling stands for only one number.
proof fn spelling_fixes_number(number: Number, spelling: Spelling) {
  require number.is_spelled(spelling)
  claim if spelling.count() == 0 {
    number.coefficient.value() == 0
  } else {
    number.exponent == spelling.unit() + trailing_zeros(spelling.count())
  }

  if spelling.count() != 0 {
    shift_adds_zeros(number.coefficient.value(), number.exponent - spelling.unit())
  }
}
