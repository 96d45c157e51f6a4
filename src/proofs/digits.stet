// Lemmas about the value of a string of digits.
part of number

proof fn zeros_at_end(digits: [u8], from: Int) {
  require 0 <= from <= digits.size, every i in from..digits.size { digits[i] == '0' }
  decreases digits.size
  claim value_of_digits(digits, 10)
    == value_of_digits(digits[..from], 10) * power(10, digits.size - from)

  if from < digits.size { zeros_at_end(digits[..digits.size - 1], from) }
}

proof fn zeros_at_start(count: Int, digits: [u8]) {
  decreases digits.size
  claim value_of_digits(repeated_byte('0', count) + digits, 10) == value_of_digits(digits, 10)

  if digits.size == 0 {
    zeros_at_end(repeated_byte('0', count), 0)
  } else {
    zeros_at_start(count, digits[..digits.size - 1])
  }
}

// What the digits up to the last nonzero one say about the whole spelling.
proof fn significant_digits(spelling: Spelling, last: Int) {
  spec digits = spelling.whole + spelling.fraction
  spec magnitude = value_of_digits(digits[..last + 1], 10)
  spec signed = if spelling.sign == "-" { -magnitude } else { magnitude }
  spec zeros = digits.size - (last + 1)

  require 0 <= last < digits.size, '1' <= digits[last] <= '9'
  require every i in last + 1..digits.size { digits[i] == '0' }

  claim signed % 10 != 0
  claim spelling.count() == signed * power(10, zeros)
  claim spelling.count() != 0 and trailing_zeros(spelling.count()) == zeros

  zeros_at_end(digits, last + 1)
  shift_adds_zeros(signed, zeros)
}
