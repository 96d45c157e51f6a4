// Lemmas about a number's place on the common scale.
part of number

proof fn rescale(number: Number, unit: Int) {
  require -max_exponent <= unit, unit <= number.exponent or number.coefficient.value() == 0
  claim number.exact() == number.in_units(unit) * power(10, unit + max_exponent)

  if unit <= number.exponent {
    big.exponents_add(10, number.exponent - unit, unit + max_exponent)
  }
}

proof fn shift_adds_zeros(count: Int, places: Int) {
  require count != 0, places >= 0
  claim trailing_zeros(count * power(10, places)) == trailing_zeros(count) + places

  if places > 0 { shift_adds_zeros(count, places - 1) }
}

proof fn zeros_add_no_bits(count: Int, places: Int) {
  require places >= 0
  claim significant_bits(count * power(10, places)) == significant_bits(count)

  if places > 0 { zeros_add_no_bits(count, places - 1) }
}

proof fn zeros_follow_exponent(number: Number) {
  claim if number.exact() != 0 {
    trailing_zeros(number.exact()) == number.exponent + max_exponent
  }

  if number.coefficient.value() != 0 {
    shift_adds_zeros(number.coefficient.value(), number.exponent + max_exponent)
  }
}

proof fn too_large_for_int(number: Number) {
  require number.exponent >= 19
  claim not number.is_int()

  big.exponents_add(10, 19, number.exponent - 19)
}
