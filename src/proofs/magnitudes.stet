// Why a term's bits tell its size, and when the largest term settles the sign of a sum.
part of huge

proof fn power_grows(base: Int, m: Int, n: Int) {
  require base >= 1, m <= n
  claim power(base, m) <= power(base, n)
  decreases n - m

  if m < n { power_grows(base, m, n - 1) }
}

proof fn power_of_power(base: Int, m: Int, n: Int) {
  require m >= 0, n >= 0
  claim power(power(base, m), n) == power(base, m * n)

  if n > 0 {
    power_of_power(base, m, n - 1)
    big.exponents_add(base, m, m * (n - 1))
  }
}

proof fn larger_base(a: Int, b: Int, n: Int) {
  require 0 < a < b, n > 0
  claim power(a, n) < power(b, n)

  if n > 1 { larger_base(a, b, n - 1) }
}

// One comparison of powers gives all those whose exponents are in the same ratio.
proof fn by_ratio(a: Int, m: Int, b: Int, n: Int, p: Int, q: Int) {
  require a > 0, b > 0, m > 0, n > 0, p >= 0, q >= 0
  require power(a, m) < power(b, n), n * p <= m * q
  claim power(a, p) <= power(b, q)

  // Otherwise b^(qm) < a^(pm) < b^(np) <= b^(qm).
  if p > 0 and power(a, p) > power(b, q) {
    larger_base(power(b, q), power(a, p), m)
    larger_base(power(a, m), power(b, n), p)
    power_of_power(a, p, m)
    power_of_power(a, m, p)
    power_of_power(b, n, p)
    power_of_power(b, q, m)
    power_grows(b, n * p, q * m)
  }
}

proof fn at_least(digits: Int, zeros: Int) {
  require digits > 0, zeros >= 0

  spec place = (big.bit_size(digits) - 1) * 643 / 2136
  claim power(10, zeros + place) <= digits * power(10, zeros)

  big.bit_size_lower_bound(digits)
  by_ratio(10, 643, 2, 2136, place, big.bit_size(digits) - 1)
}

proof fn less_than(digits: Int, zeros: Int) {
  require digits >= 0, zeros >= 0

  spec place = big.bit_size(digits) * 146 / 485 + 1
  claim digits * power(10, zeros) < power(10, zeros + place)

  big.bit_size_upper_bound(digits)
  by_ratio(2, 485, 10, 146, big.bit_size(digits), place)
}

// Each term after the first adds at most one place to a sum.
proof fn small_total(terms: [Term], place: Int) {
  require place >= 0, every term in terms { magnitude(term.value()) < power(10, place) }
  claim magnitude(total(terms)) + power(10, place) <= power(10, place + terms.size)

  if terms.size > 0 { small_total(terms[..terms.size - 1], place) }
}
