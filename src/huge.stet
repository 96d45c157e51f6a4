// Exact integers that may be far too long to write out, such as 10^999999999999 - 1. The work
// depends on the digits that went into them, and not on the zeros between those.
part proofs/magnitudes

import big { Integer, power }

// The integer `coefficient * 10^zeros`.
data Term { coefficient: Integer, zeros: Zeros }

type Zeros = Int where it >= 0

// The sum of its terms. A value has many forms, so compare two with `compare` and not `==`.
pub type Huge { terms: List<Term> }

// Terms this close are added up at once, which keeps everyday values to one term.
const near = 100

spec fn Term.value(self) -> Int {
  opaque
  @coefficient.value() * power(10, @zeros)
}

spec fn total(terms: [Term]) -> Int { terms.sum(term => term.value()) }

pub spec fn Huge.value(self) -> Int {
  opaque
  total(@terms)
}

pub fn Huge.new(coefficient: Integer, zeros: Zeros) -> Huge {
  claim result.value() == coefficient.value() * power(10, zeros)

  Huge { terms: if coefficient.is_zero() { [] } else { [Term { coefficient, zeros }] } }
}

pub fn Huge.plus(take self, take other: Huge) -> Huge {
  claim result.value() == old @value() + old other.value()

  for term in take other.terms { @add(term) }
  self
}

pub fn Huge.minus(take self, other: Huge) -> Huge {
  claim result.value() == old @value() - other.value()

  for term in other.terms { @add(term.negated()) }
  self
}

pub fn Huge.times(self, other: Huge) -> Huge {
  claim result.value() == @value() * other.value()

  var product = Huge { terms: [] }
  for a in @terms {
    spec earlier = product.value()
    for j, b in other.terms {
      invariant product.value() == earlier + a.value() * total(other.terms[..j])

      product.add(a.times(b))
    }
  }

  product
}

pub fn Huge.squared(self) -> Huge {
  claim result.value() == @value() * @value()

  @times(self)
}

// Returns -1, 0 or 1, as this is less than, equal to or greater than `other`.
pub fn Huge.compare(self, other: Huge) -> Int {
  claim result == (@value() - other.value()).sign()

  sign_of_sum(@terms + other.terms.map(term => term.negated()))
}

fn Huge.add(edit self, take term: Term) {
  claim @value() == old @value() + term.value()

  if @terms.find_where(other => (other.zeros - term.zeros).abs() <= near) is some(at) {
    @terms[at] = @terms[at].plus(term)
  } else {
    @terms.push(term)
  }
}

// The largest term decides, if it outweighs all the others. Otherwise it's about as large as the
// next, so their sum isn't much longer than the longer of them.
fn sign_of_sum(take terms: List<Term>) -> Int {
  claim result == total(old terms).sign()

  loop {
    invariant total(terms) == total(old terms)
    decreases terms.size

    terms.retain(term => term.sign() != 0)
    prove total(terms) == total(old terms)
    largest = remove_largest(edit terms) else return 0
    next = remove_largest(edit terms) else return largest.sign()
    prove every term in terms { magnitude(term.value()) < power(10, next.ceiling()) } by {
      power_grows(10, term.ceiling(), next.ceiling())
    }

    proof small_total(terms, next.ceiling())
    if largest.place_below() >= next.place_above() + terms.size {
      proof power_grows(10, next.ceiling() + terms.size, largest.place_below())
      return largest.sign()
    }

    terms.push(largest.plus(next))
  }
}

fn remove_largest(edit terms: List<Term>) -> Term? {
  claim if result is some(largest) {
    (old terms).has(largest)
      and terms.size == old terms.size - 1
      and total(terms) + largest.value() == total(old terms)
      and every term in terms { term.ceiling() <= largest.ceiling() }
  } else {
    total(old terms) == 0
  }

  terms.swap_remove(try terms.find_max_by(term => term.place_above()))
}

spec fn magnitude(n: Int) -> Int {
  if n < 0 { -n } else { n }
}

spec fn Term.ceiling(self) -> Int {
  opaque

  claim result >= 0 and magnitude(@value()) < power(10, result) by {
    less_than(@coefficient.magnitude.value(), @zeros)
  }

  @zeros + big.bit_size(@coefficient.magnitude.value()) * 146 / 485 + 1
}

// These two bound a term by powers of ten. Their fractions are just either side of log10(2).
fn Term.place_below(self) -> Int {
  claim if @value() != 0 { power(10, result) <= magnitude(@value()) }

  proof if @coefficient.value() != 0 { at_least(@coefficient.magnitude.value(), @zeros) }
  @zeros + (@coefficient.magnitude.bit_length() - 1) * 643 / 2136
}

fn Term.place_above(self) -> Int {
  claim result == @ceiling()

  @zeros + @coefficient.magnitude.bit_length() * 146 / 485 + 1
}

fn Term.sign(self) -> Int {
  claim result == @value().sign()

  @coefficient.sign()
}

fn Term.negated(self) -> Term {
  claim result.value() == -@value()

  Term { coefficient: @coefficient.neg(), zeros: @zeros }
}

fn Term.plus(self, other: Term) -> Term {
  claim result.value() == @value() + other.value()
  decreases other.zeros

  if @zeros < other.zeros { return other.plus(self) }
  gap = @zeros - other.zeros
  proof big.exponents_add(10, gap, other.zeros)
  shifted = @coefficient.mul(Integer.from_int(10).pow(gap))
  Term { coefficient: shifted.add(other.coefficient), zeros: other.zeros }
}

fn Term.times(self, other: Term) -> Term {
  claim result.value() == @value() * other.value()

  proof big.exponents_add(10, @zeros, other.zeros)
  Term { coefficient: @coefficient.mul(other.coefficient), zeros: @zeros + other.zeros }
}
