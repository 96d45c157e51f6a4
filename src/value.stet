// The value of a matrix entry. Real and integer values are those whose imaginary part is zero.
import ./huge { Huge }
import ./number { Number, can_add }

pub data Value { real: Number, imaginary: Number }

// A value as claims see it. Its parts are plain integers, so its arithmetic uses no code of ours.
pub spec data Exact { real: Int, imaginary: Int }

pub spec fn Exact.zero() -> Exact { Exact { real: 0, imaginary: 0 } }

pub spec fn Exact.can_add(self, other: Exact) -> Bool {
  can_add(@real, other.real) and can_add(@imaginary, other.imaginary)
}

pub spec fn Exact.squared_modulus(self) -> Int { @real * @real + @imaginary * @imaginary }

pub spec fn Exact.squared_distance(self, other: Exact) -> Int {
  opaque
  Exact { real: @real - other.real, imaginary: @imaginary - other.imaginary }.squared_modulus()
}

pub spec fn Value.exact(self) -> Exact {
  Exact { real: @real.exact(), imaginary: @imaginary.exact() }
}

pub spec fn Value.is_one(self) -> Bool { @real.is_one() and @imaginary.exact() == 0 }

pub fn Value.of(take real: Number) -> Value {
  claim result.real == real and result.imaginary.exact() == 0

  Value { real, imaginary: Number.zero() }
}

pub fn Value.zero() -> Value {
  claim result.exact() == Exact.zero()

  Value.of(Number.zero())
}

pub fn Value.is_zero(self) -> Bool {
  claim result == (@exact() == Exact.zero())

  @real.is_zero() and @imaginary.is_zero()
}

pub fn Value.is_real(self) -> Bool {
  claim result == (@imaginary.exact() == 0)

  @imaginary.is_zero()
}

pub fn Value.negated(self) -> Value {
  Value { real: @real.negated(), imaginary: @imaginary.negated() }
}

pub fn Value.conjugate(self) -> Value { Value { real: @real, imaginary: @imaginary.negated() } }

// Returns the exact sum, or none if it's too large to write out.
pub fn Value.plus(self, other: Value) -> Value? {
  claim (result is not none) == @exact().can_add(other.exact())
  claim if result is some(sum) {
    sum.real.exact() == @real.exact() + other.real.exact()
      and sum.imaginary.exact() == @imaginary.exact() + other.imaginary.exact()
  }

  Value { real: try @real.plus(other.real), imaginary: try @imaginary.plus(other.imaginary) }
}

pub fn Value.squared_modulus(self) -> Huge {
  claim result.value() == @exact().squared_modulus()

  @real.to_huge().squared().plus(@imaginary.to_huge().squared())
}

pub fn Value.squared_distance(self, other: Value) -> Huge {
  claim result.value() == @exact().squared_distance(other.exact())

  real = @real.to_huge().minus(other.real.to_huge())
  imaginary = @imaginary.to_huge().minus(other.imaginary.to_huge())
  real.squared().plus(imaginary.squared())
}

// This is the form for messages, such as 1.5-2i.
pub Value is Shown {
  fn text(self) -> Text {
    if @is_real() { return "{@real}" }
    imaginary = "{@imaginary}i"
    if imaginary.starts_with("-") { "{@real}{imaginary}" } else { "{@real}+{imaginary}" }
  }
}
