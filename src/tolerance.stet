// Tells round-off from real differences. Lengths are compared by their squares, which are exact
// where a complex value's modulus wouldn't be.
import ./huge { Huge }
import ./number { Number, exact_one }
import ./value { Exact, Value }

pub type Relative = Number
  where not it.is_negative() and it.is_below(Number.one()), "has to be at least 0 and less than 1"

pub type Absolute = Number where not it.is_negative(), "can't be negative"

pub type Tolerance {
  pub readonly relative: Relative,
  pub readonly absolute: Absolute,
  squared_relative: Huge,
  squared_absolute: Huge,
}
  claim @squared_relative.value() == @relative.exact() * @relative.exact()
  claim @squared_absolute.value() == @absolute.exact() * @absolute.exact()

pub fn Tolerance.new(relative: Relative, absolute: Absolute) -> Tolerance {
  Tolerance {
    relative,
    absolute,
    squared_relative: relative.to_huge().squared(),
    squared_absolute: absolute.to_huge().squared(),
  }
}

// This is |x - y| <= max(R|x|, R|y|, A). A product of exact values is on a finer scale than one
// alone, so the other side is multiplied by 1 to match.
pub spec fn is_within(tolerance: Tolerance, x: Exact, y: Exact) -> Bool {
  opaque

  claim if x == y { result }

  r = tolerance.relative.exact()
  a = tolerance.absolute.exact()
  distance = x.squared_distance(y)
  distance * (exact_one() * exact_one()) <= r * r * x.squared_modulus()
    or distance * (exact_one() * exact_one()) <= r * r * y.squared_modulus()
    or distance <= a * a
}

// Neither value is the reference, so swapping them changes nothing.
pub proof fn either_way_round(tolerance: Tolerance, x: Exact, y: Exact) {
  claim x.squared_distance(y) == y.squared_distance(x)
  claim is_within(tolerance, x, y) == is_within(tolerance, y, x)
}

// A tolerance of 0 passes no difference, however small.
pub proof fn zero_is_exact(tolerance: Tolerance, x: Exact, y: Exact) {
  require tolerance.relative.exact() == 0, tolerance.absolute.exact() == 0
  claim is_within(tolerance, x, y) == (x == y)
}

// No relative tolerance passes an entry that has gone missing.
pub proof fn lost_entry_is_beyond(tolerance: Tolerance, x: Exact) {
  require tolerance.absolute.exact() == 0, x != Exact.zero()
  claim not is_within(tolerance, x, Exact.zero())

  r = tolerance.relative.exact()
  prove 0 <= r < exact_one()
  prove r * r < exact_one() * exact_one()
  prove x.squared_modulus() > 0
}

pub fn Tolerance.allows(self, x: Value, y: Value) -> Bool {
  claim result == is_within(self, x.exact(), y.exact())

  if x == y { return true }
  distance = x.squared_distance(y)
  if distance.compare(@squared_absolute) <= 0 { return true }

  scaled = distance.times(Number.one().to_huge().squared())
  scaled.compare(@squared_relative.times(x.squared_modulus())) <= 0
    or scaled.compare(@squared_relative.times(y.squared_modulus())) <= 0
}
