// The one form that even the simplest loader reads.
import ./banner { Banner }
import ./compact { holds_exactly }
import ./matrix { Matrix, Position, in_column_order }
import ./symmetry { is_listed }
import ./value { Value }

// Why a real file can't hold a matrix.
pub type NotReal = pattern | imaginary_part(position: Position, stored: Value)

pub NotReal is Shown {
  fn text(self) -> Text {
    match self {
      :pattern => "a pattern has no values"
      :imaginary_part(position, stored) => "{position} is {stored}"
    }
  }
}

pub fn form_for(a: Matrix) -> Banner {
  claim if succeeds {
    result.line() == "%%MatrixMarket matrix coordinate real general"
  }

  // My loader has no mirror to fill in.
  claim if succeeds {
    every position: Position { is_listed(result.symmetry, position) }
  }

  // No imaginary part is lost, and no ones are made up for a pattern. Nothing else is refused.
  claim if succeeds { holds_exactly(result, a) }
  claim succeeds == is_real(a)

  if a.is_pattern { fail NotReal.pattern }
  complex = a.entries.keys().filter(position => not a.entries[position].is_real())
  if in_column_order(complex).first() is some(position) {
    fail NotReal.imaginary_part(position, a.entries[position])
  }

  Banner { format: :coordinate, field: :real, symmetry: :general }
}

spec fn is_real(a: Matrix) -> Bool {
  not a.is_pattern and every _, stored in a.entries { stored.imaginary.exact() == 0 }
}
