// Writes a matrix as a Matrix Market file, in its most compact form.
import ./banner { Field }
import ./compact
import ./matrix { Matrix }
import ./value { Value }

pub fn write<E>(a: Matrix, comments: [List<u8>], add: fn([u8]) fails E) {
  form = compact.choose_form(a)
  positions = compact.listed_positions(a, form.symmetry)

  add("{form.line()}\n")
  for comment in comments { add(concat([comment, "\n"])) }
  match form.format {
    :coordinate => add("{a.shape.rows} {a.shape.columns} {positions.size}\n")
    :array => add("{a.shape.rows} {a.shape.columns}\n")
  }

  for position in positions {
    words = value_words(a.entries[position], form.field)
    match form.format {
      :coordinate if form.field is :pattern => add("{position.row} {position.column}\n")
      :coordinate => add("{position.row} {position.column} {words}\n")
      :array => add("{words}\n")
    }
  }
}

fn value_words(stored: Value, field: Field) -> Text {
  match field {
    :pattern => ""
    :integer =>
      "{stored.real.to_int() else panic("the integer field is only chosen if all values fit")}"
    :real => "{stored.real}"
    :complex => "{stored.real} {stored.imaginary}"
  }
}
