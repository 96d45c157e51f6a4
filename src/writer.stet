// Writes a matrix as a Matrix Market file, in its most compact form.
part proofs/lines

import ./banner { Banner, Field, Format }
import ./compact { can_hold_value }
import ./file_body { Body, is_array_order, spells_entry, spells_value }
import ./matrix { Matrix, Position, Shape }
import ./number { Number }
import ./source { Words, data_in, lines_of }
import ./spelling { Spelling }
import ./value { Value }

pub fn write<E>(a: Matrix, comments: [List<u8>], add: fn([u8]) fails E) {
  form = compact.choose_form(a)
  positions = compact.listed_positions(a, form.symmetry)

  add("{form.line()}\n")
  for comment in comments { add(concat([comment, "\n"])) }
  add(size_line(form.format, a.shape, positions.size))
  for position in positions { add(entry_line(form, position, a.entries[position])) }
}

fn size_line(format: Format, shape: Shape, count: Int) -> Text {
  claim is_data_line(result)
    and Body { sizes: words_on(result), lines: [] }.has_sizes(format, shape)
  claim if format is :coordinate { parsed_int(words_on(result)[2]) == count }

  proof {
    int_is_word(count)
    pair_before(shape.rows, shape.columns, signed_decimal(count))
  }

  match format {
    :coordinate => "{shape.rows} {shape.columns} {count}\n"
    :array => "{shape.rows} {shape.columns}\n"
  }
}

fn entry_line(form: Banner, position: Position, stored: Value) -> Text {
  proved require can_hold_value(form.field, stored)
  proved require form.format is :coordinate or form.field is not :pattern
  claim is_data_line(result)
  claim spells_entry(words_on(result), form.format, form.field, position, stored)

  words = value_words(stored, form.field)
  proof pair_before(position.row, position.column, words)
  match form.format {
    :coordinate if form.field is :pattern => "{position.row} {position.column}\n"
    :coordinate => "{position.row} {position.column} {words}\n"
    :array => "{words}\n"
  }
}

fn value_words(stored: Value, field: Field) -> Text {
  proved require can_hold_value(field, stored)
  claim field is :pattern or is_data(result)
  claim spells_value(result.bytes.word_list(), field, stored)

  // Other readers refuse an integer that has a point or an exponent.
  claim if field is :integer { parsed_int(result) is not none }

  proof if stored.real.to_int() returns some(n) { int_is_word(n) }
  proof if stored.real.text() returns real {
    number_is_word(stored.real, real)
    if stored.imaginary.text() returns imaginary {
      number_is_word(stored.imaginary, imaginary)
      word_before(real, imaginary)
    }
  }

  match field {
    :pattern => ""
    :integer =>
      "{stored.real.to_int() else panic("the integer field is only chosen if all values fit")}"
    :real => "{stored.real}"
    :complex => "{stored.real} {stored.imaginary}"
  }
}
