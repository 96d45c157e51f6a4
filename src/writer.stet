// Writes a matrix as a Matrix Market file, in a form that holds it exactly.
part proofs/lines

import ./banner { Banner, Field, Format }
import ./compact { can_hold_value, holds_exactly }
import ./file_body { Body, is_array_order, spells_entry, spells_value }
import ./matrix { Matrix, Position, Shape }
import ./number { Number }
import ./source { Words, are_comments, data_in, is_comment, lines_of }
import ./spelling { Spelling }
import ./value { Value }

// The result is a record of all that was passed to `add`, which only claims can read.
pub fn write<E>(
  a: Matrix,
  form: Banner,
  comments: [List<u8>],
  add: fn([u8]) fails E,
) -> ProofOnly<List<u8>> {
  proved require holds_exactly(form, a)
  proved require are_comments(comments)
  claim if succeeds and compact.listed_positions(a, form.symmetry) returns listed {
    result.starts_with(form.line() + "\n") and lists_entries(Body.of(result), form, a, listed)
  }

  // A general file leaves no entry for its reader to fill in.
  claim if succeeds and form.symmetry is :general {
    every position, stored in a.entries {
      any words in Body.of(result).lines {
        spells_entry(words, form.format, form.field, position, stored)
      }
    }
  }

  positions = compact.listed_positions(a, form.symmetry)

  var sent: ProofOnly<List<u8>> = proof_only([])
  send("{form.line()}\n", add, edit sent)
  proof after_comment([], form.line())
  for comment in comments {
    invariant sent.starts_with(form.line() + "\n")
      and sent.ends_with("\n")
      and data_of(sent).size == 0

    proof after_comment(sent, comment)
    send(concat([comment, "\n"]), add, edit sent)
  }

  sizes = size_line(form.format, a.shape, positions.size)
  proof after_data(sent, sizes)
  send(sizes, add, edit sent)
  for done, position in positions {
    invariant sent.starts_with(form.line() + "\n") and sent.ends_with("\n")
    invariant data_of(sent).size == done + 1 and data_of(sent)[0] == words_on(sizes)
    invariant every index in 0..done {
      spells_entry(
        data_of(sent)[index + 1],
        form.format,
        form.field,
        positions[index],
        a.entries[positions[index]],
      )
    }

    line = entry_line(form, position, a.entries[position])
    proof after_data(sent, line)
    send(line, add, edit sent)
  }

  proof body_is_data(sent)
  sent
}

// All output has to go through here, since the claims only see what's recorded.
fn send<E>(piece: [u8], add: fn([u8]) fails E, edit sent: ProofOnly<List<u8>>) {
  add(piece)
  sent = proof_only(sent + piece)
}

// The size line is true, and there's a line for each of these positions, and no other.
spec fn lists_entries(body: Body, form: Banner, a: Matrix, positions: [Position]) -> Bool {
  body.has_sizes(form.format, a.shape)
    and body.has_true_count()
    and (form.format is :coordinate or is_array_order(positions, a.shape, form.symmetry))
    and body.lines.size == positions.size
    and every index, position in positions {
      a.entries.get(position) is some(stored)
        and spells_entry(body.lines[index], form.format, form.field, position, stored)
    }
}

fn size_line(format: Format, shape: Shape, count: Int) -> Text {
  claim is_data_line(result)
    and Body { sizes: words_on(result), lines: [] }.has_sizes(format, shape)
  claim if format is :coordinate { parsed_int(words_on(result)[2]) == count }

  proof {
    int_is_word(count)
    pair_before(shape.rows, shape.columns, signed_decimal(count))
  }

  match format {
    :coordinate => "{shape.rows} {shape.columns} {count}\n"
    :array => "{shape.rows} {shape.columns}\n"
  }
}

fn entry_line(form: Banner, position: Position, stored: Value) -> Text {
  proved require can_hold_value(form.field, stored)
  proved require form.format is :coordinate or form.field is not :pattern
  claim is_data_line(result)
  claim spells_entry(words_on(result), form.format, form.field, position, stored)

  words = value_words(stored, form.field)
  proof pair_before(position.row, position.column, words)
  match form.format {
    :coordinate if form.field is :pattern => "{position.row} {position.column}\n"
    :coordinate => "{position.row} {position.column} {words}\n"
    :array => "{words}\n"
  }
}

fn value_words(stored: Value, field: Field) -> Text {
  proved require can_hold_value(field, stored)
  claim field is :pattern or is_data(result)
  claim spells_value(result.bytes.word_list(), field, stored)

  // Other readers refuse an integer that has a point or an exponent.
  claim if field is :integer { parsed_int(result) is not none }

  proof if stored.real.text() returns real {
    number_is_word(stored.real, real)
    if stored.imaginary.text() returns imaginary { number_is_word(stored.imaginary, imaginary) }
  }

  match field {
    :pattern => ""
    :integer =>
      "{stored.real.to_int() else panic("the integer field is only chosen if all values fit")}"
    :real => "{stored.real}"
    :complex => "{stored.real} {stored.imaginary}"
  }
}
