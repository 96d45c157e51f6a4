// What the lines after a banner mean. Only claims use this.
import ./banner { Banner, Field, Format }
import ./matrix { Position, Shape, is_in_column_order }
import ./source { Words, data_in, file_lines }
import ./symmetry { Symmetry, is_listed }
import ./value { Value }

// The size line, and then a line for each entry.
pub spec data Body { sizes: Words, lines: List<Words> }

pub spec fn Body.of(contents: [u8]) -> Body {
  all_lines = file_lines(contents)
  lines = data_in(all_lines[min(1, all_lines.size)..])
  if lines.size == 0 {
    Body { sizes: [], lines: [] }
  } else {
    Body { sizes: lines[0], lines: lines[1..] }
  }
}

pub spec fn Body.has_sizes(self, format: Format, shape: Shape) -> Bool {
  @sizes.size == (if format is :array { 2 } else { 3 })
    and parsed_int(@sizes[0]) == shape.rows
    and parsed_int(@sizes[1]) == shape.columns
}

// An array's size line has no count.
pub spec fn Body.has_true_count(self) -> Bool {
  @sizes.size < 3 or parsed_int(@sizes[2]) == @lines.size
}

// The count is true, and every line has as many numbers as the banner calls for.
pub spec fn Body.has_form_of(self, banner: Banner) -> Bool {
  @sizes.size == (if banner.format is :array { 2 } else { 3 })
    and @has_true_count()
    and have_width_of(@lines, banner.format, banner.field)
}

pub spec fn have_width_of(lines: [Words], format: Format, field: Field) -> Bool {
  index_words = if format is :array { 0 } else { 2 }
  value_words = match field {
    :pattern => 0
    :integer | :real => 1
    :complex => 2
  }

  every words in lines { words.size == index_words + value_words }
}

pub spec fn spells_entry(
  words: Words,
  format: Format,
  field: Field,
  position: Position,
  value: Value,
) -> Bool {
  opaque
  match format {
    :array => spells_value(words, field, value)
    :coordinate => words.size >= 2
      and parsed_int(words[0]) == position.row
      and parsed_int(words[1]) == position.column
      and spells_value(words[2..], field, value)
  }
}

pub spec fn spells_value(words: Words, field: Field, value: Value) -> Bool {
  match field {
    :pattern => words.size == 0 and value.is_one()
    :integer | :real =>
      words.size == 1 and value.real.is_written_as(words[0]) and value.imaginary.exact() == 0
    :complex => words.size == 2
      and value.real.is_written_as(words[0])
      and value.imaginary.is_written_as(words[1])
  }
}

// An array's lines don't say where they belong. They're for these positions, in this order.
pub spec fn is_array_order(positions: [Position], shape: Shape, symmetry: Symmetry) -> Bool {
  is_in_column_order(positions) and every position: Position {
    positions.has(position) == (shape.contains(position) and is_listed(symmetry, position))
  }
}
