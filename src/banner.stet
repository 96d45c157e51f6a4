// A file's first line, as in "%%MatrixMarket matrix coordinate real general".
import ./source { Invalid, Line, Source, Words, is_comment, quoted }
import ./symmetry { Symmetry }

pub table Format | index_words: Size {
  coordinate     | 2
  array          | 0
}

// These are in order, from the narrowest to the widest.
pub table Field | value_words: Size {
  pattern       | 0
  integer       | 1
  real          | 1
  complex       | 2
}

pub data Banner { format: Format, field: Field, symmetry: Symmetry }

pub Banner is Shown {
  fn text(self) -> Text { "{@format.name} {@field.name} {@symmetry.word}" }
}

pub fn Banner.line(self) -> Text {
  claim is_comment(result)

  "%%MatrixMarket matrix {self}"
}

// Case and spacing don't matter.
pub spec fn Banner.is_named_by(self, line: [u8]) -> Bool {
  opaque
  symmetry = if @symmetry is :skew { "skew-symmetric" } else { @symmetry.name }
  expected: Words = ["%%matrixmarket", "matrix", @format.name, @field.name, symmetry]
  line.utf8_lossy().bytes.lower_ascii().word_list() == expected
}

pub fn Banner.read(edit input: Source) -> Banner {
  claim if succeeds {
    (old input).lines_left().first() is some(first) and result.is_named_by(first)
  }

  claim if succeeds {
    (old input).lines_left().size > 0 and input.lines_left() == (old input).lines_left()[1..]
  }

  expected = "expected '%%MatrixMarket matrix FORMAT FIELD SYMMETRY'"
  raw = input.next_raw() else fail Invalid { line: 1, reason: "the file is empty" }
  text = raw.utf8_lossy().lower_ascii()
  line = Line { number: input.line_number, words: text.words().list() }
  ["%%matrixmarket", "matrix", format, field, kind] = line.words else fail line.invalid(expected)
  Banner {
    format: Format.from_name(format) else fail line.invalid("unknown format {quoted(format)}"),
    field: Field.from_name(field) else fail line.invalid("unknown field {quoted(field)}"),
    symmetry: Symmetry.all.first_where(known => known.word == kind)
      else fail line.invalid("unknown symmetry {quoted(kind)}"),
  }
}
