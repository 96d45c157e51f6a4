fn outcome(text: Str) -> Text {
  var input = Source.new(text)
  "{Banner.read(edit input) catch e { return "{e}" }}"
}

test "every banner reads back" {
  written = Banner {
    format: each(Format.all),
    field: each(Field.all),
    symmetry: each(Symmetry.all),
  }

  line = written.line()
  var input = Source.new(line)
  expect Banner.read(edit input) == written
}

test "case and spacing don't matter" {
  expect outcome("%%matrixmarket  MATRIX\tArray Real Skew-Symmetric \r\n")
    == "array real skew-symmetric"
}

test "anything else is refused" {
  expected = "line 1: expected '%%MatrixMarket matrix FORMAT FIELD SYMMETRY'"
  expect outcome("") == "line 1: the file is empty"
  expect outcome("2 2 0") == expected
  expect outcome("%%MatrixMarket matrix array real") == expected
  expect outcome("%%MatrixMarket vector array real general") == expected
  expect outcome("%%MatrixMarket matrix dense real general") == "line 1: unknown format 'dense'"
  expect outcome("%%MatrixMarket matrix array float general") == "line 1: unknown field 'float'"
  expect outcome("%%MatrixMarket matrix array real skew") == "line 1: unknown symmetry 'skew'"
}
