import ./samples { at, file_of }

fn entries(lines: Str) -> Text {
  listed = Listing.parse(file_of(lines)) catch e { return "{e}" }
  listed.entries.map(entry => "{entry.position}={entry.value}").join(" ")
}

fn flaws(lines: Str) -> List<Flaw> { Listing.parse(file_of(lines)).flaws }

test "coordinate entries are read as they're listed" {
  expect entries("coordinate real general; 2 3 2; 2 3 1.50; 1 1 0") == "(2, 3)=1.5 (1, 1)=0"
  expect entries("coordinate complex hermitian; 2 2 1; 2 1 1 -2") == "(2, 1)=1-2i"
  expect entries("coordinate pattern general; 2 2 2; 1 2; 1 2") == "(1, 2)=1 (1, 2)=1"
}

test "an array is read in column order" {
  expect entries("array integer general; 2 2; 1; 2; 3; 4") == "(1, 1)=1 (2, 1)=2 (1, 2)=3 (2, 2)=4"
  expect entries("array real symmetric; 2 2; 1; 2; 3") == "(1, 1)=1 (2, 1)=2 (2, 2)=3"
  expect entries("array real skew-symmetric; 3 3; 1; 2; 3") == "(2, 1)=1 (3, 1)=2 (3, 2)=3"
}

test "a huge size costs nothing" {
  huge = Int.max_value()
  expect entries("coordinate real general; {huge} {huge} {huge}; {huge} 1 5") == "({huge}, 1)=5"
  expect entries("array real general; 0 {huge}") == ""
  expect entries("array real general; {huge} 0") == ""
  expect entries("array real symmetric; {huge} {huge}; 1")
    .starts_with("line 3: the file has 1 value,")
}

test "a header that misdescribes the file is noted" {
  expect flaws("coordinate integer symmetric; 2 2 2; 1 1 +1; 2 1 -2") == []
  expect flaws("array real general; 2 2 1; 1 1 5") == [:wrong_format(:array, :coordinate)]
  expect flaws("coordinate real general; 1 1; 5") == [:wrong_format(:coordinate, :array)]
  expect flaws("coordinate real general; 2 2 3; 1 1 5") == [:wrong_count(3, 1)]
  expect flaws("coordinate real general; 2 2 0; 1 1 5") == [:wrong_count(0, 1)]
  expect flaws("coordinate pattern general; 2 2 1; 1 1 5") == [:wrong_field(:pattern, :real)]
  expect flaws("coordinate real general; 2 2 1; 1 1") == [:wrong_field(:real, :pattern)]
  expect flaws("array real general; 1 1; 5 6") == [:wrong_field(:real, :complex)]
  expect flaws("array integer general; 3 1; 5; 6.0; 7.5") == [:not_an_integer(4)]
  expect flaws("array real hermitian; 1 1; 5") == [:hermitian_but_not_complex]
  expect flaws("coordinate real symmetric; 2 3 0")
    == [:not_square(:symmetric, Shape { rows: 2, columns: 3 })]
  expect flaws("coordinate real skew-symmetric; 2 2 1; 2 2 0")
    == [:outside_triangle(:skew, 3, at(2, 2))]
  expect flaws("array real symmetric; 2 2; 1; 2; 2; 4")
    == [:outside_triangle(:symmetric, 5, at(1, 2))]
}

test "a mistake in the header is refused with its line" {
  expect entries("array real general; % hello") == "line 2: the file ends before its size line"
  expect entries("array real general; 2")
    == "line 2: expected 'ROWS COLUMNS ENTRIES', or 'ROWS COLUMNS' for an array"
  expect entries("array real general; -2 2")
    == "line 2: the number of rows is '-2', but has to be from 0 to {Int.max_value()}"
  expect entries(
    each("coordinate pattern skew-symmetric; 2 2 1; 2 1", "array pattern general; 0 0")
  ) == "line 1: a pattern can't be skew-symmetric or an array"
}

test "so is a mistake in the entries" {
  start = "coordinate real general; 2 3 2; 1 1 1"
  expect entries("{start}; 3 1 1") == "line 4: the row is '3', but has to be from 1 to 2"
  expect entries("{start}; 1 0 1") == "line 4: the column is '0', but has to be from 1 to 3"
  expect entries("{start}; 1 2") == "line 4: expected 3 numbers, but found 2"
  expect entries("{start}; 1 2 3 4") == "line 4: expected 3 numbers, but found 4"
  expect entries("{start}; 1 2 1,5") == "line 4: '1,5' isn't a decimal number"
  expect entries("coordinate pattern general; 1 1 1; 1")
    == "line 3: expected 2 numbers, but found 1"
  expect entries("array real general; 2 2; 1; 2; 3")
    == "line 5: the file has 3 values, but a general 2 x 2 array needs 4"
}
