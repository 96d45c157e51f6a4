import ./document { Document }
import ./samples { file_of, written }

// Takes and returns a file in the short form that `file_of` reads.
fn rewritten(lines: Str) -> Text {
  output = written(Document.parse(file_of(lines), :reject))
  output.utf8_lossy().trim_prefix("%%MatrixMarket matrix ").trim_suffix("\n").replace("\n", "; ")
}

test "entries are sorted by column, and comments come first" {
  expect rewritten("coordinate real general; % a; 2 10 3; 1 10 1.50; % b; 2 2 0.0; 1 2 1E+3")
    == "coordinate real general; % a; % b; 2 10 3; 1 2 1e3; 2 2 0; 1 10 1.5"
}

test "a symmetry leaves only the lower triangle" {
  expect rewritten("coordinate real general; 2 2 3; 1 2 .5; 2 1 5e-1; 2 2 3")
    == "coordinate real symmetric; 2 2 2; 2 1 0.5; 2 2 3"
  expect rewritten("coordinate real general; 2 2 2; 1 2 .5; 2 1 -.5")
    == "coordinate real skew-symmetric; 2 2 1; 2 1 -0.5"
  expect rewritten("coordinate complex general; 2 2 2; 1 2 1 2; 2 1 1 -2")
    == "coordinate complex hermitian; 2 2 1; 2 1 1 -2"
  expect rewritten("coordinate pattern general; 2 2 4; 1 1; 1 2; 2 1; 2 2")
    == "coordinate pattern symmetric; 2 2 3; 1 1; 2 1; 2 2"
}

test "a matrix without gaps becomes an array" {
  expect rewritten("coordinate real general; 1 2 2; 1 2 0; 1 1 .5")
    == "array real general; 1 2; 0.5; 0"
  expect rewritten("array real general; 2 2; 1; .5; .5; 0")
    == "array real symmetric; 2 2; 1; 0.5; 0"
  expect rewritten("array real general; 2 2; 0; .5; -.5; 0")
    == "array real skew-symmetric; 2 2; 0.5"
  expect rewritten("array real general; 2 2; 0; 0; 0; 0") == "array integer skew-symmetric; 2 2; 0"
}

test "a symmetry isn't used if it would add or lose a stored zero" {
  lines = each(
    "coordinate integer general; 2 2 1; 1 2 0",
    "coordinate integer general; 2 2 1; 2 1 0",
    "coordinate integer general; 2 2 3; 1 1 0; 2 1 5; 1 2 -5",
  )
  expect rewritten(lines) == lines
}

test "the field is the narrowest that holds every value" {
  expect rewritten("array complex general; 1 1; 1.5 -0.0") == "array real symmetric; 1 1; 1.5"
  expect rewritten("array real general; 1 2; 1e3; -2.0") == "array integer general; 1 2; 1000; -2"
  expect rewritten("array real general; 1 2; 1e300; 2") == "array real general; 1 2; 1e300; 2"
}

test "the integer field stops at 64 bits" {
  lines = each(
    "array integer general; 1 2; 9223372036854775807; -9223372036854775808",
    "array real general; 1 2; 9223372036854775808; 1",
    "array real general; 1 2; 1; -9223372036854775809",
  )
  expect rewritten(lines) == lines
}

test "an empty matrix keeps its size" {
  expect rewritten("coordinate real general; 3 3 0") == "coordinate integer symmetric; 3 3 0"
  expect rewritten("coordinate pattern general; 3 2 0") == "coordinate pattern general; 3 2 0"
  expect rewritten("array real general; 0 4") == "coordinate integer general; 0 4 0"
}

test "a file in the aligned columns that libraries write" {
  lines = """
    coordinate real general
    %=========================
    %
    % | M  N  L | <--- rows, columns, entries
      5  5  8
        1     1   1.000e+00
        2     2   1.050e+01
        3     3   1.500e-02
        1     4   6.000e+00
        4     2   2.505e+02
        4     4  -2.800e+02
        4     5   3.332e+01
        5     5   1.200e+01
    """
  expect rewritten(lines)
    == "coordinate real general; %=========================; %; "
      + "% | M  N  L | <--- rows, columns, entries; 5 5 8; "
      + "1 1 1; 2 2 10.5; 4 2 250.5; 3 3 0.015; 1 4 6; 4 4 -280; 4 5 33.32; 5 5 12"
}
