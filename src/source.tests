test "blank lines are skipped, comments are kept, and both are counted" {
  contents = concat([byte_order_mark, "% caf", [u8(0xe9)], "\r\n\n \t1\t 2 \r\n  % late\n3"])
  var input = Source.new(contents)
  expect input.next_line() == Line { number: 3, words: ["1", "2"] }
  expect input.next_line() == Line { number: 5, words: ["3"] }
  expect input.next_line() is none
  expect input.comments == [concat(["% caf", [u8(0xe9)]]), concat(["% late"])]
}

test "data has to be text" {
  contents: List<u8> = ['\n', 0xff]
  var input = Source.new(contents)
  expect input.next_line() fails Invalid { line: 2, reason: "this isn't text" }
}

expect quoted("x".repeat(1000)) == "'{"x".repeat(40)}...'"
