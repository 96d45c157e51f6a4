import ./banner { Banner }
import ./document { Document }
import ./drawn_files { Sample, banner_text }
import ./duplicates { Policy }
import ./model { expected_rewrite }
import ./round_trip { expect_round_trip }
import ./samples { file_of, matrix_of, written }

test "blank lines are skipped, comments are kept, and both are counted" {
  contents = concat([byte_order_mark, "% caf", [u8(0xe9)], "\r\n\n \t1\t 2 \r\n  % late\n3"])
  var input = Source.new(contents)
  expect input.next_line() == Line { number: 3, words: ["1", "2"] }
  expect input.next_line() == Line { number: 5, words: ["3"] }
  expect input.next_line() is none
  expect input.comments == [concat(["% caf", [u8(0xe9)]]), concat(["% late"])]
}

test "data has to be text" {
  contents: List<u8> = ['\n', 0xff]
  var input = Source.new(contents)
  expect input.next_line() fails Invalid { line: 2, reason: "this isn't text" }
}

expect quoted("x".repeat(1000)) == "'{"x".repeat(40)}...'"

test "comments anywhere are kept in order, and spacing changes nothing" (
  sample: Sample,
  remarks: List<List<u8>?>,
) {
  space = each(" ", " \t ")
  ending = each("\n", " \r\n\r\n")
  var input = List<u8>(), comments = List<u8>()
  for index, line in sample.file().text().lines() {
    input.append(concat([space, line.replace(" ", space), ending]))
    some(some(remark)) = remarks.get(index) else continue
    comment = concat(["%", remark.replace("\n", ""), "."])

    if has_banner(comment) { continue }  // The tests below have those.

    input.append(concat([space, comment, ending]))
    comments.append(concat([comment, "\n"]))
  }

  plain = expected_rewrite(sample)
  (first_line, some(body)) = plain.cut('\n') else panic("a file has a size line")
  expect written(Document.parse(input, :last)) == concat([first_line, "\n", comments, body])
}

// The rest of this file is about second banners.

fn parsed(lines: Str) -> Document { Document.parse(file_of(lines), :reject) }

test "a second file's size line isn't taken for an entry" {
  second = file_of("coordinate real general; 3 3 1; 2 2 6")
  expect parsed("coordinate real general; 3 3 1; 1 1 5; {second}") fails Invalid {
    line: 4,
    reason: "a second matrix begins here",
  }
}

test "a second banner may have one %, any case, and other words before it" {
  start = "coordinate real general; 3 3 1"
  expect parsed(
    "{start}; 1 1 5; %MatrixMarket matrix coordinate real general; 3 3 1; 2 1 7"
  ) fails Invalid { line: 4, reason: "a second matrix begins here" }
  expect parsed("{start}; % was %%matrixmarket  MATRIX Array; 1 1 5") fails Invalid {
    line: 3,
    reason: "a second matrix begins here",
  }
}

test "a comment that only starts like a banner isn't one" {
  comment = each("%%MatrixMarket.", "%%MatrixMarket matrix ends right here")
  expect parsed("coordinate real general; 3 3 1; 1 1 5; {comment}").matrix
    == matrix_of([(1, 1, "5")])
}

test "a banner above the size line is kept as a comment, and so is part of one" {
  above = "coordinate real general; % was %%MatrixMarket matrix array real general"
  unmarked = "% a MatrixMarket matrix coordinate file"
  unfinished = "% the %MatrixMarket matrix ends here"
  file = parsed("{above}; 3 3 1; {unmarked}; 2 1 0.5; {unfinished}")
  expect file.flaws == []
  expect written(file).utf8_lossy() == file_of("{above}; {unmarked}; {unfinished}; 3 3 1; 2 1 0.5")
}

// A slow model of `holds_banner`, which tries every place where a banner could start.
fn has_banner(comment: [u8]) -> Bool {
  for start in comment.find_all_bytes("%") {
    rest = comment[start..].utf8_lossy().lower_ascii()
    if rest.words().list() is ["%matrixmarket", "matrix", "coordinate" | "array", ..] {
      return true
    }
  }

  false
}

// What a file ends with.
type Ending = line_break | data | comment

test "any two files that are joined are refused at the join" (
  first: Sample,
  remark: List<u8>,
  second: Sample,
  policy: Policy,
) {
  whole = first.file().text()
  start = match each(Ending.all) {
    :line_break => concat([whole])
    :data => concat([whole.trim_suffix("\n")])
    :comment => concat([whole, "%", remark.replace("\n", "")])
  }

  rest = second.file().text()
  joined = concat([start, each(rest, rest.lower_ascii(), " {rest}", "\u{feff}{rest}", rest[1..])])
  _ = Document.parse(joined, policy) catch mistake {
    expect mistake.line == start.count(byte => byte == '\n') + 1
  }

  expect Document.parse(joined, policy) fails _
}

// Each list has words that belong at that place in a banner, and near misses.
const banner_words: List<List<Text>> = [
  ["%MatrixMarket", "%%matrixmarket", "%MATRIXMARKET", "MatrixMarket", "%MatrixMarkets"],
  ["matrix", "MATRIX", "matrixes", "a matrix"],
  ["coordinate", "Array", "arrays", ""],
]

const gaps: List<Text> = [" ", "\t", " \r ", "  ", ""]

data Phrase { before: List<u8>, words: [(u8, u8); 3] }

test "a comment below the size line is refused just when it holds a banner" (phrases: [Phrase; 2]) {
  var comment: List<u8> = ['%']
  for phrase in phrases {
    comment.extend(phrase.before.replace("\n", ""))
    for place, (word, gap) in phrase.words {
      comment.extend(banner_words[place][Int(word) % banner_words[place].size])
      comment.extend(gaps[Int(gap) % gaps.size])
    }
  }

  input =
    concat([file_of(each("coordinate real general; 3 3 0", "array real general; 0 0")), comment])
  if has_banner(comment) {
    expect Document.parse(input, :reject) fails Invalid {
      line: 3,
      reason: "a second matrix begins here",
    }
  } else {
    expect Document.parse(input, :reject).comments == [concat([comment.trim()])]
  }
}

// Tools that keep a file's comments may keep its old banner among them.
test "another banner above the size line is only a comment" (sample: Sample, other: Banner) {
  text = sample.file().text()
  (own_banner, some(body)) = text.cut('\n') else panic("a file has a size line")
  commented = Document.parse("{own_banner}\n{file_of(banner_text(other))}{body}", :sum)
  expect commented.matrix == Document.parse(text, :sum).matrix
  expect_round_trip(commented)
}
