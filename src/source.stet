// Splits a file into comments and numbered lines of words.
import ./number { Number }

// A mistake that stops a file from being read.
pub data Invalid { line: Int, reason: Text }

pub Invalid is Shown {
  fn text(self) -> Text { "line {@line}: {@reason}" }
}

pub type Source {
  rest: [u8],
  has_read_data: Bool = false,
  pub readonly line_number: Int = 0,
  pub readonly comments: List<List<u8>> = [],  // These are bytes, since old files aren't UTF-8.
}
  claim are_comments(@comments)

pub data Line { number: Int, words: List<Str> }

const byte_order_mark: [u8; 3] = [0xef, 0xbb, 0xbf]

pub type Words = List<List<u8>>

// A file's lines that aren't blank, without the spaces around them.
pub spec fn file_lines(contents: [u8]) -> List<List<u8>> {
  lines_of(if contents.starts_with([0xef, 0xbb, 0xbf]) { contents[3..] } else { contents })
}

pub spec fn lines_of(text: [u8]) -> List<List<u8>> {
  opaque
  text.parts('\n').map(line => line.trim()).filter(line => line.size > 0)
}

// The words of each line that isn't a comment.
pub spec fn data_in(lines: [List<u8>]) -> List<Words> {
  opaque
  lines.filter(line => not line.starts_with("%")).map(line => line.word_list())
}

// These can be written back without adding a line of data.
pub spec fn are_comments(lines: [List<u8>]) -> Bool {
  every line in lines { is_comment(line) }
}

pub spec fn is_comment(line: [u8]) -> Bool { line.starts_with("%") and not line.has('\n') }

pub spec fn Source.lines_left(self) -> List<List<u8>> { lines_of(@rest) }
pub spec fn Source.data_left(self) -> List<Words> { data_in(@lines_left()) }
pub spec fn Line.as_words(self) -> Words { @words.map(word => word.bytes) }

pub fn Source.new(contents: [u8]) -> Source {
  claim result.lines_left() == file_lines(contents)

  Source { rest: contents.strip_prefix(byte_order_mark) else contents }
}

// Returns the next line that isn't blank, without the spaces around it.
pub fn Source.next_raw(edit self) -> [u8]? {
  claim if result is some(line) {
    (old self).lines_left() == [line] + @lines_left() and not line.has('\n')
  } else {
    (old self).lines_left().size == 0
  }

  while not @rest.is_empty() {
    invariant @lines_left() == (old self).lines_left()

    proof first_line_and_rest(@rest)
    (line, after) = @rest.cut('\n')
    @rest = after else @rest[@rest.size..]
    @line_number += 1
    if not line.trim().is_empty() { return line.trim() }
  }

  none
}

proof fn first_line_and_rest(text: [u8]) {
  spec first = text.cut('\n').0.trim()
  spec rest = lines_of(text.cut('\n').1 else [])
  claim lines_of(text) == if first.size > 0 { [first] + rest } else { rest }

  if text.cut('\n').1 is some(after) {
    prove text.parts('\n') == [text.cut('\n').0] + after.parts('\n')
  }
}

// Returns the next line of data, and keeps any comments that come before it.
pub fn Source.next_line(edit self) -> Line? {
  // No line of data is skipped, repeated or changed.
  claim if succeeds {
    if result is some(line) {
      (old self).data_left() == [line.as_words()] + @data_left()
    } else {
      (old self).data_left().size == 0
    }
  }

  loop {
    raw = try @next_raw()
    if raw.starts_with("%") {
      // As a comment, a banner would hide that the next size line isn't an entry.
      if @has_read_data and holds_banner(raw) {
        fail Invalid { line: @line_number, reason: "a second matrix begins here" }
      }

      @comments.push(raw)
      continue
    }

    @has_read_data = true
    text = raw.utf8() else fail Invalid { line: @line_number, reason: "this isn't text" }
    return Line { number: @line_number, words: text.words().list() }
  }
}

// A banner may start anywhere, even inside a word, since a file that's joined to another may end in
// a comment with no line break. It counts even if its field or symmetry is misspelled.
fn holds_banner(comment: [u8]) -> Bool {
  var two_back = comment[..0], one_back = comment[..0]
  for word in comment.words() {
    if two_back.ends_with_no_case_ascii("%MatrixMarket")
        and one_back.equals_no_case_ascii("matrix")
        and (word.equals_no_case_ascii("coordinate") or word.equals_no_case_ascii("array")) {
      return true
    }

    two_back = one_back
    one_back = word
  }

  false
}

pub fn Line.invalid(self, reason: Str) -> Invalid { Invalid { line: @number, reason } }

pub fn Line.number_at(self, index: Size) -> Number {
  claim if succeeds { result.is_written_as(@as_words()[index]) }

  Number.parse(@words[index]) catch e { fail @invalid("{quoted(@words[index])} {e.reason}") }
}

// Reads an integer from `low` to `high`. `what` names it in the message.
pub fn Line.int_at(self, index: Size, what: Str, low: Int, high: Int) -> Int {
  claim if succeeds {
    parsed_int(@as_words()[index]) == result and low <= result <= high
  }

  if @words[index].to_int() is some(n) and low <= n <= high { return n }
  fail @invalid("the {what} is {quoted(@words[index])}, but has to be from {low} to {high}")
}

const max_quoted_bytes = 40

pub fn quoted(word: Str) -> Text {
  if word.size <= max_quoted_bytes {
    "'{word}'"
  } else {
    "'{word.first_bytes(max_quoted_bytes)}...'"
  }
}
