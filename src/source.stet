// Splits a file into comments and numbered lines of words.
import ./number { Number }

// A mistake that stops a file from being read.
pub data Invalid { line: Int, reason: Text }

pub Invalid is Shown {
  fn text(self) -> Text { "line {@line}: {@reason}" }
}

pub type Source {
  rest: [u8],
  pub readonly line_number: Int = 0,
  pub readonly comments: List<List<u8>> = [],  // These are bytes, since old files aren't UTF-8.
}

pub data Line { number: Int, words: List<Str> }

const byte_order_mark: [u8; 3] = [0xef, 0xbb, 0xbf]

pub fn Source.new(contents: [u8]) -> Source {
  Source { rest: contents.strip_prefix(byte_order_mark) else contents }
}

// Returns the next line that isn't blank, without the spaces around it.
pub fn Source.next_raw(edit self) -> [u8]? {
  while not @rest.is_empty() {
    (line, after) = @rest.cut('\n')
    @rest = after else @rest[@rest.size..]
    @line_number += 1
    if not line.trim().is_empty() { return line.trim() }
  }

  none
}

// Returns the next line of data, and keeps any comments that come before it.
pub fn Source.next_line(edit self) -> Line? {
  loop {
    raw = try @next_raw()
    if raw.starts_with("%") {
      @comments.push(raw)
      continue
    }

    text = raw.utf8() else fail Invalid { line: @line_number, reason: "this isn't text" }
    return Line { number: @line_number, words: text.words().list() }
  }
}

pub fn Line.invalid(self, reason: Str) -> Invalid { Invalid { line: @number, reason } }

pub fn Line.number_at(self, index: Size) -> Number {
  Number.parse(@words[index]) catch e { fail @invalid("{quoted(@words[index])} {e.reason}") }
}

// Reads an integer from `low` to `high`. `what` names it in the message.
pub fn Line.int_at(self, index: Size, what: Str, low: Int, high: Int) -> Int {
  if @words[index].to_int() is some(n) and low <= n <= high { return n }
  fail @invalid("the {what} is {quoted(@words[index])}, but has to be from {low} to {high}")
}

const max_quoted_bytes = 40

pub fn quoted(word: Str) -> Text {
  if word.size <= max_quoted_bytes {
    "'{word}'"
  } else {
    "'{word.first_bytes(max_quoted_bytes)}...'"
  }
}
