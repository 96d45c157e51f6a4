// Lemmas about how written lines split back into words.
part of writer

spec fn is_word(text: [u8]) -> Bool {
  text.size > 0 and every byte in text { byte > '%' }
}

// A line of data, without its line break.
spec fn is_data(text: [u8]) -> Bool {
  text.size > 0 and text[0] > '%' and text[text.size - 1] > '%' and not text.has('\n')
}

spec fn is_data_line(line: [u8]) -> Bool { line.ends_with("\n") and is_data(line[..line.size - 1]) }
spec fn words_on(line: [u8]) -> Words { line[..max(line.size - 1, 0)].word_list() }

proof fn number_is_word(number: Number, word: [u8]) {
  require number.is_written_as(word)
  claim is_word(word) and word.word_list() == [word]

  written = Spelling.of(word)
  prove written.is_valid()
  one_word(word)
}

proof fn int_is_word(n: Int) {
  spec word = signed_decimal(n)
  claim is_word(word) and word.word_list() == [word] and parsed_int(word) == n
}

proof fn one_word(word: [u8]) {
  require is_word(word)
  claim word.word_list() == [word]
}

proof fn word_before(word: [u8], rest: [u8]) {
  spec line = word + " " + rest

  require is_word(word), is_data(rest)

  claim is_data(line) and line.word_list() == [word] + rest.word_list()
}

// Two indexes or sizes, and perhaps more words after them.
proof fn pair_before(first: Int, second: Int, rest: [u8]) {
  spec pair = signed_decimal(first) + " " + signed_decimal(second)
  spec words = [signed_decimal(first), signed_decimal(second)]
  claim parsed_int(words[0]) == first and parsed_int(words[1]) == second
  claim is_data_line(pair + "\n") and words_on(pair + "\n") == words
  claim if is_data(rest) {
    is_data_line(pair + " " + rest + "\n")
      and words_on(pair + " " + rest + "\n") == words + rest.word_list()
  }

  if is_data(rest) { word_before(words[0], words[1] + " " + rest) }
}

spec fn data_of(text: [u8]) -> List<Words> {
  opaque
  data_in(lines_of(text))
}

proof fn parts_join(first: [u8], second: [u8]) {
  decreases first.size
  claim (first + "\n" + second).parts('\n') == first.parts('\n') + second.parts('\n')

  end = first.find_or_end('\n')
  if end < first.size { parts_join(first[end + 1..], second) }
}

proof fn lines_join(first: [u8], second: [u8]) {
  claim lines_of(first + "\n" + second) == lines_of(first) + lines_of(second)

  parts_join(first, second)
}

proof fn after_line(text: [u8], line: [u8]) {
  require text.size == 0 or text.ends_with("\n"), line.size > 0, line[0] > ' ', not line.has('\n')
  claim lines_of(text + line + "\n") == lines_of(text) + [line.trim()]

  prove lines_of([]).size == 0 and lines_of(line) == [line.trim()]

  lines_join(line, [])
  if text.size > 0 {
    start = text[..text.size - 1]
    lines_join(start, [])
    lines_join(start, line + "\n")
  }
}

proof fn after_comment(text: [u8], comment: [u8]) {
  require text.size == 0 or text.ends_with("\n"), is_comment(comment)
  claim data_of(text + comment + "\n") == data_of(text)
  claim data_of([]).size == 0

  after_line(text, comment)
  prove comment.trim().starts_with("%")
}

proof fn after_data(text: [u8], line: [u8]) {
  require text.ends_with("\n"), is_data_line(line)
  claim data_of(text + line) == data_of(text) + [words_on(line)]

  content = line[..line.size - 1]
  after_line(text, content)
  prove content.trim() == content and text + line == text + content + "\n"
}

// A banner looks like a comment, so it adds nothing to the data.
proof fn body_is_data(text: [u8]) {
  require text.starts_with("%"), data_of(text).size > 0
  claim Body.of(text) == Body { sizes: data_of(text)[0], lines: data_of(text)[1..] }

  lines = lines_of(text)
  prove lines.size > 0 and lines[0].starts_with("%")
  prove data_in(lines) == data_in(lines[1..])
}
