// Lemmas about how written lines split back into words.
part of writer

spec fn is_word(text: [u8]) -> Bool {
  text.size > 0 and every byte in text { byte > '%' }
}

// A line of data, without its line break.
spec fn is_data(text: [u8]) -> Bool {
  text.size > 0 and text[0] > '%' and text[text.size - 1] > '%' and not text.has('\n')
}

spec fn is_data_line(line: [u8]) -> Bool { line.ends_with("\n") and is_data(line[..line.size - 1]) }
spec fn words_on(line: [u8]) -> Words { line[..max(line.size - 1, 0)].word_list() }

proof fn number_is_word(number: Number, word: [u8]) {
  require number.is_written_as(word)
  claim is_word(word) and word.word_list() == [word]

  written = Spelling.of(word)
  prove written.is_valid()
  prove every byte in written.exponent { byte > '%' }
  prove is_word(written.word())
  one_word(word)
}

proof fn int_is_word(n: Int) {
  spec word = signed_decimal(n)
  claim is_word(word) and word.word_list() == [word] and parsed_int(word) == n

  int_reads_back(n, 0)
  one_word(word)
}

proof fn one_word(word: [u8]) {
  require is_word(word)
  claim word.word_list() == [word]
}

proof fn word_before(word: [u8], rest: [u8]) {
  spec line = word + " " + rest

  require is_word(word), is_data(rest)

  claim is_data(line) and line.word_list() == [word] + rest.word_list()

  prove line.word_start(0) == 0 and line.word_end(1) == word.size
  prove line[..word.size] == word and line[word.size..] == " " + rest
  space_before(rest)
}

proof fn space_before(rest: [u8]) {
  require is_data(rest)
  claim (" " + rest).word_list() == rest.word_list()

  spaced = " " + rest
  end = rest.word_end(1)
  prove rest.word_start(0) == 0 and spaced.word_start(0) == 1
  prove spaced.word_end(2) == end + 1
  prove spaced[1..end + 1] == rest[..end] and spaced[end + 1..] == rest[end..]
}

// Two indexes or sizes, and perhaps more words after them.
proof fn pair_before(first: Int, second: Int, rest: [u8]) {
  spec pair = signed_decimal(first) + " " + signed_decimal(second)
  spec words = [signed_decimal(first), signed_decimal(second)]
  claim parsed_int(words[0]) == first and parsed_int(words[1]) == second
  claim is_data_line(pair + "\n") and words_on(pair + "\n") == words
  claim if is_data(rest) {
    is_data_line(pair + " " + rest + "\n")
      and words_on(pair + " " + rest + "\n") == words + rest.word_list()
  }

  int_is_word(first)
  int_is_word(second)
  word_before(words[0], words[1])
  if is_data(rest) {
    word_before(words[1], rest)
    word_before(words[0], words[1] + " " + rest)
    prove pair + " " + rest == words[0] + " " + (words[1] + " " + rest)
  }
}
