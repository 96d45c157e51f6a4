// How a decimal number may be written, and what it then stands for. Only claims use this.

// The pieces of a number such as -1.50D+03, any of which may be empty.
pub spec data Spelling {
  sign: List<u8> = [],
  whole: List<u8> = [],
  point: List<u8> = [],
  fraction: List<u8> = [],
  letter: List<u8> = [],
  exponent: List<u8> = [],
}

pub spec fn Spelling.word(self) -> [u8] {
  @sign + @whole + @point + @fraction + @letter + @exponent
}

pub spec fn Spelling.is_valid(self) -> Bool {
  (@sign == "" or @sign == "+" or @sign == "-")
    and are_digits(@whole)
    and (@point == "." or (@point == "" and @fraction == ""))
    and are_digits(@fraction)
    and @whole.size + @fraction.size > 0
    and is_suffix(@letter, @exponent)
}

// An exponent needs a letter or a sign before its digits.
pub spec fn is_suffix(letter: [u8], exponent: [u8]) -> Bool {
  if exponent == "" { return letter == "" }
  parsed_int(exponent) is not none
    and if letter == "" {
      exponent[0] is '+' | '-'
    } else {
      letter.size == 1 and is_exponent_letter(letter[0])
    }
}

pub spec fn are_digits(text: [u8]) -> Bool {
  every byte in text { '0' <= byte <= '9' }
}

spec fn is_exponent_letter(byte: u8) -> Bool { byte is 'e' | 'E' | 'd' | 'D' | 'q' | 'Q' }

// A spelling stands for `count() * 10^unit()`.
pub spec fn Spelling.count(self) -> Int {
  magnitude = value_of_digits(@whole + @fraction, 10)
  if @sign == "-" { -magnitude } else { magnitude }
}

pub spec fn Spelling.unit(self) -> Int { @written_exponent() - @fraction.size }
pub spec fn Spelling.written_exponent(self) -> Int { parsed_int(@exponent) else 0 }

// Cuts any word into pieces. By `has_one_spelling`, they're valid if any others would be.
pub spec fn Spelling.of(word: [u8]) -> Spelling {
  claim result.word() == word

  unsigned = word[sign_size(word)..]
  end = unsigned.skip(0, ascii_set("0123456789."))
  significand = unsigned[..end]
  suffix = unsigned[end..]
  point = significand.find_or_end('.')
  after_point = min(point + 1, end)
  Spelling {
    sign: word[..sign_size(word)],
    whole: significand[..point],
    point: significand[point..after_point],
    fraction: significand[after_point..],
    letter: suffix[..letter_size(suffix)],
    exponent: suffix[letter_size(suffix)..],
  }
}

pub spec fn sign_size(word: [u8]) -> Int { Int(word.size > 0 and word[0] is '+' | '-') }

pub spec fn letter_size(suffix: [u8]) -> Int {
  Int(suffix.size > 0 and is_exponent_letter(suffix[0]))
}

// No word can be read in two ways.
pub proof fn has_one_spelling(spelling: Spelling) {
  require spelling.is_valid()
  claim Spelling.of(spelling.word()) == spelling

  word = spelling.word()
  significand = spelling.whole + spelling.point + spelling.fraction
  suffix = spelling.letter + spelling.exponent
  prove every byte in significand { byte is '0'..='9' | '.' }
  prove word == spelling.sign + (significand + suffix)
  prove sign_size(word) == spelling.sign.size
  unsigned = word[sign_size(word)..]
  prove unsigned == significand + suffix
  end = unsigned.skip(0, ascii_set("0123456789."))
  prove end == significand.size
}
