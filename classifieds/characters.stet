// Sorts characters by what a reader sees of them.

import unicode

// People paste the empty braille cell and the Hangul fillers to get a space that isn't trimmed.
pub fn is_blank(char: Char) -> Bool {
  char.is_space() or char is '\u{2800}' | '\u{115f}' | '\u{1160}' | '\u{3164}' | '\u{ffa0}'
}

pub fn is_visible(char: Char) -> Bool {
  not is_blank(char) and not unicode.is_default_ignorable(char)
}

// Unlike a blank, such a character leaves no gap.
pub fn is_invisible(char: Char) -> Bool {
  not is_blank(char) and unicode.is_default_ignorable(char)
}

pub fn is_alphanumeric(char: Char) -> Bool { unicode.is_letter(char) or unicode.is_digit(char) }

// An accent, a tone mark or anything else that's set on the character before it.
pub fn is_combining(char: Char) -> Bool {
  unicode.category(char) is :nonspacing_mark | :spacing_mark | :enclosing_mark
}

pub fn is_line_break(char: Char) -> Bool {
  char is '\n'..='\r' | '\u{85}' | '\u{2028}' | '\u{2029}'
}

// The plain character that `char` stands for in a phone number, such as 7 for 𝟕 or ٧.
pub fn as_dialled(char: Char) -> Char {
  claim result.to_digit(10) == unicode.digit_value(char)
  claim result.is_digit() == unicode.is_digit(char)
  claim if result.is_digit() or result is '+' | '(' { is_visible(char) }

  // What parts a number's digits is left as it is.
  claim if Int(char) < 128 { result == char }
  claim if not is_visible(char) { result == char }
  claim if unicode.category(char) == :dash_punctuation and not unicode.is_digit(char) {
    result == char
  }

  if unicode.digit_value(char) is some(value) { return Char(u8('0' + value)) }
  match char {
    '＋' => '+'
    '（' => '('
    '）' => ')'
    '．' => '.'
    '\u{2212}' => '-'         // the minus sign
    '\u{20e3}' => '\u{200b}'  // A keycap's frame is passed over, as a zero-width space is.
    else => char
  }
}
