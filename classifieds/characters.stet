// Sorts characters by what a reader sees of them.

import unicode

// People paste the empty braille cell and the Hangul fillers to get a space that isn't trimmed.
pub fn is_blank(char: Char) -> Bool {
  char.is_space() or char is '\u{2800}' | '\u{115f}' | '\u{1160}' | '\u{3164}' | '\u{ffa0}'
}

pub fn is_visible(char: Char) -> Bool {
  not is_blank(char) and not unicode.is_default_ignorable(char)
}

pub fn is_line_break(char: Char) -> Bool {
  char is '\n'..='\r' | '\u{85}' | '\u{2028}' | '\u{2029}'
}
