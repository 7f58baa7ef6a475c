// Says how an ad's text is read, for claims. None of this calls the code that reads it.

import unicode
import ./phones { Phone }

// All of `chars` but whitespace and invisible format characters, such as a zero-width space.
pub spec fn ink(chars: [Char]) -> [Char] { chars.filter(char => is_ink(char)) }
pub spec fn is_ink(char: Char) -> Bool { not char.is_space() and unicode.category(char) != :format }

// What parts a character from the one before it.
pub type Gap = touching | space | line_break
pub spec data Letter { char: Char, gap: Gap }

// The gap that the advertiser typed before `at`. Any run of whitespace is one gap.
pub spec fn typed_gap(chars: [Char], at: Int) -> Gap {
  if at <= 0 or at > chars.size { return :line_break }
  previous = chars[at - 1]
  if is_ink(previous) { return :touching }
  if previous is '\n' | '\u{b}' | '\u{c}' | '\r' | '\u{85}' | '\u{2028}' | '\u{2029}' {
    return :line_break
  }

  earlier = typed_gap(chars, at - 1)
  if previous.is_space() and earlier is :touching { :space } else { earlier }
}

// The gap that's printed differs only in that a line break inside a phone number is a space.
pub spec fn printed_gap(chars: [Char], numbers: [Phone], at: Int) -> Gap {
  typed = typed_gap(chars, at)
  if typed is :line_break and is_inside(numbers, at) { :space } else { typed }
}

pub spec fn is_inside(numbers: [Phone], at: Int) -> Bool {
  any number in numbers { number.start < at < number.end }
}

// What has to be printed of `chars[..end]`.
pub spec fn letters(chars: [Char], numbers: [Phone], end: Int) -> [Letter] {
  if end <= 0 or end > chars.size { return [] }
  at = end - 1
  before = letters(chars, numbers, at)
  if is_ink(chars[at]) {
    before + [Letter { char: chars[at], gap: printed_gap(chars, numbers, at) }]
  } else {
    before
  }
}

// The text of a line that holds `held`.
pub spec fn spelled(held: [Letter]) -> [Char] {
  last = held.last() else return []
  space = if held.size > 1 and last.gap is :space { [' '] } else { [] }
  spelled(held[..held.size - 1]) + space + [last.char]
}
