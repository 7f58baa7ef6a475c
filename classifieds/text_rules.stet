// Says how an ad's text is read, for claims. None of this calls the code that reads it.

import unicode
import ./phones { Phone }

// What a reader sees as a gap. That includes the empty braille cell and the Hangul fillers.
pub spec fn is_whitespace(char: Char) -> Bool {
  char.is_space() or char is '\u{2800}' | '\u{115f}' | '\u{1160}' | '\u{3164}' | '\u{ffa0}'
}

// All of `chars` but whitespace and invisible characters, such as a zero-width space.
pub spec fn ink(chars: [Char]) -> [Char] { chars.filter(char => is_ink(char)) }

pub spec fn is_ink(char: Char) -> Bool {
  not is_whitespace(char) and not unicode.is_default_ignorable(char)
}

// What parts a character from the one before it.
pub type Gap = touching | space | line_break
pub spec data Letter { char: Char, gap: Gap }

// The gap that the advertiser typed before `at`. Any run of whitespace is one gap.
pub spec fn typed_gap(chars: [Char], at: Int) -> Gap {
  if at <= 0 or at > chars.size { return :line_break }
  previous = chars[at - 1]
  if is_ink(previous) { return :touching }
  if previous is '\n' | '\u{b}' | '\u{c}' | '\r' | '\u{85}' | '\u{2028}' | '\u{2029}' {
    return :line_break
  }

  earlier = typed_gap(chars, at - 1)
  if is_whitespace(previous) and earlier is :touching { :space } else { earlier }
}

// What has to be printed of `chars[..end]`.
pub spec fn letters(chars: [Char], end: Int) -> [Letter] {
  if end <= 0 or end > chars.size { return [] }
  at = end - 1
  before = letters(chars, at)
  if is_ink(chars[at]) {
    before + [Letter { char: chars[at], gap: typed_gap(chars, at) }]
  } else {
    before
  }
}

// The text of a line that holds `held`.
pub spec fn spelled(held: [Letter]) -> [Char] {
  last = held.last() else return []
  space = if held.size > 1 and last.gap is :space { [' '] } else { [] }
  spelled(held[..held.size - 1]) + space + [last.char]
}

// A word starts after whitespace or a comma that ends one, but never inside a phone number, and no
// word has two numbers.
pub spec fn starts_word(chars: [Char], numbers: [Phone], at: Int) -> Bool {
  (follows_break(chars, at) and not is_inside(numbers, at)) or any index in 1..numbers.size {
    numbers[index].start == at
      and every between in numbers[index - 1].end..=at { not follows_break(chars, between) }
  }
}

pub spec fn follows_break(chars: [Char], at: Int) -> Bool {
  follows_whitespace(chars, at) or follows_comma(chars, at)
}

// A comma ends a word when a letter, a digit or ₦ comes straight after it, unless it stands between
// two digits. Invisible characters make no difference, and nor does the frame of a keycap digit.
pub spec fn follows_comma(chars: [Char], at: Int) -> Bool {
  chars.get(at) is some(next)
    and (is_chargeable(next) or next == '₦')
    and chars[..at].find_last_where(char => takes_space(char)) is some(comma)
    and chars[comma] == ','
    and not (unicode.is_digit(next)
      and chars[..comma].last_where(char => takes_space(char) and char != '\u{20e3}')
        is some(before)
      and unicode.is_digit(before))
}

pub spec fn takes_space(char: Char) -> Bool { is_ink(char) or is_whitespace(char) }

pub spec fn is_inside(numbers: [Phone], at: Int) -> Bool {
  any number in numbers { number.start < at < number.end }
}

pub spec fn follows_whitespace(chars: [Char], at: Int) -> Bool {
  chars.get(at) is some(char) and is_ink(char) and typed_gap(chars, at) != :touching
}

// Whether `chars[..end]` stops in a word that has had no letter or digit yet.
pub spec fn is_unpaid(chars: [Char], numbers: [Phone], end: Int) -> Bool {
  if end <= 0 or end > chars.size or is_chargeable(chars[end - 1]) { return false }
  starts_word(chars, numbers, end - 1) or is_unpaid(chars, numbers, end - 1)
}

// How many words are charged in `chars[..end]`. Each is counted at its first letter or digit.
pub spec fn words_until(chars: [Char], numbers: [Phone], end: Int) -> Int {
  claim 0 <= result <= max(end, 0)

  if end <= 0 or end > chars.size { return 0 }
  at = end - 1
  is_counted =
    is_chargeable(chars[at]) and (starts_word(chars, numbers, at) or is_unpaid(chars, numbers, at))
  words_until(chars, numbers, at) + if is_counted { 1 } else { 0 }
}

pub spec fn is_chargeable(char: Char) -> Bool {
  is_ink(char) and (unicode.is_letter(char) or unicode.is_digit(char))
}
