// Says how words are counted by their parts, for claims. None of this calls the code that counts
// them. `in_number` says of each character whether it could be inside a phone number.

import unicode
import ./phones { Phone }
import ./text_rules { is_chargeable, is_unpaid, starts_word, takes_space, words_until }

// Anything ends a part but a letter, a digit, an accent, an invisible character, a sign that joins
// its neighbors, and whatever is inside a phone number.
pub spec fn ends_part(chars: [Char], in_number: [Bool], at: Int) -> Bool {
  chars.get(at) is some(char)
    and takes_space(char)
    and not (is_chargeable(char)
      or is_accent(char)
      or joins(chars, at)
      or in_number.get(at) == true)
}

// A comma or a full stop joins two digits, and an apostrophe joins two letters.
pub spec fn joins(chars: [Char], at: Int) -> Bool {
  0 <= at < chars.size
    and chars[..at].last_where(char => takes_space(char) and not is_accent(char)) is some(before)
    and chars[at + 1..].first_where(char => takes_space(char)) is some(after)
    and ((chars[at] is ',' | '.' and unicode.is_digit(before) and unicode.is_digit(after))
      or (chars[at] is '\'' | '’' and unicode.is_letter(before) and unicode.is_letter(after)))
}

pub spec fn is_accent(char: Char) -> Bool {
  unicode.category(char) is :nonspacing_mark | :spacing_mark | :enclosing_mark
}

// Whether `chars[..end]` stops in a part that hasn't ended.
pub spec fn is_in_part(chars: [Char], in_number: [Bool], end: Int) -> Bool {
  if end <= 0 or end > chars.size or ends_part(chars, in_number, end - 1) { return false }
  is_chargeable(chars[end - 1]) or is_in_part(chars, in_number, end - 1)
}

// How many parts each of the words that are charged in `chars[..end]` has.
pub spec fn parts_until(chars: [Char], numbers: [Phone], in_number: [Bool], end: Int) -> [Int] {
  claim result.size == words_until(chars, numbers, end)
  claim every count in result { count >= 1 }

  if end <= 0 or end > chars.size { return [] }
  at = end - 1
  before = parts_until(chars, numbers, in_number, at)
  if words_until(chars, numbers, end) > before.size { return before + [1] }
  if not is_chargeable(chars[at]) or is_in_part(chars, in_number, at) { return before }
  last = before.last() else return before
  before[..before.size - 1] + [last + 1]
}

// Nothing inside a phone number begins a part.
pub proof fn one_part(chars: [Char], numbers: [Phone], in_number: [Bool], first: Int, end: Int) {
  require 0 <= first < end <= chars.size, is_chargeable(chars[first])
  require every at in first + 1..end {
    in_number.get(at) == true and not starts_word(chars, numbers, at)
  }

  decreases end - first
  claim parts_until(chars, numbers, in_number, end)
    == parts_until(chars, numbers, in_number, first + 1)
  claim is_in_part(chars, in_number, end) and not is_unpaid(chars, numbers, end)

  if end > first + 1 { one_part(chars, numbers, in_number, first, end - 1) }
}
