// Says what a phone number is, for claims. None of this calls the code that finds them.

import unicode
import ./characters { as_dialled }
import ./text_rules { is_whitespace, takes_space }

// The text with its fancy digits and signs made plain, which is how the rules below take it.
pub spec fn dialled(typed: [Char]) -> [Char] { typed.map(as_dialled) }

// Whether `chars[first..end]` is a phone number, from its first digit to its last. Only its digits
// and its plus sign decide that, and not how many separators it has or where they are.
pub spec fn is_number(chars: [Char], first: Int, end: Int) -> Bool {
  0 <= first < end <= chars.size
    and chars[first].is_digit()
    and chars[end - 1].is_digit()
    and (every at in first..end { chars[at].is_digit() or separates(chars[at]) })
    and is_dialable(digits_in(chars[first..end]), neighbor_before(chars, first) == '+')
}

// Where the number whose first digit is at `first` starts, with its plus sign and opening bracket.
pub spec fn number_start(chars: [Char], first: Int) -> Int {
  require 0 <= first < chars.size

  sign = chars[..first].find_last_where(char => not separates(char))
  start = if sign is some(at) and chars[at] == '+' and chars[first] != '0' { at } else { first }
  if start > 0 and chars[start - 1] == '(' { start - 1 } else { start }
}

// Like `is_number`, but `start` is where a Phone starts: at any plus sign or opening bracket, and
// only otherwise at the first digit.
pub spec fn holds_number(chars: [Char], start: Int, end: Int) -> Bool {
  0 <= start < end <= chars.size and any first in start..end {
    is_number(chars, first, end) and start == number_start(chars, first)
  }
}

// Whether no other figure could be read with `chars[first..end]`: it's a whole run of figures, and
// doesn't begin with the zeros of a time such as 18:00.
pub spec fn stands_apart(chars: [Char], first: Int, end: Int) -> Bool {
  0 <= first < end <= chars.size
    and not (neighbor_before(chars, first) is some(before) and before.is_digit())
    and (every at in first + 1..end { not ends_run_before(chars, at) })
    and is_end_of_run(chars, end)
    and not (first >= 2
      and first + 1 < end
      and chars[first - 2].is_digit()
      and chars[first - 1] == ':'
      and chars[first] == '0'
      and chars[first + 1] == '0')
}

// Whether `chars[first..end]` is a Nigerian mobile number, and the end of a run of figures.
pub spec fn is_closing_mobile(chars: [Char], first: Int, end: Int) -> Bool {
  is_number(chars, first, end)
    and is_mobile(digits_in(chars[first..end]))
    and may_begin_number(chars, first)
    and is_end_of_run(chars, end)
}

// Separators alone don't lead from `end` to another digit, or the run ends before that one.
pub spec fn is_end_of_run(chars: [Char], end: Int) -> Bool {
  0 <= end <= chars.size
    and if chars[end..].find_where(char => not separates(char)) is some(skipped) {
      not chars[end + skipped].is_digit() or ends_run_before(chars, end + skipped)
    }
}

// Whether the run of figures up to `end` can be read as phone numbers, with no digit left over.
pub spec fn reads_as_numbers(chars: [Char], end: Int) -> Bool {
  decreases end

  0 <= end <= chars.size and any first in 0..end {
    is_number(chars, first, end)
      and may_begin_number(chars, first)
      and if chars[..first].find_last_where(char => not separates(char)) is some(before) {
        not chars[before].is_digit() or reads_as_numbers(chars, before + 1)
      }
  }
}

// A number is made of whole groups of digits, and doesn't begin with the 00 of 17.00 or 17:00.
pub spec fn may_begin_number(chars: [Char], first: Int) -> Bool {
  0 <= first < chars.size
    and not (first >= 1 and chars[first - 1].is_digit())
    and not (2 <= first <= chars.size - 2
      and chars[first - 2].is_digit()
      and chars[first - 1] is '.' | ':'
      and chars[first] == '0'
      and chars[first + 1] == '0'
      and not (chars.get(first + 2) is some(next) and next.is_digit()))
}

// Whether `chars[first..end]` could be read as a phone number, whichever reading wins.
//
// This calls `ends_run_before`, which calls `precedes_number`, which calls this again. No call
// moves back in the text, but `decreases` has to fall even at one that isn't known to move on. So
// each character that's left counts for 3, one for each function, and they add 2, 1 and 0 in turn.
pub spec fn could_be_number(chars: [Char], first: Int, end: Int) -> Bool {
  decreases 3 * (chars.size - first)

  is_number_of_groups(chars, first, end)
    and every at in first + 1..end { not ends_run_before(chars, at) }
}

// `is_number` doesn't look at the digits on either side. This also rules out a piece of a longer
// figure, and a start at the 00 of 17.00 or 17:00. Unlike `could_be_number`, it lets the number
// take in the start of a price or a time.
pub spec fn is_number_of_groups(chars: [Char], first: Int, end: Int) -> Bool {
  is_number(chars, first, end)
    and may_begin_number(chars, first)
    and not (chars.get(end) is some(next) and next.is_digit())
}

// A run of figures ends before a price or a time, unless its first group completes a mobile number,
// or a number could begin straight after its comma or colon.
pub spec fn ends_run_before(chars: [Char], at: Int) -> Bool {
  decreases 3 * (chars.size - at) + 2

  if not begins_price_or_time(chars, at) { return false }
  sign = end_of_digits(chars, at)
  not follows_mobile(chars, sign) and not precedes_number(chars, sign)
}

// A price begins with one to three digits, a comma and just three digits, and a time with one or
// two digits, a colon and just two. Invisible characters make no difference.
pub spec fn begins_price_or_time(chars: [Char], at: Int) -> Bool {
  if not (chars.get(at) is some(char) and char.is_digit()) { return false }
  if chars[..at].last_where(takes_space) is some(before) and before.is_digit() { return false }
  sign = end_of_digits(chars, at)
  if sign == chars.size { return false }
  leading = chars[at..sign].count(other => other.is_digit())
  trailing = chars[sign + 1..end_of_digits(chars, sign + 1)].count(other => other.is_digit())
  (chars[sign] == ',' and leading <= 3 and trailing == 3)
    or (chars[sign] == ':' and leading <= 2 and trailing == 2)
}

// Where the digits that a reader sees from `start` on come to an end.
pub spec fn end_of_digits(chars: [Char], start: Int) -> Int {
  require 0 <= start <= chars.size

  size = chars[start..].find_where(char => takes_space(char) and not char.is_digit())
  start + (size else chars.size - start)
}

pub spec fn follows_mobile(chars: [Char], sign: Int) -> Bool {
  any first in 0..sign {
    any end in first..=sign {
      is_number_of_groups(chars, first, end)
        and is_mobile(digits_in(chars[first..end]))
        and is_unseen(chars, end, sign)
    }
  }
}

pub spec fn precedes_number(chars: [Char], sign: Int) -> Bool {
  decreases 3 * (chars.size - sign) + 1

  any first in sign + 1..chars.size {
    any end in first..=chars.size {
      is_unseen(chars, sign + 1, first) and could_be_number(chars, first, end)
    }
  }
}

pub spec fn is_unseen(chars: [Char], start: Int, end: Int) -> Bool {
  0 <= start <= end <= chars.size and every at in start..end { not takes_space(chars[at]) }
}

pub spec fn separates(char: Char) -> Bool {
  is_whitespace(char)
    or char is '.' | '(' | ')'
    or unicode.category(char) == :dash_punctuation
    or unicode.is_default_ignorable(char)
}

pub spec fn neighbor_before(chars: [Char], at: Int) -> Char? {
  chars[..at.clamp(0, chars.size)].last_where(char => not separates(char))
}

pub spec fn digits_in(chars: [Char]) -> [u8] {
  last = chars.last() else return []
  digits_in(chars[..chars.size - 1]) + if last.is_digit() { [u8(Int(last))] } else { [] }
}

pub spec fn is_dialable(digits: [u8], has_plus: Bool) -> Bool {
  if digits.size > 17 { return false }
  if digits.starts_with("00") { return has_country_code(digits[2..]) }
  if digits.starts_with("0") { return is_national(digits[1..]) }
  (has_plus or digits.starts_with("234")) and has_country_code(digits)
}

pub spec fn is_mobile(digits: [u8]) -> Bool {
  if digits.starts_with("00234") { return is_national_mobile(without_zero(digits[5..])) }
  if digits.starts_with("234") { return is_national_mobile(without_zero(digits[3..])) }
  digits.starts_with("0") and is_national_mobile(digits[1..])
}

spec fn has_country_code(digits: [u8]) -> Bool {
  if digits.starts_with("234") { return is_national(without_zero(digits[3..])) }
  if digits.starts_with("233") { return without_zero(digits[3..]).size == 9 }
  if digits.starts_with("44") { return 9 <= without_zero(digits[2..]).size <= 10 }
  if digits.starts_with("1") { return digits.size == 11 }
  8 <= digits.size <= 15 and digits[0] != '0'
}

spec fn is_national(digits: [u8]) -> Bool {
  is_old_landline = digits.size == 8 and digits[0] != '0'
  is_landline = digits.size == 10 and digits.starts_with("20")
  is_company = 11 <= digits.size <= 13 and (digits.starts_with("700") or digits.starts_with("800"))
  is_old_landline or is_landline or is_national_mobile(digits) or is_company
}

spec fn is_national_mobile(digits: [u8]) -> Bool {
  digits.size == 10 and '7' <= digits[0] <= '9' and '0' <= digits[1] <= '1'
}

spec fn without_zero(digits: [u8]) -> [u8] {
  if digits.starts_with("0") { digits[1..] } else { digits }
}

// Whether `chars[first..end]` is a number that no other figures can cause to be misread.
pub spec fn is_kept_whole(chars: [Char], first: Int, end: Int) -> Bool {
  (is_number(chars, first, end) and stands_apart(chars, first, end))
    or (is_closing_mobile(chars, first, end) and not reads_as_numbers(chars, end))
}
