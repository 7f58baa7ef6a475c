// Finds phone numbers in text, however their digits are spaced.

import unicode

// No phone number is longer, by the international standard E.164, but "00" may be dialled first.
const max_digits = 15 + 2

// The characters of one number, from its first digit or its plus sign to its last digit. An opening
// bracket that touches it is part of it too.
pub data Phone { start: Size, end: Size }

// An unbroken run of digits. A number is made of whole groups, so that none is found inside a
// longer figure, such as a serial number.
data Group { start: Size, end: Size }

// One way to read the groups from some point to the end of the text.
data Reading {
  phone: Phone? = none,  // the number that begins at the first of those groups
  next_group: Size,      // where the reading goes on
  spaces: Int = 0,       // how many spaces fall inside its numbers, each of which saves a word
  digits: Int = 0,       // how many digits its numbers have
}

// Returns the phone numbers in `chars`, in order.
//
// The digits of "07-01-2027 080 3123 4567" can be read in two ways, and taking the first match
// would join the date to the "080". So this works back from the end, and picks the reading that
// saves the most words.
pub fn find(chars: [Char]) -> List<Phone> {
  groups = digit_groups(chars)
  var best = List.filled(groups.size + 1, Reading { next_group: groups.size })
  for first in reverse 0..groups.size { best[first] = best_reading(chars, groups, first, best) }

  var phones = List<Phone>(), at = 0
  while at < groups.size {
    if best[at].phone is some(phone) { phones.push(phone) }
    at = best[at].next_group
  }

  phones
}

fn digit_groups(chars: [Char]) -> List<Group> {
  var groups = List<Group>()
  for at, char in chars {
    if not char.is_digit() { continue }
    if at > 0 and chars[at - 1].is_digit() {
      groups[groups.size - 1].end = at + 1
    } else {
      groups.push(Group { start: at, end: at + 1 })
    }
  }

  groups
}

// Returns the best reading from the group `first`, given the best one from each later group.
fn best_reading(chars: [Char], groups: [Group], first: Size, later: [Reading]) -> Reading {
  plus = plus_before(chars, groups[first].start)
  var best = Reading { ..later[first + 1], phone: none, next_group: first + 1 }
  if ends_round_figure(chars[..groups[first].end]) { return best }

  var digits = "", spaces = 0
  for last in first..groups.size {
    group = groups[last]
    if digits.size + (group.end - group.start) > max_digits { break }
    if last > first {
      gap = chars[groups[last - 1].end..group.start]
      if not gap.all(is_separator) { break }
      if gap.any(char => char.is_space()) { spaces += 1 }
    }

    digits.add(Text.from_chars(chars[group.start..group.end]))
    if not is_phone_number(digits, has_plus: plus is not none) { continue }

    reading = Reading {
      phone: Phone { start: with_bracket(chars, plus else groups[first].start), end: group.end },
      next_group: last + 1,
      spaces: spaces + later[last + 1].spaces,
      digits: digits.size + later[last + 1].digits,
    }

    if (reading.spaces, reading.digits) > (best.spaces, best.digits) { best = reading }
  }

  best
}

// The 00 of "₦2,000.00" or "18:00" doesn't dial abroad.
fn ends_round_figure(chars: [Char]) -> Bool {
  chars.last_items(4) is [digit, '.' | ':', '0', '0'] and digit.is_digit()
}

// No country code begins with 0, so the sign in "WhatsApp + 0803 123 4567" isn't the number's.
fn plus_before(chars: [Char], digit: Size) -> Size? {
  if chars[digit] == '0' { return none }
  at = try chars[..digit].find_last_where(char => not is_separator(char))
  if chars[at] == '+' { at } else { none }
}

fn with_bracket(chars: [Char], start: Size) -> Size {
  if start > 0 and chars[start - 1] == '(' { start - 1 } else { start }
}

// Format characters are here because a number pasted from a phone's contacts often has them.
fn is_separator(char: Char) -> Bool {
  char.is_space()
    or char is '.' | '(' | ')'
    or unicode.category(char) is :dash_punctuation | :format
}

fn is_phone_number(digits: Str, has_plus: Bool) -> Bool {
  if has_plus or digits.starts_with("234") { return is_international(digits) }
  if digits.strip_prefix("00") is some(rest) { return is_international(rest) }
  digits.strip_prefix("0") is some(rest) and is_nigerian(rest)
}

// `digits` begins with a country code. Where a country's length isn't known, a short figure after
// the number may be taken as part of it, which errs on the advertiser's side.
fn is_international(digits: Str) -> Bool {
  if digits.strip_prefix("234") is some(rest) { return is_nigerian(rest.trim_prefix("0")) }
  if digits.strip_prefix("233") is some(rest) { return rest.trim_prefix("0").size == 9 }
  if digits.strip_prefix("44") is some(rest) { return rest.trim_prefix("0").size is 9 | 10 }
  if digits.strip_prefix("1") is some(rest) { return rest.size == 10 }
  8 <= digits.size <= 15 and not digits.starts_with("0")
}

// `digits` is what follows the 0 or the +234.
fn is_nigerian(digits: Str) -> Bool {
  match digits.size {
    // A landline as it was written until 2024, such as 01 234 5678.
    8 => not digits.starts_with("0")
    // A mobile, or a landline such as 0201 234 5678.
    10 => ["70", "71", "80", "81", "90", "91", "20"].any(prefix => digits.starts_with(prefix))
    // A company's number that spells its name, such as 0700 2255 6226.
    11..=13 => digits.starts_with("700") or digits.starts_with("800")
    else => false
  }
}
