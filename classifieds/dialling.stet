// Judges whether some digits, with their spacing taken out, are those of a phone number.

import ./phone_rules { is_dialable, is_mobile }

// No phone number is longer, by the international standard E.164, but "00" may be dialled first.
pub const max_digits = 15 + 2

pub fn is_phone_number(digits: Str, has_plus: Bool) -> Bool {
  claim if digits.size <= 17 and not (has_plus and digits.starts_with("0")) {
    result == is_dialable(digits, has_plus)
  }

  if has_plus or digits.starts_with("234") { return is_international(digits) }
  if digits.strip_prefix("00") is some(rest) { return is_international(rest) }
  digits.strip_prefix("0") is some(rest) and is_nigerian(rest)
}

pub fn is_mobile_number(digits: Str) -> Bool {
  claim result == is_mobile(digits)

  ["0", "234", "2340", "00234", "002340"].any(code => {
    digits.strip_prefix(code) is some(rest) and rest.size == 10 and starts_as_mobile(rest)
  })
}

// `digits` begins with a country code. Where a country's length isn't known, a short figure after
// the number may be taken as part of it, which errs on the advertiser's side.
fn is_international(digits: Str) -> Bool {
  if digits.strip_prefix("234") is some(rest) { return is_nigerian(rest.trim_prefix("0")) }
  if digits.strip_prefix("233") is some(rest) { return rest.trim_prefix("0").size == 9 }
  if digits.strip_prefix("44") is some(rest) { return rest.trim_prefix("0").size is 9 | 10 }
  if digits.strip_prefix("1") is some(rest) { return rest.size == 10 }
  8 <= digits.size <= 15 and not digits.starts_with("0")
}

// `digits` is what follows the 0 or the +234.
fn is_nigerian(digits: Str) -> Bool {
  match digits.size {
    // A landline as it was written until 2024, such as 01 234 5678.
    8 => not digits.starts_with("0")
    // A mobile, or a landline such as 0201 234 5678.
    10 => starts_as_mobile(digits) or digits.starts_with("20")
    // A company's number that spells its name, such as 0700 2255 6226.
    11..=13 => digits.starts_with("700") or digits.starts_with("800")
    else => false
  }
}

fn starts_as_mobile(digits: Str) -> Bool {
  ["70", "71", "80", "81", "90", "91"].any(prefix => digits.starts_with(prefix))
}
