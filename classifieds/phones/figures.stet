// Finds the groups of digits, and says which of them are read together as a run of figures.

part of phones

// An unbroken row of digits. A number is made of whole groups, so that none is found inside a
// longer figure, such as a serial number.
data Group {
  start: Size,
  end: Size,
  is_joined: Bool,  // whether it's read in the same run of figures as the group before it
  follows_space: Bool,
}

fn digit_groups(chars: [Char]) -> List<Group> {
  claim are_groups(chars, result, chars.size) and are_joined_across_spacing(chars, result)

  var groups = List<Group>()
  for at, char in chars {
    invariant are_groups(chars, groups, at) and are_joined_across_spacing(chars, groups)

    if not char.is_digit() { continue }
    if at > 0 and chars[at - 1].is_digit() {
      groups[groups.size - 1].end = at + 1
    } else {
      gap = chars[(groups.last()?.end else 0)..at]
      is_joined = groups.size > 0 and gap.all(is_separator)
      groups.push(Group { start: at, end: at + 1, is_joined, follows_space: gap.any(is_blank) })
    }
  }

  groups
}

// Besides spaces, a number that's pasted from a phone's contacts often has invisible characters.
fn is_separator(char: Char) -> Bool {
  not is_visible(char) or char is '.' | '(' | ')' or unicode.category(char) is :dash_punctuation
}

// Ends a run before a price or a time. Otherwise "0700 732 6850. 2,500,000" would be read as a
// number that ends with the 2. This works back from the end, since whether a number begins after
// one comma depends on where its own run ends.
fn with_prices_apart(chars: [Char], uncut: [Group]) -> List<Group> {
  proved require are_groups(chars, uncut, chars.size), are_joined_across_spacing(chars, uncut)
  claim are_groups(chars, result, chars.size) and are_cut_at_prices(chars, result)

  var groups = copy uncut
  for first, group in reverse uncut {
    invariant are_cut_from(groups, uncut)
    invariant every at, done in groups {
      done.is_joined
        == (uncut[at].is_joined and (at < first or not ends_run_before(chars, done.start)))
    }

    if not group.is_joined { continue }
    sign = price_or_time_sign(chars, group.start) else continue

    // Each keycap is a group, so the sign may not come straight after this one.
    next = uncut.partition_point(other => other.start < sign)
    proof sign_is_between_groups(chars, uncut, first, next)
    proof mobile_before_sign(chars, uncut, sign, next)
    proof number_after_sign(chars, groups, sign, next)
    if not completes_mobile(chars, uncut, next - 1) and candidates(chars, groups, next).is_empty() {
      groups[first].is_joined = false
    }
  }

  groups
}

// If a price or a time begins with the digit at `start`, this returns where its comma or colon is.
fn price_or_time_sign(chars: [Char], start: Size) -> Size? {
  proved require start < chars.size, chars[start].is_digit()
  claim (result is not none) == begins_price_or_time(chars, start)
  claim if result is some(sign) { sign == end_of_digits(chars, start) }

  if chars[..start].last_where(char => not is_invisible(char)) is some(before)
      and before.is_digit() {
    return none
  }

  (leading, sign) = digits_from(chars, start)
  if chars.get(sign) is not some(',' | ':') { return none }
  (trailing, _) = digits_from(chars, sign + 1)
  if (leading, chars[sign], trailing) is (1..=3, ',', 3) | (1..=2, ':', 2) { sign } else { none }
}

// Returns how many digits a reader sees in a row from `start`, and where they end.
fn digits_from(chars: [Char], start: Size) -> (Size, Size) {
  proved require start <= chars.size

  size = chars[start..].find_where(char => not is_invisible(char) and not char.is_digit())
  end = start + (size else chars.size - start)
  (chars[start..end].count(char => char.is_digit()), end)
}

// Whether a mobile number could end with the group `last`.
fn completes_mobile(chars: [Char], groups: [Group], last: Size) -> Bool {
  proved require are_groups(chars, groups, chars.size), last < groups.size
  claim result == any first in 0..=last { spans_mobile(chars, groups, first, last) }

  for first in reverse 0..last + 1 {
    invariant every tried in first..=last {
      groups[tried].is_joined and not spans_mobile(chars, groups, tried, last)
    }

    numbers = candidates(chars, groups, first)
    if numbers.any(number => number.last_group == last and number.is_mobile) { return true }
    if not groups[first].is_joined { break }
  }

  false
}
