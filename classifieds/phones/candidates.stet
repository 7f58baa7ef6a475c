// Lists the phone numbers that some groups could be read as, without choosing among them.

part of phones

// A phone number that some of the groups could be read as.
data Candidate {
  phone: Phone,
  last_group: Size,
  spaces: Int,  // how many spaces fall inside it
  digits: Int,
  is_mobile: Bool,
}

// Returns the numbers that could begin at the group `first`, shortest first.
fn candidates(chars: [Char], groups: [Group], first: Size) -> List<Candidate> {
  proved require are_groups(chars, groups, chars.size), first < groups.size
  claim every number in result { number.starts_at(chars, groups, first) }
  claim every last in first..groups.size {
    if spans_number(chars, groups, first, last) {
      any number in result { number.last_group == last }
    }
  }

  if ends_round_figure(chars[..groups[first].end]) { return [] }

  plus = plus_before(chars, groups[first].start)
  start = with_bracket(chars, plus else groups[first].start)
  prove may_begin_number(chars, groups[first].start)
  prove end_before(groups, first) <= start <= groups[first].start
  prove start == number_start(chars, groups[first].start)
  var numbers = List<Candidate>(), digits = "", spaces = 0
  for last in first..groups.size {
    invariant every number in numbers { number.starts_at(chars, groups, first) }
    invariant every tried in first..last {
      if spans_number(chars, groups, first, tried) {
        any number in numbers { number.last_group == tried }
      }
    }

    invariant every inner in first + 1..last { groups[inner].is_joined }
    invariant spaces == spaces_until(groups, max(first, last - 1)) - spaces_until(groups, first)
    invariant digits.size == digits_until(groups, last) - digits_until(groups, first)

    spec read = max(groups[first].start, end_before(groups, last))

    invariant digits == digits_in(chars[groups[first].start..read])
    invariant every at in groups[first].start..end_before(groups, last) {
      chars[at].is_digit() or separates(chars[at])
    }

    group = groups[last]
    if digits.size + (group.end - group.start) > max_digits {
      prove every rest in last..groups.size { not spans_number(chars, groups, first, rest) } by {
        span_size(chars, groups, first, rest)
      }

      break
    }

    if last > first {
      if not group.is_joined { break }
      if group.follows_space { spaces += 1 }
    }

    proof digits_join(chars, groups[first].start, read, group.start)
    proof digits_join(chars, groups[first].start, group.start, group.end)
    add_digits(edit digits, chars[group.start..group.end])
    prove digits == digits_in(chars[groups[first].start..group.end])
    if not is_phone_number(digits, has_plus: plus is not none) { continue }

    prove spans_number(chars, groups, first, last)
    phone = Phone { start, end: group.end }
    numbers.push(Candidate {
      phone,
      last_group: last,
      spaces,
      digits: digits.size,
      is_mobile: is_mobile_number(digits),
    })
  }

  numbers
}

// The 00 of "₦2,000.00" or "18:00" doesn't dial abroad.
fn ends_round_figure(chars: [Char]) -> Bool {
  chars.last_items(4) is [digit, '.' | ':', '0', '0'] and digit.is_digit()
}

// No country code begins with 0, so the sign in "WhatsApp + 0803 123 4567" isn't the number's.
fn plus_before(chars: [Char], digit: Size) -> Size? {
  proved require digit < chars.size
  claim (result is not none) == (chars[digit] != '0' and neighbor_before(chars, digit) == '+')
  claim if result is some(plus) {
    plus < digit and chars[plus] == '+' and every at in plus + 1..digit { separates(chars[at]) }
  }

  if chars[digit] == '0' { return none }
  at = try chars[..digit].find_last_where(char => not is_separator(char))
  if chars[at] == '+' { at } else { none }
}

fn with_bracket(chars: [Char], start: Size) -> Size {
  if start > 0 and chars[start - 1] == '(' { start - 1 } else { start }
}

fn add_digits(edit digits: Text, group: [Char]) {
  proved require every char in group { char.is_digit() }
  claim digits == old digits + digits_in(group)

  for char in group { digits.push_char(char) }
}
