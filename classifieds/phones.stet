// Finds phone numbers in text, however their digits are spaced.

part proofs/phones

import unicode
import ./characters { is_blank, is_invisible, is_visible }
import ./dialling { is_mobile_number, is_phone_number, max_digits }
import ./phone_rules {
  begins_price_or_time, could_be_number, digits_in, end_of_digits, ends_run_before, follows_mobile,
  holds_number, is_closing_mobile, is_dialable, is_end_of_run, is_mobile, is_number,
  is_number_of_groups, is_unseen, may_begin_number, neighbor_before, number_start, precedes_number,
  reads_as_numbers, separates, stands_apart,
}
import ./text_rules { takes_space }

// The characters of one number, from its first digit or its plus sign to its last digit. An opening
// bracket that touches it is part of it too.
pub data Phone { start: Size, end: Size }

// An unbroken run of digits. A number is made of whole groups, so that none is found inside a
// longer figure, such as a serial number.
data Group {
  start: Size,
  end: Size,
  is_joined: Bool,  // whether it's read in the same run of figures as the group before it
  follows_space: Bool,
}

// A phone number that some of the groups could be read as.
data Candidate {
  phone: Phone,
  last_group: Size,
  spaces: Int,  // how many spaces fall inside it
  digits: Int,
  is_mobile: Bool,
}

// What a reading of a run leaves outside its numbers. The best reading leaves the least, so this
// has to rank readings just as `best_reading` does.
data Leftover { spaces: Int, has_digits: Bool }

// How a run would read if it ended at some group.
data Ending {
  leftover: Leftover,    // that of its best reading
  mobile: Size? = none,  // the first group of the longest mobile number that ends there
}

Leftover is Ordered

// One way to read the groups from some point to the end of the text.
data Reading {
  phone: Phone? = none,  // the number that begins at the first of those groups
  next_group: Size,      // where the reading goes on
  spaces: Int = 0,       // how many spaces fall inside its numbers, each of which saves a word
  digits: Int = 0,       // how many digits its numbers have
}

// Whether each of `phones` is a phone number, and comes after the one before it.
pub spec fn are_numbers_in(chars: [Char], phones: [Phone]) -> Bool {
  (every phone in phones { holds_number(chars, phone.start, phone.end) })
    and every later in 0..phones.size {
      every at in 0..later { phones[at].end <= phones[later].start }
    }
}

// Returns the phone numbers in `chars`, in order. Fancy digits have to be made plain first.
pub fn find(chars: [Char]) -> List<Phone> {
  claim are_numbers_in(chars, result)
  claim every phone in result {
    every at in phone.start..phone.end { not ends_run_before(chars, at) }
  }

  claim every first in 0..chars.size {
    every end in first..=chars.size {
      if is_number(chars, first, end) and stands_apart(chars, first, end) {
        any phone in result {
          phone.start == number_start(chars, first) and phone.end == end
        }
      }
    }
  }

  claim every first in 0..chars.size {
    every end in first..=chars.size {
      if is_closing_mobile(chars, first, end) and not reads_as_numbers(chars, end) {
        any phone in result { phone.start <= first and phone.end == end }
      }
    }
  }

  typed = with_prices_apart(chars, digit_groups(chars))
  groups = with_mobiles_apart(chars, typed)
  phones = read_groups(chars, groups)

  prove every first in 0..chars.size {
    every end in first..=chars.size {
      if is_number(chars, first, end) and stands_apart(chars, first, end) {
        any phone in phones {
          phone.start == number_start(chars, first) and phone.end == end
        }
      }
    }
  } by {
    lone_number_could_be(chars, first, end)
    closing_number_is_whole_groups(chars, typed, first, end)
  }

  prove every first in 0..chars.size {
    every end in first..=chars.size {
      if is_closing_mobile(chars, first, end) and not reads_as_numbers(chars, end) {
        any phone in phones { phone.start <= first and phone.end == end }
      }
    }
  } by {
    closing_mobile_could_be(chars, first, end)
    closing_number_is_whole_groups(chars, typed, first, end)
    if typed.find_where(group => group.start == first) is some(opening)
        and typed.find_where(group => group.end == end) is some(last) {
      prove spans_mobile(chars, typed, opening, last) and ends_run(typed, last)
      prove any start in 0..=opening { is_lone_number(chars, groups, start, last) }
    }
  }

  prove every first in 0..groups.size {
    every last in first..groups.size {
      if spans_number(chars, groups, first, last) {
        every at in number_start(chars, groups[first].start)..groups[last].end {
          not ends_run_before(chars, at)
        }
      }
    }
  } by {
    span_has_no_price(chars, typed, first, last)
  }

  phones
}

// Returns whether each of `chars` could be inside a number, after its first character. That takes
// in the readings that lose in `find`, which sees just the date and the "020" as a number in
// "07-01-2027 020-1-234-56-78".
pub fn possible_insides(chars: [Char]) -> List<Bool> {
  claim result.size == chars.size
  claim every at in 0..chars.size {
    if result[at] {
      any first in 0..chars.size {
        any end in first..=chars.size {
          could_be_number(chars, first, end) and number_start(chars, first) < at < end
        }
      }
    }
  }

  claim every first in 0..chars.size {
    every end in first..=chars.size {
      if could_be_number(chars, first, end) {
        every at in first + 1..end { result[at] }
      }
    }
  }

  groups = with_prices_apart(chars, digit_groups(chars))
  insides = candidates_insides(chars, groups)

  prove every first in 0..groups.size {
    every last in first..groups.size {
      if spans_number(chars, groups, first, last) {
        could_be_number(chars, groups[first].start, groups[last].end)
      }
    }
  } by {
    span_has_no_price(chars, groups, first, last)
  }

  prove every first in 0..chars.size {
    every end in first..=chars.size {
      if could_be_number(chars, first, end) {
        every at in first + 1..end { insides[at] }
      }
    }
  } by {
    possible_number_is_span(chars, groups, first, end)
  }

  insides
}

fn candidates_insides(chars: [Char], groups: [Group]) -> List<Bool> {
  proved require are_groups(chars, groups, chars.size)
  claim result.size == chars.size
  claim every at in 0..chars.size { result[at] == is_spanned(chars, groups, groups.size, at) }

  var insides = List.filled(chars.size, false)
  for first in 0..groups.size {
    invariant every at in 0..chars.size { insides[at] == is_spanned(chars, groups, first, at) }

    numbers = candidates(chars, groups, first)
    longest = numbers.max_by(number => number.phone.end) else continue
    insides[longest.phone.start + 1..longest.phone.end].fill(true)
  }

  insides
}

// The digits of "07-01-2027 080 3123 4567 24" can be read in two ways, and taking the first match
// would join the date to the "080". So this works back from the end, and picks the reading that
// saves the most words.
fn read_groups(chars: [Char], groups: [Group]) -> List<Phone> {
  proved require are_groups(chars, groups, chars.size)
  claim are_numbers_in(chars, result)
  claim every phone in result { is_span(chars, groups, phone) }
  claim every first in 0..groups.size {
    every last in first..groups.size {
      if is_lone_number(chars, groups, first, last) {
        any phone in result {
          phone.start == number_start(chars, groups[first].start) and phone.end == groups[last].end
        }
      }
    }
  }

  var best = List.filled(groups.size + 1, Reading { next_group: groups.size })
  for first in reverse 0..groups.size {
    invariant every done in first..groups.size { best[done].starts_at(chars, groups, done) }
    invariant every done in first..groups.size { best[done].is_best(chars, groups, done, best) }

    best[first] = best_reading(chars, groups, first, best)
  }

  prove every first in 0..groups.size {
    every last in first..groups.size {
      if is_lone_number(chars, groups, first, last) {
        best[first].phone is not none and best[first].next_group == last + 1
      }
    }
  } by {
    lone_number_wins(chars, groups, best, first, last)
  }

  var phones = List<Phone>(), at = 0
  while at < groups.size {
    invariant every phone in phones { is_span(chars, groups, phone) }
    invariant every phone in phones { at > 0 and phone.end <= groups[at - 1].end }
    invariant every first in 0..at {
      every last in first..groups.size {
        if is_lone_number(chars, groups, first, last) {
          any phone in phones { phone == best[first].phone }
        }
      }
    }

    prove every first in at + 1..best[at].next_group {
      every last in first..groups.size { not is_lone_number(chars, groups, first, last) }
    }

    if best[at].phone is some(phone) { phones.push(phone) }
    at = best[at].next_group
  }

  phones
}

fn digit_groups(chars: [Char]) -> List<Group> {
  claim are_groups(chars, result, chars.size) and are_uncut(chars, result)

  var groups = List<Group>()
  for at, char in chars {
    invariant are_groups(chars, groups, at) and are_uncut(chars, groups)

    if not char.is_digit() { continue }
    if at > 0 and chars[at - 1].is_digit() {
      groups[groups.size - 1].end = at + 1
    } else {
      gap = chars[(groups.last()?.end else 0)..at]
      is_joined = groups.size > 0 and gap.all(is_separator)
      groups.push(Group { start: at, end: at + 1, is_joined, follows_space: gap.any(is_blank) })
    }
  }

  groups
}

// Ends a run before a price or a time. Otherwise "0700 732 6850. 2,500,000" would be read as a
// number that ends with the 2. This works back from the end, since whether a number begins after
// one comma depends on where its own run ends.
fn with_prices_apart(chars: [Char], uncut: [Group]) -> List<Group> {
  proved require are_groups(chars, uncut, chars.size), are_uncut(chars, uncut)
  claim are_groups(chars, result, chars.size) and has_whole_runs(chars, result)

  var groups = copy uncut
  for first, group in reverse uncut {
    invariant are_cut_from(groups, uncut)
    invariant every at, done in groups {
      done.is_joined
        == (uncut[at].is_joined and (at < first or not ends_run_before(chars, done.start)))
    }

    if not group.is_joined { continue }
    sign = price_or_time_sign(chars, group.start) else continue

    // Each keycap is a group, so the sign may not come straight after this one.
    next = uncut.partition_point(other => other.start < sign)
    proof sign_is_between_groups(chars, uncut, first, next)
    proof mobile_before_sign(chars, uncut, sign, next)
    proof number_after_sign(chars, groups, sign, next)
    if not completes_mobile(chars, uncut, next - 1) and candidates(chars, groups, next).is_empty() {
      groups[first].is_joined = false
    }
  }

  groups
}

// If a price or a time begins with the digit at `start`, this returns where its comma or colon is.
fn price_or_time_sign(chars: [Char], start: Size) -> Size? {
  proved require start < chars.size, chars[start].is_digit()
  claim (result is not none) == begins_price_or_time(chars, start)
  claim if result is some(sign) { sign == end_of_digits(chars, start) }

  if chars[..start].last_where(char => not is_invisible(char)) is some(before)
      and before.is_digit() {
    return none
  }

  (leading, sign) = digits_from(chars, start)
  if chars.get(sign) is not some(',' | ':') { return none }
  (trailing, _) = digits_from(chars, sign + 1)
  if (leading, chars[sign], trailing) is (1..=3, ',', 3) | (1..=2, ':', 2) { sign } else { none }
}

// Returns how many digits a reader sees in a row from `start`, and where they end.
fn digits_from(chars: [Char], start: Size) -> (Size, Size) {
  proved require start <= chars.size

  size = chars[start..].find_where(char => not is_invisible(char) and not char.is_digit())
  end = start + (size else chars.size - start)
  (chars[start..end].count(char => char.is_digit()), end)
}

// Whether a mobile number could end with the group `last`.
fn completes_mobile(chars: [Char], groups: [Group], last: Size) -> Bool {
  proved require are_groups(chars, groups, chars.size), last < groups.size
  claim result == any first in 0..=last { spans_mobile(chars, groups, first, last) }

  for first in reverse 0..last + 1 {
    invariant every tried in first..=last {
      groups[tried].is_joined and not spans_mobile(chars, groups, tried, last)
    }

    numbers = candidates(chars, groups, first)
    if numbers.any(number => number.last_group == last and number.is_mobile) { return true }
    if not groups[first].is_joined { break }
  }

  false
}

// If a run's best reading would leave a digit over, and it ends with a mobile number, this makes
// that number a run of its own. Otherwise "08.00 - 17.00 0803 123 4567" would be read as a
// company's 0800 number and seven stray digits. What's left of the run is then treated in the same
// way.
fn with_mobiles_apart(chars: [Char], typed: [Group]) -> List<Group> {
  proved require are_groups(chars, typed, chars.size), has_whole_runs(chars, typed)
  claim are_groups(chars, result, chars.size) and are_cut_from(result, typed)
  claim every first in 0..typed.size {
    every last in first..typed.size {
      if is_lone_number(chars, typed, first, last) { is_lone_number(chars, result, first, last) }
    }
  }

  claim every first in 0..typed.size {
    every last in first..typed.size {
      if spans_mobile(chars, typed, first, last)
          and ends_run(typed, last)
          and not reads_as_numbers(chars, typed[last].end) {
        any start in 0..=first { is_lone_number(chars, result, start, last) }
      }
    }
  }

  endings = read_endings(chars, typed)
  var groups = copy typed
  for last, ending in reverse endings {
    invariant are_cut_from(groups, typed)
    invariant every at, group in groups {
      group.is_joined == (typed[at].is_joined and not is_cut(groups, endings, at, last))
    }

    is_last = last + 1 == groups.size or not groups[last + 1].is_joined
    if is_last and ending.leftover.has_digits and ending.mobile is some(first) {
      groups[first].is_joined = false
    }
  }

  prove every last, ending in endings {
    if ends_run(typed, last) and ending.leftover.has_digits and ending.mobile is some(first) {
      is_lone_number(chars, groups, first, last)
    }
  } by {
    if ending.mobile is some(start) and start < last {
      mobile_is_not_cut(chars, typed, groups, endings, last, start + 1)
    }
  }

  groups
}

// Returns an Ending for each group. One pass finds them all, since reading a run again for each
// number that's taken from it would be slow on a long list of them.
fn read_endings(chars: [Char], groups: [Group]) -> List<Ending> {
  proved require are_groups(chars, groups, chars.size), has_whole_runs(chars, groups)
  claim result.size == groups.size
  claim every last, ending in result { ending.is_true(chars, groups, last, groups.size) }
  claim every last, ending in result {
    every first in 0..groups.size { ending.allows_for(chars, groups, first, last) }
  }

  worst = Leftover { spaces: groups.size, has_digits: true }
  var endings = List.filled(groups.size, Ending { leftover: worst })
  for first, group in groups {
    invariant endings.size == groups.size
    invariant every last, ending in endings { ending.is_true(chars, groups, last, first) }
    invariant every last, ending in endings {
      every done in 0..first { ending.allows_for(chars, groups, done, last) }
    }

    before = if group.is_joined {
      earlier = endings[first - 1].leftover
      Leftover { ..earlier, spaces: earlier.spaces + if group.follows_space { 1 } else { 0 } }
    } else {
      Leftover { spaces: 0, has_digits: false }
    }

    endings[first].leftover = min(endings[first].leftover, Leftover { ..before, has_digits: true })
    numbers = candidates(chars, groups, first)
    for at, number in numbers {
      invariant endings.size == groups.size
      invariant every last, ending in endings { ending.is_true(chars, groups, last, first) }
      invariant every last, ending in endings {
        every done in 0..first { ending.allows_for(chars, groups, done, last) }
      }

      invariant every tried in numbers[..at] {
        endings[tried.last_group].allows_for(chars, groups, first, tried.last_group)
      }

      proof number_extends_reading(chars, groups, first, number.last_group)
      edit ending = endings[number.last_group]
      ending.leftover = min(ending.leftover, before)
      if number.is_mobile and ending.mobile is none { ending.mobile = first }
    }
  }

  endings
}

// Returns the best reading from the group `first`, given the best one from each later group.
fn best_reading(chars: [Char], groups: [Group], first: Size, later: [Reading]) -> Reading {
  proved require are_groups(chars, groups, chars.size), first < groups.size
  proved require later.size == groups.size + 1
  claim result.starts_at(chars, groups, first) and result.is_best(chars, groups, first, later)

  var best = Reading { ..later[first + 1], phone: none, next_group: first + 1 }
  numbers = candidates(chars, groups, first)
  for at, number in numbers {
    invariant best.starts_at(chars, groups, first) and best.is_scored(groups, first, later)
    invariant every tried in numbers[..at] {
      best.beats(chars, groups, first, tried.last_group, later)
    }

    rest = later[number.last_group + 1]
    reading = Reading {
      phone: number.phone,
      next_group: number.last_group + 1,
      spaces: number.spaces + rest.spaces,
      digits: number.digits + rest.digits,
    }

    if (reading.spaces, reading.digits) > (best.spaces, best.digits) { best = reading }
  }

  best
}

// Returns the numbers that could begin at the group `first`, shortest first.
fn candidates(chars: [Char], groups: [Group], first: Size) -> List<Candidate> {
  proved require are_groups(chars, groups, chars.size), first < groups.size
  claim every number in result { number.starts_at(chars, groups, first) }
  claim every last in first..groups.size {
    if spans_number(chars, groups, first, last) {
      any number in result { number.last_group == last }
    }
  }

  if ends_round_figure(chars[..groups[first].end]) { return [] }

  plus = plus_before(chars, groups[first].start)
  start = with_bracket(chars, plus else groups[first].start)
  prove may_begin_number(chars, groups[first].start)
  prove end_before(groups, first) <= start <= groups[first].start
  prove start == number_start(chars, groups[first].start)
  var numbers = List<Candidate>(), digits = "", spaces = 0
  for last in first..groups.size {
    invariant every number in numbers { number.starts_at(chars, groups, first) }
    invariant every tried in first..last {
      if spans_number(chars, groups, first, tried) {
        any number in numbers { number.last_group == tried }
      }
    }

    invariant every inner in first + 1..last { groups[inner].is_joined }
    invariant spaces == spaces_until(groups, max(first, last - 1)) - spaces_until(groups, first)
    invariant digits.size == digits_until(groups, last) - digits_until(groups, first)

    spec read = max(groups[first].start, end_before(groups, last))

    invariant digits == digits_in(chars[groups[first].start..read])
    invariant every at in groups[first].start..end_before(groups, last) {
      chars[at].is_digit() or separates(chars[at])
    }

    group = groups[last]
    if digits.size + (group.end - group.start) > max_digits {
      prove every rest in last..groups.size { not spans_number(chars, groups, first, rest) } by {
        span_size(chars, groups, first, rest)
      }

      break
    }

    if last > first {
      if not group.is_joined { break }
      if group.follows_space { spaces += 1 }
    }

    proof digits_join(chars, groups[first].start, read, group.start)
    proof digits_join(chars, groups[first].start, group.start, group.end)
    add_digits(edit digits, chars[group.start..group.end])
    prove digits == digits_in(chars[groups[first].start..group.end])
    if not is_phone_number(digits, has_plus: plus is not none) { continue }

    prove spans_number(chars, groups, first, last)
    phone = Phone { start, end: group.end }
    numbers.push(Candidate {
      phone,
      last_group: last,
      spaces,
      digits: digits.size,
      is_mobile: is_mobile_number(digits),
    })
  }

  numbers
}

fn add_digits(edit digits: Text, group: [Char]) {
  proved require every char in group { char.is_digit() }
  claim digits == old digits + digits_in(group)

  for char in group { digits.push_char(char) }
}

// The 00 of "₦2,000.00" or "18:00" doesn't dial abroad.
fn ends_round_figure(chars: [Char]) -> Bool {
  chars.last_items(4) is [digit, '.' | ':', '0', '0'] and digit.is_digit()
}

// No country code begins with 0, so the sign in "WhatsApp + 0803 123 4567" isn't the number's.
fn plus_before(chars: [Char], digit: Size) -> Size? {
  proved require digit < chars.size
  claim (result is not none) == (chars[digit] != '0' and neighbor_before(chars, digit) == '+')
  claim if result is some(plus) {
    plus < digit and chars[plus] == '+' and every at in plus + 1..digit { separates(chars[at]) }
  }

  if chars[digit] == '0' { return none }
  at = try chars[..digit].find_last_where(char => not is_separator(char))
  if chars[at] == '+' { at } else { none }
}

fn with_bracket(chars: [Char], start: Size) -> Size {
  if start > 0 and chars[start - 1] == '(' { start - 1 } else { start }
}

// Besides spaces, a number that's pasted from a phone's contacts often has invisible characters.
fn is_separator(char: Char) -> Bool {
  not is_visible(char) or char is '.' | '(' | ')' or unicode.category(char) is :dash_punctuation
}
