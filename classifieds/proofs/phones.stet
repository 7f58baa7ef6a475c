// The terms and lemmas that the proofs of phones.stet use.

part of phones

// Whether `groups` are the runs of digits in `chars[..end]`.
spec fn are_groups(chars: [Char], groups: [Group], end: Int) -> Bool {
  0 <= end <= chars.size
    and (every group in groups {
      group.start < group.end <= end and every at in group.start..group.end { chars[at].is_digit() }
    })
    and (every later in 0..groups.size {
      every at in 0..later { groups[at].end < groups[later].start }
    })
    and (every next in 0..groups.size {
      every at in end_before(groups, next)..groups[next].start { not chars[at].is_digit() }
    })
    and (every at in end_before(groups, groups.size)..end { not chars[at].is_digit() })
    and every next, group in groups { not group.is_joined or touches_previous(chars, groups, next) }
}

// Whether separators alone lie between the group `next` and one before it.
spec fn touches_previous(chars: [Char], groups: [Group], next: Int) -> Bool {
  0 < next < groups.size and every at in groups[next - 1].end..groups[next].start {
    at < chars.size and separates(chars[at])
  }
}

// Whether all groups that separators alone lie between are joined, even before a price or a time.
spec fn are_joined_across_spacing(chars: [Char], groups: [Group]) -> Bool {
  every next, group in groups { group.is_joined == touches_previous(chars, groups, next) }
}

// Whether each run of figures in the text is one run of `groups`, as it is until a mobile number is
// set apart.
spec fn are_cut_at_prices(chars: [Char], groups: [Group]) -> Bool {
  every next, group in groups {
    group.is_joined
      == (touches_previous(chars, groups, next) and not ends_run_before(chars, group.start))
  }
}

// Whether `groups` are the `original` ones, but that some runs may have been cut in two.
spec fn are_cut_from(groups: [Group], original: [Group]) -> Bool {
  groups.size == original.size and every at, group in groups {
    group.start == original[at].start
      and group.end == original[at].end
      and (original[at].is_joined or not group.is_joined)
  }
}

// Whether a mobile number that begins at the group `first`, and ends at `from` or later, is set
// apart.
spec fn is_cut(groups: [Group], endings: [Ending], first: Int, from: Int) -> Bool {
  any last, ending in endings {
    last >= from
      and ends_run(groups, last)
      and ending.leftover.has_digits
      and ending.mobile == first
  }
}

spec fn ends_run(groups: [Group], last: Int) -> Bool {
  0 <= last < groups.size and (last + 1 == groups.size or not groups[last + 1].is_joined)
}

spec fn end_before(groups: [Group], next: Int) -> Int {
  if 0 < next <= groups.size { groups[next - 1].end } else { 0 }
}

// Whether this is a way to read the groups from `first` on.
spec fn Reading.starts_at(self, chars: [Char], groups: [Group], first: Int) -> Bool {
  0 <= first < @next_group <= groups.size
    and if @phone is some(phone) {
      end_before(groups, first) <= phone.start <= groups[first].start
        and phone.end == groups[@next_group - 1].end
        and spans_number(chars, groups, first, @next_group - 1)
        and phone.start == number_start(chars, groups[first].start)
    } else {
      @next_group == first + 1
    }
}

proof fn digits_join(chars: [Char], start: Int, middle: Int, end: Int) {
  require 0 <= start <= middle <= end <= chars.size
  claim digits_in(chars[start..end])
    == digits_in(chars[start..middle]) + digits_in(chars[middle..end])
  claim if every at in middle..end { not chars[at].is_digit() } {
    digits_in(chars[middle..end]).size == 0
  }

  claim if every at in middle..end { chars[at].is_digit() } {
    digits_in(chars[middle..end]).size == end - middle
  }
}

// Whether the groups from `first` to `last` could be read as a number.
spec fn spans_number(chars: [Char], groups: [Group], first: Int, last: Int) -> Bool {
  0 <= first <= last < groups.size
    and is_number(chars, groups[first].start, groups[last].end)
    and may_begin_number(chars, groups[first].start)
    and every inner in first + 1..=last { groups[inner].is_joined }
}

// Whether `chars[at]` is inside a number that could begin at one of the groups before `next`.
spec fn is_spanned(chars: [Char], groups: [Group], next: Int, at: Int) -> Bool {
  any first in 0..next {
    any last in first..groups.size {
      spans_number(chars, groups, first, last)
        and number_start(chars, groups[first].start) < at < groups[last].end
    }
  }
}

spec fn is_span(chars: [Char], groups: [Group], phone: Phone) -> Bool {
  any first in 0..groups.size {
    any last in first..groups.size {
      spans_number(chars, groups, first, last)
        and phone.start == number_start(chars, groups[first].start)
        and phone.end == groups[last].end
    }
  }
}

spec fn spans_mobile(chars: [Char], groups: [Group], first: Int, last: Int) -> Bool {
  spans_number(chars, groups, first, last)
    and groups[first].start <= groups[last].end <= chars.size
    and is_mobile(digits_in(chars[groups[first].start..groups[last].end]))
}

// Whether they're a number, and a whole run.
spec fn is_lone_number(chars: [Char], groups: [Group], first: Int, last: Int) -> Bool {
  spans_number(chars, groups, first, last)
    and not groups[first].is_joined
    and ends_run(groups, last)
}

spec fn Candidate.starts_at(self, chars: [Char], groups: [Group], first: Int) -> Bool {
  spans_number(chars, groups, first, @last_group)
    and end_before(groups, first) <= @phone.start <= groups[first].start
    and @phone.start == number_start(chars, groups[first].start)
    and @phone.end == groups[@last_group].end
    and @spaces == spaces_until(groups, @last_group) - spaces_until(groups, first)
    and @digits == digits_until(groups, @last_group + 1) - digits_until(groups, first)
    and @is_mobile == spans_mobile(chars, groups, first, @last_group)
}

// Whether this is true of the run up to the group `last`, and names no mobile that begins after
// the group `latest`.
spec fn Ending.is_true(self, chars: [Char], groups: [Group], last: Int, latest: Int) -> Bool {
  0 <= last < groups.size
    and @leftover.spaces >= 0
    and (@leftover.has_digits or reads_as_numbers(chars, groups[last].end))
    and if @mobile is some(first) { first <= latest and spans_number(chars, groups, first, last) }
}

// Whether it allows for any number from the group `first` to the group `last`.
spec fn Ending.allows_for(self, chars: [Char], groups: [Group], first: Int, last: Int) -> Bool {
  if not spans_number(chars, groups, first, last) { return true }
  (groups[first].is_joined or (@leftover.spaces == 0 and not @leftover.has_digits))
    and if spans_mobile(chars, groups, first, last) {
      @mobile is some(longest) and longest <= first
    }
}

// How many digits the groups before `next` have.
spec fn digits_until(groups: [Group], next: Int) -> Int {
  if next <= 0 or next > groups.size { return 0 }
  digits_until(groups, next - 1) + groups[next - 1].end - groups[next - 1].start
}

// How many of the gaps before the group `last` have a space.
spec fn spaces_until(groups: [Group], last: Int) -> Int {
  if last <= 0 or last >= groups.size { return 0 }
  spaces_until(groups, last - 1) + if groups[last].follows_space { 1 } else { 0 }
}

// Whether the reading's scores are its own number's, added to those of the reading that follows.
spec fn Reading.is_scored(self, groups: [Group], first: Int, readings: [Reading]) -> Bool {
  @next_group < readings.size
    and if @phone is none {
      @spaces == readings[@next_group].spaces and @digits == readings[@next_group].digits
    } else {
      @spaces
          == readings[@next_group].spaces
            + spaces_until(groups, @next_group - 1)
            - spaces_until(groups, first)
        and @digits
          == readings[@next_group].digits
            + digits_until(groups, @next_group)
            - digits_until(groups, first)
    }
}

// Whether it scores at least as well as taking the groups from `first` to `last` as a number.
spec fn Reading.beats(
  self,
  chars: [Char],
  groups: [Group],
  first: Int,
  last: Int,
  readings: [Reading],
) -> Bool {
  if not spans_number(chars, groups, first, last) or last + 1 >= readings.size { return true }
  spaces = readings[last + 1].spaces + spaces_until(groups, last) - spaces_until(groups, first)
  digits = readings[last + 1].digits + digits_until(groups, last + 1) - digits_until(groups, first)
  @spaces > spaces or (@spaces == spaces and @digits >= digits)
}

spec fn Reading.is_best(
  self,
  chars: [Char],
  groups: [Group],
  first: Int,
  readings: [Reading],
) -> Bool {
  0 <= first < groups.size
    and @is_scored(groups, first, readings)
    and every last in first..groups.size { @beats(chars, groups, first, last, readings) }
}

spec fn is_solved(chars: [Char], groups: [Group], readings: [Reading]) -> Bool {
  are_groups(chars, groups, chars.size)
    and readings.size == groups.size + 1
    and every first in 0..groups.size {
      readings[first].starts_at(chars, groups, first)
        and readings[first].is_best(chars, groups, first, readings)
    }
}

proof fn span_size(chars: [Char], groups: [Group], first: Int, last: Int) {
  require are_groups(chars, groups, chars.size), 0 <= first <= last < groups.size
  decreases last - first
  claim digits_in(chars[groups[first].start..groups[last].end]).size
    == digits_until(groups, last + 1) - digits_until(groups, first)
  claim every next in first..=last {
    digits_until(groups, next + 1) <= digits_until(groups, last + 1)
  }

  digits_join(chars, groups[first].start, groups[last].start, groups[last].end)
  if first < last {
    span_size(chars, groups, first, last - 1)
    digits_join(chars, groups[first].start, groups[last - 1].end, groups[last].start)
  }
}

// A group's neighbors in the text are digits wherever its run goes on.
proof fn neighbors_of_group(chars: [Char], groups: [Group], index: Int) {
  require are_groups(chars, groups, chars.size), are_cut_at_prices(chars, groups)
  require 0 <= index < groups.size

  spec before = chars[..groups[index].start].find_last_where(char => not separates(char))
  claim touches_previous(chars, groups, index) == (before is some(at) and chars[at].is_digit())
  claim if groups[index].is_joined { before == groups[index - 1].end - 1 }
  claim if not ends_run(groups, index) { not is_end_of_run(chars, groups[index].end) }

  if index > 0 { digit_is_no_separator(chars[groups[index - 1].end - 1]) }
  if index + 1 < groups.size { digit_is_no_separator(chars[groups[index + 1].start]) }
}

// No cut falls inside a mobile number that ends a run, since only a run's end can lead to one.
proof fn mobile_is_not_cut(
  chars: [Char],
  original: [Group],
  groups: [Group],
  endings: [Ending],
  last: Int,
  inner: Int,
) {
  require are_cut_from(groups, original), endings.size == original.size, ends_run(original, last)
  require every at, ending in endings { ending.is_true(chars, original, at, original.size) }
  require every at, group in groups {
    group.is_joined == (original[at].is_joined and not is_cut(groups, endings, at, 0))
  }

  require endings[last].mobile is some(first) and first < inner <= last
  decreases last - inner
  claim every at in inner..=last { groups[at].is_joined }

  if inner < last {
    mobile_is_not_cut(chars, original, groups, endings, last, inner + 1)
  }
}

// A number that follows a run of numbers, or begins a run, leaves no digit over.
proof fn number_extends_reading(chars: [Char], groups: [Group], first: Int, last: Int) {
  require are_groups(chars, groups, chars.size), are_cut_at_prices(chars, groups)
  require spans_number(chars, groups, first, last)
  claim if not groups[first].is_joined or reads_as_numbers(chars, groups[first - 1].end) {
    reads_as_numbers(chars, groups[last].end)
  }

  neighbors_of_group(chars, groups, first)
  price_begins_no_number(chars, groups[first].start, groups[last].end)
}

proof fn digit_is_no_separator(char: Char) {
  claim if char.is_digit() { not separates(char) }
}

proof fn group_of(chars: [Char], groups: [Group], at: Int, next: Int) {
  require are_groups(chars, groups, chars.size), 0 <= next <= groups.size
  require 0 <= at < end_before(groups, next), chars[at].is_digit()
  decreases next
  claim any group in groups { group.start <= at < group.end }

  if at < groups[next - 1].start { group_of(chars, groups, at, next - 1) }
}

proof fn number_is_whole_groups(chars: [Char], groups: [Group], start: Int, end: Int) {
  require are_groups(chars, groups, chars.size), is_number_of_groups(chars, start, end)
  claim any first in 0..groups.size {
    any last in first..groups.size {
      groups[first].start == start
        and groups[last].end == end
        and every inner in first + 1..=last { touches_previous(chars, groups, inner) }
    }
  }

  group_of(chars, groups, start, groups.size)
  group_of(chars, groups, end - 1, groups.size)
  if groups.find_where(group => group.start == start) is some(first)
      and groups.find_where(group => group.end == end) is some(last) {
    prove every inner in first + 1..=last { touches_previous(chars, groups, inner) }
  }
}

proof fn possible_number_is_span(chars: [Char], groups: [Group], start: Int, end: Int) {
  require are_groups(chars, groups, chars.size), are_cut_at_prices(chars, groups)
  require could_be_number(chars, start, end)
  claim any first in 0..groups.size {
    any last in first..groups.size {
      groups[first].start == start
        and groups[last].end == end
        and spans_number(chars, groups, first, last)
    }
  }

  number_is_whole_groups(chars, groups, start, end)
  if groups.find_where(group => group.start == start) is some(first)
      and groups.find_where(group => group.end == end) is some(last) {
    prove every inner in first + 1..=last { touches_previous(chars, groups, inner) }
    prove every inner in first + 1..=last { start < groups[inner].start < end }
    prove spans_number(chars, groups, first, last)
  }
}

proof fn closing_number_is_whole_groups(chars: [Char], groups: [Group], start: Int, end: Int) {
  require are_groups(chars, groups, chars.size), are_cut_at_prices(chars, groups)
  require could_be_number(chars, start, end), is_end_of_run(chars, end)
  claim any first in 0..groups.size {
    any last in first..groups.size {
      groups[first].start == start
        and groups[last].end == end
        and spans_number(chars, groups, first, last)
        and ends_run(groups, last)
        and (not groups[first].is_joined or not stands_apart(chars, start, end))
    }
  }

  possible_number_is_span(chars, groups, start, end)
  if groups.find_where(group => group.start == start) is some(first)
      and groups.find_where(group => group.end == end) is some(last) {
    neighbors_of_group(chars, groups, first)
    neighbors_of_group(chars, groups, last)
    prove spans_number(chars, groups, first, last)
  }
}

pub proof fn lone_number_could_be(chars: [Char], first: Int, end: Int) {
  require is_number(chars, first, end), stands_apart(chars, first, end)
  claim could_be_number(chars, first, end)

  if first > 0 { digit_is_no_separator(chars[first - 1]) }
  run_ends_with_group(chars, end)
}

proof fn run_ends_with_group(chars: [Char], end: Int) {
  require end > 0, is_end_of_run(chars, end), chars[end - 1].is_digit()
  claim not (chars.get(end) is some(next) and next.is_digit())

  if end < chars.size { digit_is_no_separator(chars[end]) }
}

// A price or a time that began inside it would complete it, so the run wouldn't end there.
pub proof fn closing_mobile_could_be(chars: [Char], first: Int, end: Int) {
  require is_closing_mobile(chars, first, end)
  claim could_be_number(chars, first, end)

  run_ends_with_group(chars, end)
  prove every at in first + 1..end { not ends_run_before(chars, at) } by {
    if begins_price_or_time(chars, at) { price_completes_number(chars, first, end, at) }
  }
}

proof fn price_completes_number(chars: [Char], first: Int, end: Int, at: Int) {
  require is_number(chars, first, end), is_end_of_run(chars, end)
  require first < at < end, begins_price_or_time(chars, at)

  spec sign = end_of_digits(chars, at)
  claim is_unseen(chars, end, sign)

  prove end <= sign
  if chars[end..sign].find_where(takes_space) is some(skipped) {
    prove chars[end + skipped].is_digit()
    digit_is_no_separator(chars[end + skipped])
    prove chars[end..].find_where(char => not separates(char)) == skipped
    prove chars[..end + skipped].last_where(takes_space) == chars[end - 1]
  }
}

// Its first group is too short.
proof fn price_begins_no_number(chars: [Char], first: Int, end: Int) {
  require is_number(chars, first, end)
  claim not begins_price_or_time(chars, first)

  if begins_price_or_time(chars, first) {
    sign = end_of_digits(chars, first)
    prove end <= sign
    digits_join(chars, first, end, sign)
    digits_are_counted(chars[first..sign])
    number_has_eight_digits(digits_in(chars[first..end]), neighbor_before(chars, first) == '+')
  }
}

proof fn digits_are_counted(chars: [Char]) {
  claim digits_in(chars).size == chars.count(char => char.is_digit())
}

// A price or a time only begins where a group does.
proof fn span_is_one_run(chars: [Char], groups: [Group], first: Int, last: Int) {
  require are_groups(chars, groups, chars.size), 0 <= first <= last < groups.size
  require every inner in first + 1..=last { not ends_run_before(chars, groups[inner].start) }
  decreases last - first
  claim every at in groups[first].start + 1..groups[last].end { not ends_run_before(chars, at) }

  if first < last { span_is_one_run(chars, groups, first, last - 1) }
  prove every at in groups[last].start + 1..groups[last].end { not begins_price_or_time(chars, at) }
}

// No run ends inside a number that's read from the groups, or at its plus sign or bracket.
proof fn span_has_no_price(chars: [Char], groups: [Group], first: Int, last: Int) {
  require are_groups(chars, groups, chars.size), are_cut_at_prices(chars, groups)
  require spans_number(chars, groups, first, last)
  claim could_be_number(chars, groups[first].start, groups[last].end)
  claim every at in number_start(chars, groups[first].start)..groups[last].end {
    not ends_run_before(chars, at)
  }

  span_is_one_run(chars, groups, first, last)
  price_begins_no_number(chars, groups[first].start, groups[last].end)
}

// Whether `sign` is all that a reader sees between the group `next` and the one before it.
spec fn is_between(chars: [Char], groups: [Group], sign: Int, next: Int) -> Bool {
  0 < next < groups.size
    and is_unseen(chars, groups[next - 1].end, sign)
    and is_unseen(chars, sign + 1, groups[next].start)
    and chars[sign] is ',' | ':'
}

proof fn sign_is_between_groups(chars: [Char], groups: [Group], first: Int, next: Int) {
  require are_groups(chars, groups, chars.size), 0 <= first < groups.size, 0 <= next <= groups.size
  require begins_price_or_time(chars, groups[first].start)

  spec sign = end_of_digits(chars, groups[first].start)

  require every at, group in groups { (at < next) == (group.start < sign) }

  claim first < next and is_between(chars, groups, sign, next)

  prove first < next and groups[next - 1].end <= sign
  prove is_unseen(chars, groups[next - 1].end, sign)
  if chars[sign + 1..end_of_digits(chars, sign + 1)].find_where(char => char.is_digit())
      is some(skipped) {
    prove next < groups.size and groups[next].start <= sign + 1 + skipped
  }
}

proof fn mobile_before_sign(chars: [Char], groups: [Group], sign: Int, next: Int) {
  require are_groups(chars, groups, chars.size), are_joined_across_spacing(chars, groups)
  require is_between(chars, groups, sign, next)
  claim follows_mobile(chars, sign)
    == any first in 0..next { spans_mobile(chars, groups, first, next - 1) }

  prove every start in 0..sign {
    every end in start..=sign {
      if is_number_of_groups(chars, start, end)
          and is_mobile(digits_in(chars[start..end]))
          and is_unseen(chars, end, sign) {
        any first in 0..next { spans_mobile(chars, groups, first, next - 1) }
      }
    }
  } by {
    prove end == groups[next - 1].end
    number_is_whole_groups(chars, groups, start, end)
  }

  prove every first in 0..next {
    if spans_mobile(chars, groups, first, next - 1) {
      is_number_of_groups(chars, groups[first].start, groups[next - 1].end)
    }
  }
}

// The groups after the sign have to be in their final runs.
proof fn number_after_sign(chars: [Char], groups: [Group], sign: Int, next: Int) {
  require are_groups(chars, groups, chars.size), is_between(chars, groups, sign, next)
  require every at in next..groups.size {
    groups[at].is_joined
      == (touches_previous(chars, groups, at) and not ends_run_before(chars, groups[at].start))
  }

  claim precedes_number(chars, sign)
    == any last in next..groups.size { spans_number(chars, groups, next, last) }

  prove every start in sign + 1..chars.size {
    every end in start..=chars.size {
      if is_unseen(chars, sign + 1, start) and could_be_number(chars, start, end) {
        any last in next..groups.size { spans_number(chars, groups, next, last) }
      }
    }
  } by {
    prove start == groups[next].start
    number_is_whole_groups(chars, groups, start, end)
  }

  prove every last in next..groups.size {
    if spans_number(chars, groups, next, last) {
      could_be_number(chars, groups[next].start, groups[last].end)
    }
  } by {
    span_is_one_run(chars, groups, next, last)
  }
}

// What's left of a number, after a shorter one that begins it, is too short to be another.
proof fn one_number_is_never_two(digits: [u8], more: [u8], has_plus: Bool) {
  require is_dialable(digits, has_plus), is_dialable(digits + more, has_plus)
  claim more.size < 8
}

proof fn number_has_eight_digits(digits: [u8], has_plus: Bool) {
  claim if is_dialable(digits, has_plus) { digits.size >= 8 }
}

// A reading that starts partway through a lone number scores no more than the rest of it would.
proof fn tail_is_bounded(
  chars: [Char],
  groups: [Group],
  readings: [Reading],
  first: Int,
  last: Int,
  from: Int,
) {
  require is_solved(chars, groups, readings),
    is_lone_number(chars, groups, first, last),
    first <= from <= last + 1
  decreases last + 1 - from

  spec digits_left = digits_until(groups, last + 1) - digits_until(groups, from)
  claim readings[from].spaces - readings[last + 1].spaces
    <= spaces_until(groups, last) - spaces_until(groups, min(from, last))
  claim readings[from].digits - readings[last + 1].digits
    <= if digits_left < 8 { 0 } else { digits_left }
  claim digits_left >= 0

  if from <= last {
    next = readings[from].next_group
    tail_is_bounded(chars, groups, readings, first, last, next)
    if readings[from].phone is not none {
      span_size(chars, groups, from, next - 1)
      number_has_eight_digits(
        digits_in(chars[groups[from].start..groups[next - 1].end]),
        neighbor_before(chars, groups[from].start) == '+',
      )
    }
  }
}

// Any other reading of a lone number has no more spaces and fewer digits, so it's taken whole.
proof fn lone_number_wins(
  chars: [Char],
  groups: [Group],
  readings: [Reading],
  first: Int,
  last: Int,
) {
  require is_solved(chars, groups, readings), is_lone_number(chars, groups, first, last)
  claim readings[first].phone is not none and readings[first].next_group == last + 1

  start = groups[first].start
  next = readings[first].next_group
  has_plus = neighbor_before(chars, start) == '+'
  prove readings[first].starts_at(chars, groups, first)
    and readings[first].is_best(chars, groups, first, readings)
  prove readings[first].beats(chars, groups, first, last, readings)
  tail_is_bounded(chars, groups, readings, first, last, next)
  if next <= last {
    span_size(chars, groups, first, last)
    span_size(chars, groups, first, next - 1)
    middle = groups[next - 1].end
    digits_join(chars, start, middle, groups[last].end)
    one_number_is_never_two(
      digits_in(chars[start..middle]),
      digits_in(chars[middle..groups[last].end]),
      has_plus,
    )
  }
}
