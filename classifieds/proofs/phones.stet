// The terms and lemmas that the proofs of phones.stet use.

part of phones

// Whether `groups` are the runs of digits in `chars[..end]`.
spec fn are_groups(chars: [Char], groups: [Group], end: Int) -> Bool {
  0 <= end <= chars.size
    and (every group in groups {
      group.start < group.end <= end and every at in group.start..group.end { chars[at].is_digit() }
    })
    and (every later in 0..groups.size {
      every at in 0..later { groups[at].end < groups[later].start }
    })
    and (every next in 0..groups.size {
      every at in end_before(groups, next)..groups[next].start { not chars[at].is_digit() }
    })
    and every at in end_before(groups, groups.size)..end { not chars[at].is_digit() }
}

spec fn end_before(groups: [Group], next: Int) -> Int {
  if 0 < next <= groups.size { groups[next - 1].end } else { 0 }
}

// Whether this is a way to read the groups from `first` on.
spec fn Reading.starts_at(self, chars: [Char], groups: [Group], first: Int) -> Bool {
  0 <= first < @next_group <= groups.size
    and if @phone is some(phone) {
      end_before(groups, first) <= phone.start <= groups[first].start
        and phone.end == groups[@next_group - 1].end
        and is_number(chars, groups[first].start, phone.end)
        and phone.start == number_start(chars, groups[first].start)
    } else {
      @next_group == first + 1
    }
}

proof fn digits_join(chars: [Char], start: Int, middle: Int, end: Int) {
  require 0 <= start <= middle <= end <= chars.size
  claim digits_in(chars[start..end])
    == digits_in(chars[start..middle]) + digits_in(chars[middle..end])
  claim if every at in middle..end { not chars[at].is_digit() } {
    digits_in(chars[middle..end]).size == 0
  }

  claim if every at in middle..end { chars[at].is_digit() } {
    digits_in(chars[middle..end]).size == end - middle
  }
}

spec fn spans_number(chars: [Char], groups: [Group], first: Int, last: Int) -> Bool {
  0 <= first <= last < groups.size and is_number(chars, groups[first].start, groups[last].end)
}

spec fn is_lone_number(chars: [Char], groups: [Group], first: Int, last: Int) -> Bool {
  spans_number(chars, groups, first, last)
    and stands_apart(chars, groups[first].start, groups[last].end)
}

// How many digits the groups before `next` have.
spec fn digits_until(groups: [Group], next: Int) -> Int {
  if next <= 0 or next > groups.size { return 0 }
  digits_until(groups, next - 1) + groups[next - 1].end - groups[next - 1].start
}

// How many of the gaps before the group `last` have a space.
spec fn spaces_until(chars: [Char], groups: [Group], last: Int) -> Int {
  if last <= 0 or last >= groups.size { return 0 }
  has_space = any at in groups[last - 1].end..groups[last].start {
    at < chars.size and is_whitespace(chars[at])
  }

  spaces_until(chars, groups, last - 1) + if has_space { 1 } else { 0 }
}

spec fn is_round_figure(chars: [Char], end: Int) -> Bool {
  4 <= end <= chars.size
    and chars[end - 4].is_digit()
    and chars[end - 3] is '.' | ':'
    and chars[end - 2] == '0'
    and chars[end - 1] == '0'
}

// Whether the reading's scores are its own number's, added to those of the reading that follows.
spec fn Reading.is_scored(
  self,
  chars: [Char],
  groups: [Group],
  first: Int,
  readings: [Reading],
) -> Bool {
  @next_group < readings.size
    and if @phone is none {
      @spaces == readings[@next_group].spaces and @digits == readings[@next_group].digits
    } else {
      @spaces
          == readings[@next_group].spaces
            + spaces_until(chars, groups, @next_group - 1)
            - spaces_until(chars, groups, first)
        and @digits
          == readings[@next_group].digits
            + digits_until(groups, @next_group)
            - digits_until(groups, first)
    }
}

// Whether it scores at least as well as taking the groups from `first` to `last` as a number.
spec fn Reading.beats(
  self,
  chars: [Char],
  groups: [Group],
  first: Int,
  last: Int,
  readings: [Reading],
) -> Bool {
  if not spans_number(chars, groups, first, last) or last + 1 >= readings.size { return true }
  spaces = readings[last + 1].spaces
    + spaces_until(chars, groups, last)
    - spaces_until(chars, groups, first)
  digits = readings[last + 1].digits + digits_until(groups, last + 1) - digits_until(groups, first)
  @spaces > spaces or (@spaces == spaces and @digits >= digits)
}

spec fn Reading.is_best(
  self,
  chars: [Char],
  groups: [Group],
  first: Int,
  readings: [Reading],
) -> Bool {
  0 <= first < groups.size
    and @is_scored(chars, groups, first, readings)
    and (is_round_figure(chars, groups[first].end)
      or every last in first..groups.size { @beats(chars, groups, first, last, readings) })
}

spec fn is_solved(chars: [Char], groups: [Group], readings: [Reading]) -> Bool {
  are_groups(chars, groups, chars.size)
    and readings.size == groups.size + 1
    and every first in 0..groups.size {
      readings[first].starts_at(chars, groups, first)
        and readings[first].is_best(chars, groups, first, readings)
    }
}

proof fn span_size(chars: [Char], groups: [Group], first: Int, last: Int) {
  require are_groups(chars, groups, chars.size), 0 <= first <= last < groups.size
  decreases last - first
  claim digits_in(chars[groups[first].start..groups[last].end]).size
    == digits_until(groups, last + 1) - digits_until(groups, first)
  claim every next in first..=last {
    digits_until(groups, next + 1) <= digits_until(groups, last + 1)
  }

  digits_join(chars, groups[first].start, groups[last].start, groups[last].end)
  if first < last {
    span_size(chars, groups, first, last - 1)
    digits_join(chars, groups[first].start, groups[last - 1].end, groups[last].start)
  }
}

// Separators alone lead from each of a number's groups to the next.
proof fn number_joins_its_groups(
  chars: [Char],
  groups: [Group],
  first: Int,
  last: Int,
  inner: Int,
) {
  require are_groups(chars, groups, chars.size),
    spans_number(chars, groups, first, last),
    first < inner <= last
  claim neighbor_before(chars, groups[inner].start) is some(before) and before.is_digit()
  claim chars[groups[inner - 1].end..].first_where(char => not separates(char)) is some(after)
    and after.is_digit()

  prove chars[groups[inner - 1].end - 1].is_digit() and chars[groups[inner].start].is_digit()

  digit_is_no_separator(chars[groups[inner - 1].end - 1])
}

proof fn digit_is_no_separator(char: Char) {
  claim if char.is_digit() { not separates(char) }
}

proof fn group_of(chars: [Char], groups: [Group], at: Int, next: Int) {
  require are_groups(chars, groups, chars.size), 0 <= next <= groups.size
  require 0 <= at < end_before(groups, next), chars[at].is_digit()
  decreases next
  claim any group in groups { group.start <= at < group.end }

  if at < groups[next - 1].start { group_of(chars, groups, at, next - 1) }
}

proof fn lone_number_is_whole_groups(chars: [Char], groups: [Group], start: Int, end: Int) {
  require are_groups(chars, groups, chars.size),
    is_number(chars, start, end),
    stands_apart(chars, start, end)
  claim any first in 0..groups.size {
    any last in first..groups.size {
      groups[first].start == start
        and groups[last].end == end
        and is_lone_number(chars, groups, first, last)
    }
  }

  group_of(chars, groups, start, groups.size)
  group_of(chars, groups, end - 1, groups.size)
  if start > 0 { digit_is_no_separator(chars[start - 1]) }
  if end < chars.size { digit_is_no_separator(chars[end]) }
}

// What's left of a number, after a shorter one that begins it, is too short to be another.
proof fn one_number_is_never_two(digits: [u8], more: [u8], has_plus: Bool) {
  require is_dialable(digits, has_plus), is_dialable(digits + more, has_plus)
  claim more.size < 8
}

proof fn number_has_eight_digits(digits: [u8], has_plus: Bool) {
  claim if is_dialable(digits, has_plus) { digits.size >= 8 }
}

// A reading that starts partway through a lone number scores no more than the rest of it would.
proof fn tail_is_bounded(
  chars: [Char],
  groups: [Group],
  readings: [Reading],
  first: Int,
  last: Int,
  from: Int,
) {
  require is_solved(chars, groups, readings),
    is_lone_number(chars, groups, first, last),
    first <= from <= last + 1
  decreases last + 1 - from

  spec digits_left = digits_until(groups, last + 1) - digits_until(groups, from)
  claim readings[from].spaces - readings[last + 1].spaces
    <= spaces_until(chars, groups, last) - spaces_until(chars, groups, min(from, last))
  claim readings[from].digits - readings[last + 1].digits
    <= if digits_left < 8 { 0 } else { digits_left }
  claim digits_left >= 0

  if from <= last {
    next = readings[from].next_group
    if next > last + 1 {
      number_joins_its_groups(chars, groups, from, next - 1, last + 1)
    }

    tail_is_bounded(chars, groups, readings, first, last, next)
    if readings[from].phone is not none {
      span_size(chars, groups, from, next - 1)
      number_has_eight_digits(
        digits_in(chars[groups[from].start..groups[next - 1].end]),
        neighbor_before(chars, groups[from].start) == '+',
      )
    }
  }
}

// Any other reading of a lone number has no more spaces and fewer digits, so it's taken whole.
proof fn lone_number_wins(
  chars: [Char],
  groups: [Group],
  readings: [Reading],
  first: Int,
  last: Int,
) {
  require is_solved(chars, groups, readings), is_lone_number(chars, groups, first, last)
  claim readings[first].phone is not none and readings[first].next_group == last + 1

  start = groups[first].start
  next = readings[first].next_group
  has_plus = neighbor_before(chars, start) == '+'
  prove readings[first].starts_at(chars, groups, first)
    and readings[first].is_best(chars, groups, first, readings)
  lone_number_is_no_round_figure(chars, groups, first, last)
  prove readings[first].beats(chars, groups, first, last, readings)
  if next > last + 1 {
    number_joins_its_groups(chars, groups, first, next - 1, last + 1)
  }

  tail_is_bounded(chars, groups, readings, first, last, next)
  if next <= last {
    span_size(chars, groups, first, last)
    span_size(chars, groups, first, next - 1)
    middle = groups[next - 1].end
    digits_join(chars, start, middle, groups[last].end)
    one_number_is_never_two(
      digits_in(chars[start..middle]),
      digits_in(chars[middle..groups[last].end]),
      has_plus,
    )
  }
}

proof fn lone_number_is_no_round_figure(chars: [Char], groups: [Group], first: Int, last: Int) {
  require are_groups(chars, groups, chars.size), is_lone_number(chars, groups, first, last)
  claim not is_round_figure(chars, groups[first].end)
}
