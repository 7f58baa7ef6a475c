// The terms and lemmas that the proofs of wording.stet use.

part of wording

// What a joint is before phone numbers are bound.
spec fn is_typed(joint: Joint, chars: [Char], at: Int) -> Bool {
  joint is not :next_number | :phone_space | :phone_break
    and (joint is :comma) == follows_comma(chars, at)
    and joint.gap
      == if chars.get(at) is some(char) and is_ink(char) { typed_gap(chars, at) } else { :touching }
}

// What it is afterward.
spec fn is_bound(joint: Joint, chars: [Char], numbers: [Phone], at: Int) -> Bool {
  is_printed = chars.get(at) is some(char) and is_ink(char)
  joint.starts_word() == starts_word(chars, numbers, at)
    and if is_printed {
      joint.gap == typed_gap(chars, at)
    } else {
      joint.gap is :touching and not joint.starts_word()
    }
}

spec fn ends_unpaid(marks: [Mark]) -> Bool {
  last = marks.last() else return false
  not is_chargeable(last.char)
    and (last.joint.starts_word() or ends_unpaid(marks[..marks.size - 1]))
}

spec fn words_in(marks: [Mark]) -> Int {
  last = marks.last() else return 0
  before = marks[..marks.size - 1]
  is_counted = is_chargeable(last.char) and (last.joint.starts_word() or ends_unpaid(before))
  words_in(before) + if is_counted { 1 } else { 0 }
}

pub proof fn number_starts_with_ink(chars: [Char], number: Phone) {
  require phone_rules.holds_number(dialled(chars), number.start, number.end)
  claim is_ink(chars[number.start]) and is_chargeable(chars[number.end - 1])
}

pub proof fn number_has_no_comma(chars: [Char], number: Phone) {
  require phone_rules.holds_number(dialled(chars), number.start, number.end)
  claim every at in number.start..number.end { chars[at] != ',' }
  claim every at in number.start + 1..number.end { not follows_comma(chars, at) }

  number_starts_with_ink(chars, number)
  prove every at in number.start..number.end { dialled(chars)[at] != ',' }
}

// A number adds one to the count if it starts a word, and otherwise at most one.
pub proof fn number_is_one_word(chars: [Char], numbers: [Phone], index: Int) {
  require are_numbers_in(dialled(chars), numbers), 0 <= index < numbers.size

  spec number = numbers[index]
  spec added = words_until(chars, numbers, number.end) - words_until(chars, numbers, number.start)
  claim 0 <= added <= 1
  claim if starts_word(chars, numbers, number.start) { added == 1 }

  one_word(chars, numbers, number.start, number.end)
}

proof fn one_word(chars: [Char], numbers: [Phone], start: Int, end: Int) {
  require 0 <= start < end <= chars.size
  require every at in start + 1..end { not starts_word(chars, numbers, at) }
  decreases end - start

  spec added = words_until(chars, numbers, end) - words_until(chars, numbers, start)
  claim added + (if is_unpaid(chars, numbers, end) { 1 } else { 0 })
    == if starts_word(chars, numbers, start) or is_unpaid(chars, numbers, start) { 1 } else { 0 }

  if end > start + 1 { one_word(chars, numbers, start, end - 1) }
}

// Between the end of one number and the end of the next, at least one word is counted.
pub proof fn next_number_is_another_word(chars: [Char], numbers: [Phone], index: Int) {
  require are_numbers_in(dialled(chars), numbers), 1 <= index < numbers.size
  claim words_until(chars, numbers, numbers[index - 1].end)
    < words_until(chars, numbers, numbers[index].end)

  from = numbers[index - 1].end
  number = numbers[index]
  number_starts_with_ink(chars, number)
  prove every at in from..=number.start { not is_inside(numbers, at) }
  prove any at in from..=number.start { starts_word(chars, numbers, at) }
  started_word_is_counted(chars, numbers, from, number.end)
}

proof fn started_word_is_counted(chars: [Char], numbers: [Phone], start: Int, end: Int) {
  require 0 <= start <= end <= chars.size
  decreases end - start

  spec added = words_until(chars, numbers, end) - words_until(chars, numbers, start)
  claim added >= 0
  claim if any at in start..end { starts_word(chars, numbers, at) } {
    added > 0 or is_unpaid(chars, numbers, end)
  }

  if end > start { started_word_is_counted(chars, numbers, start, end - 1) }
}

// An ad has no words only if it has no letter and no digit.
proof fn first_letter_is_counted(chars: [Char], numbers: [Phone], end: Int) {
  require are_numbers_in(dialled(chars), numbers), 0 <= end <= chars.size
  decreases end
  claim (words_until(chars, numbers, end) == 0)
    == every at in 0..end { not is_chargeable(chars[at]) }
  claim words_until(chars, numbers, end) > 0
    or is_unpaid(chars, numbers, end)
    or (typed_gap(chars, end) is :line_break and every at in 0..end { not is_ink(chars[at]) })

  if end > 0 { first_letter_is_counted(chars, numbers, end - 1) }
}
