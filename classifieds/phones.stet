// Finds phone numbers in text, however their digits are spaced. `find` takes four steps:
//
// 1. `digit_groups` finds the groups of digits, and joins those that only spacing parts.
// 2. `with_prices_apart` cuts them before a price or a time, which leaves the runs of figures.
// 3. `with_mobiles_apart` cuts a mobile number off the end of a run that would misread it.
// 4. `read_groups` picks the best reading of each run that's left.
//
// The first two are in phones/figures.stet, and the others in phones/readings.stet. All but the
// first ask phones/candidates.stet which numbers could begin at a group, and dialling.stet judges
// their digits. The claims are in the terms of phone_rules.stet.

part phones/candidates, phones/figures, phones/readings, proofs/phones

import unicode
import ./characters { is_blank, is_invisible, is_visible }
import ./dialling { is_mobile_number, is_phone_number, max_digits }
import ./phone_rules {
  begins_price_or_time, could_be_number, digits_in, end_of_digits, ends_run_before, follows_mobile,
  holds_number, is_closing_mobile, is_dialable, is_end_of_run, is_mobile, is_number,
  is_number_of_groups, is_unseen, may_begin_number, neighbor_before, number_start, precedes_number,
  reads_as_numbers, separates, stands_apart,
}
import ./text_rules { takes_space }

// The characters of one number, from its first digit or its plus sign to its last digit. An opening
// bracket that touches it is part of it too.
pub data Phone { start: Size, end: Size }

// Whether each of `phones` is a phone number, and comes after the one before it.
pub spec fn are_numbers_in(chars: [Char], phones: [Phone]) -> Bool {
  (every phone in phones { holds_number(chars, phone.start, phone.end) })
    and every later in 0..phones.size {
      every at in 0..later { phones[at].end <= phones[later].start }
    }
}

// Returns the phone numbers in `chars`, in order. Fancy digits have to be made plain first.
pub fn find(chars: [Char]) -> List<Phone> {
  claim are_numbers_in(chars, result)
  claim every phone in result {
    every at in phone.start..phone.end { not ends_run_before(chars, at) }
  }

  claim every first in 0..chars.size {
    every end in first..=chars.size {
      if is_number(chars, first, end) and stands_apart(chars, first, end) {
        any phone in result {
          phone.start == number_start(chars, first) and phone.end == end
        }
      }
    }
  }

  claim every first in 0..chars.size {
    every end in first..=chars.size {
      if is_closing_mobile(chars, first, end) and not reads_as_numbers(chars, end) {
        any phone in result { phone.start <= first and phone.end == end }
      }
    }
  }

  cut_at_prices = with_prices_apart(chars, digit_groups(chars))
  groups = with_mobiles_apart(chars, cut_at_prices)
  phones = read_groups(chars, groups)

  prove every first in 0..chars.size {
    every end in first..=chars.size {
      if is_number(chars, first, end) and stands_apart(chars, first, end) {
        any phone in phones {
          phone.start == number_start(chars, first) and phone.end == end
        }
      }
    }
  } by {
    lone_number_could_be(chars, first, end)
    closing_number_is_whole_groups(chars, cut_at_prices, first, end)
  }

  prove every first in 0..chars.size {
    every end in first..=chars.size {
      if is_closing_mobile(chars, first, end) and not reads_as_numbers(chars, end) {
        any phone in phones { phone.start <= first and phone.end == end }
      }
    }
  } by {
    closing_mobile_could_be(chars, first, end)
    closing_number_is_whole_groups(chars, cut_at_prices, first, end)
    if cut_at_prices.find_where(group => group.start == first) is some(opening)
        and cut_at_prices.find_where(group => group.end == end) is some(last) {
      prove spans_mobile(chars, cut_at_prices, opening, last) and ends_run(cut_at_prices, last)
      prove any start in 0..=opening { is_lone_number(chars, groups, start, last) }
    }
  }

  prove every first in 0..groups.size {
    every last in first..groups.size {
      if spans_number(chars, groups, first, last) {
        every at in number_start(chars, groups[first].start)..groups[last].end {
          not ends_run_before(chars, at)
        }
      }
    }
  } by {
    span_has_no_price(chars, cut_at_prices, first, last)
  }

  phones
}

// Returns whether each of `chars` could be inside a number, after its first character. That takes
// in the readings that lose in `find`, which sees just the date and the "020" as a number in
// "07-01-2027 020-1-234-56-78".
pub fn possible_insides(chars: [Char]) -> List<Bool> {
  claim result.size == chars.size
  claim every at in 0..chars.size {
    if result[at] {
      any first in 0..chars.size {
        any end in first..=chars.size {
          could_be_number(chars, first, end) and number_start(chars, first) < at < end
        }
      }
    }
  }

  claim every first in 0..chars.size {
    every end in first..=chars.size {
      if could_be_number(chars, first, end) {
        every at in first + 1..end { result[at] }
      }
    }
  }

  groups = with_prices_apart(chars, digit_groups(chars))
  insides = candidates_insides(chars, groups)

  prove every first in 0..groups.size {
    every last in first..groups.size {
      if spans_number(chars, groups, first, last) {
        could_be_number(chars, groups[first].start, groups[last].end)
      }
    }
  } by {
    span_has_no_price(chars, groups, first, last)
  }

  prove every first in 0..chars.size {
    every end in first..=chars.size {
      if could_be_number(chars, first, end) {
        every at in first + 1..end { insides[at] }
      }
    }
  } by {
    possible_number_is_span(chars, groups, first, end)
  }

  insides
}

fn candidates_insides(chars: [Char], groups: [Group]) -> List<Bool> {
  proved require are_groups(chars, groups, chars.size)
  claim result.size == chars.size
  claim every at in 0..chars.size { result[at] == is_spanned(chars, groups, groups.size, at) }

  var insides = List.filled(chars.size, false)
  for first in 0..groups.size {
    invariant every at in 0..chars.size { insides[at] == is_spanned(chars, groups, first, at) }

    numbers = candidates(chars, groups, first)
    longest = numbers.max_by(number => number.phone.end) else continue
    insides[longest.phone.start + 1..longest.phone.end].fill(true)
  }

  insides
}
