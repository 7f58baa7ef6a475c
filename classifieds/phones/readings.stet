// Chooses how each run of figures is read. It sets closing mobile numbers apart, and then picks the
// best reading of every run.

part of phones

// What a reading of a run leaves outside its numbers. The best reading leaves the least, so this
// has to rank readings just as `best_reading` does.
data Leftover { spaces: Int, has_digits: Bool }

Leftover is Ordered

// How a run would read if it ended at some group.
data Ending {
  leftover: Leftover,    // that of its best reading
  mobile: Size? = none,  // the first group of the longest mobile number that ends there
}

// If a run's best reading would leave a digit over, and it ends with a mobile number, this makes
// that number a run of its own. Otherwise "08.00 - 17.00 0803 123 4567" would be read as a
// company's 0800 number and seven stray digits. What's left of the run is then treated in the same
// way.
fn with_mobiles_apart(chars: [Char], original: [Group]) -> List<Group> {
  proved require are_groups(chars, original, chars.size), are_cut_at_prices(chars, original)
  claim are_groups(chars, result, chars.size) and are_cut_from(result, original)
  claim every first in 0..original.size {
    every last in first..original.size {
      if is_lone_number(chars, original, first, last) { is_lone_number(chars, result, first, last) }
    }
  }

  claim every first in 0..original.size {
    every last in first..original.size {
      if spans_mobile(chars, original, first, last)
          and ends_run(original, last)
          and not reads_as_numbers(chars, original[last].end) {
        any start in 0..=first { is_lone_number(chars, result, start, last) }
      }
    }
  }

  endings = read_endings(chars, original)
  var groups = copy original
  for last, ending in reverse endings {
    invariant are_cut_from(groups, original)
    invariant every at, group in groups {
      group.is_joined == (original[at].is_joined and not is_cut(groups, endings, at, last))
    }

    is_last = last + 1 == groups.size or not groups[last + 1].is_joined
    if is_last and ending.leftover.has_digits and ending.mobile is some(first) {
      groups[first].is_joined = false
    }
  }

  prove every last, ending in endings {
    if ends_run(original, last) and ending.leftover.has_digits and ending.mobile is some(first) {
      is_lone_number(chars, groups, first, last)
    }
  } by {
    if ending.mobile is some(start) and start < last {
      mobile_is_not_cut(chars, original, groups, endings, last, start + 1)
    }
  }

  groups
}

// Returns an Ending for each group. One pass finds them all, since reading a run again for each
// number that's taken from it would be slow on a long list of them.
fn read_endings(chars: [Char], groups: [Group]) -> List<Ending> {
  proved require are_groups(chars, groups, chars.size), are_cut_at_prices(chars, groups)
  claim result.size == groups.size
  claim every last, ending in result { ending.is_true(chars, groups, last, groups.size) }
  claim every last, ending in result {
    every first in 0..groups.size { ending.allows_for(chars, groups, first, last) }
  }

  worst = Leftover { spaces: groups.size, has_digits: true }
  var endings = List.filled(groups.size, Ending { leftover: worst })
  for first, group in groups {
    invariant endings.size == groups.size
    invariant every last, ending in endings { ending.is_true(chars, groups, last, first) }
    invariant every last, ending in endings {
      every done in 0..first { ending.allows_for(chars, groups, done, last) }
    }

    before = if group.is_joined {
      earlier = endings[first - 1].leftover
      Leftover { ..earlier, spaces: earlier.spaces + if group.follows_space { 1 } else { 0 } }
    } else {
      Leftover { spaces: 0, has_digits: false }
    }

    endings[first].leftover = min(endings[first].leftover, Leftover { ..before, has_digits: true })
    numbers = candidates(chars, groups, first)
    for at, number in numbers {
      invariant endings.size == groups.size
      invariant every last, ending in endings { ending.is_true(chars, groups, last, first) }
      invariant every last, ending in endings {
        every done in 0..first { ending.allows_for(chars, groups, done, last) }
      }

      invariant every tried in numbers[..at] {
        endings[tried.last_group].allows_for(chars, groups, first, tried.last_group)
      }

      proof number_extends_reading(chars, groups, first, number.last_group)
      edit ending = endings[number.last_group]
      ending.leftover = min(ending.leftover, before)
      if number.is_mobile and ending.mobile is none { ending.mobile = first }
    }
  }

  endings
}

// One way to read the groups from some point to the end of the text.
data Reading {
  phone: Phone? = none,  // the number that begins at the first of those groups
  next_group: Size,      // where the reading goes on
  spaces: Int = 0,       // how many spaces fall inside its numbers, each of which saves a word
  digits: Int = 0,       // how many digits its numbers have
}

// The digits of "07-01-2027 080 3123 4567 24" can be read in two ways, and taking the first match
// would join the date to the "080". So this works back from the end, and picks the reading that
// saves the most words.
fn read_groups(chars: [Char], groups: [Group]) -> List<Phone> {
  proved require are_groups(chars, groups, chars.size)
  claim are_numbers_in(chars, result)
  claim every phone in result { is_span(chars, groups, phone) }
  claim every first in 0..groups.size {
    every last in first..groups.size {
      if is_lone_number(chars, groups, first, last) {
        any phone in result {
          phone.start == number_start(chars, groups[first].start) and phone.end == groups[last].end
        }
      }
    }
  }

  var best = List.filled(groups.size + 1, Reading { next_group: groups.size })
  for first in reverse 0..groups.size {
    invariant every done in first..groups.size { best[done].starts_at(chars, groups, done) }
    invariant every done in first..groups.size { best[done].is_best(chars, groups, done, best) }

    best[first] = best_reading(chars, groups, first, best)
  }

  prove every first in 0..groups.size {
    every last in first..groups.size {
      if is_lone_number(chars, groups, first, last) {
        best[first].phone is not none and best[first].next_group == last + 1
      }
    }
  } by {
    lone_number_wins(chars, groups, best, first, last)
  }

  var phones = List<Phone>(), at = 0
  while at < groups.size {
    invariant every phone in phones { is_span(chars, groups, phone) }
    invariant every phone in phones { at > 0 and phone.end <= groups[at - 1].end }
    invariant every first in 0..at {
      every last in first..groups.size {
        if is_lone_number(chars, groups, first, last) {
          any phone in phones { phone == best[first].phone }
        }
      }
    }

    prove every first in at + 1..best[at].next_group {
      every last in first..groups.size { not is_lone_number(chars, groups, first, last) }
    }

    if best[at].phone is some(phone) { phones.push(phone) }
    at = best[at].next_group
  }

  phones
}

// Returns the best reading from the group `first`, given the best one from each later group.
fn best_reading(chars: [Char], groups: [Group], first: Size, later: [Reading]) -> Reading {
  proved require are_groups(chars, groups, chars.size), first < groups.size
  proved require later.size == groups.size + 1
  claim result.starts_at(chars, groups, first) and result.is_best(chars, groups, first, later)

  var best = Reading { ..later[first + 1], phone: none, next_group: first + 1 }
  numbers = candidates(chars, groups, first)
  for at, number in numbers {
    invariant best.starts_at(chars, groups, first) and best.is_scored(groups, first, later)
    invariant every tried in numbers[..at] {
      best.beats(chars, groups, first, tried.last_group, later)
    }

    rest = later[number.last_group + 1]
    reading = Reading {
      phone: number.phone,
      next_group: number.last_group + 1,
      spaces: number.spaces + rest.spaces,
      digits: number.digits + rest.digits,
    }

    if (reading.spaces, reading.digits) > (best.spaces, best.digits) { best = reading }
  }

  best
}
