// The terms and lemmas that the proofs of phones.stet use.

part of phones

// Whether `groups` are the runs of digits in `chars[..end]`.
spec fn are_groups(chars: [Char], groups: [Group], end: Int) -> Bool {
  0 <= end <= chars.size
    and (every group in groups {
      group.start < group.end <= end and every at in group.start..group.end { chars[at].is_digit() }
    })
    and (every later in 0..groups.size {
      every at in 0..later { groups[at].end < groups[later].start }
    })
    and (every next in 0..groups.size {
      every at in end_before(groups, next)..groups[next].start { not chars[at].is_digit() }
    })
    and every at in end_before(groups, groups.size)..end { not chars[at].is_digit() }
}

spec fn end_before(groups: [Group], next: Int) -> Int {
  if 0 < next <= groups.size { groups[next - 1].end } else { 0 }
}

// Whether this is a way to read the groups from `first` on.
spec fn Reading.starts_at(self, chars: [Char], groups: [Group], first: Int) -> Bool {
  0 <= first < @next_group <= groups.size
    and if @phone is some(phone) {
      end_before(groups, first) <= phone.start <= groups[first].start
        and phone.end == groups[@next_group - 1].end
        and is_number(chars, groups[first].start, phone.end)
        and phone.start == number_start(chars, groups[first].start)
    } else {
      @next_group == first + 1
    }
}

proof fn digits_join(chars: [Char], start: Int, middle: Int, end: Int) {
  require 0 <= start <= middle <= end <= chars.size
  claim digits_in(chars[start..end])
    == digits_in(chars[start..middle]) + digits_in(chars[middle..end])
  claim if every at in middle..end { not chars[at].is_digit() } {
    digits_in(chars[middle..end]).size == 0
  }

  claim if every at in middle..end { chars[at].is_digit() } {
    digits_in(chars[middle..end]).size == end - middle
  }
}
