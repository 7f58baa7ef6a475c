// Says what an order's runs have to be, before and after a change, for claims.

part of runs

// Whether the runs are numbered from 1, and each is over before the next begins.
pub spec fn are_in_sequence(runs: [BookedRun]) -> Bool {
  (every at, run in runs { run.number == at + 1 }) and every at in 1..runs.size {
    runs[at - 1].date.day_number() + runs[at - 1].placement.layout.days()
      <= runs[at].date.day_number()
  }
}

pub proof fn runs_are_apart(runs: [BookedRun]) {
  require are_in_sequence(runs)
  claim every later in 0..runs.size {
    every earlier in 0..later {
      runs[earlier].date.day_number() + runs[earlier].placement.layout.days()
        <= runs[later].date.day_number()
    }
  }

  if runs.size > 1 { runs_are_apart(runs[..runs.size - 1]) }
}

// Whether it's too late to add a run on `date`. `Terms.is_past_last_day` is proved to agree.
pub spec fn Terms.is_past_last_day_by_rule(self, date: Date) -> Bool {
  @today.day_number() > date.day_number() - @notice_days
}

// Whether it's too late to change or stop a run on `date`. `Terms.is_closed` is proved to agree.
pub spec fn Terms.is_closed_by_rule(self, date: Date) -> Bool {
  @is_past_last_day_by_rule(date)
    or (@outlet is :online and @today.day_number() >= date.day_number())
}

// Whether `run` is one of those that were booked before, and is closed.
pub spec fn is_left_closed(run: BookedRun, before: [BookedRun], terms: Terms) -> Bool {
  terms.is_closed_by_rule(run.date) and before.get(run.number - 1) == run
}

// Whether each closed run stays at the same place and just the same, and none is added too late.
pub spec fn respects_deadlines(before: [BookedRun], after: [BookedRun], terms: Terms) -> Bool {
  (every at, run in before {
    if terms.is_closed_by_rule(run.date) { after.get(at) == run }
  })
    and every at, run in after {
      if terms.is_past_last_day_by_rule(run.date) { before.get(at) == run }
    }
}

// Whether an open run is kept if it has the wording of `wanted` already, and else is priced anew.
pub spec fn is_kept_or_new(
  run: BookedRun,
  before: [BookedRun],
  wanted: Placement,
  discounts: [Discount],
) -> Bool {
  earned = discount_earned(discounts, run.number)
  (every earlier in before {
    if earlier.date == run.date and earlier.placement.wording == wanted.wording {
      run.placement == earlier.placement
        and run.percent_off
          == if run.number == earlier.number { earlier.percent_off } else { earned }
    }
  })
    and ((any earlier in before {
      earlier.date == run.date and earlier.placement.wording == wanted.wording
    }) or (run.placement == wanted and run.percent_off == earned))
}

// Whether each date that's wanted has a run, and each open run is wanted and rightly priced.
pub spec fn are_as_wanted(
  after: [BookedRun],
  before: [BookedRun],
  wanted: Wanted?,
  terms: Terms,
) -> Bool {
  asked = wanted else return every run in after { is_left_closed(run, before, terms) }
  (every date in asked.dates {
    any run in after { run.date == date }
  })
    and every run in after {
      is_left_closed(run, before, terms)
        or (asked.dates.has(run.date)
          and is_kept_or_new(run, before, asked.placement, terms.discounts))
    }
}

// Whether a closed run is on a date that's wanted, and has other content still to show.
pub spec fn is_missed(run: BookedRun, wanted: Wanted?, terms: Terms) -> Bool {
  wanted is some(asked)
    and asked.dates.has(run.date)
    and terms.is_closed_by_rule(run.date)
    and run.placement.wording != asked.placement.wording
    and terms.today.day_number() < run.date.day_number() + run.placement.layout.days()
}

// Whether a refusal names a fault in the dates that are wanted, given the runs that are booked.
pub spec fn finds_fault(
  booked: [BookedRun],
  wanted: Wanted?,
  terms: Terms,
  refusal: Refusal,
) -> Bool {
  asked = wanted else return false
  match refusal {
    :closed(_, date, _) => asked.dates.has(date)
      and terms.is_past_last_day_by_rule(date)
      and every run in booked { run.date != date }
    :still_online(first, second) => asked.dates.has(second)
      and ((asked.dates.has(first)
          and schedule.overlap(first, second, asked.placement.layout.days()))
        or any run in booked {
          run.date == first
            and (terms.is_closed_by_rule(first)
              or (asked.dates.has(first) and run.placement.wording == asked.placement.wording))
            and schedule.overlap(first, second, run.placement.layout.days())
        })
    else => false
  }
}
