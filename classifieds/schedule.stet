// Turns the dates that an advertiser asks for into runs, in order and each once.

import json { Json }
import time { Date }
import ./refusal { Refusal }

pub table Weekday | title: Str {
  monday          | "Monday"
  tuesday         | "Tuesday"
  wednesday       | "Wednesday"
  thursday        | "Thursday"
  friday          | "Friday"
  saturday        | "Saturday"
  sunday          | "Sunday"
}

pub type Days = Int where it >= 1

pub Weekday is Json

// Whether `runs` has each of `dates` once, in order, and no other.
pub spec fn are_runs_for(runs: [Date], dates: [Date]) -> Bool {
  (every date in dates { runs.has(date) })
    and (every run in runs { dates.has(run) })
    and every at in 1..runs.size { runs[at - 1] < runs[at] }
}

pub spec fn falls_on(date: Date, day: Weekday) -> Bool {
  date.weekday() == match day {
    :monday => 1
    :tuesday => 2
    :wednesday => 3
    :thursday => 4
    :friday => 5
    :saturday => 6
    :sunday => 7
  }
}

// Whether a run that starts on `first` is still showing when a later one starts on `second`.
pub spec fn overlap(first: Date, second: Date, run_days: Days) -> Bool {
  first.day_number() < second.day_number() < first.day_number() + run_days
}

// A date with no issue is refused, since moving it could print an ad after its event.
pub fn print_runs(dates: [Date], issue_day: Weekday) -> List<Date> {
  claim if succeeds { are_runs_for(result, dates) }
  claim if succeeds {
    every date in dates { falls_on(date, issue_day) }
  }

  claim if succeeds { 1 <= result.size <= dates.size }
  claim if fails { fails :no_dates | :no_issue(_, _) }
  claim if fails :no_dates { dates.is_empty() }
  claim if fails :no_issue(date, _) { dates.has(date) and not falls_on(date, issue_day) }

  runs = distinct_dates(dates)
  if runs.first_where(date => Weekday.all[date.weekday() - 1] != issue_day) is some(date) {
    fail Refusal.no_issue(date, issue_day.title)
  }

  runs
}

// Runs that overlap are refused, since the advertiser would pay twice for the same days.
pub fn online_runs(dates: [Date], run_days: Days) -> List<Date> {
  claim if succeeds { are_runs_for(result, dates) }
  claim if succeeds {
    every first in dates {
      every second in dates { not overlap(first, second, run_days) }
    }
  }

  claim if succeeds { 1 <= result.size <= dates.size }
  claim if fails { fails :no_dates | :still_online(_, _) }
  claim if fails :no_dates { dates.is_empty() }
  claim if fails :still_online(first, second) {
    dates.has(first) and dates.has(second) and overlap(first, second, run_days)
  }

  runs = distinct_dates(dates)
  for at in 1..runs.size {
    if time.days_between(runs[at - 1], runs[at]) < run_days {
      fail Refusal.still_online(runs[at - 1], runs[at])
    }
  }

  runs
}

fn distinct_dates(dates: [Date]) -> List<Date> {
  claim if succeeds { are_runs_for(result, dates) }

  if dates.is_empty() { fail Refusal.no_dates }
  Set.of(dates).keys().sorted()
}
