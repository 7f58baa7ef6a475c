// Turns the dates that an advertiser asks for into runs, in order and each once.

import json { Json }
import time { Date }
import ./refusal { Refusal }

pub table Weekday | title: Str {
  monday          | "Monday"
  tuesday         | "Tuesday"
  wednesday       | "Wednesday"
  thursday        | "Thursday"
  friday          | "Friday"
  saturday        | "Saturday"
  sunday          | "Sunday"
}

pub type Days = Int where it >= 1

pub Weekday is Json

// A date with no issue is refused, since moving it could print an ad after its event.
pub fn print_runs(dates: [Date], issue_day: Weekday) -> List<Date> {
  runs = distinct_dates(dates)
  if runs.first_where(date => Weekday.all[date.weekday() - 1] != issue_day) is some(date) {
    fail Refusal.no_issue(date, issue_day.title)
  }

  runs
}

// Runs that overlap are refused, since the advertiser would pay twice for the same days.
pub fn online_runs(dates: [Date], run_days: Days) -> List<Date> {
  runs = distinct_dates(dates)
  for at in 1..runs.size {
    if time.days_between(runs[at - 1], runs[at]) < run_days {
      fail Refusal.still_online(runs[at - 1], runs[at])
    }
  }

  runs
}

fn distinct_dates(dates: [Date]) -> List<Date> {
  if dates.is_empty() { fail Refusal.no_dates }
  Set.of(dates).keys().sorted()
}
