// The runs of an order on the site or in the sheet. Both follow the same rules.

part run_rules

import json { Json }
import time { Date }
import ./bills { Discount, RunNumber, discount_earned }
import ./money { Percent, Price }
import ./placements { Content, Placement }
import ./refusal { Outlet, Refusal }
import ./schedule

pub type BookedRun {
  pub readonly date: Date,
  pub readonly number: RunNumber,
  pub readonly percent_off: Percent,
  pub readonly price: Price,
  pub readonly placement: Placement,
}
  claim @price.units == @placement.run_price.units * (100 - @percent_off) / 100,
    "the price isn't the charges less the discount"

pub BookedRun is Json
pub BookedRun is Equal

// What the rate card says of the site's runs or the sheet's, and the day that it's applied on.
pub data Terms { outlet: Outlet, notice_days: Size, discounts: List<Discount>, today: Date }

// What an ad asks of the site or the sheet, as it was quoted. The dates are in order.
pub data Wanted { placement: Placement, dates: List<Date> }

// This is none if the notice is so long that the day would be before the year 0.
fn Terms.last_day(self, date: Date) -> Date? { date.plus_days(-@notice_days) }

// A run has two deadlines. This one is for adding it, which can be done through its last day.
fn Terms.is_past_last_day(self, date: Date) -> Bool {
  claim result == @is_past_last_day_by_rule(date)

  last = @last_day(date) else return true
  @today > last
}

// This one is for changing or stopping a run that the order already has. An online run is closed
// from its own date on, whatever the notice, since it has been showing.
pub fn Terms.is_closed(self, date: Date) -> Bool {
  claim result == @is_closed_by_rule(date)

  @is_past_last_day(date) or (@outlet is :online and date <= @today)
}

// Returns the run on `date`, of runs that are in date order.
pub fn run_on(booked: [BookedRun], date: Date) -> read BookedRun? {
  proved require are_in_sequence(booked)
  claim if result is some(run) { run.date == date and booked.get(run.number - 1) == run }
  claim if result is none {
    every run in booked { run.date != date }
  }

  proof runs_are_apart(booked)
  run = try booked.get(booked.partition_point(other => other.date < date))
  if run.date == date { run } else { none }
}

// Returns the closed runs as they are, and then a run for each open date that's wanted.
pub fn revise(booked: [BookedRun], wanted: Wanted?, terms: Terms) -> List<BookedRun> {
  proved require are_in_sequence(booked)
  proved require if wanted is some(asked) {
    every at in 1..asked.dates.size { asked.dates[at - 1] < asked.dates[at] }
  }

  claim if succeeds { are_in_sequence(result) }
  claim if succeeds {
    every run in result {
      (any earlier in booked { earlier.placement == run.placement })
        or wanted?.placement == run.placement
    }
  }

  claim if succeeds { respects_deadlines(booked, result, terms) }
  claim if succeeds { are_as_wanted(result, booked, wanted, terms) }
  claim if fails refusal { finds_fault(booked, wanted, terms, refusal) }
  claim if succeeds and wanted is none {
    result.sum(run => run.price.units) <= booked.sum(run => run.price.units)
  }

  claim if succeeds and booked.is_empty() {
    result.size == (wanted?.dates.size else 0) and every run in result {
      wanted?.placement == run.placement
        and run.percent_off == discount_earned(terms.discounts, run.number)
    }
  }

  proof runs_are_apart(booked)
  var revised = copy booked[..booked.partition_point(run => terms.is_closed(run.date))]
  Wanted { placement, dates } = wanted else return revised
  for at, date in dates {
    invariant every done in dates[..at] {
      any run in revised { run.date == done }
    }

    invariant if revised.last() is some(last) {
      is_left_closed(last, booked, terms) or (at > 0 and last.date == dates[at - 1])
    }

    invariant respects_deadlines(booked, revised, terms)
    invariant every run in revised {
      is_left_closed(run, booked, terms)
        or (dates.has(run.date) and is_kept_or_new(run, booked, placement, terms.discounts))
    }

    before = run_on(booked, date)
    if before is not none and terms.is_closed(date) { continue }
    if terms.is_past_last_day(date) {
      fail Refusal.closed(terms.outlet, date, terms.last_day(date))
    }

    // The run before may be closed or kept, and so be longer than the card now says.
    if revised.last() is some(last) and not last.is_over_by(date) {
      prove if is_left_closed(last, booked, terms) { booked.get(revised.size - 1) == last }

      prove if not is_left_closed(last, booked, terms) {
        dates.has(last.date) and is_kept_or_new(last, booked, placement, terms.discounts)
      }

      prove schedule.overlap(last.date, date, last.placement.layout.days())
      fail Refusal.still_online(last.date, date)
    }

    number = revised.size + 1
    revised.push(
      if before is some(run) and run.placement.wording == placement.wording {
        terms.renumbered(run, number)
      } else {
        terms.priced(date, number, placement)
      }
    )
  }

  revised
}

// How many kobo less the open runs would cost if each were priced anew, at `run_price` before its
// discount. That's negative if they'd cost more.
pub fn Terms.saving_at(self, booked: [BookedRun], run_price: Price) -> i128 {
  var saving: i128 = 0
  for run in booked {
    if @is_closed(run.date) { continue }
    price = money.reduced(run_price, bills.best_discount(@discounts, run.number))
    saving += run.price.units - price.units
  }

  saving
}

// Returns the closed runs, on the dates that are wanted, that have other content still to show.
pub fn missed(booked: [BookedRun], wanted: Wanted?, terms: Terms) -> List<BookedRun> {
  claim result == booked.filter(run => is_missed(run, wanted, terms))

  Wanted { placement, dates } = wanted else return []
  listed = Set.of(dates)
  booked.filter(run => {
    terms.is_closed(run.date)
      and not run.is_over_by(terms.today)
      and listed.has(run.date)
      and run.placement.wording != placement.wording
  })
}

fn BookedRun.is_over_by(self, day: Date) -> Bool {
  time.days_between(@date, day) >= @placement.layout.days()
}

fn Terms.renumbered(self, run: BookedRun, number: RunNumber) -> BookedRun {
  if number == run.number { run } else { @priced(run.date, number, run.placement) }
}

fn Terms.priced(self, date: Date, number: RunNumber, take placement: Placement) -> BookedRun {
  percent_off = bills.best_discount(@discounts, number)
  price = money.reduced(placement.run_price, percent_off)
  BookedRun { date, number, percent_off, price, placement }
}
