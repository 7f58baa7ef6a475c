// The runs of an order on the site or in the sheet. Both follow the same rules.

import json { Json }
import time { Date }
import ./bills { Discount, RunNumber }
import ./money { Percent, Price }
import ./placements { Placement }
import ./refusal { Outlet, Refusal }
import ./schedule

pub type BookedRun {
  pub readonly date: Date,
  pub readonly number: RunNumber,
  pub readonly percent_off: Percent,
  pub readonly price: Price,
  pub readonly placement: Placement,
}
  claim @price.units == @placement.run_price.units * (100 - @percent_off) / 100,
    "the price isn't the charges less the discount"

pub BookedRun is Json
pub BookedRun is Equal

// What the rate card says of the site's runs or the sheet's, and the day that it's applied on.
pub data Terms { outlet: Outlet, notice_days: Size, discounts: List<Discount>, today: Date }

// What an ad asks of the site or the sheet, as it was quoted. The dates are in order.
pub data Wanted { placement: Placement, dates: List<Date> }

// Whether the runs are numbered from 1, and each is over before the next begins.
pub spec fn are_in_sequence(runs: [BookedRun]) -> Bool {
  (every at, run in runs { run.number == at + 1 }) and every at in 1..runs.size {
    runs[at - 1].date.day_number() + runs[at - 1].placement.layout.days()
      <= runs[at].date.day_number()
  }
}

pub fn Terms.has_closed(self, date: Date) -> Bool {
  schedule.has_closed(date, @notice_days, @today)
}

pub fn book(wanted: Wanted?, terms: Terms) -> List<BookedRun> {
  var runs = List<BookedRun>()
  Wanted { placement, dates } = wanted else return runs
  for date in dates {
    if terms.has_closed(date) {
      fail Refusal.closed(terms.outlet, date, schedule.last_day(date, terms.notice_days))
    }

    runs.push(terms.priced(date, runs.size + 1, placement))
  }

  runs
}

fn Terms.priced(self, date: Date, number: RunNumber, take placement: Placement) -> BookedRun {
  percent_off = bills.best_discount(@discounts, number)
  price = money.reduced(placement.run_price, percent_off)
  BookedRun { date, number, percent_off, price, placement }
}
