// Tries orders against a slow, plain model of their rules. It takes one run's price from a quote.

import json
import time { Date }
import ./classifieds {
  Ad, Discount, OnlineBooking, Order, PrintBooking, RateCard, Section, Statement, book, change,
  quote, stop,
}
import ./samples { card, goat, on }

// There are few of each thing, so that steps often meet the same date, wording or card again.
type Choice = Int where 0 <= it <= 3
type Week = Int where 0 <= it <= 4
type Weeks = List<Week> where it.size <= 3
data Request { wording: Choice, online: Weeks, shift: Choice, print: Weeks }
type Action = send(Request) | send_dates(online: Weeks, print: Weeks) | resend | stop
data Step { wait: Choice, rates: Choice, action: Action }

const long_text = "Goat.for.sale.\nVery fat.\nFree delivery.\nCall 0803 123 4567"

fn card_for(rates: Choice) -> RateCard {
  var chosen = card()
  if rates == 1 {
    chosen.print.columns["single"].per_line = 499.99
    chosen.online.per_word = 30
    chosen.online.minimum_words = 0
    chosen.online.most_parts = 2
    chosen.online.run_days = 3
  } else if rates == 2 {
    chosen.print.discounts = [Discount { from_run: 3, percent: 33 }]
    chosen.print.notice_days = 0
    chosen.online.notice_days = 3
  }

  chosen
}

fn dates_for(weeks: Weeks, shift: Int) -> List<Date> {
  weeks.map(week => on("01-08").plus_days(7 * week + shift) else panic("it's in 2027"))
}

fn with_dates(ad: Ad, online: List<Date>, print: List<Date>) -> Ad {
  var dated = Ad { text: ad.text, regions: ad.regions }
  if not online.is_empty() { dated.online = OnlineBooking { dates: online } }
  if not print.is_empty() {
    dated.print = PrintBooking { column: "single", dates: print }
  }

  dated
}

fn ad_for(request: Request) -> Ad {
  worded = match request.wording {
    0 => goat()
    1 => Ad { ..goat(), text: long_text }
    2 => Ad { ..goat(), text: long_text, regions: ["Lagos", "Ogun"] }
    else => Ad { ..goat(), text: long_text, regions: ["Ogun", "Lagos"] }
  }

  with_dates(worded, dates_for(request.online, request.shift), dates_for(request.print, 0))
}

// Prices are in kobo.
data PlainRun {
  date: Date,
  wording: Text,
  full_price: Int,
  days: Int,
  status: Text = "added",
  number: Int = 0,
  price: Int = 0,
}

// The site or the sheet.
data Side { is_site: Bool, notice: Int, discounts: List<Discount>, wanted: List<PlainRun> }

fn sides(rates: RateCard, ad: Ad?) -> (Side, Side) {
  var site = Side {
    is_site: true,
    notice: rates.online.notice_days,
    discounts: rates.online.discounts,
    wanted: [],
  }

  var sheet = Side {
    is_site: false,
    notice: rates.print.notice_days,
    discounts: rates.print.discounts,
    wanted: [],
  }

  sent = ad else return (site, sheet)
  quoted = quote(rates, sent)
  wording = "{sent.text} {sent.regions.sorted()}"
  if quoted.online?.bill is some(bill) {
    site.wanted = bill.runs.map(run => {
      PlainRun {
        date: run.date,
        wording,
        full_price: bill.run_price.units,
        days: rates.online.run_days,
      }
    })
  }

  if quoted.print?.bill is some(bill) {
    sheet.wanted = bill.runs.map(run => {
      PlainRun { date: run.date, wording, full_price: bill.run_price.units, days: 1 }
    })
  }

  (site, sheet)
}

// Returns none if the change is refused.
fn plain_change(had: [PlainRun], side: Side, today: Date, is_resent: Bool) -> List<PlainRun>? {
  last_refused = today.plus_days(side.notice - 1) else panic("it's in 2027")
  last_closed = if side.is_site and last_refused < today { today } else { last_refused }
  var runs =
    had.filter(run => run.date <= last_closed).map(run => PlainRun { ..run, status: "closed" })
  if is_resent {
    return runs + had[runs.size..].map(run => PlainRun { ..run, status: "kept" })
  }

  for run in side.wanted {
    earlier = had.first_where(other => other.date == run.date)
    if earlier is none and run.date <= last_refused { return none }
    if earlier is not none and run.date <= last_closed { continue }
    if earlier is some(same) and same.wording == run.wording {
      runs.push(PlainRun { ..same, status: "kept" })
    } else {
      runs.push(PlainRun { ..run, status: if earlier is none { "added" } else { "changed" } })
    }
  }

  runs.sort_by(run => run.date)
  for at, edit run in runs {
    if run.number == at + 1 { continue }
    run.number = at + 1
    reached = side.discounts.filter(discount => discount.from_run <= at + 1)
    run.price =
      run.full_price * (100 - (reached.map(discount => discount.percent).max() else 0)) / 100
  }

  overlap =
    runs.any(one => runs.any(other => 0 < time.days_between(one.date, other.date) < one.days))
  if overlap { none } else { runs }
}

fn expect_listed(section: Section, had: [PlainRun], runs: [PlainRun]) {
  cancelled = had.filter(run => runs.all(other => other.date != run.date))
  expected = (cancelled.map(run => PlainRun { ..run, status: "cancelled" }) + runs).sorted_by(
    run => run.date
  )
  expect section.entries.map(
    entry => "{entry.date} {entry.number} {entry.status.name} {entry.price.units}"
  ) == expected.map(run => "{run.date} {run.number} {run.status} {run.price}")

  // Each open run is shown once, with its own charges.
  shown = section.groups.flat_map(
    group => group.numbers.map(number => (Int(number), group.placement.run_price.units))
  )
  expect shown.sorted()
    == runs.filter(run => run.status != "closed").map(run => (run.number, run.full_price))
}

fn expect_missed(section: Section, runs: [PlainRun], side: Side, today: Date) {
  missed = runs.filter(run => {
    last_showing = run.date.plus_days(run.days - 1) else panic("it's in 2027")
    run.status == "closed"
      and today <= last_showing
      and side.wanted.any(asked => asked.date == run.date and asked.wording != run.wording)
  })

  expect section.missed.map(run => (Int(run.number), run.date))
    == missed.map(run => (run.number, run.date))
}

fn apply(rates: RateCard, order: Order, ad: Ad?, today: Date) -> Statement? {
  sent = ad else return stop(rates, order, today)
  change(rates, order, sent, today) catch _ { none }
}

// The long text has a short line. Cutting it has to save what's flagged, or nothing if none is.
fn expect_true_saving(rates: RateCard, order: Order, ad: Ad, statement: Statement) {
  flags = statement.print.groups.flat_map(group => group.short_lines)
  is_anew = statement.print.entries.any(entry => entry.status is :added | :changed)
  if ad.text != long_text or not is_anew {
    expect flags == []
    return
  }

  cut = Ad { ..ad, text: ad.text.replace("\nVery", " Very") }
  saving =
    statement.order.total.units - change(rates, order, cut, statement.order.day).order.total.units
  expect flags.map(flag => flag.saving.units) == if saving > 0 { [saving] } else { [] }
}

test "orders agree with the plain model" (first: Request, steps: List<Step>) {
  expect_as_modelled(first, steps)
}

// Drawn steps seldom reword a run that has closed, so this does, on every other day of three weeks.
test "an order that's reworded on any day agrees with the model" {
  first = Request { wording: 2, online: [0, 1], shift: each(0, 1), print: [0, 1] }
  weeks: Weeks = each([0, 1], [1, 2])
  reworded = Request { ..first, wording: each(1, 3), online: weeks, print: weeks }
  rates: Choice = each(0, 1, 2)
  waiting = List.filled(each(0..11), Step { wait: 1, rates: 0, action: :resend })
  change_it = Step { wait: 1, rates, action: :send(reworded) }
  expect_as_modelled(first, waiting + [change_it, Step { wait: 0, rates: 0, action: :resend }])
}

fn expect_as_modelled(first: Request, steps: List<Step>) {
  var today = on("01-01"), last_sent: Ad? = none, ad = ad_for(first)
  var order = stop(card(), book(card(), goat(), today).order, today).order
  var online = List<PlainRun>(), print = List<PlainRun>(), paid = 0
  for step in [Step { wait: 0, rates: 0, action: :resend }] + steps.first_items(12) {
    today = today.plus_days(2 * step.wait) else panic("it's in 2027")
    match step.action {
      :send(request) => ad = ad_for(request)
      :send_dates(site, sheet) => ad = with_dates(ad, dates_for(site, 0), dates_for(sheet, 0))
      :resend | :stop => {}
    }

    rates = card_for(step.rates)
    sent: Ad? = if step.action is :stop { none } else { ad }
    outcome = apply(rates, order, sent, today)
    (site, sheet) = sides(rates, sent) catch _ {
      expect outcome is none
      continue
    }

    is_resent = sent is not none and sent == last_sent
    new_online = plain_change(online, site, today, is_resent)
    new_print = plain_change(print, sheet, today, is_resent)
    (some(site_runs), some(sheet_runs)) = (new_online, new_print) else {
      expect outcome is none
      continue
    }

    statement = outcome else panic("the model accepts it")
    expect_listed(statement.online, online, site_runs)
    expect_listed(statement.print, print, sheet_runs)
    expect_missed(statement.online, site_runs, site, today)
    expect_missed(statement.print, sheet_runs, sheet, today)
    if sent is not none { expect_true_saving(rates, order, ad, statement) }

    paid += match statement.due {
      :to_pay(amount) => amount.units
      :refund(amount) => -amount.units
      :nothing => 0
    }

    expect paid == (site_runs + sheet_runs).sum(run => run.price)
    order = json.decode_strict<Order>(json.encode(statement.order))
    expect order == statement.order and order.total.units == paid
    online = site_runs
    print = sheet_runs
    last_sent = sent
  }
}
