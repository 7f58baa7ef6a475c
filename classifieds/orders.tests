import ./classifieds { Discount, Extras, PrintBooking, book, change, stop }
import ./samples { booked, card, dearer, goat, on }

fn prices(booked_runs: [BookedRun]) -> List<Price> { booked_runs.map(run => run.price) }

test "a first booking costs what its quote does" {
  order = booked()
  expect prices(order.online) == [750, 637.50]
  expect prices(order.print) == [2350, 2115, 2115, 1762.50]
  expect order.total == 9730 and order.total == classifieds.quote(card(), goat()).total
  expect order.payments == [Payment { day: on("01-06"), amount: 9730 }]
}

test "a run can't be booked after its last day" {
  expect book(card(), goat(), on("01-07")) fails :closed(:print, date, last_day)
    and date == on("01-08")
    and last_day == on("01-06")
  expect book(card(), goat(print: ""), on("01-08")).order.total == 1387.50
  expect book(card(), goat(print: ""), on("01-09")) fails :closed(:online, _, _)
}

test "a notice may be longer than the calendar" {
  var strict = card()
  strict.online.notice_days = 1_000_000
  expect book(strict, goat(), on("01-06")) fails :closed(:online, _, none)
}

test "an ad that a quote would refuse isn't booked" {
  expect book(card(), goat(print: "01-09"), on("01-06")) fails :no_issue(_, _)
}

test "an order reads back from JSON" {
  expect json.decode_strict<Order>(json.encode(booked())) == booked()
}

test "an order that doesn't add up can't be read" {
  (before, after, reason) = each(
    (`"price":637.50`, `"price":1.00`, "the price isn't"),
    (`"percent_off":15`, `"percent_off":16`, "the price isn't"),
    (`"run_price":750.00`, `"run_price":751.00`, "the charges don't add up"),
    (`"rate":450.00`, `"rate":1.00`, "the charges don't add up"),
    (`"minimum_lines":3`, `"minimum_lines":2`, "the words or lines"),
    (`"amount":500.00}`, `"amount":500.00},{"area":"Lagos","amount":0}`, "charged twice"),
    (`"number":4`, `"number":5`, "numbered in date order"),
    ("2027-01-29", "2027-01-22", "the runs overlap"),
    (`"run_days":7`, `"run_days":8`, "the runs overlap"),
    (`"total":9730.00`, `"total":9731.00`, "the total isn't"),
    (`"amount":9730.00`, `"amount":9731.00`, "the payments"),
    (`"refunds":[]`, `"refunds":[{"day":"2027-01-06","amount":1}]`, "the payments"),
    (`{"day":"2027-01-06","amount"`, `{"day":"2027-01-07","amount"`, "dated after"),
  )
  edited = json.encode(booked()).replace(before, after)
  expect json.decode_strict<Order>(edited) fails error and "{error.reason}".contains(reason)
}

test "a stop refunds the open runs, and leaves the closed ones as they were" {
  (day, online, print, refund) = each(
    ("01-06", 0, 0, Price(9730)),
    ("01-13", 1, 1, Price(6630)),
    ("01-14", 1, 2, Price(4515)),
    ("01-16", 2, 2, Price(3877.50)),
  )
  order = booked()
  stopped = stop(card(), order, on(day)).order
  expect stopped.online == order.online[..online] and stopped.print == order.print[..print]
  expect stopped.refunds == [Payment { day: on(day), amount: refund }]
}

test "with no notice, a run closes on its own date on the site, but not in the sheet" {
  var prompt = card()
  prompt.print.notice_days = 0
  stopped = stop(prompt, booked(), on("01-08")).order
  expect stopped.online == booked().online[..1] and stopped.print == []
}

test "an online run is added on its own date after a closed one, and is then closed too" {
  order = book(card(), goat("01-08", ""), on("01-06")).order
  renewed = change(card(), order, goat("01-15", ""), on("01-15")).order
  expect prices(renewed.online) == [750, 637.50]
  expect stop(card(), renewed, on("01-15")).order.online == renewed.online
  expect change(card(), renewed, goat("01-16", ""), on("01-15")) fails :still_online(_, _)
}

test "a stopped order is renewed from the number that it had reached" {
  stopped = stop(card(), booked(), on("01-13")).order
  expect change(card(), stopped, goat(), on("01-13")).order.print == booked().print
  expect prices(change(card(), stopped, goat("", "03-05"), on("03-01")).order.print) == [2350, 2115]
}

test "a kept run's discount only changes with its number" {
  var generous = card()
  generous.print.discounts = [Discount { from_run: 1, percent: 50 }]
  shorter = change(generous, booked(), goat(print: "01-15 01-29"), on("01-13")).order
  expect shorter.print.map(run => (run.number, run.percent_off)) == [(1, 0), (2, 10), (3, 50)]
}

test "a run is kept whatever the order of its regions, or the way that its accents are typed" {
  first = Ad { ..goat(), text: "caf\u{e9}", regions: ["Lagos", "Ogun"] }
  order = book(card(), first, on("01-06")).order
  again = Ad { ..goat(), text: "cafe\u{301}", regions: ["Ogun", "Lagos", "Ogun"] }
  changed = change(dearer(), order, again, on("01-06")).order
  expect changed.online == order.online and changed.print == order.print
}

test "a run is priced anew if its text, regions, extras or column differ" {
  print = goat().print else panic("it's booked")
  ad = each(
    Ad { ..goat(), text: "Goat for sale. Call 0803 123 4568" },
    Ad { ..goat(), regions: ["Ogun"] },
    Ad { ..goat(), print: PrintBooking { ..print, extras: Extras { photos: 1 } } },
    Ad { ..goat(), print: PrintBooking { ..print, column: "double" } },
  )
  changed = change(dearer(), booked(), ad, on("01-06")).order
  expect changed.print == book(dearer(), ad, on("01-06")).order.print
    and changed.print != booked().print
}

test "a closed date can be listed only where it's already a run" {
  expect change(card(), booked(), goat(online: "01-01 01-08"), on("01-10")) fails :closed(
    :online,
    Date { day: 1, .. },
    _,
  )

  online_only = book(card(), goat(print: ""), on("01-06")).order
  expect change(card(), online_only, goat(), on("01-10")) fails :closed(:print, _, _)
}

test "an online run can't overlap a closed or a kept one, at the length that it was booked for" {
  var brief = card()
  brief.online.run_days = 3
  expect change(brief, booked(), goat(online: "01-14"), on("01-10")) fails :still_online(
    Date { day: 8, .. },
    Date { day: 14, .. },
  )
  expect change(brief, booked(), goat(online: "01-15 01-21"), on("01-10")) fails :still_online(
    Date { day: 15, .. },
    Date { day: 21, .. },
  )

  // A run that's cancelled or reworded is no longer in the way.
  expect change(brief, booked(), goat(online: "01-21"), on("01-10")).order.online.size == 2
  reworded = Ad { ..goat(online: "01-15 01-18"), text: "Goat" }
  expect change(brief, booked(), reworded, on("01-10")).order.online.size == 3
}

test "a day can't be before the last change, even one that cost nothing" {
  same = change(card(), booked(), goat(), on("01-14")).order
  expect same.payments == booked().payments and same.refunds == []
  expect stop(card(), same, on("01-13")) fails :backdated(_, Date { day: 14, .. })
  expect change(card(), same, goat(), on("01-13")) fails :backdated(_, _)
}

test "a shorter notice opens a run again, but the same ad still costs nothing" {
  var prompt = card()
  prompt.print.notice_days = 0
  ad = each(Ad { ..goat(), regions: ["Ogun"] }, goat(print: "01-22"))
  changed = change(card(), booked(), ad, on("01-14")).order
  expect change(prompt, changed, ad, on("01-14")).order == changed
  expect stop(prompt, changed, on("01-14")).order.print.size == 1
}

test "a total that's too large is refused, though each quote fits" {
  var dearest = card()
  dearest.online.per_word = money.Naira.units(Int.max_value() / 15)
  order = book(dearest, goat("01-08", ""), on("01-06")).order
  expect change(dearest, order, goat("01-15", ""), on("01-10")) fails :too_large
}
