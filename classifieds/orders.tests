import ./samples { card, goat, on }

fn booked() -> Order { book(card(), goat(), on("01-06")) }

fn prices(booked_runs: [BookedRun]) -> List<Price> { booked_runs.map(run => run.price) }

test "a first booking costs what its quote does" {
  order = booked()
  expect prices(order.online) == [750, 637.50]
  expect prices(order.print) == [2350, 2115, 2115, 1762.50]
  expect order.total == 9730 and order.total == classifieds.quote(card(), goat()).total
  expect order.payments == [Payment { day: on("01-06"), amount: 9730 }]
}

test "a run can't be booked after its last day" {
  expect book(card(), goat(), on("01-07")) fails :closed(:print, date, last_day)
    and date == on("01-08")
    and last_day == on("01-06")
  expect book(card(), goat(print: ""), on("01-08")).total == 1387.50
  expect book(card(), goat(print: ""), on("01-09")) fails :closed(:online, _, _)
}

test "a notice may be longer than the calendar" {
  var strict = card()
  strict.online.notice_days = 1_000_000
  expect book(strict, goat(), on("01-06")) fails :closed(:online, _, none)
}

test "an ad that a quote would refuse isn't booked" {
  expect book(card(), goat(print: "01-09"), on("01-06")) fails :no_issue(_, _)
}

test "an order reads back from JSON" {
  expect json.decode_strict<Order>(json.encode(booked())) == booked()
}

test "an order that doesn't add up can't be read" {
  (before, after, reason) = each(
    (`"price":637.50`, `"price":1.00`, "the price isn't"),
    (`"percent_off":15`, `"percent_off":16`, "the price isn't"),
    (`"run_price":750.00`, `"run_price":751.00`, "the charges don't add up"),
    (`"rate":450.00`, `"rate":1.00`, "the charges don't add up"),
    (`"minimum_lines":3`, `"minimum_lines":2`, "the words or lines"),
    (`"amount":500.00}`, `"amount":500.00},{"area":"Lagos","amount":0}`, "charged twice"),
    (`"number":4`, `"number":5`, "numbered in date order"),
    ("2027-01-29", "2027-01-22", "the runs overlap"),
    (`"run_days":7`, `"run_days":8`, "the runs overlap"),
    (`"total":9730.00`, `"total":9731.00`, "the total isn't"),
    (`"amount":9730.00`, `"amount":9731.00`, "the payments"),
  )
  edited = json.encode(booked()).replace(before, after)
  expect json.decode_strict<Order>(edited) fails error and "{error.reason}".contains(reason)
}
