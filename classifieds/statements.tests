import ./classifieds { Ad, Extras, PrintBooking, book, change, stop }
import ./samples { booked, card, dearer, goat, on }

fn listed(section: Section) -> Text {
  section.entries.map(entry => "{entry.number} {entry.status.name} {entry.price}").join(", ")
}

fn grouped(section: Section) -> List<List<RunNumber>> { section.groups.map(group => group.numbers) }

test "a booking adds every run, and they share their charges" {
  statement = book(card(), goat(), on("01-06"))
  expect listed(statement.online) == "1 added 750.00, 2 added 637.50"
  expect grouped(statement.online) == [[1, 2]] and grouped(statement.print) == [[1, 2, 3, 4]]
  expect statement.paid_before == 0 and statement.due == :to_pay(9730)
}

test "a cancelled run is listed at its date, as it was" {
  statement = change(card(), booked(), goat(print: "01-29"), on("01-14"))
  expect listed(statement.print)
    == "1 closed 2350.00, 2 closed 2115.00, 3 cancelled 2115.00, 3 kept 2115.00"
  expect statement.paid_before == 9730 and statement.due == :refund(1762.50)
}

test "a reworded run is changed, even at the same price" {
  statement = change(card(), booked(), Ad { ..goat(), text: "Fat goat" }, on("01-14"))
  expect listed(statement.online) == "1 closed 750.00, 2 changed 637.50"
  expect statement.due == :nothing
}

test "open runs are grouped by their charges, whether they're kept or added" {
  order = booked(goat(print: "01-08 01-15 01-29"))
  expect grouped(change(card(), order, goat(), on("01-10")).print) == [[2, 3, 4]]
  expect grouped(change(dearer(), order, goat(), on("01-10")).print) == [[2, 4], [3]]
}

test "a stop leaves no open runs to show" {
  statement = stop(card(), booked(), on("01-13"))
  expect listed(statement.online) == "1 closed 750.00, 2 cancelled 637.50"
  expect statement.online.groups == [] and statement.print.groups == []
  expect stop(card(), statement.order, on("01-13")).due == :nothing
}

fn missed(statement: Statement) -> (List<RunNumber>, List<RunNumber>) {
  (statement.online.missed.map(run => run.number), statement.print.missed.map(run => run.number))
}

test "a closed run is missed if its text, regions, extras or column differ" {
  print = goat().print else panic("it's booked")
  (ad, online): (Ad, List<RunNumber>) = each(
    (Ad { ..goat(), text: "Fat goat" }, [1]),
    (Ad { ..goat(), regions: ["Ogun"] }, [1]),
    (Ad { ..goat(), print: PrintBooking { ..print, extras: Extras { photos: 1 } } }, []),
    (Ad { ..goat(), print: PrintBooking { ..print, column: "double" } }, []),
  )
  statement = change(card(), booked(), ad, on("01-14"))
  expect missed(statement) == (online, [2]) and statement.print.missed == [booked().print[1]]

  // It's told again for as long as it's true, but not once the ad is put back.
  expect missed(change(card(), statement.order, ad, on("01-14"))) == missed(statement)
  expect missed(change(card(), statement.order, goat(), on("01-14"))) == ([], [])
}

test "a closed run isn't missed if it would be kept, or the ad doesn't list it there" {
  order = booked(Ad { ..goat(), text: "caf\u{e9}", regions: ["Lagos", "Ogun"] })
  ad = each(
    Ad { ..goat(), text: "cafe\u{301}", regions: ["Ogun", "Lagos", "Ogun"] },
    goat("01-15", "01-08 01-22"),
    goat("", "01-22"),
    goat("01-15", ""),
  )
  expect missed(change(dearer(), order, ad, on("01-14"))) == ([], [])
}

test "missed runs are in date order, and each lasts as long as it was booked for" {
  var rates = card()
  rates.online.run_days = 1
  rates.online.notice_days = 30
  rates.print.notice_days = 30
  ad = Ad { ..goat("01-15 01-08 01-15", "01-29 01-15 01-08 01-22"), text: "Fat goat" }
  expect missed(change(rates, booked(), ad, on("01-14"))) == ([1, 2], [2, 3, 4])
  expect missed(change(rates, booked(), ad, on("01-15"))) == ([2], [2, 3, 4])
}

// The second of its four lines is short.
fn long_ad(print: Str = "01-08 01-15 01-22 01-29") -> Ad {
  Ad { ..goat(print: print), text: "Goat for sale.\nVery fat.\nFree delivery.\nCall 0803 123 4567" }
}

fn flags(statement: Statement) -> List<List<ShortLine>> {
  statement.print.groups.map(group => group.short_lines)
}

test "a booking flags what its quote does" {
  print = classifieds.quote(card(), long_ad()).print else panic("it's booked")
  expect print.short_lines.size == 1
  expect flags(book(card(), long_ad(), on("01-06"))) == [print.short_lines]
}

test "a saving leaves out the closed runs" {
  expect flags(change(card(), booked(), long_ad(), on("01-14")))
    == [[ShortLine { line: 2, saving: 742.50 }]]
}

test "nothing is flagged if no run is priced anew, or the minimum is billed" {
  expect flags(change(card(), booked(long_ad()), long_ad("01-29"), on("01-14"))) == [[]]
  expect flags(change(card(), booked(), Ad { ..goat(), text: "Goat" }, on("01-14"))) == [[]]
}

test "a renewal's saving is what cutting the line really saves, kept runs and all" {
  var dearer_site = card()
  dearer_site.online.per_word = 30
  (rates, saving) =
    each((card(), Price(1080)), (dearer(), Price(870)), (dearer_site, Price(1037.50)))
  renewal = long_ad("01-22 01-29 02-05")
  statement = change(rates, booked(long_ad()), renewal, on("01-14"))
  expect flags(statement).last() == [ShortLine { line: 2, saving }]

  cut = Ad { ..renewal, text: renewal.text.replace("\nVery", " Very") }
  expect change(rates, booked(long_ad()), cut, on("01-14")).order.total
    == statement.order.total - saving
}

test "a kept preview isn't flagged, and nor is a line whose cutting would cost more" {
  renewal = long_ad("01-22 01-29 02-05")
  expect flags(change(dearer(), booked(long_ad()), renewal, on("01-14")))[0] == []

  var dearest = card()
  dearest.print.columns["single"].per_line = 5000
  expect flags(change(dearest, booked(long_ad()), renewal, on("01-14"))) == [[], []]
}
