import ./classifieds { Ad, book, change, stop }
import ./samples { card, dearer, goat, on }

fn booked(ad: Ad = goat()) -> Order { book(card(), ad, on("01-06")).order }

fn listed(section: Section) -> Text {
  section.entries.map(entry => "{entry.number} {entry.status.name} {entry.price}").join(", ")
}

fn grouped(section: Section) -> List<List<RunNumber>> { section.groups.map(group => group.numbers) }

test "a booking adds every run, and they share their charges" {
  statement = book(card(), goat(), on("01-06"))
  expect listed(statement.online) == "1 added 750.00, 2 added 637.50"
  expect grouped(statement.online) == [[1, 2]] and grouped(statement.print) == [[1, 2, 3, 4]]
  expect statement.paid_before == 0 and statement.due == :to_pay(9730)
}

test "a cancelled run is listed at its date, as it was" {
  statement = change(card(), booked(), goat(print: "01-29"), on("01-14"))
  expect listed(statement.print)
    == "1 closed 2350.00, 2 closed 2115.00, 3 cancelled 2115.00, 3 kept 2115.00"
  expect statement.paid_before == 9730 and statement.due == :refund(1762.50)
}

test "a reworded run is changed, even at the same price" {
  statement = change(card(), booked(), Ad { ..goat(), text: "Fat goat" }, on("01-14"))
  expect listed(statement.online) == "1 closed 750.00, 2 changed 637.50"
  expect statement.due == :nothing
}

test "open runs are grouped by their charges, whether they're kept or added" {
  order = booked(goat(print: "01-08 01-15 01-29"))
  expect grouped(change(card(), order, goat(), on("01-10")).print) == [[2, 3, 4]]
  expect grouped(change(dearer(), order, goat(), on("01-10")).print) == [[2, 4], [3]]
}

test "a stop leaves no open runs to show" {
  statement = stop(card(), booked(), on("01-13"))
  expect listed(statement.online) == "1 closed 750.00, 2 cancelled 637.50"
  expect statement.online.groups == [] and statement.print.groups == []
  expect stop(card(), statement.order, on("01-13")).due == :nothing
}
