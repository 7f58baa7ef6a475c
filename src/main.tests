// These tests run the real main on a simulated machine.
import classifieds/samples { goat }
import server/scenarios { CommandResult, run_command }
import ./demo { ad_json, card_json, card_without_most_parts, demo_quote, fridge, fridge_ad }

fn with_tool(scene: fn()) {
  scenarios.run(main, autostart: false, files: [("card", card_json), ("ad", ad_json)], scene)
}

// Quotes the demo's ad with one change.
fn quote_with(before: Str, after: Str) -> CommandResult {
  run_command("card", input: ad_json.replace(before, after))
}

test "an ad is quoted from a file or from standard input" with scenarios {
  with_tool(() => {
    quote = json.decode_strict<classifieds.Quote>(run_command("card ad --json").stdout)
    expect quote.words == 25
    expect run_command("card", input: ad_json) == run_command("card ad")
  })
}

test "an ad that's refused exits with 1, and says why" with scenarios {
  with_tool(() => {
    expect quote_with("Oyo", "Accra") == CommandResult {
      exit_code: 1,
      stderr: "adquote: the rate card has no region or area named \"Accra\"\n",
    }

    expect quote_with("01-15", "01-16") == CommandResult {
      exit_code: 1,
      stderr: "adquote: there's no sheet on 2027-01-16: it comes out every Friday\n",
    }
  })
}

test "input that can't be read exits with 2, and says where" with scenarios {
  with_tool(() => {
    expect run_command("card x")
      == CommandResult { exit_code: 2, stderr: "adquote: \"x\": no such file or folder\n" }

    misspelled = quote_with("photos", "fotos")
    expect misspelled.exit_code == 2 and misspelled.stderr.contains("fotos")

    scenarios.write_file("card", card_json.replace("450", "-450"))
    negative = run_command("card ad")
    expect negative.exit_code == 2 and negative.stderr.contains("print.columns.single.per_line")
  })
}

test "the demo's quote is laid out in full" with scenarios {
  with_tool(() => {
    expect run_command("card ad") == CommandResult { stdout: demo_quote }
  })
}

test "a minimum is stated beside the lines that it's billed in place of" with scenarios {
  ad =
    `{"text": "Ẹran", "regions": ["Oyo"], "print": {"column": "single", "dates": ["2027-01-08"]}}`
  with_tool(() => {
    shown = run_command("card", input: ad).stdout
    expect shown.starts_with("PRINT: 1 line (minimum 3)\n\n1 | Ẹran\n\nLines       3 × ₦450.00")
  })
}

fn write_goat(ad: Ad) { scenarios.write_file("goat", json.encode(ad)) }

// Runs a command for its statement, and again to save the new order in the file `to`.
fn statement_of(arguments: Str, to: Str = "new") -> Text {
  shown = run_command("card {arguments}")
  saved = run_command("card {arguments} --json")
  expect shown.exit_code == 0 and saved.exit_code == 0
  scenarios.write_file("{to}", saved.stdout)
  shown.stdout
}

// Starts with `ad` in the file "goat", and its booking on `day` in the file "order".
fn with_order(ad: Ad = goat(), day: Str = "01-06", scene: fn()) {
  with_tool(() => {
    write_goat(ad)
    _ = statement_of("goat --on 2027-{day}", to: "order")
    scene()
  })
}

test "a booking's statement is laid out in full" with scenarios {
  with_order(() => {
    expect statement_of("goat --on 2027-01-06") == """
      ONLINE

      Run 1  2027-01-08  added           ₦750.00
      Run 2  2027-01-15  added  15% off  ₦637.50

      Runs 1, 2: 5 words (minimum 10), 7 days a run

      Words    10 × ₦25.00  ₦250.00
      Lagos                 ₦500.00
      One run               ₦750.00

      PRINT

      Run 1  2027-01-08  added           ₦2,350.00
      Run 2  2027-01-15  added  10% off  ₦2,115.00
      Run 3  2027-01-22  added  10% off  ₦2,115.00
      Run 4  2027-01-29  added  25% off  ₦1,762.50

      Runs 1, 2, 3, 4: 2 lines (minimum 3)

      1 | Goat for sale. Call
      2 | 0803 123 4567

      Lines    3 × ₦450.00  ₦1,350.00
      Lagos                 ₦1,000.00
      One run               ₦2,350.00

      TOTAL ₦9,730.00
      PAID BEFORE ₦0.00
      TO PAY ₦9,730.00

      """
  })
}

test "a booking that's too late is refused, with the run's last day" with scenarios {
  with_order(() => {
    expect run_command("card goat --on 2027-01-07") == CommandResult {
      exit_code: 1,
      stderr: "adquote: it's too late for the sheet of 2027-01-08: its last day was 2027-01-06\n",
    }
  })
}

test "a change can read its ad from standard input, and a stop reads none" with scenarios {
  with_order(() => {
    changing = "card --on 2027-01-06 --order order"
    expect run_command(changing, input: ad_json) == run_command("{changing} ad")
    expect run_command("{changing} --stop", input: "not an ad").stdout.ends_with("₦9,730.00\n")
  })
}

test "options that don't go together are usage errors" with scenarios {
  (arguments, reason) = each(
    ("goat --order order", "need --on"),
    ("--stop", "need --on"),
    ("--order order --stop", "need --on"),
    ("--on 2027-01-06 --stop", "--stop needs --order"),
    ("goat --on 2027-01-06 --order order --stop", "--stop reads no ad"),
    ("goat --on 2027-02-30", "--on"),
  )
  with_order(() => {
    result = run_command("card {arguments}")
    expect result.exit_code == 2 and result.stdout == "" and result.stderr.contains(reason)
  })
}

fn changed_on(day: Str, order: Str = "order") -> Text {
  statement_of("goat --on 2027-{day} --order {order}")
}

fn stopped_on(day: Str, order: Str = "order") -> Text {
  statement_of("--on 2027-{day} --order {order} --stop")
}

fn saved_order() -> Order {
  json.decode_strict<Order>(scenarios.read_file("new") else panic("it was saved"))
}

// Whether the statement has this row, however it's spaced.
fn lists(statement: Str, row: Str) -> Bool {
  statement.lines().any(line => line.words().list() == row.words().list())
}

fn ending(statement: Str) -> Text { statement.lines().last_items(3).join(", ") }

test "a stop refunds the runs that are still open" with scenarios {
  (day, expected, runs_left) = each(
    ("01-13", "TOTAL ₦3,100.00, PAID BEFORE ₦9,730.00, REFUND ₦6,630.00", 2),
    ("01-14", "TOTAL ₦5,215.00, PAID BEFORE ₦9,730.00, REFUND ₦4,515.00", 3),
    ("01-16", "TOTAL ₦5,852.50, PAID BEFORE ₦9,730.00, REFUND ₦3,877.50", 4),
  )
  with_order(() => {
    expect ending(stopped_on(day)) == expected
    expect saved_order().online.size + saved_order().print.size == runs_left
  })
}

test "a sheet is dropped, and put back" with scenarios {
  with_order(() => {
    write_goat(goat(print: "01-08 01-15 01-29"))
    dropped = changed_on("01-14")
    expect lists(dropped, "Run 3 2027-01-22 cancelled 10% off ₦2,115.00")
    expect lists(dropped, "Run 3 2027-01-29 kept 10% off ₦2,115.00")
    expect ending(dropped) == "TOTAL ₦7,967.50, PAID BEFORE ₦9,730.00, REFUND ₦1,762.50"

    write_goat(goat())
    expect ending(changed_on("01-14", order: "new"))
      == "TOTAL ₦9,730.00, PAID BEFORE ₦7,967.50, TO PAY ₦1,762.50"
  })
}

test "an ad is reworded, and then stopped" with scenarios {
  with_order(() => {
    write_goat(Ad {
      ..goat(),
      text: "Goat for sale.\nVery fat.\nFree delivery.\nCall 0803 123 4567",
    })

    reworded = changed_on("01-14")
    expect lists(reworded, "Run 2 2027-01-15 changed 15% off ₦637.50")
    expect lists(reworded, "Run 2 2027-01-15 closed 10% off ₦2,115.00")
    expect lists(reworded, "Run 3 2027-01-22 changed 10% off ₦2,520.00")
    expect lists(reworded, "Run 4 2027-01-29 changed 25% off ₦2,100.00")
    expect reworded.lines().filter(line => line.contains("is short"))
      == ["Line 2 is short but costs a full line. One line fewer saves ₦742.50."]
    expect ending(reworded) == "TOTAL ₦10,472.50, PAID BEFORE ₦9,730.00, TO PAY ₦742.50"

    for at, run in saved_order().print {
      expect run.placement.layout is :print(print)
        and print.preview.size == if at < 2 { 2 } else { 4 }
    }

    expect ending(stopped_on("01-21", order: "new"))
      == "TOTAL ₦8,372.50, PAID BEFORE ₦10,472.50, REFUND ₦2,100.00"
  })
}

test "a renewal carries on the numbers of the closed runs" with scenarios {
  with_order(() => {
    write_goat(goat("02-01", "02-05"))
    renewed = changed_on("02-01")
    expect renewed.count("closed") == 6
    expect lists(renewed, "Run 3 2027-02-01 added 15% off ₦637.50")
    expect lists(renewed, "Run 5 2027-02-05 added 25% off ₦1,762.50")
    expect ending(renewed) == "TOTAL ₦12,130.00, PAID BEFORE ₦9,730.00, TO PAY ₦2,400.00"
  })
}

test "the demo's ad is renewed for two weeks as runs 3 and 4" with scenarios {
  with_tool(() => {
    _ = statement_of("ad --on 2027-01-06", to: "order")
    scenarios.write_file("ad", ad_json.replace("01-08", "01-22").replace("01-15", "01-29"))
    expect statement_of("ad --on 2027-01-20 --order order").ends_with("TO PAY ₦13,502.50\n")
  })
}

test "a wider region adds only the fees of its new areas" with scenarios {
  with_order(() => {
    write_goat(Ad { ..goat(), regions: ["Lagos", "Greater Lagos"] })
    wider = changed_on("01-14")
    expect lists(wider, "Run 2 2027-01-15 changed 15% off ₦765.00")
    expect lists(wider, "Run 3 2027-01-22 changed 10% off ₦2,385.00")
    expect lists(wider, "Run 4 2027-01-29 changed 25% off ₦1,987.50")
    expect lists(wider, "Ogun ₦150.00") and lists(wider, "Ogun ₦300.00")
    expect wider.ends_with("TO PAY ₦622.50\n")
  })
}

test "leaving out the sheet cancels its open runs" with scenarios {
  with_order(() => {
    write_goat(goat(print: ""))
    online_only = changed_on("01-14")
    expect lists(online_only, "Run 2 2027-01-15 kept 15% off ₦637.50")
    expect online_only.ends_with("REFUND ₦3,877.50\n")
  })
}

test "a dearer card prices only the runs that are new" with scenarios {
  (print, row, due) = each(
    ("01-08 01-15 01-22 01-29", "Run 4 2027-01-29 kept 25% off ₦1,762.50", "NOTHING TO PAY"),
    ("01-22 01-29 02-05", "Run 5 2027-02-05 added 25% off ₦1,875.00", "TO PAY ₦1,875.00"),
    ("01-29", "Run 3 2027-01-29 kept 10% off ₦2,115.00", "REFUND ₦1,762.50"),
  )
  with_order(() => {
    scenarios.write_file("card", card_json.replace("450", "500"))
    write_goat(goat(print: print))
    statement = changed_on("01-14")
    expect lists(statement, row) and lists(statement, "Lines 3 × ₦450.00 ₦1,350.00")
    expect statement.ends_with("\n{due}\n")
  })
}

test "a change that's refused exits with 1, and says why" with scenarios {
  (online, reason) = each(
    ("01-14", "the online run from 2027-01-08 is still showing on 2027-01-14"),
    (
      "01-01 01-08 01-15",
      "it's too late for the online run of 2027-01-01: its last day was 2027-01-01",
    ),
  )
  with_order(() => {
    write_goat(goat(online))
    expect run_command("card goat --on 2027-01-10 --order order")
      == CommandResult { exit_code: 1, stderr: "adquote: {reason}\n" }
  })
}

test "a stop before the booking is refused" with scenarios {
  with_order(() => {
    reason = "2027-01-05 is before the order's last booking, change or stop, on 2027-01-06"
    expect run_command("card --on 2027-01-05 --order order --stop")
      == CommandResult { exit_code: 1, stderr: "adquote: {reason}\n" }
  })
}

test "an order whose price was edited can't be read" with scenarios {
  with_order(() => {
    order = scenarios.read_file("order") else panic("it was saved")
    scenarios.write_file("order", order.replace("1762.50", "1.00"))
    expect run_command("card goat --on 2027-01-10 --order order") == CommandResult {
      exit_code: 2,
      stderr: "adquote: the order, at print[3]: the price isn't the charges less the discount\n",
    }
  })
}

test "words that are strung together cost what they do with spaces" with scenarios {
  with_tool(() => {
    write_goat(fridge_ad("01-08"))
    shown = run_command("card goat").stdout
    expect shown.starts_with("ONLINE: 14 words (minimum 10)") and shown.ends_with("TOTAL ₦850.00\n")

    quote = json.decode_strict<classifieds.Quote>(run_command("card goat --json").stdout)
    expect quote.online?.words == 14 and quote.words == 1

    write_goat(Ad { ..fridge_ad("01-08"), text: fridge.replace(".", " ") })
    expect run_command("card goat").stdout == shown
  })
}

test "they're one word by a card without most_parts" with scenarios {
  with_tool(() => {
    scenarios.write_file("card", card_without_most_parts())
    write_goat(fridge_ad("01-08"))
    shown = run_command("card goat").stdout
    expect shown.starts_with("ONLINE: 1 word (minimum 10)") and shown.ends_with("TOTAL ₦750.00\n")
  })
}

test "most_parts has to be a whole number of 1 or more" with scenarios {
  most = each("0", "-1", "2.5")
  with_tool(() => {
    scenarios.write_file("card", card_json.replace(`"most_parts": 4`, "\"most_parts\": {most}"))
    result = run_command("card ad")
    expect result.exit_code == 2 and result.stderr.contains("online.most_parts")
  })
}

test "closed and kept runs keep their counts when the card gains most_parts" with scenarios {
  with_tool(() => {
    scenarios.write_file("card", card_without_most_parts())
    write_goat(fridge_ad("01-08 01-15"))
    expect statement_of("goat --on 2027-01-06", to: "order").ends_with("TO PAY ₦1,387.50\n")

    scenarios.write_file("card", card_json)
    expect changed_on("01-10").ends_with("NOTHING TO PAY\n")

    write_goat(fridge_ad("01-08 01-15 01-22"))
    renewed = changed_on("01-10")
    expect lists(renewed, "Run 1 2027-01-08 closed ₦750.00")
    expect lists(renewed, "Run 2 2027-01-15 kept 15% off ₦637.50")
    expect lists(renewed, "Run 3 2027-01-22 added 15% off ₦722.50")
    expect renewed.contains("Run 2: 1 word (") and renewed.contains("Run 3: 14 words (")
    expect renewed.ends_with("TO PAY ₦722.50\n")
    for at, run in saved_order().online {
      expect run.placement.layout is :online(online) and online.words == [1, 1, 14][at]
    }
  })
}

// This is for the site alone, on 01-08 and 01-15.
fn featured_goat() -> Ad {
  var ad = goat(print: "")
  if edit ad.online is some(booking) { booking.extras.featured = true }
  ad
}

test "an online run can be added on its own date, and is shown with its charges" with scenarios {
  with_order(featured_goat(), "01-08", () => {
    booked = statement_of("goat --on 2027-01-08")
    expect lists(booked, "Run 1 2027-01-08 added ₦2,250.00")
    expect lists(booked, "Run 2 2027-01-15 added 15% off ₦1,912.50")
    expect booked.contains("Runs 1, 2: 5 words") and lists(booked, "One run ₦2,250.00")
    expect booked.ends_with("TO PAY ₦4,162.50\n")
  })
}

test "an online run that's stopped on its own date stays paid for" with scenarios {
  with_order(featured_goat(), "01-08", () => {
    stopped = stopped_on("01-08")
    expect lists(stopped, "Run 1 2027-01-08 closed ₦2,250.00")
    expect stopped.ends_with("REFUND ₦1,912.50\n")

    _ = statement_of("goat --on 2027-01-06", to: "early")
    expect stopped_on("01-07", order: "early").ends_with("REFUND ₦4,162.50\n")
  })
}

test "an online run can't be made cheaper on its own date" with scenarios {
  with_order(featured_goat(), "01-08", () => {
    write_goat(goat(print: ""))
    changed = changed_on("01-08")
    expect lists(changed, "Run 1 2027-01-08 closed ₦2,250.00")
    expect lists(changed, "Run 2 2027-01-15 changed 15% off ₦637.50")
    expect changed.ends_with("REFUND ₦1,275.00\n")
  })
}

test "the same ad on its run's own date finds that run closed" with scenarios {
  with_order(featured_goat(), "01-08", () => {
    again = changed_on("01-08")
    expect lists(again, "Run 1 2027-01-08 closed ₦2,250.00")
    expect lists(again, "Run 2 2027-01-15 kept 15% off ₦1,912.50")
    expect again.ends_with("NOTHING TO PAY\n")
  })
}

fn with_number_corrected(ad: Ad) -> Ad { Ad { ..ad, text: ad.text.replace("4567", "4568") } }

fn too_late(number: Int, day: Str) -> Text {
  "TOO LATE: run {number}, of 2027-{day}, has closed and stays as it was."
}

fn headings_and_warnings(statement: Str) -> List<Text> {
  statement.lines()
    .filter(line => line is "ONLINE" | "PRINT" or line.contains("TOO LATE"))
    .map(line => "{line}")
}

test "a correction that misses a sheet is accepted, with a warning under its runs" with scenarios {
  ad = goat("01-08", "01-08 01-15")
  with_order(ad, () => {
    expect statement_of("goat --on 2027-01-06").ends_with("TO PAY ₦5,215.00\n")

    write_goat(with_number_corrected(ad))
    result = run_command("card goat --on 2027-01-07 --order order")
    expect result.exit_code == 0 and result.stderr == ""
    expect lists(result.stdout, "Run 1 2027-01-08 changed ₦750.00")
    expect result.stdout.ends_with("NOTHING TO PAY\n") and result.stdout.count("TOO LATE") == 1
    expect result.stdout.contains("""
      PRINT

      Run 1  2027-01-08  closed            ₦2,350.00
      Run 2  2027-01-15  changed  10% off  ₦2,115.00

      TOO LATE: run 1, of 2027-01-08, has closed and stays as it was.

      Run 2: 2 lines (minimum 3)
      """)
  })
}

test "each missed run is told until it's over, and with --json on standard error" with scenarios {
  (day, expected): (Str, List<Text>) = each(
    ("01-06", ["ONLINE", "PRINT"]),
    ("01-07", ["ONLINE", "PRINT", too_late(1, "01-08")]),
    ("01-08", ["ONLINE", too_late(1, "01-08"), "PRINT", too_late(1, "01-08")]),
    ("01-09", ["ONLINE", too_late(1, "01-08"), "PRINT"]),
    ("01-14", ["ONLINE", too_late(1, "01-08"), "PRINT", too_late(2, "01-15")]),
    ("01-15", ["ONLINE", "PRINT", too_late(2, "01-15")]),
    ("01-16", ["ONLINE", "PRINT"]),
  )
  ad = goat("01-08", "01-08 01-15")
  with_order(ad, () => {
    write_goat(with_number_corrected(ad))
    expect headings_and_warnings(changed_on(day)) == expected

    result = run_command("card goat --on 2027-{day} --order order --json")
    warnings = expected.filter(line => line.starts_with("TOO LATE"))
    expect result.stderr == warnings.map(line => "{line}\n").join("")
    expect json.decode_strict<Order>(result.stdout).total == 5215
  })
}

test "dropping an extra misses today's run, but the same ad or a stop doesn't" with scenarios {
  with_order(featured_goat(), "01-08", () => {
    expect headings_and_warnings(changed_on("01-08")) == ["ONLINE"]
    expect headings_and_warnings(stopped_on("01-08")) == ["ONLINE"]

    write_goat(goat(print: ""))
    expect headings_and_warnings(changed_on("01-08")) == ["ONLINE", too_late(1, "01-08")]
  })
}
