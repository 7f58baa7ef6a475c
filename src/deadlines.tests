// What the command does with a booking, a change or a stop that comes too late for a run.

import classifieds { Ad, Order }
import json
import classifieds/samples { goat }
import server/scenarios { CommandResult, run_command }
import ./commands { changed_on, lists, statement_of, stopped_on, with_order }
import ./main { write_goat }

// This is for the site alone, on 01-08 and 01-15.
fn featured_goat() -> Ad {
  var ad = goat(print: "")
  if edit ad.online is some(booking) { booking.extras.featured = true }
  ad
}

// Adding a run

test "a booking that's too late is refused, with the run's last day" with scenarios {
  with_order(() => {
    expect run_command("card goat --on 2027-01-07") == CommandResult {
      exit_code: 1,
      stderr: "adquote: it's too late for the sheet of 2027-01-08: its last day was 2027-01-06\n",
    }
  })
}

test "an online run can be added on its own date, and is shown with its charges" with scenarios {
  with_order(featured_goat(), "01-08", () => {
    booked = statement_of("goat --on 2027-01-08")
    expect lists(booked, "Run 1 2027-01-08 added ₦2,250.00")
    expect lists(booked, "Run 2 2027-01-15 added 15% off ₦1,912.50")
    expect booked.contains("Runs 1, 2: 5 words") and lists(booked, "One run ₦2,250.00")
    expect booked.ends_with("TO PAY ₦4,162.50\n")
  })
}

// Changing or stopping a run

test "an online run that's stopped on its own date stays paid for" with scenarios {
  with_order(featured_goat(), "01-08", () => {
    stopped = stopped_on("01-08")
    expect lists(stopped, "Run 1 2027-01-08 closed ₦2,250.00")
    expect stopped.ends_with("REFUND ₦1,912.50\n")

    _ = statement_of("goat --on 2027-01-06", to: "early")
    expect stopped_on("01-07", order: "early").ends_with("REFUND ₦4,162.50\n")
  })
}

test "an online run can't be made cheaper on its own date" with scenarios {
  with_order(featured_goat(), "01-08", () => {
    write_goat(goat(print: ""))
    changed = changed_on("01-08")
    expect lists(changed, "Run 1 2027-01-08 closed ₦2,250.00")
    expect lists(changed, "Run 2 2027-01-15 changed 15% off ₦637.50")
    expect changed.ends_with("REFUND ₦1,275.00\n")
  })
}

test "the same ad on its run's own date finds that run closed" with scenarios {
  with_order(featured_goat(), "01-08", () => {
    again = changed_on("01-08")
    expect lists(again, "Run 1 2027-01-08 closed ₦2,250.00")
    expect lists(again, "Run 2 2027-01-15 kept 15% off ₦1,912.50")
    expect again.ends_with("NOTHING TO PAY\n")
  })
}

// Missed runs

fn with_number_corrected(ad: Ad) -> Ad { Ad { ..ad, text: ad.text.replace("4567", "4568") } }

fn too_late(number: Int, day: Str) -> Text {
  "TOO LATE: run {number}, of 2027-{day}, has closed and stays as it was."
}

fn headings_and_warnings(statement: Str) -> List<Text> {
  statement.lines()
    .filter(line => line is "ONLINE" | "PRINT" or line.contains("TOO LATE"))
    .map(line => "{line}")
}

test "a correction that misses a sheet is accepted, with a warning under its runs" with scenarios {
  ad = goat("01-08", "01-08 01-15")
  with_order(ad, () => {
    expect statement_of("goat --on 2027-01-06").ends_with("TO PAY ₦5,215.00\n")

    write_goat(with_number_corrected(ad))
    result = run_command("card goat --on 2027-01-07 --order order")
    expect result.exit_code == 0 and result.stderr == ""
    expect lists(result.stdout, "Run 1 2027-01-08 changed ₦750.00")
    expect result.stdout.ends_with("NOTHING TO PAY\n") and result.stdout.count("TOO LATE") == 1
    expect result.stdout.contains("""
      PRINT

      Run 1  2027-01-08  closed            ₦2,350.00
      Run 2  2027-01-15  changed  10% off  ₦2,115.00

      TOO LATE: run 1, of 2027-01-08, has closed and stays as it was.

      Run 2: 2 lines (minimum 3)
      """)
  })
}

test "each missed run is told until it's over, and with --json on standard error" with scenarios {
  (day, expected): (Str, List<Text>) = each(
    ("01-06", ["ONLINE", "PRINT"]),
    ("01-07", ["ONLINE", "PRINT", too_late(1, "01-08")]),
    ("01-08", ["ONLINE", too_late(1, "01-08"), "PRINT", too_late(1, "01-08")]),
    ("01-09", ["ONLINE", too_late(1, "01-08"), "PRINT"]),
    ("01-14", ["ONLINE", too_late(1, "01-08"), "PRINT", too_late(2, "01-15")]),
    ("01-15", ["ONLINE", "PRINT", too_late(2, "01-15")]),
    ("01-16", ["ONLINE", "PRINT"]),
  )
  ad = goat("01-08", "01-08 01-15")
  with_order(ad, () => {
    write_goat(with_number_corrected(ad))
    expect headings_and_warnings(changed_on(day)) == expected

    result = run_command("card goat --on 2027-{day} --order order --json")
    warnings = expected.filter(line => line.starts_with("TOO LATE"))
    expect result.stderr == warnings.map(line => "{line}\n").join("")
    expect json.decode_strict<Order>(result.stdout).total == 5215
  })
}

test "dropping an extra misses today's run, but the same ad or a stop doesn't" with scenarios {
  with_order(featured_goat(), "01-08", () => {
    expect headings_and_warnings(changed_on("01-08")) == ["ONLINE"]
    expect headings_and_warnings(stopped_on("01-08")) == ["ONLINE"]

    write_goat(goat(print: ""))
    expect headings_and_warnings(changed_on("01-08")) == ["ONLINE", too_late(1, "01-08")]
  })
}
