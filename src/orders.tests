// Books, changes and stops orders by the command. deadlines.tests has what comes too late.

import classifieds { Ad }
import classifieds/samples { goat }
import server/scenarios { CommandResult, run_command }
import ./commands { changed_on, ending, lists, saved_order, statement_of, stopped_on, with_order }
import ./demo { ad_json, card_json, card_without_most_parts, fridge_ad }
import ./main { with_tool, write_goat }

// Booking and stopping

test "a booking's statement is laid out in full" with scenarios {
  with_order(() => {
    expect statement_of("goat --on 2027-01-06") == """
      ONLINE

      Run 1  2027-01-08  added           ₦750.00
      Run 2  2027-01-15  added  15% off  ₦637.50

      Runs 1, 2: 5 words (minimum 10), 7 days a run

      Words    10 × ₦25.00  ₦250.00
      Lagos                 ₦500.00
      One run               ₦750.00

      PRINT

      Run 1  2027-01-08  added           ₦2,350.00
      Run 2  2027-01-15  added  10% off  ₦2,115.00
      Run 3  2027-01-22  added  10% off  ₦2,115.00
      Run 4  2027-01-29  added  25% off  ₦1,762.50

      Runs 1, 2, 3, 4: 2 lines (minimum 3)

      1 | Goat for sale. Call
      2 | 0803 123 4567

      Lines    3 × ₦450.00  ₦1,350.00
      Lagos                 ₦1,000.00
      One run               ₦2,350.00

      TOTAL ₦9,730.00
      PAID BEFORE ₦0.00
      TO PAY ₦9,730.00

      """
  })
}

test "a stop refunds the runs that are still open" with scenarios {
  (day, expected, runs_left) = each(
    ("01-13", "TOTAL ₦3,100.00, PAID BEFORE ₦9,730.00, REFUND ₦6,630.00", 2),
    ("01-14", "TOTAL ₦5,215.00, PAID BEFORE ₦9,730.00, REFUND ₦4,515.00", 3),
    ("01-16", "TOTAL ₦5,852.50, PAID BEFORE ₦9,730.00, REFUND ₦3,877.50", 4),
  )
  with_order(() => {
    expect ending(stopped_on(day)) == expected
    expect saved_order().online.size + saved_order().print.size == runs_left
  })
}

// Changing the ad

test "a change can read its ad from standard input, and a stop reads none" with scenarios {
  with_order(() => {
    changing = "card --on 2027-01-06 --order order"
    expect run_command(changing, input: ad_json) == run_command("{changing} ad")
    expect run_command("{changing} --stop", input: "not an ad").stdout.ends_with("₦9,730.00\n")
  })
}

test "a sheet is dropped, and put back" with scenarios {
  with_order(() => {
    write_goat(goat(print: "01-08 01-15 01-29"))
    dropped = changed_on("01-14")
    expect lists(dropped, "Run 3 2027-01-22 cancelled 10% off ₦2,115.00")
    expect lists(dropped, "Run 3 2027-01-29 kept 10% off ₦2,115.00")
    expect ending(dropped) == "TOTAL ₦7,967.50, PAID BEFORE ₦9,730.00, REFUND ₦1,762.50"

    write_goat(goat())
    expect ending(changed_on("01-14", order: "new"))
      == "TOTAL ₦9,730.00, PAID BEFORE ₦7,967.50, TO PAY ₦1,762.50"
  })
}

test "leaving out the sheet cancels its open runs" with scenarios {
  with_order(() => {
    write_goat(goat(print: ""))
    online_only = changed_on("01-14")
    expect lists(online_only, "Run 2 2027-01-15 kept 15% off ₦637.50")
    expect online_only.ends_with("REFUND ₦3,877.50\n")
  })
}

test "an ad is reworded, and then stopped" with scenarios {
  with_order(() => {
    write_goat(Ad {
      ..goat(),
      text: "Goat for sale.\nVery fat.\nFree delivery.\nCall 0803 123 4567",
    })

    reworded = changed_on("01-14")
    expect lists(reworded, "Run 2 2027-01-15 changed 15% off ₦637.50")
    expect lists(reworded, "Run 2 2027-01-15 closed 10% off ₦2,115.00")
    expect lists(reworded, "Run 3 2027-01-22 changed 10% off ₦2,520.00")
    expect lists(reworded, "Run 4 2027-01-29 changed 25% off ₦2,100.00")
    expect reworded.lines().filter(line => line.contains("is short"))
      == ["Line 2 is short but costs a full line. One line fewer saves ₦742.50."]
    expect ending(reworded) == "TOTAL ₦10,472.50, PAID BEFORE ₦9,730.00, TO PAY ₦742.50"

    for at, run in saved_order().print {
      expect run.placement.layout is :print(print)
        and print.preview.size == if at < 2 { 2 } else { 4 }
    }

    expect ending(stopped_on("01-21", order: "new"))
      == "TOTAL ₦8,372.50, PAID BEFORE ₦10,472.50, REFUND ₦2,100.00"
  })
}

test "a wider region adds only the fees of its new areas" with scenarios {
  with_order(() => {
    write_goat(Ad { ..goat(), regions: ["Lagos", "Greater Lagos"] })
    wider = changed_on("01-14")
    expect lists(wider, "Run 2 2027-01-15 changed 15% off ₦765.00")
    expect lists(wider, "Run 3 2027-01-22 changed 10% off ₦2,385.00")
    expect lists(wider, "Run 4 2027-01-29 changed 25% off ₦1,987.50")
    expect lists(wider, "Ogun ₦150.00") and lists(wider, "Ogun ₦300.00")
    expect wider.ends_with("TO PAY ₦622.50\n")
  })
}

test "a renewal carries on the numbers of the closed runs" with scenarios {
  with_order(() => {
    write_goat(goat("02-01", "02-05"))
    renewed = changed_on("02-01")
    expect renewed.count("closed") == 6
    expect lists(renewed, "Run 3 2027-02-01 added 15% off ₦637.50")
    expect lists(renewed, "Run 5 2027-02-05 added 25% off ₦1,762.50")
    expect ending(renewed) == "TOTAL ₦12,130.00, PAID BEFORE ₦9,730.00, TO PAY ₦2,400.00"
  })
}

test "the demo's ad is renewed for two weeks as runs 3 and 4" with scenarios {
  with_tool(() => {
    _ = statement_of("ad --on 2027-01-06", to: "order")
    scenarios.write_file("ad", ad_json.replace("01-08", "01-22").replace("01-15", "01-29"))
    expect statement_of("ad --on 2027-01-20 --order order").ends_with("TO PAY ₦13,502.50\n")
  })
}

// Changing the card

test "a dearer card prices only the runs that are new" with scenarios {
  (print, row, due) = each(
    ("01-08 01-15 01-22 01-29", "Run 4 2027-01-29 kept 25% off ₦1,762.50", "NOTHING TO PAY"),
    ("01-22 01-29 02-05", "Run 5 2027-02-05 added 25% off ₦1,875.00", "TO PAY ₦1,875.00"),
    ("01-29", "Run 3 2027-01-29 kept 10% off ₦2,115.00", "REFUND ₦1,762.50"),
  )
  with_order(() => {
    scenarios.write_file("card", card_json.replace("450", "500"))
    write_goat(goat(print: print))
    statement = changed_on("01-14")
    expect lists(statement, row) and lists(statement, "Lines 3 × ₦450.00 ₦1,350.00")
    expect statement.ends_with("\n{due}\n")
  })
}

test "other names for the same areas, or an added space, price open runs anew" with scenarios {
  first = Ad { ..goat(online: "", print: "01-15 01-22"), regions: ["Greater Lagos"] }
  second = each(Ad { ..first, regions: ["Lagos", "Ogun"] }, Ad { ..first, text: "{first.text} " })
  with_order(first, () => {
    scenarios.write_file("card", card_json.replace("450", "500"))
    write_goat(second)
    changed = changed_on("01-07")
    expect lists(changed, "Run 1 2027-01-15 changed ₦2,800.00")
    expect lists(changed, "Run 2 2027-01-22 changed 10% off ₦2,520.00")
    expect ending(changed) == "TOTAL ₦5,320.00, PAID BEFORE ₦5,035.00, TO PAY ₦285.00"
  })
}

test "a longer run_days refuses booked dates that would overlap, but lengthens no run"
    with scenarios {
  with_order(goat(print: ""), () => {
    scenarios.write_file("card", card_json.replace(`"run_days": 7`, `"run_days": 14`))
    write_goat(goat("01-08 01-15 02-05", print: ""))
    expect run_command("card goat --on 2027-01-10 --order order") == CommandResult {
      exit_code: 1,
      stderr: "adquote: the online run from 2027-01-08 is still showing on 2027-01-15\n",
    }

    write_goat(goat("01-15 02-05", print: ""))
    renewed = changed_on("01-10")
    expect lists(renewed, "Run 1 2027-01-08 closed ₦750.00")
    expect lists(renewed, "Run 2 2027-01-15 kept 15% off ₦637.50")
    expect lists(renewed, "Run 3 2027-02-05 added 15% off ₦637.50")
    expect lists(renewed, "Run 2: 5 words (minimum 10), 7 days a run")
    expect lists(renewed, "Run 3: 5 words (minimum 10), 14 days a run")
    expect renewed.ends_with("TO PAY ₦637.50\n")
  })
}

test "closed and kept runs keep their counts when the card gains most_parts" with scenarios {
  with_tool(() => {
    scenarios.write_file("card", card_without_most_parts())
    write_goat(fridge_ad("01-08 01-15"))
    expect statement_of("goat --on 2027-01-06", to: "order").ends_with("TO PAY ₦1,387.50\n")

    scenarios.write_file("card", card_json)
    expect changed_on("01-10").ends_with("NOTHING TO PAY\n")

    write_goat(fridge_ad("01-08 01-15 01-22"))
    renewed = changed_on("01-10")
    expect lists(renewed, "Run 1 2027-01-08 closed ₦750.00")
    expect lists(renewed, "Run 2 2027-01-15 kept 15% off ₦637.50")
    expect lists(renewed, "Run 3 2027-01-22 added 15% off ₦722.50")
    expect renewed.contains("Run 2: 1 word (") and renewed.contains("Run 3: 14 words (")
    expect renewed.ends_with("TO PAY ₦722.50\n")
    for at, run in saved_order().online {
      expect run.placement.layout is :online(online) and online.words == [1, 1, 14][at]
    }
  })
}

// Refusals

test "a change that's refused exits with 1, and says why" with scenarios {
  (online, reason) = each(
    ("01-14", "the online run from 2027-01-08 is still showing on 2027-01-14"),
    (
      "01-01 01-08 01-15",
      "it's too late for the online run of 2027-01-01: its last day was 2027-01-01",
    ),
  )
  with_order(() => {
    write_goat(goat(online))
    expect run_command("card goat --on 2027-01-10 --order order")
      == CommandResult { exit_code: 1, stderr: "adquote: {reason}\n" }
  })
}

test "a stop before the booking is refused" with scenarios {
  with_order(() => {
    reason = "2027-01-05 is before the order's last booking, change or stop, on 2027-01-06"
    expect run_command("card --on 2027-01-05 --order order --stop")
      == CommandResult { exit_code: 1, stderr: "adquote: {reason}\n" }
  })
}

test "an order whose price was edited can't be read" with scenarios {
  with_order(() => {
    order = scenarios.read_file("order") else panic("it was saved")
    scenarios.write_file("order", order.replace("1762.50", "1.00"))
    expect run_command("card goat --on 2027-01-10 --order order") == CommandResult {
      exit_code: 2,
      stderr: "adquote: the order, at print[3]: the price isn't the charges less the discount\n",
    }
  })
}
