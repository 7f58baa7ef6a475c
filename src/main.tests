// These tests run the real main on a simulated machine. Those of its orders are in orders.tests
// and deadlines.tests.

import classifieds/samples { goat }
import server/scenarios { CommandResult, run_command }
import ./commands { with_order }
import ./demo { ad_json, card_json, card_without_most_parts, demo_quote, fridge, fridge_ad }

const readme: Str = embed "../README.md"

// Starts with the demo's card and ad in the files "card" and "ad".
pub fn with_tool(scene: fn()) {
  scenarios.run(main, autostart: false, files: [("card", card_json), ("ad", ad_json)], scene)
}

pub fn write_goat(ad: Ad) { scenarios.write_file("goat", json.encode(ad)) }

// Quotes the demo's ad with one change.
fn quote_with(before: Str, after: Str) -> CommandResult {
  run_command("card", input: ad_json.replace(before, after))
}

// Quotes

test "an ad is quoted from a file or from standard input" with scenarios {
  with_tool(() => {
    quote = json.decode_strict<classifieds.Quote>(run_command("card ad --json").stdout)
    expect quote.words == 25
    expect run_command("card", input: ad_json) == run_command("card ad")
  })
}

test "the demo's quote is laid out in full" with scenarios {
  with_tool(() => {
    expect run_command("card ad") == CommandResult { stdout: demo_quote }
  })
}

test "README.md shows the demo's ad and its quote as they are" {
  unindented = readme.lines().map(line => line.trim_prefix("    ")).join("\n")
  expect unindented.contains(ad_json) and unindented.contains(demo_quote)
}

test "a quote in the double column bills each line and each area once" with scenarios {
  var ad = goat(online: "", print: "01-08 01-15")
  ad.text = "Goat for sale.\nVery fat.\nCall 0803 123 4567"
  ad.regions = ["South West", "Big Cities"]
  if edit ad.print is some(booking) { booking.column = "double" }

  with_tool(() => {
    write_goat(ad)
    expect run_command("card goat").stdout == """
      PRINT: 3 lines (minimum 2)

      1 | Goat for sale.
      2 | Very fat.
      3 | Call 0803 123 4567

      Line 1 is short but costs a full line. One line fewer saves ₦1,615.00.
      Line 2 is short but costs a full line. One line fewer saves ₦1,615.00.
      Line 3 is short but costs a full line. One line fewer saves ₦1,615.00.

      Lines       3 × ₦850.00   ₦2,550.00
      Lagos                     ₦1,000.00
      Ogun                        ₦300.00
      Oyo                         ₦400.00
      Osun                        ₦200.00
      Ondo                        ₦200.00
      Ekiti                       ₦200.00
      Abuja                       ₦800.00
      Kano                        ₦500.00
      Rivers                      ₦600.00
      One run                   ₦6,750.00

      2027-01-08                ₦6,750.00
      2027-01-15      10% off   ₦6,075.00
      All runs                 ₦12,825.00

      TOTAL ₦12,825.00

      """
  })
}

test "a minimum is stated beside the lines that it's billed in place of" with scenarios {
  ad =
    `{"text": "Ẹran", "regions": ["Oyo"], "print": {"column": "single", "dates": ["2027-01-08"]}}`
  with_tool(() => {
    shown = run_command("card", input: ad).stdout
    expect shown.starts_with("PRINT: 1 line (minimum 3)\n\n1 | Ẹran\n\nLines       3 × ₦450.00")
  })
}

test "words that are strung together cost what they do with spaces" with scenarios {
  with_tool(() => {
    write_goat(fridge_ad("01-08"))
    shown = run_command("card goat").stdout
    expect shown.starts_with("ONLINE: 14 words (minimum 10)") and shown.ends_with("TOTAL ₦850.00\n")

    quote = json.decode_strict<classifieds.Quote>(run_command("card goat --json").stdout)
    expect quote.online?.words == 14 and quote.words == 1

    write_goat(Ad { ..fridge_ad("01-08"), text: fridge.replace(".", " ") })
    expect run_command("card goat").stdout == shown
  })
}

test "words that are strung together count as one by a card without most_parts" with scenarios {
  with_tool(() => {
    scenarios.write_file("card", card_without_most_parts())
    write_goat(fridge_ad("01-08"))
    shown = run_command("card goat").stdout
    expect shown.starts_with("ONLINE: 1 word (minimum 10)") and shown.ends_with("TOTAL ₦750.00\n")
  })
}

// Exit codes

test "an ad that's refused exits with 1, and says why" with scenarios {
  with_tool(() => {
    expect quote_with("Oyo", "Accra") == CommandResult {
      exit_code: 1,
      stderr: "adquote: the rate card has no region or area named \"Accra\"\n",
    }

    expect quote_with("01-15", "01-16") == CommandResult {
      exit_code: 1,
      stderr: "adquote: there's no sheet on 2027-01-16: it comes out every Friday\n",
    }
  })
}

test "an incomplete ad exits with 1, and says what it lacks" with scenarios {
  online = goat("01-08", print: "")
  undated = classifieds.OnlineBooking { dates: [] }
  (ad, reason) = each(
    (Ad { ..online, online: none }, "book the ad online, in print or both"),
    (Ad { ..online, text: "***" }, "the ad has no words"),
    (Ad { ..online, regions: [] }, "choose at least one region"),
    (Ad { ..online, online: undated }, "a booking needs at least one date"),
  )
  with_tool(() => {
    write_goat(ad)
    expect run_command("card goat") == CommandResult { exit_code: 1, stderr: "adquote: {reason}\n" }
  })
}

test "input that can't be read exits with 2, and says where" with scenarios {
  with_tool(() => {
    expect run_command("card x")
      == CommandResult { exit_code: 2, stderr: "adquote: \"x\": no such file or folder\n" }

    misspelled = quote_with("photos", "fotos")
    expect misspelled.exit_code == 2 and misspelled.stderr.contains("fotos")

    scenarios.write_file("card", card_json.replace("450", "-450"))
    negative = run_command("card ad")
    expect negative.exit_code == 2 and negative.stderr.contains("print.columns.single.per_line")
  })
}

test "most_parts has to be a whole number of 1 or more" with scenarios {
  most = each("0", "-1", "2.5")
  with_tool(() => {
    scenarios.write_file("card", card_json.replace(`"most_parts": 4`, "\"most_parts\": {most}"))
    result = run_command("card ad")
    expect result.exit_code == 2 and result.stderr.contains("online.most_parts")
  })
}

test "options that don't go together are usage errors" with scenarios {
  (arguments, reason) = each(
    ("goat --order order", "need --on"),
    ("--stop", "need --on"),
    ("--order order --stop", "need --on"),
    ("--on 2027-01-06 --stop", "--stop needs --order"),
    ("goat --on 2027-01-06 --order order --stop", "--stop reads no ad"),
    ("goat --on 2027-02-30", "--on"),
  )
  with_order(() => {
    result = run_command("card {arguments}")
    expect result.exit_code == 2 and result.stdout == "" and result.stderr.contains(reason)
  })
}
