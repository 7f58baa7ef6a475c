// These tests run the real main on a simulated machine.
import time
import server/scenarios { CommandResult, run_command }

const card_json: Str = embed "../demo/card.json"
const ad_json: Str = embed "../demo/ad.json"
const demo_quote: Str = embed "../demo/quote.txt"

fn with_tool(scene: fn()) {
  scenarios.run(main, autostart: false, files: [("card", card_json), ("ad", ad_json)], scene)
}

// Quotes the demo's ad with one change.
fn quote_with(before: Str, after: Str) -> CommandResult {
  run_command("card", input: ad_json.replace(before, after))
}

test "an ad is quoted from a file or from standard input" with scenarios {
  with_tool(() => {
    quote = json.decode_strict<classifieds.Quote>(run_command("card ad --json").stdout)
    expect quote.words == 25
    expect run_command("card", input: ad_json) == run_command("card ad")
  })
}

test "an ad that's refused exits with 1, and says why" with scenarios {
  with_tool(() => {
    expect quote_with("Oyo", "Accra") == CommandResult {
      exit_code: 1,
      stderr: "adquote: the rate card has no region or area named \"Accra\"\n",
    }

    expect quote_with("01-15", "01-16") == CommandResult {
      exit_code: 1,
      stderr: "adquote: there's no sheet on 2027-01-16: it comes out every Friday\n",
    }
  })
}

test "input that can't be read exits with 2, and says where" with scenarios {
  with_tool(() => {
    expect run_command("card x")
      == CommandResult { exit_code: 2, stderr: "adquote: \"x\": no such file or folder\n" }

    misspelled = quote_with("photos", "fotos")
    expect misspelled.exit_code == 2 and misspelled.stderr.contains("fotos")

    scenarios.write_file("card", card_json.replace("450", "-450"))
    negative = run_command("card ad")
    expect negative.exit_code == 2 and negative.stderr.contains("print.columns.single.per_line")
  })
}

test "a damaged card or ad is quoted or refused, with no panic" (position: u16, byte: u8) {
  var bytes = concat([card_json, ad_json])
  bytes[Int(position) % bytes.size] = byte
  card = json.decode_strict<RateCard>(bytes[..card_json.size]) catch _ { return }
  ad = json.decode_strict<Ad>(bytes[card_json.size..]) catch _ { return }
  _ = classifieds.quote(card, ad) catch _ { return }
}

test "the demo's quote is laid out in full" with scenarios {
  with_tool(() => {
    expect run_command("card ad") == CommandResult { stdout: demo_quote }
  })
}

test "a minimum is stated beside the lines that it's billed in place of" with scenarios {
  ad =
    `{"text": "Ẹran", "regions": ["Oyo"], "print": {"column": "single", "dates": ["2027-01-08"]}}`
  with_tool(() => {
    shown = run_command("card", input: ad).stdout
    expect shown.starts_with("PRINT: 1 line (minimum 3)\n\n1 | Ẹran\n\nLines       3 × ₦450.00")
  })
}

// Books one run of `text` in Lagos, on the site and in the single column of the demo's card.
fn quote_text(text: Str, bold_words: Size = 0) -> classifieds.Quote {
  dates = [time.Date { year: 2027, month: 1, day: 8 }]
  ad = Ad {
    text,
    regions: ["Lagos"],
    online: classifieds.OnlineBooking { dates },
    print: classifieds.PrintBooking {
      column: "single",
      dates,
      extras: classifieds.Extras { bold_words },
    },
  }

  classifieds.quote(json.decode_strict<RateCard>(card_json), ad)
}

fn words_and_lines(text: Str) -> (Int, List<Text>) {
  quote = quote_text(text)
  print = quote.print else panic("it's booked")
  (quote.words, print.preview.map(line => line.text))
}

test "a mobile number is printed whole after opening hours" {
  number = each("0803 123 4567", "234 803 123 4567")
  expect words_and_lines("Open 08.00 - 17.00 {number}") == (4, ["Open 08.00 - 17.00", "{number}"])
}

test "two mobile numbers are printed whole after opening hours" {
  expect words_and_lines("Open 07.00 - 19.00 0803 123 4567 0905 765 4321")
    == (5, ["Open 07.00 - 19.00", "0803 123 4567 0905 765 4321"])
}

test "a mobile number after a date is a word of its own" {
  expect words_and_lines("Closes 07-01-2027 080-3123-4567")
    == (3, ["Closes 07-01-2027", "080-3123-4567"])
}

test "no mobile number is taken from figures that read as other numbers, or don't end with one" {
  expect quote_text("Call +91 080 1234 5678").words == 2
  expect quote_text("Call 0803 123 4567 0091 080 1234 5678").words == 3
  expect quote_text("Auction 09-01-2027 9am").words == 2
  expect quote_text("Call 0803 / 123 / 4567").words == 4
}

test "a list with no spaces is counted and wrapped at its commas" {
  text = "Selling fridge,freezer,cooker,generator,television,wardrobe,bed,fan,table,chairs cheap"
  lines: List<Text> = [
    "Selling fridge,freezer,cooker,",
    "generator,television,wardrobe,",
    "bed,fan,table,chairs cheap",
  ]
  expect words_and_lines(text) == (12, lines)

  quote = quote_text(text)
  expect quote.online?.bill.total == 800 and quote.print?.bill.total == 2350
  expect quote.total == 3150
}

test "a comma that ends a word is printed as it was typed" {
  (text, words) = each(
    ("₦1,500,000,negotiable", 2),
    ("flat,3 rooms,₦900,000", 4),
    ("Ade,0803 123 4567", 2),
    ("cheap,,,call", 2),
    ("\"Cheap,\" he said", 3),
    ("Selling.my.fridge", 1),
  )
  expect words_and_lines(text) == (words, ["{text}"])
}

test "bold type ends with the comma of the last bold word" {
  quote = quote_text("Fridge,freezer,cooker", bold_words: 1)
  print = quote.print else panic("it's booked")
  expect quote.words == 3
  expect print.preview.map(line => (line.text, line.bold_chars, line.width))
    == [("Fridge,freezer,cooker", 7, 9950)]
  expect print.bill.total == 2400
}

// Writes the file "goat". Each of `online` and `print` lists dates in 2027, or is empty if it isn't
// booked.
fn write_goat(
  online: Str = "01-08 01-15",
  print: Str = "01-08 01-15 01-22 01-29",
  text: Str = "Goat for sale. Call 0803 123 4567",
  regions: List<Text> = ["Lagos"],
) {
  var ad = Ad { text, regions }
  if online != "" {
    ad.online = classifieds.OnlineBooking { dates: dates_in(online) }
  }

  if print != "" {
    ad.print = classifieds.PrintBooking { column: "single", dates: dates_in(print) }
  }

  scenarios.write_file("goat", json.encode(ad))
}

fn dates_in(days: Str) -> List<Date> {
  days.words().map(day => Date.read("2027-{day}") else panic("no such day"))
}

// Runs a command for its statement, and again to save the new order in the file `to`.
fn statement_of(arguments: Str, to: Str = "new") -> Text {
  shown = run_command("card {arguments}")
  saved = run_command("card {arguments} --json")
  expect shown.exit_code == 0 and saved.exit_code == 0
  scenarios.write_file("{to}", saved.stdout)
  shown.stdout
}

// Starts with the goat booked on 01-06, in the file "order".
fn with_order(scene: fn()) {
  with_tool(() => {
    write_goat()
    _ = statement_of("goat --on 2027-01-06", to: "order")
    scene()
  })
}

test "a booking's statement is laid out in full" with scenarios {
  with_order(() => {
    expect statement_of("goat --on 2027-01-06") == """
      ONLINE

      Run 1  2027-01-08  added           ₦750.00
      Run 2  2027-01-15  added  15% off  ₦637.50

      Runs 1, 2: 5 words (minimum 10), 7 days a run

      Words    10 × ₦25.00  ₦250.00
      Lagos                 ₦500.00
      One run               ₦750.00

      PRINT

      Run 1  2027-01-08  added           ₦2,350.00
      Run 2  2027-01-15  added  10% off  ₦2,115.00
      Run 3  2027-01-22  added  10% off  ₦2,115.00
      Run 4  2027-01-29  added  25% off  ₦1,762.50

      Runs 1, 2, 3, 4: 2 lines (minimum 3)

      1 | Goat for sale. Call
      2 | 0803 123 4567

      Lines    3 × ₦450.00  ₦1,350.00
      Lagos                 ₦1,000.00
      One run               ₦2,350.00

      TOTAL ₦9,730.00
      PAID BEFORE ₦0.00
      TO PAY ₦9,730.00

      """
  })
}

test "a booking that's too late is refused, with the run's last day" with scenarios {
  with_order(() => {
    expect run_command("card goat --on 2027-01-07") == CommandResult {
      exit_code: 1,
      stderr: "adquote: it's too late for the sheet of 2027-01-08: its last day was 2027-01-06\n",
    }
  })
}

test "a change can read its ad from standard input, and a stop reads none" with scenarios {
  with_order(() => {
    changing = "card --on 2027-01-06 --order order"
    expect run_command(changing, input: ad_json) == run_command("{changing} ad")
    expect run_command("{changing} --stop", input: "not an ad").stdout.ends_with("₦9,730.00\n")
  })
}

test "options that don't go together are usage errors" with scenarios {
  (arguments, reason) = each(
    ("goat --order order", "need --on"),
    ("--stop", "need --on"),
    ("--order order --stop", "need --on"),
    ("--on 2027-01-06 --stop", "--stop needs --order"),
    ("goat --on 2027-01-06 --order order --stop", "--stop reads no ad"),
    ("goat --on 2027-02-30", "--on"),
  )
  with_order(() => {
    result = run_command("card {arguments}")
    expect result.exit_code == 2 and result.stdout == "" and result.stderr.contains(reason)
  })
}
