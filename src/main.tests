// These tests run the real main on a simulated machine.
import server/scenarios { CommandResult, run_command }

const card_json: Str = embed "../demo/card.json"
const ad_json: Str = embed "../demo/ad.json"
const demo_quote: Str = embed "../demo/quote.txt"

fn with_tool(scene: fn()) {
  scenarios.run(main, autostart: false, files: [("card", card_json), ("ad", ad_json)], scene)
}

// Quotes the demo's ad with one change.
fn quote_with(before: Str, after: Str) -> CommandResult {
  run_command("card", input: ad_json.replace(before, after))
}

test "an ad is quoted from a file or from standard input" with scenarios {
  with_tool(() => {
    quote = json.decode_strict<classifieds.Quote>(run_command("card ad --json").stdout)
    expect quote.words == 25
    expect run_command("card", input: ad_json) == run_command("card ad")
  })
}

test "an ad that's refused exits with 1, and says why" with scenarios {
  with_tool(() => {
    expect quote_with("Oyo", "Accra") == CommandResult {
      exit_code: 1,
      stderr: "adquote: the rate card has no region or area named \"Accra\"\n",
    }

    expect quote_with("01-15", "01-16") == CommandResult {
      exit_code: 1,
      stderr: "adquote: there's no sheet on 2027-01-16: it comes out every Friday\n",
    }
  })
}

test "input that can't be read exits with 2, and says where" with scenarios {
  with_tool(() => {
    expect run_command("card x")
      == CommandResult { exit_code: 2, stderr: "adquote: \"x\": no such file or folder\n" }

    misspelled = quote_with("photos", "fotos")
    expect misspelled.exit_code == 2 and misspelled.stderr.contains("fotos")

    scenarios.write_file("card", card_json.replace("450", "-450"))
    negative = run_command("card ad")
    expect negative.exit_code == 2 and negative.stderr.contains("print.columns.single.per_line")
  })
}

test "a damaged card or ad is quoted or refused, with no panic" (position: u16, byte: u8) {
  var bytes = concat([card_json, ad_json])
  bytes[Int(position) % bytes.size] = byte
  card = json.decode_strict<RateCard>(bytes[..card_json.size]) catch _ { return }
  ad = json.decode_strict<Ad>(bytes[card_json.size..]) catch _ { return }
  _ = classifieds.quote(card, ad) catch _ { return }
}

test "the demo's quote is laid out in full" with scenarios {
  with_tool(() => {
    expect run_command("card ad") == CommandResult { stdout: demo_quote }
  })
}

test "a minimum is stated beside the lines that it's billed in place of" with scenarios {
  ad =
    `{"text": "Ẹran", "regions": ["Oyo"], "print": {"column": "single", "dates": ["2027-01-08"]}}`
  with_tool(() => {
    shown = run_command("card", input: ad).stdout
    expect shown.starts_with("PRINT: 1 line (minimum 3)\n\n1 | Ẹran\n\nLines       3 × ₦450.00")
  })
}
