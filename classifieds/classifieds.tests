import time { Date }
import ./samples { fridays }

// Every character is 1 wide, or 2 in bold, so a line holds 20.
fn card() -> RateCard {
  letters = "abcdefghijklmnopqrstuvwxyz0123456789"
  RateCard {
    coverage: Coverage {
      areas: Map.of_pairs([
        ("Lagos", Fees { online: 0.01, print: 0.10 }),
        ("Ondo", Fees { online: 0.02, print: 0.20 }),
        ("Rivers", Fees { online: 0.04, print: 0.40 }),
      ]),
      regions: Map.of_pairs([("West", ["Lagos", "Ondo"]), ("Delta", ["Ondo", "Rivers"])]),
    },
    online: OnlineRates {
      run_days: 7,
      per_word: 10,
      minimum_words: 3,
      extras: ExtraRates { bold_word: 1, photo: 100, featured: 1000 },
      discounts: [Discount { from_run: 2, percent: 50 }],
    },
    print: PrintRates {
      issue_day: :friday,
      columns: Map.of_pairs([("single", Column { width: 20, per_line: 200, minimum_lines: 2 })]),
      fonts: Fonts {
        regular: Font { space: 1, widths: Map.of_pairs([(letters, 1), ("é", 3)]) },
        bold: Font { space: 2, widths: Map.of_pairs([(letters, 2)]) },
      },
      extras: ExtraRates { bold_word: 5, photo: 3000, featured: 40_000 },
      discounts: [Discount { from_run: 2, percent: 10 }],
    },
  }
}

fn ad(text: Str, runs: Size = 1, extras: Extras = Extras {}) -> Ad {
  Ad {
    text,
    regions: ["Lagos"],
    online: OnlineBooking { dates: fridays(runs), extras },
    print: PrintBooking { column: "single", dates: fridays(runs), extras },
  }
}

fn on_site(booked: Ad) -> OnlineQuote { quote(card(), booked).online else panic("it's booked") }
fn in_sheet(booked: Ad) -> PrintQuote { quote(card(), booked).print else panic("it's booked") }

test "an ad with everything, worked out by hand" {
  extras = Extras { bold_words: 2, photos: 2, featured: true }
  flat = ad("big flat to let in yaba call 0803 123 4567", runs: 2, extras)

  // 8 words, 2 of them bold, 2 photos, featured and Lagos. The second run is half price.
  expect on_site(flat).bill.runs.map(run => run.price) == [1282.01, 641]

  // 3 lines, and the same extras. The second run has 10% off.
  expect in_sheet(flat).preview.map(line => line.text)
    == ["big flat to", "let in yaba call", "0803 123 4567"]
  expect in_sheet(flat).bill.runs.map(run => run.price) == [46_610.10, 41_949.09]
  expect quote(card(), flat).total == 90_482.20
}

test "a short ad pays each minimum, and its preview isn't padded" {
  expect on_site(ad("goat")).bill.total == 30.01
  expect in_sheet(ad("goat")).bill.total == 400.10
  expect in_sheet(ad("goat")).preview.size == 1
}

test "overlapping regions cost the same as their areas" {
  overlapping = Ad { ..ad("goat"), regions: ["West", "Delta", "Ondo", "West"] }
  expect quote(card(), overlapping).total == 430.77
}

test "only what's booked is quoted, and the site takes characters that the sheet can't print" {
  expect quote(card(), Ad { ..ad("goat"), online: none }).total == 400.10
  expect quote(card(), Ad { ..ad("goat 🐐"), print: none }).total == 30.01
  expect quote(card(), ad("goat 🐐")) fails :no_width('🐐')
}

test "an accent costs the same however it's typed" {
  expect quote(card(), ad("cafe\u{301}")) == quote(card(), ad("caf\u{e9}"))
}

test "an incomplete ad is refused" {
  expect quote(card(), Ad { text: "goat", regions: ["Lagos"] }) fails :nothing_booked
  expect quote(card(), ad(each("", " \n", "- !"))) fails :no_words

  print = PrintBooking { column: "triple", dates: fridays(1) }
  expect quote(card(), Ad { ..ad("goat"), print }) fails :unknown_column("triple")
}

test "any text is quoted, unless it has no words or can't be printed" (
  text: Text,
  bold_words: Size,
) {
  _ = quote(card(), ad(text, extras: Extras { bold_words })) catch refused {
    expect refused is :no_words | :no_width(_)
  }
}

const full_line = "fills the whole line"

fn flagged(text: Str) -> List<Size> { in_sheet(ad(text)).short_lines.map(short => short.line) }

test "a final line is flagged if it fills at most a quarter of the column" {
  expect flagged("{full_line} {full_line} cheap") == [3]
  expect flagged("{full_line} {full_line} urgent") == []
}

test "each paragraph has a final line, and other short lines aren't flagged" {
  expect flagged("sale\n{full_line} now\n{full_line}") == [1, 3]
  expect flagged("a {"x".repeat(20)} {full_line}") == []
}

test "a line that costs nothing isn't flagged" {
  expect flagged("{full_line} now") == []  // The minimum is two lines.

  var free = card()
  free.print.discounts = [Discount { from_run: 1, percent: 100 }]
  expect quote(free, ad("{full_line} {full_line} now")).print?.short_lines.size == 0
}

test "cutting a flagged line saves just what the flag says" (extra_runs: u8, photos: u8) {
  runs = Int(extra_runs) + 1
  long = in_sheet(ad("{full_line} {full_line} now", runs, Extras { photos }))
  cut = in_sheet(ad("{full_line} {full_line}", runs, Extras { photos }))
  expect long.short_lines == [ShortLine { line: 3, saving: long.bill.total - cut.bill.total }]
}

// No claim rules out a panic, so this draws every figure from its whole range.
test "any rates, widths and extras are quoted, unless they're too large" (
  fees: Fees,
  online: OnlineRates,
  column: Column,
  rates: ExtraRates,
  extras: Extras,
  short_line_percent: Percent,
  space: Size,
  width: Size,
  date: Date,
) {
  font = Font { space, widths: Map.of_pairs([("abc0123456789", width)]) }
  var drawn = RateCard { ..card(), online }
  drawn.coverage.areas["Lagos"] = fees
  drawn.print = PrintRates {
    issue_day: Weekday.all[date.weekday() - 1],
    columns: Map.of_pairs([("single", column)]),
    fonts: Fonts { regular: font, bold: font },
    short_line_percent,
    extras: rates,
    discounts: online.discounts,
  }

  booked = Ad {
    text: "a cab\n0803 123 4567 c",
    regions: ["West", "Delta"],
    online: OnlineBooking { dates: [date], extras },
    print: PrintBooking { column: "single", dates: [date], extras },
  }

  quoted = quote(drawn, booked) catch refused {
    expect if width > column.width {
      refused is :too_wide('a') | :too_large
    } else {
      refused is :too_large
    }

    return
  }

  expect quoted.words == 4 and width <= column.width
}

test "the bold words that are charged are the ones set in bold" {
  sheet = in_sheet(ad("call 0803 123 4567 now", extras: Extras { bold_words: 2 }))
  expect sheet.bill.charges.bold.quantity == 2
  expect sheet.preview.map(line => (line.text, line.bold_chars))
    == [("call", 4), ("0803 123", 8), ("4567 now", 4)]
}
