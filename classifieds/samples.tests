// A rate card, some dates, a small ad and its order, for tests to share.

import time { Date }
import ./classifieds {
  Ad, Column, Coverage, Discount, ExtraRates, Fees, Font, Fonts, OnlineBooking, OnlineRates, Order,
  PrintBooking, PrintRates, RateCard, book,
}

// This has the demo's rates. Every character is 1 wide, so a line of the single column holds 30.
pub fn card() -> RateCard {
  font = Font { space: 1, widths: Map.of_pairs([("abcdefghijklmnopqrstuvwxyz0123456789.CFGV", 1)]) }
  RateCard {
    coverage: Coverage {
      areas: Map.of_pairs([
        ("Lagos", Fees { online: 500, print: 1000 }),
        ("Ogun", Fees { online: 150, print: 300 }),
      ]),
      regions: Map.of_pairs([("Greater Lagos", ["Lagos", "Ogun"])]),
    },
    online: OnlineRates {
      run_days: 7,
      per_word: 25,
      minimum_words: 10,
      extras: ExtraRates { bold_word: 10, photo: 150, featured: 1500 },
      discounts: [Discount { from_run: 2, percent: 15 }],
    },
    print: PrintRates {
      issue_day: :friday,
      columns: Map.of_pairs([
        ("single", Column { width: 30, per_line: 450, minimum_lines: 3 }),
        ("double", Column { width: 62, per_line: 850, minimum_lines: 2 }),
      ]),
      fonts: Fonts { regular: font, bold: font },
      short_line_percent: 30,
      extras: ExtraRates { bold_word: 50, photo: 2500, featured: 3000 },
      discounts: [Discount { from_run: 2, percent: 10 }, Discount { from_run: 4, percent: 25 }],
      notice_days: 2,
    },
  }
}

// The single column has gone up to ₦500 a line.
pub fn dearer() -> RateCard {
  var raised = card()
  raised.print.columns["single"].per_line = 500
  raised
}

// Takes a month and a day of 2027, such as "01-08".
pub fn on(day: Str) -> Date { Date.read("2027-{day}") else panic("no such day") }

// The first is 01-08.
pub fn fridays(count: Size) -> List<Date> {
  first = Date { year: 2027, month: 1, day: 8 }
  List.filled_by(count, week => first.plus_days(7 * week) else panic("too many weeks"))
}

// Each of `online` and `print` lists its dates, or is empty if it isn't booked.
pub fn goat(online: Str = "01-08 01-15", print: Str = "01-08 01-15 01-22 01-29") -> Ad {
  var ad = Ad { text: "Goat for sale. Call 0803 123 4567", regions: ["Lagos"] }
  if online != "" { ad.online = OnlineBooking { dates: online.words().map(on) } }
  if print != "" {
    ad.print = PrintBooking { column: "single", dates: print.words().map(on) }
  }

  ad
}

pub fn booked(ad: Ad = goat()) -> Order { book(card(), ad, on("01-06")).order }
