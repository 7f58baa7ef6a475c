// These tests only call the library, and are grouped by rule. They're here because they use the
// demo's card, which the package's own tests can't embed.

import classifieds { Ad, Extras, OnlineBooking, Order, PrintBooking, Quote, RateCard }
import json
import classifieds/samples { on }
import ./demo { ad_json, card_json, card_without_most_parts, fridge, fridge_ad }

fn demo_card() -> RateCard { json.decode_strict<RateCard>(card_json) }

// Books one run of `text` in Lagos, on the site and in the single column of the demo's card.
fn quote_text(text: Str, bold_words: Size = 0) -> Quote {
  dates = [on("01-08")]
  ad = Ad {
    text,
    regions: ["Lagos"],
    online: OnlineBooking { dates },
    print: PrintBooking { column: "single", dates, extras: Extras { bold_words } },
  }

  classifieds.quote(demo_card(), ad)
}

fn words_and_lines(text: Str) -> (Int, List<Text>) {
  quote = quote_text(text)
  print = quote.print else panic("it's booked")
  (quote.words, print.preview.map(line => line.text))
}

const ten_words = "Auction of clean used office chairs and tables in Ikeja"

// Commas

test "a list with no spaces is counted and wrapped at its commas" {
  text = "Selling fridge,freezer,cooker,generator,television,wardrobe,bed,fan,table,chairs cheap"
  lines: List<Text> = [
    "Selling fridge,freezer,cooker,",
    "generator,television,wardrobe,",
    "bed,fan,table,chairs cheap",
  ]
  expect words_and_lines(text) == (12, lines)

  quote = quote_text(text)
  expect quote.online?.bill.total == 800 and quote.print?.bill.total == 2350
  expect quote.total == 3150
}

test "a comma that ends a word is printed as it was typed" {
  (text, words) = each(
    ("₦1,500,000,negotiable", 2),
    ("flat,3 rooms,₦900,000", 4),
    ("Ade,0803 123 4567", 2),
    ("cheap,,,call", 2),
    ("\"Cheap,\" he said", 3),
    ("Selling.my.fridge", 1),
  )
  expect words_and_lines(text) == (words, ["{text}"])
}

test "bold type ends with the comma of the last bold word" {
  quote = quote_text("Fridge,freezer,cooker", bold_words: 1)
  print = quote.print else panic("it's booked")
  expect quote.words == 3
  expect print.preview.map(line => (line.text, line.bold_chars, line.width))
    == [("Fridge,freezer,cooker", 7, 9950)]
  expect print.bill.total == 2400
}

// Phone numbers among other figures

test "a mobile number is printed whole after opening hours" {
  number = each("0803 123 4567", "234 803 123 4567")
  expect words_and_lines("Open 08.00 - 17.00 {number}") == (4, ["Open 08.00 - 17.00", "{number}"])
}

test "two mobile numbers are printed whole after opening hours" {
  expect words_and_lines("Open 07.00 - 19.00 0803 123 4567 0905 765 4321")
    == (5, ["Open 07.00 - 19.00", "0803 123 4567 0905 765 4321"])
}

test "a mobile number after a date is a word of its own" {
  expect words_and_lines("Closes 07-01-2027 080-3123-4567")
    == (3, ["Closes 07-01-2027", "080-3123-4567"])
}

test "no mobile number is taken from figures that read as other numbers, or don't end with one" {
  expect quote_text("Call +91 080 1234 5678").words == 2
  expect quote_text("Call 0803 123 4567 0091 080 1234 5678").words == 3
  expect quote_text("Auction 09-01-2027 9am").words == 2
  expect quote_text("Call 0803 / 123 / 4567").words == 4
}

// Prices and times

test "a price or a time is printed whole after a phone number or a date" {
  (first, second, words) = each(
    ("Call +971 50 123 4567.", "2,500,000/annum", 13),
    ("Call 0700 732 6850.", "2,500,000/annum", 13),
    ("Viewing:09-01-2027", "9:00am-5:00pm", 12),
  )
  opening = "TO LET: 2-bedroom flat in Ikeja\nBorehole and prepaid meter"
  quote = quote_text("{opening}\n{first} {second}")
  print = quote.print else panic("it's booked")
  expect print.preview.map(line => line.text).join("\n") == "{opening}\n{first}\n{second}"
  expect quote.words == words and print.bill.total == 2800
}

test "a mobile number before a price ends its run, and is taken whole" {
  expect words_and_lines("Open 08.00 - 17.00 0803 123 4567 2,500,000")
    == (5, ["Open 08.00 - 17.00", "0803 123 4567 2,500,000"])
}

test "a price is a word of its own, but a number's last digits don't begin one" {
  (text, words) = each(
    ("Auction 09-01-2027 2,500,000", 3),
    ("Auction 09-01-2027 ₦250,000", 3),
    ("Call 0803 1234 567,100% genuine", 3),
    ("Call 0201 2345 678,080 3123 4567", 3),
    ("Auction 09-01-2027 9am", 2),
  )
  quote = quote_text(text)
  expect quote.words == words and quote.online?.words == words
}

// README.md gives these limits.
test "a price takes a landline's last group, and a possible number after a colon tears a time" {
  (text, words) = each(
    ("Call 0201 2345 678,100% genuine", 5),
    ("Call 0201 2345 678, 100% genuine", 4),
    ("09-01-2027 9:05 0803 123 4567", 2),
  )
  quote = quote_text(text)
  expect quote.words == words and quote.online?.words == words
}

test "a time isn't strung together with the date or the number before it" {
  last_words = each(
    "Date:09-01-2027 9:00am-5:00pm",
    "Date:16-01-2027 9:00am-5:00pm",
    "Date:09-01-2027\n9:00am-5:00pm",
    "Tel:+971501234567 9:00am-5:00pm",
  )
  online = quote_text("{ten_words} {last_words}").online else panic("it's booked")
  expect online.words == 12 and online.bill.total == 800
}

// Words that are strung together

test "only a word with more than most_parts parts is counted by its parts" {
  (text, words) = each(
    ("3-bedroom flat, A/C, see www.shop.com.ng", 5),
    ("3-bedroom flat, A/C, see www.shop.com.ng/flats", 9),
    ("bed/fan_table--chairs...TV! *-*-*-*-*-*", 5),
    ("bed.fan.table,chairs.rug.TV", 2),
    ("Ade's.car.₦1,500,000.50.only", 1),
    ("Ade's.red.car.₦1,500,000.50.only", 5),
    ("Ọ̀yọ́-Ìbàdàn-Ẹ̀pẹ́-Ìkẹjà", 1),
    ("Ọ̀yọ́-Ìbà\u{200b}dàn-Ẹ̀pẹ́-Ìkẹjà", 1),
    ("Ọ̀yọ́-Ìbàdàn-Ẹ̀pẹ́-Ìkẹjà-Kano", 5),
    ("Ọ̀yọ́-Ìbà\u{200b}dàn-Ẹ̀pẹ́-Ìkẹjà-Kano", 5),
    ("ade.bello@shop.com.ng", 5),
    ("+234 (0) 803 123 4567", 1),
    ("Call.Ade.0803-123-4567", 1),
    ("Fat.goat.call.Ade.0803-123-4567", 5),
  )
  online = quote_text(text).online else panic("it's booked")
  expect online.words == words and online.bill.total == 750
}

test "a strung word is one bold word, and most_parts doesn't change how it's printed" {
  dates = [on("01-08")]
  ad = Ad {
    text: fridge,
    regions: ["Lagos"],
    online: OnlineBooking { dates, extras: Extras { bold_words: 3 } },
    print: PrintBooking { column: "single", dates },
  }

  quote = classifieds.quote(demo_card(), ad)
  bill = quote.online?.bill else panic("it's booked")
  expect bill.charges.text.quantity == 14 and bill.charges.bold.quantity == 1 and bill.total == 860
  expect quote.print?.preview.size == 3 and quote.print?.bill.total == 2350

  without = classifieds.quote(json.decode_strict<RateCard>(card_without_most_parts()), ad)
  expect quote.print == without.print
}

test "a number costs no more for its dashes when its end is read with the next figure" {
  text = "{ten_words} Call/WhatsApp:+234-802-070-1234 2015"
  online = quote_text(text).online else panic("it's booked")
  expect online.words == 11 and online.bill.total == 775
  expect quote_text("Call/WhatsApp:234-1-090-4998 10.30am").online?.words == 1
}

// Old and damaged JSON

// The release before most_parts wrote this.
const old_order = `
  {"day": "2027-01-06",
  "ad": {"text": "FRIDGE", "regions": ["Lagos"], "online": {"dates": ["2027-01-15"],
    "extras": {"bold_words": 0, "photos": 0, "featured": false}}},
  "online": [{"date": "2027-01-15", "number": 1, "percent_off": 0, "price": 750.00, "placement": {
    "wording": {"text": "FRIDGE", "regions": ["Lagos"],
      "extras": {"bold_words": 0, "photos": 0, "featured": false}},
    "layout": {"online": {"words": 1, "minimum_words": 10, "run_days": 7}},
    "charges": {"text": {"quantity": 10, "rate": 25.00, "amount": 250.00},
      "bold": {"quantity": 0, "rate": 10.00, "amount": 0.00},
      "photos": {"quantity": 0, "rate": 150.00, "amount": 0.00},
      "featured": {"quantity": 0, "rate": 1500.00, "amount": 0.00},
      "areas": [{"area": "Lagos", "amount": 500.00}]},
    "run_price": 750.00}}],
  "print": [], "total": 750.00, "payments": [{"day": "2027-01-06", "amount": 750.00}],
  "refunds": []}
  `

test "an order from before most_parts opens, and its run is kept" {
  order = json.decode_strict<Order>(old_order.replace("FRIDGE", fridge))
  renewed = classifieds.change(demo_card(), order, fridge_ad("01-15 01-22"), order.day)
  expect renewed.order.online[0] == order.online[0] and renewed.due == :to_pay(722.50)
}

test "a damaged card or ad is quoted or refused, with no panic" (position: u16, byte: u8) {
  var bytes = concat([card_json, ad_json])
  bytes[Int(position) % bytes.size] = byte
  card = json.decode_strict<RateCard>(bytes[..card_json.size]) catch _ { return }
  ad = json.decode_strict<Ad>(bytes[card_json.size..]) catch _ { return }
  _ = classifieds.quote(card, ad) catch _ { return }
}
