// Prices a classified ad for a site and its weekly printed sheet, and books it as an order.
//
//     card = json.decode_strict<classifieds.RateCard>(card_json)
//     ad = json.decode_strict<classifieds.Ad>(ad_json)
//     quote = classifieds.quote(card, ad)
//     order = classifieds.book(card, ad, today).order

pub module

import json { Json }
import time { Date }
import unicode
import ./bills
import ./faults
import ./fonts
import ./money
import ./orders { Request }
import ./parts
import ./placements
import ./refusal
import ./regions
import ./runs
import ./schedule
import ./sheet
import ./site
import ./statements
import ./typeset
import ./wording { Wording }

// What the business supplies.
pub data RateCard { coverage: Coverage, online: OnlineRates, print: PrintRates }

// What the advertiser supplies. `regions` may name areas too.
pub data Ad {
  text: Text,
  regions: List<Text>,
  online: OnlineBooking? = none,
  print: PrintBooking? = none,
}

pub data Quote { words: Size, online: OnlineQuote?, print: PrintQuote?, total: Price }

pub RateCard is Json
pub Ad is Json
pub Quote is Json

pub fn quote(card: RateCard, ad: Ad) -> Quote fails Refusal {
  // proved.stet has the rest of the claims.
  claim if fails refused {
    faults.has_fault(card, ad, Wording.of(unicode.nfc(ad.text)), refused)
  }

  claim if succeeds and result.online is some(quoted) {
    quoted.bill.charges.areas.map(fee => fee.area) == card.coverage.reached(ad.regions)
  }

  claim if succeeds and result.print is some(quoted) {
    quoted.bill.charges.areas.map(fee => fee.area) == card.coverage.reached(ad.regions)
  }

  if ad.online is none and ad.print is none { fail :nothing_booked }

  // An accented letter costs the same whether it was typed as one character or two.
  words = Wording.of(unicode.nfc(ad.text))
  if words.word_count() == 0 { fail :no_words }

  areas = card.coverage.areas_in(ad.regions)
  var online: OnlineQuote? = none, print: PrintQuote? = none
  if ad.online is some(booking) {
    fees = areas.map(area => AreaFee { area, amount: card.coverage.areas[area].online })
    prove fees.sum(fee => fee.amount.units) == faults.online_fees(card, ad)
    online = site.quote(card.online, booking, words, fees)
  }

  if ad.print is some(booking) {
    fees = areas.map(area => AreaFee { area, amount: card.coverage.areas[area].print })
    prove fees.sum(fee => fee.amount.units) == faults.print_fees(card, ad)
    print = sheet.quote(card.print, booking, words, fees)
  }

  total = money.add_up([online?.bill.total else 0, print?.bill.total else 0])
  Quote { words: words.word_count(), online, print, total }
}

// The caller keeps the statement's order, to pass to `change` or `stop`.
pub fn book(card: RateCard, ad: Ad, today: Date) -> Statement fails Refusal {
  change(card, Order.empty(today), ad, today)
}

// Rewords, renews or shortens an order. `ad` is what's now wanted.
pub fn change(card: RateCard, order: Order, ad: Ad, today: Date) -> Statement fails Refusal {
  request = Request.of(ad, quote(card, ad))
  Statement.of(card, order, order.changed(card, ad, request, today), request)
}

// Cancels all of an order's open runs. It can still be renewed by `change`.
pub fn stop(card: RateCard, order: Order, today: Date) -> Statement fails Refusal {
  Statement.of(card, order, order.stopped(card, today), Request {})
}

// The parts of a RateCard.
pub type Coverage = regions.Coverage
pub type Fees = regions.Fees
pub type OnlineRates = site.Rates
pub type PrintRates = sheet.Rates
pub type ExtraRates = bills.ExtraRates
pub type Discount = bills.Discount
pub type Weekday = schedule.Weekday
pub type Column = sheet.Column
pub type Fonts = typeset.Fonts
pub type Font = fonts.Font

// The parts of an Ad.
pub type OnlineBooking = site.Booking
pub type PrintBooking = sheet.Booking
pub type Extras = bills.Extras

// The parts of a Quote.
pub type OnlineQuote = site.Quote
pub type PrintQuote = sheet.Quote
pub type Line = typeset.Line
pub type ShortLine = sheet.ShortLine
pub type Bill = bills.Bill
pub type Charges = bills.Charges
pub type Charge = bills.Charge
pub type AreaFee = bills.AreaFee
pub type Run = bills.Run

// An Order and its parts.
pub type Order = orders.Order
pub type Payment = orders.Payment
pub type BookedRun = runs.BookedRun
pub type Placement = placements.Placement
pub type Content = placements.Content
pub type Layout = placements.Layout
pub type OnlineLayout = placements.OnlineLayout
pub type PrintLayout = placements.PrintLayout

// A Statement and its parts.
pub type Statement = statements.Statement
pub type Section = statements.Section
pub type Entry = statements.Entry
pub type Status = statements.Status
pub type Group = statements.Group
pub type Due = statements.Due

pub type Days = schedule.Days
pub type MinimumLines = sheet.MinimumLines
pub type MostParts = parts.MostParts
pub type RunNumber = bills.RunNumber
pub type Percent = money.Percent
pub type Naira = money.Naira
pub type Price = money.Price
pub type Refusal = refusal.Refusal
pub type Outlet = refusal.Outlet
