// An advertiser's order: its runs, and what has been paid for them.

import json { Json }
import time { Date }
import ./classifieds { Ad, Quote, RateCard }
import ./money { Price }
import ./placements { Content, Placement }
import ./refusal { Refusal }
import ./runs { BookedRun, Terms, Wanted, are_in_sequence }

pub data Payment { day: Date, amount: Price }

// Reading an order from JSON tests these claims, and those of its runs.
pub type Order {
  pub readonly day: Date,  // of the last booking, change or stop
  pub readonly ad: Ad?,    // as it was last sent, or none after a stop
  pub readonly online: List<BookedRun>,
  pub readonly print: List<BookedRun>,
  pub readonly total: Price,
  pub readonly payments: List<Payment>,
  pub readonly refunds: List<Payment>,
}
  claim @online.all(run => run.placement.layout is :online(_))
      and @print.all(run => run.placement.layout is :print(_)),
    "an online run is among the printed ones, or the other way round"
  claim are_in_sequence(@online) and are_in_sequence(@print),
    "the runs overlap, or aren't numbered in date order"
  claim @total.units == @online.sum(run => run.price.units) + @print.sum(run => run.price.units),
    "the total isn't the sum of the runs"
  claim @payments.sum(paid => paid.amount.units) - @refunds.sum(paid => paid.amount.units)
      == @total.units,
    "the payments less the refunds aren't the total"
  claim @payments.all(paid => paid.day <= @day) and @refunds.all(paid => paid.day <= @day),
    "a payment or a refund is dated after the order's day"

pub Order is Json { is_saved = true }
pub Order is Equal

// An ad's quote, and what it asks of the site and of the sheet. A stop has none of them.
internal data Request { quoted: Quote? = none, online: Wanted? = none, print: Wanted? = none }

internal fn Request.of(ad: Ad, take quoted: Quote) -> Request {
  proved require is_bookable(quoted)

  Request { online: wanted_online(ad, quoted), print: wanted_in_print(ad, quoted), quoted }
}

// Whether this is what `Request.of` makes of `ad` and a quote.
internal spec fn Request.is_for(self, ad: Ad) -> Bool {
  quoted = @quoted else return false
  is_bookable(quoted)
    and wanted_online(ad, quoted) returns _
    and wanted_in_print(ad, quoted) returns _
    and @online == wanted_online(ad, quoted)
    and @print == wanted_in_print(ad, quoted)
}

// Whether each of a quote's bills can be made into runs.
pub spec fn is_bookable(quoted: Quote) -> Bool {
  (if quoted.online is some(online) {
    online.bill.charges.has_each_area_once()
      and online.bill.is_for(max(online.words, online.minimum_words))
  })
    and if quoted.print is some(print) {
      print.bill.charges.has_each_area_once()
        and print.bill.is_for(max(print.preview.size, print.column.minimum_lines))
    }
}

// Whether `quoted` has a bill for just what's booked, with the card's discounts, and adds them up.
pub spec fn is_quote_of(quoted: Quote, card: RateCard, ad: Ad) -> Bool {
  (quoted.online is none) == (ad.online is none)
    and (quoted.print is none) == (ad.print is none)
    and (if quoted.online is some(online) {
      online.bill.adds_up() and online.bill.gives(card.online.discounts)
    })
    and (if quoted.print is some(print) {
      print.bill.adds_up() and print.bill.gives(card.print.discounts)
    })
    and quoted.total.units
      == (quoted.online?.bill.total.units else 0) + (quoted.print?.bill.total.units else 0)
}

// What a first booking starts from.
internal fn Order.empty(day: Date) -> Order {
  Order { day, ad: none, online: [], print: [], total: 0, payments: [], refunds: [] }
}

// `request` is made from the ad, and its quote by this card.
internal fn Order.changed(self, card: RateCard, ad: Ad, request: Request, today: Date) -> Order {
  proved require request.is_for(ad)
  spec is_first = @ad is none
    and @online.is_empty()
    and @print.is_empty()
    and request.quoted is some(quoted)
    and is_quote_of(quoted, card, ad)
  claim if succeeds and is_first { result.total == request.quoted?.total }

  @check_day(today)

  // A shorter notice can open a run again that this ad came too late to reword or cancel. Sending
  // the same ad has to cost nothing even then.
  if @ad == ad { return @settled(today, ad, @online, @print) }

  online = runs.revise(@online, request.online, online_terms(card, today))
  print = runs.revise(@print, request.print, print_terms(card, today))
  prove if is_first and request.quoted?.online?.bill is some(bill) {
    online.map(run => run.price.units) == bill.runs.map(run => run.price.units)
  }

  prove if is_first and request.quoted?.print?.bill is some(bill) {
    print.map(run => run.price.units) == bill.runs.map(run => run.price.units)
  }

  @settled(today, ad, online, print)
}

internal fn Order.stopped(self, card: RateCard, today: Date) -> Order {
  @check_day(today)
  online = runs.revise(@online, none, online_terms(card, today))
  print = runs.revise(@print, none, print_terms(card, today))
  @settled(today, none, online, print)
}

fn Order.check_day(self, today: Date) {
  if today < @day { fail Refusal.backdated(today, @day) }
}

// Returns an order for these runs, in which the difference from this one is paid or refunded.
fn Order.settled(
  self,
  day: Date,
  take ad: Ad?,
  take online: List<BookedRun>,
  take print: List<BookedRun>,
) -> Order {
  proved require are_in_sequence(online) and online.all(run => run.placement.layout is :online(_))
  proved require are_in_sequence(print) and print.all(run => run.placement.layout is :print(_))
  proved require @day <= day

  total = money.add_up([total_of(online), total_of(print)])
  var payments = copy @payments, refunds = copy @refunds
  if total > @total { payments.push(Payment { day, amount: total - @total }) }
  if total < @total { refunds.push(Payment { day, amount: @total - total }) }
  Order { day, ad, online, print, total, payments, refunds }
}

fn total_of(booked: [BookedRun]) -> Price { money.add_up(booked.map(run => run.price)) }

internal fn online_terms(card: RateCard, today: Date) -> Terms {
  rates = card.online
  Terms { outlet: :online, notice_days: rates.notice_days, discounts: rates.discounts, today }
}

internal fn print_terms(card: RateCard, today: Date) -> Terms {
  rates = card.print
  Terms { outlet: :print, notice_days: rates.notice_days, discounts: rates.discounts, today }
}

internal fn wanted_online(ad: Ad, quoted: Quote) -> Wanted? {
  proved require is_bookable(quoted)
  claim (result is none) == (ad.online is none or quoted.online is none)
  claim if result is some(wanted) and quoted.online is some(online) {
    wanted.dates == online.bill.runs.map(run => run.date)
      and wanted.placement.charges == online.bill.charges
      and wanted.placement.layout.days() == online.run_days
      and wanted.placement.layout is :online(layout)
      and layout.words == online.words
      and ad.online is some(booking)
      and wanted.placement.wording == Content.of(ad, booking.extras, none)
  }

  booking = try ad.online
  online = try quoted.online
  placement = Placement.online(Content.of(ad, booking.extras, none), online)
  Wanted { placement, dates: online.bill.runs.map(run => run.date) }
}

internal fn wanted_in_print(ad: Ad, quoted: Quote) -> Wanted? {
  proved require is_bookable(quoted)
  claim (result is none) == (ad.print is none or quoted.print is none)
  claim if result is some(wanted) and quoted.print is some(print) {
    wanted.dates == print.bill.runs.map(run => run.date)
      and wanted.placement.charges == print.bill.charges
      and wanted.placement.layout is :print(layout)
      and layout.preview == print.preview
      and layout.minimum_lines == print.column.minimum_lines
      and ad.print is some(booking)
      and wanted.placement.wording == Content.of(ad, booking.extras, booking.column)
  }

  booking = try ad.print
  print = try quoted.print
  placement = Placement.print(Content.of(ad, booking.extras, booking.column), print)
  Wanted { placement, dates: print.bill.runs.map(run => run.date) }
}
