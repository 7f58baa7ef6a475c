// An advertiser's order: its runs, and what has been paid for them.

import json { Json }
import time { Date }
import ./classifieds { Ad, Quote, RateCard }
import ./money { Price }
import ./placements { Content, Placement }
import ./runs { BookedRun, Terms, Wanted, are_in_sequence }

pub data Payment { day: Date, amount: Price }

// Reading an order from JSON tests these claims, and those of its runs.
pub type Order {
  pub readonly day: Date,  // of the last booking, change or stop
  pub readonly online: List<BookedRun>,
  pub readonly print: List<BookedRun>,
  pub readonly total: Price,
  pub readonly payments: List<Payment>,
}
  claim @online.all(run => run.placement.layout is :online(_))
      and @print.all(run => run.placement.layout is :print(_)),
    "an online run is among the printed ones, or the other way round"
  claim are_in_sequence(@online) and are_in_sequence(@print),
    "the runs overlap, or aren't numbered in date order"
  claim @total.units == @online.sum(run => run.price.units) + @print.sum(run => run.price.units),
    "the total isn't the sum of the runs"
  claim @payments.sum(paid => paid.amount.units) == @total.units, "the payments aren't the total"

pub Order is Json
pub Order is Equal

pub fn book(card: RateCard, ad: Ad, today: Date) -> Order {
  quoted = classifieds.quote(card, ad)
  online = runs.book(wanted_online(ad, quoted), online_terms(card, today))
  print = runs.book(wanted_in_print(ad, quoted), print_terms(card, today))
  total = money.add_up([total_of(online), total_of(print)])
  var payments = List<Payment>()
  if total > 0 { payments.push(Payment { day: today, amount: total }) }
  Order { day: today, online, print, total, payments }
}

fn total_of(booked: [BookedRun]) -> Price { money.add_up(booked.map(run => run.price)) }

fn online_terms(card: RateCard, today: Date) -> Terms {
  rates = card.online
  Terms { outlet: :online, notice_days: rates.notice_days, discounts: rates.discounts, today }
}

fn print_terms(card: RateCard, today: Date) -> Terms {
  rates = card.print
  Terms { outlet: :print, notice_days: rates.notice_days, discounts: rates.discounts, today }
}

fn wanted_online(ad: Ad, quoted: Quote) -> Wanted? {
  booking = try ad.online
  online = try quoted.online
  placement = Placement.online(Content.of(ad, booking.extras, none), quoted.words, online)
  Wanted { placement, dates: online.bill.runs.map(run => run.date) }
}

fn wanted_in_print(ad: Ad, quoted: Quote) -> Wanted? {
  booking = try ad.print
  print = try quoted.print
  placement = Placement.print(Content.of(ad, booking.extras, booking.column), print)
  Wanted { placement, dates: print.bill.runs.map(run => run.date) }
}
