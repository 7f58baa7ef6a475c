// The rules for orders in NOTES.md, proved of the statement that a caller gets.

import time { Date }
import ./classifieds {
  Ad, BookedRun, Order, Payment, RateCard, Statement, book, change, quote, stop,
}
import ./orders { online_terms, print_terms, wanted_in_print, wanted_online }
import ./placements { Content }
import ./proved
import ./runs { Terms, are_as_wanted, finds_fault, is_missed, respects_deadlines }

// Every order that's made or read meets these first three.
pub proof fn i_have_paid_for_just_my_runs(order: Order) {
  claim order.payments.sum(paid => paid.amount.units) - order.refunds.sum(paid => paid.amount.units)
    == order.online.sum(run => run.price.units) + order.print.sum(run => run.price.units)
}

pub proof fn no_date_is_paid_for_twice(order: Order) {
  claim every at, run in order.print {
    every other_at, other in order.print { at == other_at or run.date != other.date }
  }

  claim every at, run in order.online {
    every other_at, other in order.online {
      run.placement.layout is :online(online)
        and (at == other_at
          or not (0 <= other.date.day_number() - run.date.day_number() < online.run_days))
    }
  }

  runs.runs_are_apart(order.online)
  runs.runs_are_apart(order.print)
}

pub proof fn every_run_pays_for_its_lines_and_each_area_once(order: Order) {
  claim every run in order.print {
    run.placement.layout is :print(print)
      and run.placement.charges.text.amount.units
        == run.placement.charges.text.rate.units * max(print.preview.size, print.minimum_lines)
  }

  claim every run in order.online + order.print { run.placement.charges.has_each_area_once() }
}

// Whether what's due is the new total less the old, and is all that's added to the order's record.
spec fn settles(statement: Statement, before: Order, today: Date) -> Bool {
  after = statement.order
  difference = after.total.units - before.total.units
  statement.paid_before == before.total and after.day == today and match statement.due {
    :to_pay(amount) => 0 < amount.units == difference
      and after.payments == before.payments + [Payment { day: today, amount }]
      and after.refunds == before.refunds
    :refund(amount) => 0 < amount.units == -difference
      and after.payments == before.payments
      and after.refunds == before.refunds + [Payment { day: today, amount }]
    :nothing =>
      difference == 0 and after.payments == before.payments and after.refunds == before.refunds
  }
}

pub proof fn just_the_difference_is_due(card: RateCard, order: Order, ad: Ad, today: Date) {
  claim if change(card, order, ad, today) returns statement { settles(statement, order, today) }
  claim if stop(card, order, today) returns statement { settles(statement, order, today) }
}

// The claims below get their Terms from the same two functions as the code, so this checks those.
pub proof fn the_terms_are_the_cards(card: RateCard, today: Date) {
  claim online_terms(card, today) == Terms {
    outlet: :online,
    notice_days: card.online.notice_days,
    discounts: card.online.discounts,
    today,
  }

  claim print_terms(card, today) == Terms {
    outlet: :print,
    notice_days: card.print.notice_days,
    discounts: card.print.discounts,
    today,
  }
}

// This also says that no run is added after its last day.
pub proof fn closed_runs_stay_as_they_were(card: RateCard, order: Order, ad: Ad, today: Date) {
  claim if change(card, order, ad, today) returns statement {
    respects_deadlines(order.online, statement.order.online, online_terms(card, today))
      and respects_deadlines(order.print, statement.order.print, print_terms(card, today))
  }

  claim if stop(card, order, today) returns statement {
    respects_deadlines(order.online, statement.order.online, online_terms(card, today))
      and respects_deadlines(order.print, statement.order.print, print_terms(card, today))
  }
}

// The site is never had for nothing. This doesn't depend on which runs are called closed.
pub proof fn a_run_that_has_begun_stays(card: RateCard, order: Order, ad: Ad, today: Date) {
  claim if change(card, order, ad, today) returns statement {
    every at, run in order.online {
      if run.date <= today { statement.order.online.get(at) == run }
    }
  }

  claim if stop(card, order, today) returns statement {
    every at, run in order.online {
      if run.date <= today { statement.order.online.get(at) == run }
    }
  }
}

// Whether a run that's closed, and that the ad lists, still has to show some other content.
spec fn is_missed_online(run: BookedRun, card: RateCard, ad: Ad, today: Date) -> Bool {
  ad.online is some(booking)
    and online_terms(card, today).is_closed_by_rule(run.date)
    and booking.dates.has(run.date)
    and run.placement.wording != Content.of(ad, booking.extras, none)
    and run.placement.layout is :online(layout)
    and today.day_number() <= run.date.day_number() + layout.run_days - 1
}

spec fn is_missed_in_print(run: BookedRun, card: RateCard, ad: Ad, today: Date) -> Bool {
  ad.print is some(booking)
    and print_terms(card, today).is_closed_by_rule(run.date)
    and booking.dates.has(run.date)
    and run.placement.wording != Content.of(ad, booking.extras, booking.column)
    and today <= run.date
}

pub proof fn i_am_told_of_just_the_runs_that_i_miss(
  card: RateCard,
  order: Order,
  ad: Ad,
  today: Date,
) {
  claim if change(card, order, ad, today) returns statement {
    statement.online.missed == order.online.filter(run => is_missed_online(run, card, ad, today))
  }

  claim if change(card, order, ad, today) returns statement {
    statement.print.missed == order.print.filter(run => is_missed_in_print(run, card, ad, today))
  }

  claim if stop(card, order, today) returns statement {
    statement.online.missed.is_empty() and statement.print.missed.is_empty()
  }

  // The code goes by the quote's dates, and the rule by the ad's.
  proved.each_date_is_billed_once(card, ad)
  if change(card, order, ad, today) returns _ and quote(card, ad) returns quoted {
    online = wanted_online(ad, quoted)
    print = wanted_in_print(ad, quoted)
    filters_agree(
      order.online,
      run => is_missed(run, online, online_terms(card, today)),
      run => is_missed_online(run, card, ad, today),
    )
    filters_agree(
      order.print,
      run => is_missed(run, print, print_terms(card, today)),
      run => is_missed_in_print(run, card, ad, today),
    )
  }
}

proof fn filters_agree(
  booked: [BookedRun],
  one: pure fn(BookedRun) -> Bool,
  other: pure fn(BookedRun) -> Bool,
) {
  require every run in booked { one(run) == other(run) }
  claim booked.filter(one) == booked.filter(other)

  if booked.size > 0 { filters_agree(booked[..booked.size - 1], one, other) }
}

// That's on any later day, and by any card.
pub proof fn the_same_ad_again_costs_nothing(
  card: RateCard,
  order: Order,
  ad: Ad,
  today: Date,
  later_card: RateCard,
  later: Date,
) {
  claim if change(card, order, ad, today) returns first
      and change(later_card, first.order, ad, later) returns again {
    again.due is :nothing
      and again.order.online == first.order.online
      and again.order.print == first.order.print
  }
}

pub proof fn a_booking_costs_what_its_quote_does(card: RateCard, ad: Ad, today: Date) {
  claim if book(card, ad, today) returns statement and quote(card, ad) returns quoted {
    statement.order.total == quoted.total and statement.paid_before == 0
  }

  prove if quote(card, ad) returns quoted { orders.is_quote_of(quoted, card, ad) }
}

// The same ad again is left out, since it changes nothing.
pub proof fn the_open_runs_are_the_ads(card: RateCard, order: Order, ad: Ad, today: Date) {
  require order.ad != ad

  claim if change(card, order, ad, today) returns statement and quote(card, ad) returns quoted {
    are_as_wanted(
      statement.order.online,
      order.online,
      wanted_online(ad, quoted),
      online_terms(card, today),
    )
      and are_as_wanted(
        statement.order.print,
        order.print,
        wanted_in_print(ad, quoted),
        print_terms(card, today),
      )
  }
}

pub proof fn a_stop_leaves_no_open_run(card: RateCard, order: Order, today: Date) {
  claim if stop(card, order, today) returns statement {
    (every run in statement.order.online { online_terms(card, today).is_closed_by_rule(run.date) })
      and every run in statement.order.print {
        print_terms(card, today).is_closed_by_rule(run.date)
      }
  }
}

pub proof fn an_order_is_never_backdated(card: RateCard, order: Order, ad: Ad, today: Date) {
  claim if change(card, order, ad, today) returns _ { order.day <= today }
  claim if stop(card, order, today) returns _ { order.day <= today }
}

// A total that's too large is left out.
pub proof fn every_refusal_of_an_order_is_true(card: RateCard, order: Order, ad: Ad, today: Date) {
  claim if change(card, order, ad, today) fails refusal and quote(card, ad) returns quoted {
    match refusal {
      :too_large => true
      :backdated(_, _) => today < order.day
      else => finds_fault(
        order.online,
        wanted_online(ad, quoted),
        online_terms(card, today),
        refusal,
      ) or finds_fault(order.print, wanted_in_print(ad, quoted), print_terms(card, today), refusal)
    }
  }

  claim if stop(card, order, today) fails _ { today < order.day }
}
