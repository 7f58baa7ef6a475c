// Prices an ad for the site, by the word.

import json { Json }
import time { Date }
import ./bills { AreaFee, Bill, Charge, Charges, Discount, ExtraRates, Extras }
import ./money { Price }
import ./parts { MostParts }
import ./refusal { Refusal }
import ./schedule
import ./wording { Wording }

pub data Rates {
  run_days: schedule.Days,  // how long one run stays on the site
  per_word: Price,
  minimum_words: Size = 0,
  most_parts: MostParts? = none,  // a word with more parts than this is charged for each
  extras: ExtraRates,
  discounts: List<Discount> = [],
  // How long before its date a run can last be booked, changed or stopped. Even with 0, a run
  // can't be changed or stopped on its own date, though it can still be booked.
  notice_days: Size = 0,
}

// Each date is the first day of a run.
pub data Booking { dates: List<Date>, extras: Extras = Extras {} }

// `words` is the site's own count, which allows for `most_parts`.
pub data Quote { words: Size, minimum_words: Size, run_days: schedule.Days, bill: Bill }

pub Rates is Json
pub Booking is Json
pub Quote is Json

// What a booking would cost, in kobo, with no discount and a run for every date that it lists.
internal spec fn Rates.ceiling(self, booking: Booking, words: Wording, fees: Int) -> Int {
  claim if fees >= 0 { result >= 0 }

  run_price = max(parts.word_count(words, @most_parts), @minimum_words) * @per_word.units
    + @extras.price(booking.extras, words.word_count())
    + fees
  run_price * booking.dates.size
}

internal spec fn Rates.finds_fault(self, booking: Booking, refusal: Refusal) -> Bool {
  match refusal {
    :no_dates => booking.dates.is_empty()
    :still_online(first, second) => booking.dates.has(first)
      and booking.dates.has(second)
      and schedule.overlap(first, second, @run_days)
    else => false
  }
}

pub fn quote(rates: Rates, booking: Booking, words: Wording, areas: List<AreaFee>) -> Quote {
  spec ceiling = rates.ceiling(booking, words, areas.sum(fee => fee.amount.units))
  claim if succeeds { result.bill.total.units <= ceiling }
  claim if succeeds {
    result.bill.charges.areas == areas and result.bill.never_gets_dearer()
  }

  claim if succeeds { result.bill.is_for(max(result.words, result.minimum_words)) }

  claim if fails refusal {
    if refusal is :too_large {
      ceiling > Int.max_value()
    } else {
      rates.finds_fault(booking, refusal)
    }
  }

  dates = schedule.online_runs(booking.dates, rates.run_days)
  counted = parts.word_count(words, rates.most_parts)
  text = Charge.of(max(counted, rates.minimum_words), rates.per_word)

  // A word that's strung together is still one bold word.
  charges = Charges.of(text, words.word_count(), booking.extras, rates.extras, areas)
  bill = Bill.of(charges, dates, rates.discounts)
  Quote { words: counted, minimum_words: rates.minimum_words, run_days: rates.run_days, bill }
}
