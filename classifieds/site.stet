// Prices an ad for the site, by the word.

import json { Json }
import time { Date }
import ./bills { AreaFee, Bill, Charge, Charges, Discount, ExtraRates, Extras }
import ./money { Price }
import ./schedule
import ./wording { Wording }

pub data Rates {
  run_days: schedule.Days,  // how long one run stays on the site
  per_word: Price,
  minimum_words: Size = 0,
  extras: ExtraRates,
  discounts: List<Discount> = [],
}

// Each date is the first day of a run.
pub data Booking { dates: List<Date>, extras: Extras = Extras {} }

pub data Quote { minimum_words: Size, run_days: schedule.Days, bill: Bill }

pub Rates is Json
pub Booking is Json
pub Quote is Json

pub fn quote(rates: Rates, booking: Booking, words: Wording, areas: List<AreaFee>) -> Quote {
  dates = schedule.online_runs(booking.dates, rates.run_days)
  text = Charge.of(max(words.word_count(), rates.minimum_words), rates.per_word)
  charges = Charges.of(text, words.word_count(), booking.extras, rates.extras, areas)
  bill = Bill.of(charges, dates, rates.discounts)
  Quote { minimum_words: rates.minimum_words, run_days: rates.run_days, bill }
}
