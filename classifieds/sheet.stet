// Prices an ad for the weekly printed sheet, by the line.

import json { Json }
import time { Date }
import ./bills { AreaFee, Bill, Charge, Charges, Discount, ExtraRates, Extras }
import ./money { Price }
import ./refusal { Refusal }
import ./schedule
import ./typeset { Fonts, Line }
import ./wording { Wording }

pub data Column { width: Size, per_line: Price, minimum_lines: MinimumLines = 1 }
pub type MinimumLines = Size where it >= 1

pub data Rates {
  issue_day: schedule.Weekday,
  columns: Map<Text, Column>,
  fonts: Fonts,
  extras: ExtraRates,
  discounts: List<Discount> = [],
}

// Each date is that of an issue.
pub data Booking { column: Text, dates: List<Date>, extras: Extras = Extras {} }

pub data Quote { column: Column, preview: List<Line>, bill: Bill }

pub Rates is Json
pub Booking is Json
pub Quote is Json

pub fn quote(rates: Rates, booking: Booking, words: Wording, areas: List<AreaFee>) -> Quote {
  column = rates.columns.get(booking.column) else fail Refusal.unknown_column(booking.column)
  dates = schedule.print_runs(booking.dates, rates.issue_day)
  preview = typeset.wrap(words, booking.extras.bold_words, rates.fonts, column.width)
  text = Charge.of(max(preview.size, column.minimum_lines), column.per_line)
  charges = Charges.of(text, words.word_count(), booking.extras, rates.extras, areas)
  bill = Bill.of(charges, dates, rates.discounts)
  Quote { column, preview, bill }
}
