// Prices an ad for the weekly printed sheet, by the line.

import json { Json }
import time { Date }
import ./bills { AreaFee, Bill, Charge, Charges, Discount, ExtraRates, Extras }
import ./money { Percent, Price }
import ./refusal { Refusal }
import ./schedule
import ./typeset { Fonts, Line }
import ./wording { Wording }

pub data Column { width: Size, per_line: Price, minimum_lines: MinimumLines = 1 }
pub type MinimumLines = Size where it >= 1

pub data Rates {
  issue_day: schedule.Weekday,
  columns: Map<Text, Column>,
  fonts: Fonts,
  short_line_percent: Percent = 25,  // a line is short if it fills no more of its column than this
  extras: ExtraRates,
  discounts: List<Discount> = [],
  notice_days: Size = 0,  // how long before its date a run can last be booked, changed or stopped
}

// Each date is that of an issue.
pub data Booking { column: Text, dates: List<Date>, extras: Extras = Extras {} }

// A paragraph's last line that's short but costs a full line. `line` counts from 1, and `saving` is
// what one line fewer would take off the total, over all the runs.
pub data ShortLine { line: Size, saving: Price }

pub data Quote { column: Column, preview: List<Line>, short_lines: List<ShortLine>, bill: Bill }

pub Rates is Json
pub Booking is Json
pub Quote is Json

// What a booking would cost, in kobo, with no discount, a run for every date that it lists, and a
// line for every character.
internal spec fn Rates.ceiling(self, booking: Booking, words: Int, chars: Int, fees: Int) -> Int {
  claim if words >= 0 and fees >= 0 { result >= 0 }

  column = @columns.get(booking.column) else return 0
  run_price = max(chars, column.minimum_lines) * column.per_line.units
    + @extras.price(booking.extras, words)
    + fees
  run_price * booking.dates.size
}

internal spec fn Rates.finds_fault(
  self,
  booking: Booking,
  words: Wording,
  refusal: Refusal,
) -> Bool {
  bold_words = booking.extras.bold_words
  match refusal {
    :unknown_column(name) => booking.column == name and not @columns.has(name)
    :no_dates => booking.dates.is_empty()
    :no_issue(date, _) => booking.dates.has(date) and not schedule.falls_on(date, @issue_day)
    :no_width(char) => typeset.lacks_width(words, bold_words, @fonts, char)
    :too_wide(char) => @columns.get(booking.column) is some(column)
      and typeset.is_too_wide(words, bold_words, @fonts, column.width, char)
    else => false
  }
}

pub fn quote(rates: Rates, booking: Booking, words: Wording, areas: List<AreaFee>) -> Quote {
  spec ceiling =
    rates.ceiling(booking, words.word_count(), words.marks.size, areas.sum(fee => fee.amount.units))
  claim if succeeds { result.bill.total.units <= ceiling }
  claim if succeeds {
    result.bill.charges.areas == areas and result.bill.never_gets_dearer()
  }

  claim if succeeds {
    result.bill.is_for(max(result.preview.size, result.column.minimum_lines))
  }

  claim if fails refusal {
    if refusal is :too_large {
      ceiling > Int.max_value()
    } else {
      rates.finds_fault(booking, words, refusal)
    }
  }

  claim if succeeds {
    every flag in result.short_lines {
      is_short_and_final(result.preview, flag.line, result.column, rates.short_line_percent)
        and result.preview.size > result.column.minimum_lines
    }
  }

  claim if succeeds { result.flags_each_costly_line(rates.short_line_percent) }

  column = rates.columns.get(booking.column) else fail Refusal.unknown_column(booking.column)
  dates = schedule.print_runs(booking.dates, rates.issue_day)
  preview = typeset.wrap(words, booking.extras.bold_words, rates.fonts, column.width)
  spec most_for_lines = max(words.marks.size, column.minimum_lines) * column.per_line.units
  spec most = most_for_lines
    + rates.extras.price(booking.extras, words.word_count())
    + areas.sum(fee => fee.amount.units)
  prove most * dates.size <= ceiling
  text = Charge.of(max(preview.size, column.minimum_lines), column.per_line)
  charges = Charges.of(text, words.word_count(), booking.extras, rates.extras, areas)
  prove charges.sum() <= most and charges.sum() * dates.size <= ceiling
  bill = Bill.of(charges, dates, rates.discounts)

  var short_lines = List<ShortLine>()
  if preview.size > column.minimum_lines {
    one_fewer = Charges { ..charges, text: Charge.of(preview.size - 1, column.per_line) }
    prove one_fewer.sum() <= most and one_fewer.sum() * dates.size <= ceiling
    shorter_bill = Bill.of(one_fewer, dates, rates.discounts)
    proof bills.differ_by_run_price(bill, shorter_bill, rates.discounts)
    prove shorter_bill.run_price.units == bill.run_price.units - column.per_line.units
    saving = bill.total - shorter_bill.total
    if saving > 0 {
      short_lines = flag_short_lines(preview, column, rates.short_line_percent, saving)
    }
  }

  Quote { column, preview, short_lines, bill }
}

pub spec fn is_short_and_final(preview: [Line], number: Int, column: Column, percent: Int) -> Bool {
  preview.get(number - 1) is some(line)
    and line.ends_paragraph
    and line.width * 100 <= column.width * percent
}

// What the total would fall by if the preview were one line shorter.
internal spec fn Quote.line_saving(self) -> Int {
  if @preview.size <= @column.minimum_lines { return 0 }
  @bill.total.units - @bill.total_at(@bill.run_price.units - @column.per_line.units)
}

// Each short final line is flagged once, in order and with its saving, unless that's nothing.
internal spec fn Quote.flags_each_costly_line(self, percent: Int) -> Bool {
  short = range_list(1, @preview.size + 1)
    .filter(number => is_short_and_final(@preview, number, @column, percent))
  @short_lines.map(flag => flag.line) == (if @line_saving() > 0 { short } else { [] })
    and every flag in @short_lines { flag.saving.units == @line_saving() }
}

internal fn flag_short_lines(
  preview: [Line],
  column: Column,
  percent: Percent,
  saving: Price,
) -> List<ShortLine> {
  claim every flag in result {
    is_short_and_final(preview, flag.line, column, percent) and flag.saving == saving
  }

  claim result.map(flag => flag.line) == range_list(1, preview.size + 1)
    .filter(number => is_short_and_final(preview, number, column, percent))

  var flags = List<ShortLine>()
  for at, line in preview {
    if line.ends_paragraph and line.width * 100 <= column.width * percent {
      flags.push(ShortLine { line: at + 1, saving })
    }
  }

  flags
}
