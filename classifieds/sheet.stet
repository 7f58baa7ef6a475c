// Prices an ad for the weekly printed sheet, by the line.

import json { Json }
import time { Date }
import ./bills { AreaFee, Bill, Charge, Charges, Discount, ExtraRates, Extras }
import ./money { Percent, Price }
import ./refusal { Refusal }
import ./schedule
import ./typeset { Fonts, Line }
import ./wording { Wording }

pub data Column { width: Size, per_line: Price, minimum_lines: MinimumLines = 1 }
pub type MinimumLines = Size where it >= 1

pub data Rates {
  issue_day: schedule.Weekday,
  columns: Map<Text, Column>,
  fonts: Fonts,
  short_line_percent: Percent = 25,  // a line is short if it fills no more of its column than this
  extras: ExtraRates,
  discounts: List<Discount> = [],
}

// Each date is that of an issue.
pub data Booking { column: Text, dates: List<Date>, extras: Extras = Extras {} }

// A paragraph's last line that's short but costs a full line. `line` counts from 1, and `saving` is
// what one line fewer would take off the total, over all the runs.
pub data ShortLine { line: Size, saving: Price }

pub data Quote { column: Column, preview: List<Line>, short_lines: List<ShortLine>, bill: Bill }

pub Rates is Json
pub Booking is Json
pub Quote is Json

pub fn quote(rates: Rates, booking: Booking, words: Wording, areas: List<AreaFee>) -> Quote {
  claim if succeeds {
    every flag in result.short_lines {
      is_short_and_final(result.preview, flag.line, result.column, rates.short_line_percent)
        and result.preview.size > result.column.minimum_lines
    }
  }

  claim if succeeds { result.flags_each_costly_line(rates.short_line_percent) }

  column = rates.columns.get(booking.column) else fail Refusal.unknown_column(booking.column)
  dates = schedule.print_runs(booking.dates, rates.issue_day)
  preview = typeset.wrap(words, booking.extras.bold_words, rates.fonts, column.width)
  text = Charge.of(max(preview.size, column.minimum_lines), column.per_line)
  charges = Charges.of(text, words.word_count(), booking.extras, rates.extras, areas)
  bill = Bill.of(charges, dates, rates.discounts)

  var short_lines = List<ShortLine>()
  if preview.size > column.minimum_lines {
    one_fewer = Charges { ..charges, text: Charge.of(preview.size - 1, column.per_line) }
    shorter_bill = Bill.of(one_fewer, dates, rates.discounts)
    proof bills.differ_by_run_price(bill, shorter_bill, rates.discounts)
    prove shorter_bill.run_price.units == bill.run_price.units - column.per_line.units
    saving = bill.total - shorter_bill.total
    if saving > 0 {
      short_lines = flag_short_lines(preview, column, rates.short_line_percent, saving)
    }
  }

  Quote { column, preview, short_lines, bill }
}

pub spec fn is_short_and_final(preview: [Line], number: Int, column: Column, percent: Int) -> Bool {
  preview.get(number - 1) is some(line)
    and line.ends_paragraph
    and line.width * 100 <= column.width * percent
}

// What the total would fall by if the preview were one line shorter.
pub spec fn Quote.line_saving(self) -> Int {
  if @preview.size <= @column.minimum_lines { return 0 }
  @bill.total.units - @bill.total_at(@bill.run_price.units - @column.per_line.units)
}

// Each short final line is flagged once, in order and with its saving, unless that's nothing.
pub spec fn Quote.flags_each_costly_line(self, percent: Int) -> Bool {
  short = range_list(1, @preview.size + 1)
    .filter(number => is_short_and_final(@preview, number, @column, percent))
  @short_lines.map(flag => flag.line) == (if @line_saving() > 0 { short } else { [] })
    and every flag in @short_lines { flag.saving.units == @line_saving() }
}

fn flag_short_lines(
  preview: [Line],
  column: Column,
  percent: Percent,
  saving: Price,
) -> List<ShortLine> {
  claim every flag in result {
    is_short_and_final(preview, flag.line, column, percent) and flag.saving == saving
  }

  claim result.map(flag => flag.line) == range_list(1, preview.size + 1)
    .filter(number => is_short_and_final(preview, number, column, percent))

  var flags = List<ShortLine>()
  for at, line in preview {
    if line.ends_paragraph and line.width * 100 <= column.width * percent {
      flags.push(ShortLine { line: at + 1, saving })
    }
  }

  flags
}
