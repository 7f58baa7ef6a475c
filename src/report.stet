// Lays a quote out for a person to read.

import classifieds { Bill, Charge, Line, OnlineQuote, Price, PrintQuote, Quote, ShortLine }
import unicode

pub fn text(quote: Quote) -> Text {
  var sections = List<Text>()
  if quote.online is some(online) { sections.push(online_section(online, quote.words)) }
  if quote.print is some(print) { sections.push(print_section(print)) }
  sections.push("TOTAL {naira(quote.total)}\n")
  sections.join("\n")
}

fn online_section(online: OnlineQuote, words: Size) -> Text {
  counted = "{words.with_noun("word", "words")} (minimum {online.minimum_words})"
  "ONLINE: {counted}, {online.run_days.with_noun("day", "days")} a run\n\n"
    + bill_table(online.bill, "Words")
}

fn print_section(print: PrintQuote) -> Text {
  lines = print.preview.size.with_noun("line", "lines")
  var parts: List<Text> = [
    "PRINT: {lines} (minimum {print.column.minimum_lines})\n",
    preview(print.preview),
  ]
  if not print.short_lines.is_empty() { parts.push(print.short_lines.map(warning).join("")) }
  parts.push(bill_table(print.bill, "Lines"))
  parts.join("\n")
}

fn warning(short: ShortLine) -> Text {
  "Line {short.line} is short but costs a full line. One line fewer saves {naira(short.saving)}.\n"
}

fn preview(lines: [Line]) -> Text {
  digits = "{lines.size}".size
  var shown = ""
  for at, line in lines {
    shown.add("{"{at + 1}".pad_start(digits)} | {with_bold_marked(line)}\n")
  }

  shown
}

fn with_bold_marked(line: Line) -> Text {
  if line.bold_chars == 0 { return line.text }
  bold = line.text.first_chars(line.bold_chars)
  "**{bold}**{line.text[bold.size..]}"
}

fn bill_table(bill: Bill, text_label: Str) -> Text {
  charges = bill.charges
  var rows = List<List<Text>>()
  add_charge(edit rows, text_label, charges.text)
  add_charge(edit rows, "Bold words", charges.bold)
  add_charge(edit rows, "Photos", charges.photos)
  add_charge(edit rows, "Featured", charges.featured)
  for fee in charges.areas { rows.push([fee.area, "", naira(fee.amount)]) }
  rows.push(["One run", "", naira(bill.run_price)])
  rows.push([])

  for run in bill.runs {
    discount = if run.percent_off > 0 { "{run.percent_off}% off" } else { "" }
    rows.push(["{run.date}", discount, naira(run.price)])
  }

  rows.push(["All runs", "", naira(bill.total)])
  unicode.format_table(rows, [:left, :right, :right])
}

fn add_charge(edit rows: List<List<Text>>, label: Str, charge: Charge) {
  if charge.quantity == 0 { return }
  rows.push([label, "{charge.quantity} × {naira(charge.rate)}", naira(charge.amount)])
}

fn naira(price: Price) -> Text { "₦{price.text().with_commas()}" }
