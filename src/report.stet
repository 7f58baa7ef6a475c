// Lays a quote or a statement out for a person to read.

import classifieds {
  Bill, BookedRun, Charge, Charges, Days, Entry, Group, Line, OnlineQuote, Percent, Price,
  PrintQuote, Quote, Section, ShortLine, Statement,
}
import unicode

pub fn text(quote: Quote) -> Text {
  var sections = List<Text>()
  if quote.online is some(online) { sections.push(online_section(online)) }
  if quote.print is some(print) { sections.push(print_section(print)) }
  sections.push("TOTAL {naira(quote.total)}\n")
  sections.join("\n")
}

pub fn statement(shown: Statement) -> Text {
  due = match shown.due {
    :to_pay(amount) => "TO PAY {naira(amount)}"
    :refund(amount) => "REFUND {naira(amount)}"
    :nothing => "NOTHING TO PAY"
  }

  var parts = order_section("ONLINE", shown.online) + order_section("PRINT", shown.print)
  parts.push("TOTAL {naira(shown.order.total)}\nPAID BEFORE {naira(shown.paid_before)}\n{due}\n")
  parts.join("\n")
}

fn order_section(title: Str, section: Section) -> List<Text> {
  if section.entries.is_empty() { return [] }
  rows = section.entries.map(entry_row)
  listing = unicode.format_table(rows, [:left, :left, :left, :right, :right])
  var parts: List<Text> = ["{title}\n\n{listing}"]
  if not section.missed.is_empty() {
    parts.push(section.missed.map(run => "{too_late(run)}\n").join(""))
  }

  parts + section.groups.map(group_details)
}

pub fn too_late(run: BookedRun) -> Text {
  "TOO LATE: run {run.number}, of {run.date}, has closed and stays as it was."
}

fn entry_row(entry: Entry) -> List<Text> {
  Entry { status, date, number, percent_off, price } = entry
  ["Run {number}", "{date}", "{status.name}", discount(percent_off), naira(price)]
}

fn group_details(group: Group) -> Text {
  placement = group.placement
  (layout, text_label) = match placement.layout {
    :online(online) => (online_layout(online.words, online.minimum_words, online.run_days), "Words")
    :print(print) => (print_layout(print.preview, print.minimum_lines, group.short_lines), "Lines")
  }

  noun = if group.numbers.size == 1 { "Run" } else { "Runs" }
  rows = charge_rows(placement.charges, placement.run_price, text_label)
  "{noun} {group.numbers.map(number => "{number}").join(", ")}: {layout}\n{price_table(rows)}"
}

fn online_section(online: OnlineQuote) -> Text {
  layout = online_layout(online.words, online.minimum_words, online.run_days)
  "ONLINE: {layout}\n{bill_table(online.bill, "Words")}"
}

fn print_section(print: PrintQuote) -> Text {
  layout = print_layout(print.preview, print.column.minimum_lines, print.short_lines)
  "PRINT: {layout}\n{bill_table(print.bill, "Lines")}"
}

fn online_layout(words: Size, minimum: Size, run_days: Days) -> Text {
  counted = "{words.with_noun("word", "words")} (minimum {minimum})"
  "{counted}, {run_days.with_noun("day", "days")} a run\n"
}

fn print_layout(lines: [Line], minimum: Size, short_lines: [ShortLine]) -> Text {
  var parts: List<Text> = [
    "{lines.size.with_noun("line", "lines")} (minimum {minimum})\n",
    preview(lines),
  ]
  if not short_lines.is_empty() { parts.push(short_lines.map(warning).join("")) }
  parts.join("\n")
}

fn warning(short: ShortLine) -> Text {
  "Line {short.line} is short but costs a full line. One line fewer saves {naira(short.saving)}.\n"
}

fn preview(lines: [Line]) -> Text {
  digits = "{lines.size}".size
  var shown = ""
  for at, line in lines {
    shown.add("{"{at + 1}".pad_start(digits)} | {with_bold_marked(line)}\n")
  }

  shown
}

fn with_bold_marked(line: Line) -> Text {
  if line.bold_chars == 0 { return line.text }
  bold = line.text.first_chars(line.bold_chars)
  "**{bold}**{line.text[bold.size..]}"
}

fn bill_table(bill: Bill, text_label: Str) -> Text {
  var rows = charge_rows(bill.charges, bill.run_price, text_label)
  rows.push([])
  for run in bill.runs {
    rows.push(["{run.date}", discount(run.percent_off), naira(run.price)])
  }

  rows.push(["All runs", "", naira(bill.total)])
  price_table(rows)
}

fn charge_rows(charges: Charges, run_price: Price, text_label: Str) -> List<List<Text>> {
  var rows = List<List<Text>>()
  add_charge(edit rows, text_label, charges.text)
  add_charge(edit rows, "Bold words", charges.bold)
  add_charge(edit rows, "Photos", charges.photos)
  add_charge(edit rows, "Featured", charges.featured)
  for fee in charges.areas { rows.push([fee.area, "", naira(fee.amount)]) }
  rows.push(["One run", "", naira(run_price)])
  rows
}

fn price_table(rows: [List<Text>]) -> Text { unicode.format_table(rows, [:left, :right, :right]) }

fn discount(percent_off: Percent) -> Text {
  if percent_off > 0 { "{percent_off}% off" } else { "" }
}

fn add_charge(edit rows: List<List<Text>>, label: Str, charge: Charge) {
  if charge.quantity == 0 { return }
  rows.push([label, "{charge.quantity} × {naira(charge.rate)}", naira(charge.amount)])
}

fn naira(price: Price) -> Text { "₦{price.text().with_commas()}" }
