// adquote CARD [AD] [--json]
// adquote CARD [AD] --on DAY [--order FILE] [--json]
// adquote CARD --on DAY --order FILE --stop [--json]
//
// Drives the classifieds library. It exits with 1 if the ad, change or stop is refused, with 2 if
// an input can't be read, and with 3 if output was lost.
import classifieds { Ad, Order, RateCard, Refusal, Statement }
import cli
import io
import json { Json }
import system
import time { Date }
import ./report

// Quotes a classified ad, or books, changes or stops an order for one.
data Options {
  card: cli.File,    // the rate card, as JSON
  ad: cli.File?,     // the ad, as JSON, or else it's read from standard input
  today: Date?,      // book the ad on this day, such as 2027-01-06
  order: cli.File?,  // change this order, as --json printed it, to what the ad now asks for
  stop: Bool,        // cancel the order's open runs, and read no ad
  as_json: Bool,     // print the quote, or the new order, as JSON
}
  where today is not none or (order is none and not stop), "--order and --stop need --on",
    order is not none or not stop, "--stop needs --order",
    ad is none or not stop, "--stop reads no ad"

Options is cli.Cli {
  card as "CARD"
  ad as "AD"
  today as "--on DAY"
  order as "--order FILE"
  as_json as "--json"
}

// The warnings go to standard error, so that they aren't saved with an order.
data Output { text: Text, warnings: List<Text> = [] }

data Failure { exit_code: u8, message: Text }

// Reads standard input if there's no file.
fn load<T: Json + Owned>(what: Str, file: cli.File?) -> T {
  bytes = io.reader_or_stdin(file?.path()).read_all() catch e {
    fail Failure { exit_code: 2, message: "{e}" }
  }

  json.decode_strict<T>(bytes) catch e {
    // The error's own text is for a server's log, and hides the names that came from the input.
    place = if e.path.is_empty() { "{what}" } else { "{what}, at {e.path}" }
    fail Failure { exit_code: 2, message: "{place}: {e.reason}" }
  }
}

fn pretty_json<T: Json>(value: T) -> Text { "{json.pretty(json.encode(value))}\n" }

fn statement_for(card: RateCard, today: Date, options: Options) -> Statement {
  file = options.order else return classifieds.book(card, load<Ad>("the ad", options.ad), today)
  order = load<Order>("the order", file)
  if options.stop { return classifieds.stop(card, order, today) }
  classifieds.change(card, order, load<Ad>("the ad", options.ad), today)
}

fn output_for(options: Options) -> Output {
  card = load<RateCard>("the rate card", options.card)
  if options.today is some(today) {
    statement = statement_for(card, today, options)
    if not options.as_json { return Output { text: report.statement(statement) } }
    missed = statement.online.missed + statement.print.missed
    return Output { text: pretty_json(statement.order), warnings: missed.map(report.too_late) }
  }

  quote = classifieds.quote(card, load<Ad>("the ad", options.ad))
  Output { text: if options.as_json { pretty_json(quote) } else { report.text(quote) } }
}

fn run(options: Options) {
  output = output_for(options) catch Refusal(e) { fail Failure { exit_code: 1, message: "{e}" } }
  io.with_stdout(add => add(output.text)) catch e {
    fail Failure { exit_code: 3, message: "the output is incomplete: {e}" }
  }

  for warning in output.warnings { io.print_error(warning) }
}

fn main() -> u8 {
  options = cli.read<Options>("adquote") catch e { return cli.report(e) }
  run(options) catch failure {
    return io.report(failure.exit_code, "adquote: {system.unquoted_line(failure.message)}")
  }

  0
}
