// adquote CARD [AD] [--json]
//
// Drives the classifieds library. It exits with 1 if the ad is refused, with 2 if an input can't be
// read, and with 3 if output was lost.
import classifieds { Ad, RateCard }
import cli
import io
import json { Json }
import system
import ./report

// Quotes a classified ad.
data Options {
  card: cli.File,  // the rate card, as JSON
  ad: cli.File?,   // the ad, as JSON, or else it's read from standard input
  as_json: Bool,   // print the quote as JSON
}

Options is cli.Cli { card as "CARD", ad as "AD", as_json as "--json" }

data Failure { exit_code: u8, message: Text }

// Reads standard input if there's no file.
fn load<T: Json + Owned>(what: Str, file: cli.File?) -> T {
  bytes = io.reader_or_stdin(file?.path()).read_all() catch e {
    fail Failure { exit_code: 2, message: "{e}" }
  }

  json.decode_strict<T>(bytes) catch e {
    // The error's own text is for a server's log, and hides the names that came from the input.
    place = if e.path.is_empty() { "{what}" } else { "{what}, at {e.path}" }
    fail Failure { exit_code: 2, message: "{place}: {e.reason}" }
  }
}

fn run(options: Options) {
  card = load<RateCard>("the rate card", options.card)
  ad = load<Ad>("the ad", options.ad)
  quote = classifieds.quote(card, ad) catch e { fail Failure { exit_code: 1, message: "{e}" } }
  output = if options.as_json { "{json.pretty(json.encode(quote))}\n" } else { report.text(quote) }
  io.with_stdout(add => add(output)) catch e {
    fail Failure { exit_code: 3, message: "the output is incomplete: {e}" }
  }
}

fn main() -> u8 {
  options = cli.read<Options>("adquote") catch e { return cli.report(e) }
  run(options) catch failure {
    return io.report(failure.exit_code, "adquote: {system.unquoted_line(failure.message)}")
  }

  0
}
