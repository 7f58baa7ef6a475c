fn found(text: Str) -> List<Text> {
  chars = text.char_list()
  find(chars).map(phone => Text.from_chars(chars[phone.start..phone.end]))
}

test "a number is found in each of its usual forms" {
  number = each(
    "08031234567",
    "0803 123 4567",
    "0803-123-4567",
    "0803.123.4567",
    "0803 – 123 – 4567",
    "0 9 1 2 1 2 3 4 5 6 7",
    "+234 803 123 4567",
    "+ 234 (0) 803 123 4567",
    "234 703 123 4567",
    "00234 813 123 4567",
    "0201 234 5678",
    "01 234 5678",
    "+234 1 234 5678",
    "0700 2255 6226",
    "+44 20 7946 0958",
    "+1 (202) 555-0143",
  )
  expect found("Call {number} today.") == ["{number}"]
}

test "figures without a phone number's digits and spacing aren't taken for one" {
  text = each(
    "",
    "₦1 500 000 000",
    "₦80000 - 90000",
    "2015 2016 2017",
    "07-01-2027",
    "0803 123 456",
    "080312345678",
    "108031234567",
    "0803, 123, 4567",
    "0803 and 1234567",
  )
  expect found(text).is_empty()
}

test "numbers side by side are told apart" {
  between = each(" ", "/", ", ", "-", "\n")
  expect found("0803 123 4567{between}0902 765 4321") == ["0803 123 4567", "0902 765 4321"]
}

test "a figure beside a number isn't taken into it" {
  expect found("0803 123 4567 24 hours") == ["0803 123 4567"]
  expect found("Flat 01 0803 123 4567") == ["0803 123 4567"]
  expect found("Closes 07-01-2027 080 3123 4567") == ["080 3123 4567"]
  expect found("+44 20 7946 0958 080 3123 4567") == ["+44 20 7946 0958", "080 3123 4567"]
}

test "a stray plus sign doesn't hide a local number" {
  expect found("WhatsApp + 0803 123 4567") == ["0803 123 4567"]
}

test "a number from Ghana, Britain or North America ends where it should" {
  number = each("+233 24 123 4567", "+44 (0) 7911 123456", "+1 202 555 0143")
  expect found("{number}\n3 bedrooms") == ["{number}"]
}

test "a number from a country with no known length is found by its plus sign" {
  expect found("Dubai: +971 50 123 4567") == ["+971 50 123 4567"]
}

test "the zeros that end a price or a time don't begin a number" {
  figure = each("₦2,000.00", "18:00")
  expect found("{figure} 2015 2016").is_empty()
  expect found("{figure} 234 810 845 1818") == ["234 810 845 1818"]
}

test "a mobile number that ends a run is taken whole, with its country code" {
  number = each(
    "0803 123 4567",
    "(0803) 123 4567",
    "234 803 123 4567",
    "234 (0) 803 123 4567",
    "00234 803 123 4567",
    "00 234 0803 123 4567",
  )
  expect found("Shop 2 08.00 - 17.00 {number}") == ["{number}"]
}

test "no mobile number is set apart in a run that reads as numbers with no digit left over" {
  expect found("08.00 - 17.00 234 0803 123 4567") == ["08.00 - 17.00 234", "0803 123 4567"]
}

test "the figures before a mobile number that's set apart are read as a run of their own" {
  expect found("0091 080 1234 5678 080-3123-4567") == ["0091 080 1234 5678", "080-3123-4567"]
  expect found("2 0201 234 5678 0803 123 4567") == ["0201 234 5678", "0803 123 4567"]
  expect found("+971 50 123 4567 080-3123-4567") == ["+971 50 123 4567", "080-3123-4567"]
}

test "a run ends before a price or a time" {
  figure = each("2,500", "25,000/yr", "250,000,000", "2,500.50", "9:30", "10:30pm", "9:30:15")
  expect found("+971 50 123 4567 {figure}") == ["+971 50 123 4567"]
}

test "a run doesn't end before a figure that's neither a price nor a time" {
  (first, rest) = each(
    ("2500", ",000"),
    ("2", ",50"),
    ("2", ",5000"),
    ("2", ", 500"),
    ("2", ","),
    ("100", ":30"),
    ("9", ":3"),
    ("9", ":300"),
    ("9", ": 30"),
    ("9", "am"),
  )
  expect found("+27 82 123 4567 {first}{rest}") == ["+27 82 123 4567 {first}"]
}

test "a price is what a reader sees, whatever invisible characters it has" {
  unseen = each("\u{200b}", "\u{fe0f}\u{200b}")
  price = "2{unseen}5{unseen},{unseen}0{unseen}0{unseen}0{unseen}"
  expect found("+971 50 123 4567 {price}") == ["+971 50 123 4567"]
  expect found("0803 123 45 {price}") == ["0803 123 45 2{unseen}5"]
  expect found("0201 234 5{unseen}678,100") == ["0201 234 5{unseen}678"]
  expect found("0201 2345 678,100{unseen}0") == ["0201 2345 678"]
}

test "a mobile number keeps its last group, though a price or a time could begin with it" {
  expect found("0803 1234 567,100%") == ["0803 1234 567"]
  expect found("2 +234 803 123 45 67:30") == ["+234 803 123 45 67"]

  // README.md gives these limits.
  expect found("09-01-2027 250,000") == ["09-01-2027 250"]
  expect found("0201 2345 678,100%").is_empty()
}

test "any number keeps its last group if another begins after a price's comma or a time's colon" {
  expect found("0201 2345 678,080 3123 4567") == ["0201 2345 678", "080 3123 4567"]
  expect found("0201 234 56 78:01 234 5678") == ["0201 234 56 78", "01 234 5678"]
  expect found("0201 2345 678,020 12345 678,080 3123 4567").size == 3

  // No number begins there if it would need the start of another time, or the 00 of this one.
  expect found("0700 732 6850 9:05 10-01-27 9:30") == ["0700 732 6850"]
  expect found("0700 732 6850 9:00 234 803 123 4567") == ["0700 732 6850", "234 803 123 4567"]
}

// The rest compares `find` with a plain model of the rule for a run of figures. The two share only
// `is_phone_number`, which is proved on its own.

table Figure   | text: Str {
  mobile       | "0803 123 4567"
  dashed       | "080-3123-4567"
  spread       | "0 90 5 765 43 21"
  unspaced     | "07012345678"
  no_zero      | "813 123 4567"
  code         | "234"
  dialled_code | "00234"
  india        | "0091"
  dubai        | "971 50 123 4567"
  landline     | "0201 234 5678"
  old_landline | "01 234 5678"
  company      | "0700 2255 6226"
  hours        | "08.00 - 17.00"
  hour         | "7.00"
  date         | "07-01-2027"
  digit        | "2"
  zero         | "0"
}

table Between | text: Str {
  space       | " "
  dash        | "-"
  spaced_dash | " - "
  dot         | "."
  line        | "\n"
}

// A stretch of the text, from a digit to a digit.
data Span { start: Int, end: Int }

fn digits_of(text: Str, span: Span) -> Text {
  Text.from_chars(text[span.start..span.end].char_list().filter(char => char.is_digit()))
}

fn is_one_number(text: Str, span: Span) -> Bool {
  is_minutes = text[..span.start].ends_with(".")
    and text[span.start..].starts_with("00")
    and not (text.get(span.start + 2) is some(next) and next.is_digit())
  has_plus = text[..span.start] == "+" and text[span.start] != '0'
  digits = digits_of(text, span)
  not is_minutes and digits.size <= 17 and is_phone_number(digits, has_plus)
}

fn is_one_mobile(text: Str, span: Span) -> Bool {
  digits = digits_of(text, span)
  is_one_number(text, span) and ["0", "234", "2340", "00234", "002340"].any(code => {
    digits.size == code.size + 10
      and ["70", "71", "80", "81", "90", "91"].any(network => digits.starts_with("{code}{network}"))
  })
}

// How many gaps with a space, and then how many digits, `numbers` hold.
fn score(text: Str, numbers: [Span]) -> (Int, Int) {
  typed = numbers.map(span => text[span.start..span.end].replace(" - ", " ").replace("\n", " "))
  (typed.sum(number => number.count(" ")), numbers.sum(span => digits_of(text, span).size))
}

// Tries every reading. In a tie, the first number starts as late, and is as short, as it can be.
fn best_of_all(text: Str, groups: [Span]) -> List<Span> {
  if groups.is_empty() { return [] }
  var best = best_of_all(text, groups[1..])
  for last, group in groups {
    span = Span { start: groups[0].start, end: group.end }
    if not is_one_number(text, span) { continue }
    var reading = best_of_all(text, groups[last + 1..])
    reading.insert(0, span)
    if score(text, reading) > score(text, best) { best = reading }
  }

  best
}

fn read_run(text: Str, groups: [Span]) -> List<Span> {
  best = best_of_all(text, groups)
  if score(text, best).1 == score(text, groups).1 { return best }
  for first, group in groups {
    span = Span { start: group.start, end: groups[groups.size - 1].end }
    if is_one_mobile(text, span) { return read_run(text, groups[..first]) + [span] }
  }

  best
}

fn modelled(run: Str) -> List<Text> {
  var groups = List<Span>()
  for at, byte in run.bytes {
    if not byte.is_digit() { continue }
    if at == 0 or not run[at - 1].is_digit() { groups.push(Span { start: at, end: at }) }
    groups[groups.size - 1].end = at + 1
  }

  read_run(run, groups).map(span => {
    has_plus = run[..span.start] == "+" and run[span.start] != '0'
    copy run[if has_plus { 0 } else { span.start }..span.end]
  })
}

// The model is slow, so a run has at most five figures.
data Run { has_plus: Bool, figures: List<(Figure, Between)> } where figures.size <= 5

fn Run.text(self) -> Text {
  figures = @figures.map(((figure, between)) => "{figure.text}{between.text}").join("")
  if @has_plus { "+{figures}" } else { figures }
}

test "each run of figures is read as a plain model reads it" (runs: List<Run>) {
  texts = runs.map(run => run.text())
  expect found(texts.join(", ")) == texts.flat_map(run => modelled(run))
}

test "every run of three figures is read as the model reads it" {
  start = each("", "+")
  for first in Figure.all {
    for second in Figure.all {
      for third in Figure.all {
        run = "{start}{first.text} {second.text} {third.text}"
        expect found(run) == modelled(run)
      }
    }
  }
}

test "a run before a price or a time is read as if it ended there, unless that spoils a mobile" (
  run: Run,
) {
  for (first, rest) in [
    ("2", ",500"),
    ("25", ",000"),
    ("250", ",000"),
    ("9", ":30"),
    ("10", ":00"),
  ] {
    longer = "{run.text()}{first}"
    is_completed = List.filled_by(longer.size, at => at).any(start => {
      begins_group = longer[start].is_digit() and (start == 0 or not longer[start - 1].is_digit())
      begins_group and is_one_mobile(longer, Span { start, end: longer.size })
    })

    expect found("{longer}{rest}") == modelled(if is_completed { longer } else { run.text() })
  }
}
