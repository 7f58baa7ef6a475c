// Puts phone numbers, spaced in any way, among the things that stand beside them in ads, and checks
// both how they're counted and how they're printed.

import unicode
import ./fonts { Font }
import ./parts
import ./typeset { Fonts }
import ./wording { Wording, words }

table Spacing | typed: Str     | printed: Str {
  nothing     | ""             | ""
  space       | " "            | " "
  spaces      | "   "          | " "
  tab         | "\t"           | " "
  line_break  | "\r\n"         | "\n"
  blank_line  | " \n\u{2029} " | "\n"
  no_break    | "\u{a0}"       | " "
  thin        | "\u{2009}"     | " "
  zero_width  | "\u{200b}"     | ""
  hyphen      | "-"            | "-"
  spaced_dash | " – "          | " – "
  minus_sign  | " − "          | " − "
  dot         | ". "           | ". "
  bracket     | ") "           | ") "
  brackets    | ")\n("         | ")\n("
}

table Prefix    | text: Str {
  mobile        | "0803"
  newer_mobile  | "0912"
  international | "+234703"
  no_plus       | "234813"
  with_zero     | "+2340803"
  dialled       | "00234902"
  landline      | "0201"
  old_landline  | "01"
  company       | "07002"
  london        | "+44207"
  accra         | "+23324"
  washington    | "+1202"
  dubai         | "+97150"
}

type Digit = Int where 0 <= it <= 9
data Number { is_bracketed: Bool, prefix: Prefix, digits: [Digit; 7], spacings: [Spacing; 14] }

fn Number.with_gaps(self, gap: fn(Spacing) -> Text) -> Text {
  plain = "{@prefix.text}{@digits.map(digit => "{digit}").join("")}"
  var text = if @is_bracketed { "(" } else { "" }
  for at in 0..plain.size {
    if at > 0 { text.add(gap(@spacings[at - 1])) }
    text.add(plain[at..=at])
  }

  text
}

fn Number.typed(self) -> Text { @with_gaps(spacing => "{spacing.typed}") }
fn Number.printed(self) -> Text { @with_gaps(spacing => "{spacing.printed}") }

// No figure here is parted from the number by separators alone.
const openings: List<Text> = [
  "",
  "Call ",
  "Call\n",
  "Tel:",
  "Call/WhatsApp:",
  "₦2,500,000, ",
  "Flat 2, ",
  "Adé - ",
  "* ",
  "\u{202a}",
  "6pm.",
  "Ref 01/",
]

const endings: List<Text> = [
  "",
  ".",
  " now",
  "\nYaba",
  ", 24 hours",
  "/WhatsApp",
  "\u{202c}only",
  "@example.com",
  " - Adé",
  " (Adé)",
  "\n₦2 500",
  "!!",
]

// Each of these could be read with some of the number's digits.
const figures: List<Text> = [
  "2", "01", "24", "234", "2027", "07-01-2027", "07 01 2027", "₦2,500,000", "₦2 500 000", "₦50.00",
  "18:00", "80000 - 90000", "0902 765 4321", "+44 20 7946 0958",
]

// Unicode has no digits past its first two planes.
const zeros: List<Char> = List
  .filled_by(0x20000, code => u32(code))
  .filter_map(code => Char.of(code))
  .filter(char => unicode.digit_value(char) == 0)

fn pick(texts: [Text], choice: u8) -> Str { texts[choice % texts.size] }
fn all_parts(text: Str) -> Int { parts.word_count(Wording.of(text), 1) }

// Every character is 1 wide.
fn lines(text: Str, width: Size) -> List<Text> {
  font = Font { space: 1, widths: Map.of_pairs([(text, 1)]) }
  typeset.wrap(Wording.of(text), 0, Fonts { regular: font, bold: font }, width)
    .map(line => line.text)
}

test "a phone number is one word however it's spaced" (
  prefix: Prefix,
  digits: [Digit; 7],
  spacings: [Spacing; 15],
) {
  number = "{prefix.text}{digits.map(digit => "{digit}").join("")}"
  spaced = List.filled_by(number.size, at => "{number[at..=at]}{spacings[at].typed}").join("")
  expect words(spaced) == 1
  expect parts.in_each_word(Wording.of(spaced)) == [1]
  expect words("Flat 2, call {spaced} before 6pm") == 6
}

test "a number counts as a single letter would" (number: Number) {
  for before in openings {
    for after in endings {
      expect words("{before}{number.typed()}{after}") == words("{before}x{after}")
      expect all_parts("{before}{number.typed()}{after}") == all_parts("{before}x{after}")
    }
  }
}

test "a number is one word in the digits of every script, and in keycaps" (number: Number) {
  chars = number.typed().char_list()
  for zero in zeros {
    restyled = chars.map(char => {
      value = char.to_digit(10) else return char
      Char.of(u32(Int(zero) + value)) else panic("a script's digits are in a row")
    })

    expect words("Call {Text.from_chars(restyled)} now") == 3
  }

  keycaps = chars.map(char => if char.is_digit() { "{char}\u{fe0f}\u{20e3}" } else { "{char}" })
  expect words("Call {keycaps.join("")} now") == 3
}

// Whether the last groups of `number` make a mobile number with the digits that `figure` begins
// with.
fn makes_a_mobile(number: Str, figure: Str) -> Bool {
  run = figure[..figure.bytes.skip(0, ascii_set("0123456789 -"))]
  if run.is_empty() { return false }
  chars = "{number} {run}".char_list()
  for at in 1..number.char_count() {
    if chars[at - 1].is_digit() or not chars[at].is_digit() { continue }
    digits = Text.from_chars(chars[at..].filter(char => char.is_digit()))
    for code in ["0", "234", "2340", "00234", "002340"] {
      if digits.strip_prefix(code) is some(rest)
          and rest.size == 10
          and rest.bytes is ['7'..='9', '0' | '1', ..] {
        return true
      }
    }
  }

  false
}

test "beside other figures, a number only costs more than a letter if it reads as two that touch" (
  number: Number,
  first: u8,
  second: u8,
) {
  // That mobile number may be taken whole, at this one's expense. phones.tests has the exact rule.
  if makes_a_mobile(number.typed(), pick(figures, second)) { return }

  for gap in [" ", "\n", " - ", ". "] {
    before = "{pick(figures, first)}{gap}"
    after = "{gap}{pick(figures, second)}"
    wording = Wording.of("{before}{number.typed()}{after}")
    touching_numbers = wording.marks.count(mark => mark.joint is :next_number)
    expect wording.word_count() - touching_numbers <= words("{before}x{after}")
    expect parts.word_count(wording, 1) - touching_numbers <= all_parts("{before}x{after}")
  }
}

// The number ends with the start of a mobile number, which the figure after it may complete.
test "a number's dashes never add a part, whatever figure follows it" (
  prefix: Prefix,
  digits: [Digit; 11],
  has_dash: [Bool; 13],
) {
  drawn = digits.map(digit => "{digit}").join("")
  for network in ["070", "081", "090"] {
    plain = "{prefix.text}{network}{drawn[..4]}"
    var dashed = ""
    for at in 0..plain.size {
      if at == prefix.text.size or (0 < at < 13 and has_dash[at]) { dashed.add("-") }
      dashed.add(plain[at..=at])
    }

    for size in 1..=7 {
      figure = drawn[4..4 + size]
      wording = Wording.of("Tel:{dashed} {figure}")
      touching_numbers = wording.marks.count(mark => mark.joint is :next_number)
      expect parts.word_count(wording, 1) - touching_numbers <= all_parts("Tel:x {figure}")
    }
  }
}

// Each digit after the comma or colon is drawn, so some begin with 0. None is long enough to begin
// a phone number.
data Amount { is_time: Bool, leading: Int where 0 <= it <= 999, trailing: [Digit; 3] }

fn Amount.text(self) -> Text {
  [a, b, c] = @trailing
  if @is_time { "{@leading % 100}:{a}{b}am-5pm" } else { "{@leading},{a}{b}{c}/annum" }
}

test "a price or a time is counted and printed as a word in its place would be" (
  number: Number,
  figure: u8,
  amount: Amount,
) {
  text = amount.text()
  stand_in = Text.from_chars(text.char_list().map(char => if char.is_digit() { 'x' } else { char }))
    .replace(",", "x")
  for before in [number.typed(), "09-01-2027", "{pick(figures, figure)} {number.typed()}"] {
    // This is the rule's own exception, which phones.tests tries.
    if makes_a_mobile("x {before}", text) { continue }

    for gap in [" ", "\n", " - ", ". ", " (", "-"] {
      typed = "Tel:{before}{gap}{text}"
      plain = "Tel:{before}{gap}{stand_in}"
      expect words(typed) == words(plain) and all_parts(typed) == all_parts(plain)
      for width in [16, 24, 32] {
        expect lines(typed, width).map(line => line.size)
          == lines(plain, width).map(line => line.size)
      }
    }
  }
}

// README.md gives this limit.
test "figures that can be read as a different number are read that way" {
  expect words("Plot 234 0803 123 4567") == 2
  expect words("+971 50 123 4567\n3 bedrooms") == 2
  expect words("Auction 09-01-2027 9am") == 2
  expect words("Age 18+ 2015 - 2020 graduates") == 3

  // This is one number and a year, or else two landlines that touch.
  expect words("2 0\t0 2349020) 0\u{200b}01000 2027") == 4

  // A number's last digits and the figure after them make a mobile number.
  expect words("2 +44\t2) 070000000 18:00") == 4
  expect lines("0802 070 1234 2015", 14) == ["0802", "070 1234 2015"]
  expect lines("0802 070 1234, 2015", 14) == ["0802 070 1234,", "2015"]
}

test "a number that fits the column is printed as it was typed, with no break added" (
  number: Number,
  before: u8,
  after: u8,
) {
  text = "{pick(openings, before)}{number.typed()}{pick(endings, after)}"
  for spare in 0..20 {
    width = number.printed().char_count() + spare
    expect lines(text, width).join("\n").contains(number.printed())
  }
}

test "a word that's too wide breaks beside its number, and not inside it" {
  expect lines("Call/WhatsApp:+234 803 123 4567", 26) == ["Call/WhatsApp:", "+234 803 123 4567"]
  expect lines("Enquiries:08031234567", 19) == ["Enquiries:", "08031234567"]
  expect lines("0803 123 4567/WhatsApp", 18) == ["0803 123 4567", "/WhatsApp"]
  expect lines("Call Tel:0803 123 4567.", 18) == ["Call", "Tel:0803 123 4567."]
}

test "a number keeps its opening bracket" {
  expect lines("0803 123 4567/(0902) 765 4321", 20) == ["0803 123 4567/", "(0902) 765 4321"]
  expect lines("(0803) 123 4567", 10) == ["(0803) 123", "4567"]
}

test "a line break is kept between figures that could be read as one number" {
  text = each(
    "0700 2255 6226\n24 hours",
    "+971 50 123 4567\n3 bedrooms",
    "Suite 002\n0803 123 4567",
    "Auction 09-01-2027\n9 am prompt",
    "Open 08.00 - 17.00\n7 days a week",
    "Age 18+\n2015 - 2020 graduates",
  )
  expect lines(text, 60).join("\n") == text
}
