import ./parts

pub fn words(text: Str) -> Int { Wording.of(text).word_count() }

test "words are what stands between spaces" {
  expect words("") == 0
  expect words(" Clean\tTokunbo\u{a0}Corolla \r\n\r\n 2015 ") == 4
  expect words("3-bedroom A/C ₦1,500,000 ade@example.com") == 4
  expect words("Ọ̀yọ́ ƙasa") == 2
}

test "punctuation alone is free" { expect words("* Fridge & freezer - cheap !!") == 3 }

test "a number that touches other text shares its word" {
  expect words("Tel:0803 123 4567.") == 1
  expect words("(0803) 123 4567") == 1
  expect words("08031234567@example.com") == 1
  expect words("\u{202a}+234 803 123\u{2011}4567\u{202c}") == 1
}

test "two numbers are two words, even with no space between them" {
  between = each("/", ",", "-", " ", " / ", "\n")
  expect words("0803 123 4567{between}0902 765 4321") == 2
}

test "every way to put spaces in a number gives the same count, between other figures" {
  for spaces in 0..1 << 10 {
    var number = ""
    for at, digit in "08031234567".bytes {
      number.push(digit)
      if ((spaces >> at) & 1) == 1 { number.push(' ') }
    }

    expect words("Closes 07-01-2027 {number} 24 hours") == 5
  }
}

test "a blank that phones show as a space parts words, and isn't one itself" {
  blank = each("\u{2800}", "\u{3164}", "\u{ffa0}", "\u{115f}", "\u{1160}")
  expect words("Goats{blank}for{blank}sale") == 3
  expect words("Goats\n{blank}\nfor sale") == 3
  expect words("0803 {blank}123{blank} 4567") == 1
  expect words(blank) == 0
}

test "a number is one word in fancy digits, or with minus signs for dashes" {
  number = each(
    "𝟎𝟖𝟎𝟑 𝟏𝟐𝟑 𝟒𝟓𝟔𝟕",
    "٠٨٠٣ ١٢٣ ٤٥٦٧",
    "＋４４ （２０） ７９４６． ０９５８",
    "0️⃣8️⃣0️⃣3️⃣ 1️⃣2️⃣3️⃣ 4️⃣5️⃣6️⃣7️⃣",
    "0803 \u{2212} 123 \u{2212} 4567",
  )
  expect words(number) == 1
}

test "a comma ends a word before a letter, a digit or a naira sign" {
  unseen = each("", "\u{200b}", "\u{fe0f}\u{200e}")
  comma = "{unseen},{unseen}"
  expect words("fridge{comma}freezer") == 2
  expect words("Ọ̀yọ\u{301}{comma}ƙasa") == 2
  expect words("flat{comma}3") == 2
  expect words("3{comma}flats") == 2
  expect words("₦500{comma}₦900") == 2
  expect words("3 {comma}4") == 2
  expect words("{comma}fridge{comma}") == 1
}

test "a comma between two digits doesn't end a word" {
  unseen = each("", "\u{200b}", "\u{fe0f}\u{200e}")
  digit = each("1", "𝟏", "١", "1\u{fe0f}\u{20e3}")
  expect words("{digit}{unseen},{unseen}{digit}") == 1
  expect words("{digit},,{digit}") == 2
}

test "no sign but a comma ends a word, and nor does a comma before such a sign" {
  sign = each(".", "/", ";", ":", "-", "&", "，", ",(", ",$", ",\"", ",+")
  expect words("fridge{sign}freezer") == 1
}

test "a number after a comma is a word of its own, unless a sign comes between" {
  expect words("Ade,0803 123 4567") == 2
  expect words("Ade,0803 123 4567,Bola,0902 765 4321") == 4
  expect words("0803 123 4567,Tel:0902 765 4321") == 2
  expect words("0803 123 4567,+234 902 765 4321") == 2
  expect words("Ade,+234 803 123 4567") == 1
}

table Piece | text: Str {
  word      | "fridge"
  toned     | "ọ\u{300}"
  comma     | ","
  space     | " "
  unseen    | "\u{200b}"
  naira     | "₦"
  digit     | "5"
  number    | "0803 123 4567"
  dash      | "-"
}

test "leaving out the space after a comma between words of letters doesn't change the count" (
  before: List<Piece>,
  after: List<Piece>,
  other: Text,
) {
  opening = "{other}{before.map(piece => piece.text).join("")}"
  ending = "{after.map(piece => piece.text).join("")}{other}"
  for word in ["a", "Ọ̀yọ\u{301}", "冰箱", "\u{e33}"] {
    unspaced = Wording.of("{opening}{word},{word}{ending}")
    spaced = Wording.of("{opening}{word}, {word}{ending}")
    expect unspaced.word_count() == spaced.word_count()
    expect parts.in_each_word(unspaced) == parts.in_each_word(spaced)
  }
}
