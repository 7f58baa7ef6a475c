import ./wording { Wording }

// How many parts each word has.
fn parts_of(text: Str) -> List<Size> { in_each_word(Wording.of(text)) }

test "each chargeable word has its own parts" {
  expect parts_of("") == []
  expect parts_of("3-bedroom flat, A/C, see www.shop.com.ng") == [2, 1, 2, 1, 4]
  expect parts_of("bed/fan_table--chairs...TV! *-*-*-*-*-*") == [5]
  expect parts_of("bed.fan.table,chairs.rug.TV") == [3, 3]
  expect parts_of("(4x4) - ade@example.com") == [1, 3]
}

test "a sign that isn't a comma, a full stop or an apostrophe ends a part" {
  sign = each("-", "/", "_", "…", "₦", "‘", "`", "．", "，", "²", "🐐", "\u{1f3fe}", "\u{1}")
  expect parts_of("{sign}a{sign}b{sign}1{sign}2{sign}") == [4]
}

test "accents and invisible characters neither end a part nor make one" {
  unseen = each("\u{301}", "\u{323}\u{300}", "\u{93e}", "\u{200b}", "\u{ad}", "\u{200b}\u{301}")
  expect parts_of("a{unseen}b") == [1]
  expect parts_of("{unseen}-a-{unseen}-b-{unseen}") == [2]
}

test "a comma or a full stop only keeps a part going between two digits" {
  unseen = each("", "\u{200b}")
  digit = each("1", "𝟏", "١", "1\u{fe0f}\u{20e3}")
  expect parts_of("{digit}{unseen},{unseen}{digit}{unseen}.{unseen}{digit}") == [1]
  expect parts_of("a.{digit}.b") == [3]
  expect parts_of("{digit}.{unseen}.{digit}") == [2]
  expect parts_of("{digit},.{digit}. {digit}") == [2, 1]
}

test "an apostrophe only keeps a part going between two letters" {
  unseen = each("", "\u{200b}")
  mark = "{unseen}{each("'", "’")}{unseen}"
  expect parts_of("Ade{mark}s Ọ̀yọ\u{301}{mark}s {mark}a{mark}") == [1, 1, 1]
  expect parts_of("5{mark}6 80{mark}s a{mark}6 a{mark}{mark}b a{mark}\u{301}b") == [2, 2, 2, 2, 2]
}

test "a phone number is one part however it's spaced" {
  number = each(
    "08031234567",
    "0803.123.4567",
    "0-8-0-3-1-2-3-4-5-6-7",
    "080 31 23\n45 67",
    "+234 (0) 803 123 4567",
    "(+33) 1 23 45 67 89",
  )
  expect parts_of(number) == [1]
  expect parts_of("Call.Ade.{number}.now") == [4]
  expect parts_of("Tel:{number}/{number}/Ade") == [2, 2]
}

test "figures that aren't a phone number have their parts" {
  expect parts_of("0803/123/4567 sizes 38-39-40-41-42") == [3, 1, 5]
  expect parts_of("38-39-40-0803-123-4567-24") == [5]
  expect parts_of("Open-18.00-23.00 0803-123-4567") == [3, 1]
  expect parts_of("Date:09-01-2027 9:00am") == [4, 2]
}

test "figures that could be a number are one part, even where a closing mobile wins" {
  expect parts_of("Open-08.00-17.00 0803-123-4567") == [2, 1]
  expect parts_of("Tel:0802-070-1234 2015") == [2]
}

test "a number that's misread with the figures before it is still one part" {
  expect parts_of("Closes 07-01-2027 020-1-234-56-78") == [1, 1]
  expect parts_of("Closes 07-01-2027 080-31-23-45-67 24 hours") == [1, 1, 1, 1]
}

// A shape has "a" for a letter, "1" for a digit, "^" for an accent and "-" for most signs. These
// pieces make no phone number.
table Piece  | text: Str           | shape: Str {
  letter     | "x"                 | "a"
  toned      | "ọ\u{300}"          | "a^"
  digit      | "5"                 | "1"
  keycap     | "7\u{fe0f}\u{20e3}" | "1"
  accent     | "\u{301}"           | "^"
  unseen     | "\u{200b}"          | ""
  space      | " "                 | " "
  filler     | "\u{3164}"          | " "
  comma      | ","                 | ","
  stop       | "."                 | "."
  apostrophe | "'"                 | "'"
  curly      | "’"                 | "'"
  slash      | "/"                 | "-"
}

// A slow, plain model. Each replacement is made twice, since its matches may overlap.
fn plain_count(shape: Str, most_parts: Int) -> Int {
  var text: Text = shape
  for (from, to) in [("1,1", "11"), (",a", " a"), (",1", " 1")] {
    text = text.replace(from, to).replace(from, to)
  }

  while text.contains("a^") or text.contains("1^") {
    text = text.replace("a^", "a").replace("1^", "1")
  }

  for (from, to) in [("1.1", "11"), ("a'a", "aa")] {
    text = text.replace(from, to).replace(from, to)
  }

  counts =
    text.words().map(word => word.split_in(ascii_set("^,.'-")).filter(part => part != "").size)
  counts.sum(count => if count > most_parts { count } else { min(count, 1) })
}

test "the count agrees with the plain model" (pieces: List<Piece>) {
  words = Wording.of(pieces.map(piece => piece.text).join(""))
  shape = pieces.map(piece => piece.shape).join("")
  for most_parts in 1..=4 {
    expect word_count(words, most_parts) == plain_count(shape, most_parts)
  }
}
