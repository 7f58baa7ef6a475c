// Most characters are 1 wide and a W is 3. Bold ones are twice that.
fn set(text: Str, width: Size, bold_words: Size = 0) -> List<Line> {
  wrap(Wording.of(text), bold_words, Fonts { regular: font(1), bold: font(2) }, width)
}

fn font(unit: u8) -> Font {
  plain = "abcdefghijklmnopqrstuvwxyz0123456789-/@."
  Font { space: unit, widths: Map.of_pairs([(plain, unit), ("W", 3 * unit)]) }
}

fn texts(text: Str, width: Size, bold_words: Size = 0) -> List<Text> {
  set(text, width, bold_words).map(line => line.text)
}

test "a line takes the words that fit, up to its last unit" {
  expect texts("one  two\tthree", 7) == ["one two", "three"]
  expect texts("one two three", 6) == ["one", "two", "three"]
  expect texts("one tWo three", 7) == ["one", "tWo", "three"]
}

test "a line break is kept, but a blank or invisible line isn't" {
  lines = set("\n to let \r\n\r\n\u{200e}\nflat in yaba\n", 9)
  expect lines.map(line => line.text) == ["to let", "flat in", "yaba"]
  expect lines.map(line => line.ends_paragraph) == [true, false, true]
}

test "bold words are wider" {
  lines = set("to let - big flat", 12, bold_words: 2)
  expect lines.map(line => line.text) == ["to let", "- big flat"]
  expect lines.map(line => (line.bold_chars, line.width)) == [(6, 12), (1, 11)]
  expect set("to let", 99, bold_words: 5)[0].bold_chars == 6
}

test "a phone number stays on one line if it can" {
  expect texts("call 0803 123 4567", 14) == ["call", "0803 123 4567"]
  expect texts("0803 123 4567/0902 765 4321", 20) == ["0803 123 4567/", "0902 765 4321"]
  expect texts("0803 123 4567", 10) == ["0803 123", "4567"]
}

test "a phone number that's typed on two lines is printed on two, and is still one word" {
  lines = set("call 0803 123\n4567 now", 30, bold_words: 2)
  expect lines.map(line => (line.text, line.bold_chars)) == [("call 0803 123", 13), ("4567 now", 4)]
}

test "a word wider than the column is broken, but not from its accents" {
  expect texts("mail ade@example.com now", 10) == ["mail", "ade@exampl", "e.com now"]
  expect texts("ọ\u{300}yọ\u{301}", 1) == ["ọ\u{300}", "y", "ọ\u{301}"]
}

test "text that can't be printed is refused, and not dropped" {
  expect set("a W", 2) fails :too_wide('W')
  expect set("a ★", 9) fails :no_width('★')
}

table Word | text: Str {
  short    | "a"
  wide     | "WoW"
  long     | "generator"
  phone    | "0803 123 4567"
}

type Width = Int where 26 <= it <= 70  // Every Word fits, even in bold.

test "matches a model that wraps whole words" (words: List<Word>, bold_words: u8, width: Width) {
  var expected = List<(Text, Int)>()
  for at, word in words {
    unit = if at < bold_words { 2 } else { 1 }
    size = (word.text.size + 2 * word.text.count("W")) * unit
    if expected.last() is some((text, used)) and used + unit + size <= width {
      expected[expected.size - 1] = ("{text} {word.text}", used + unit + size)
    } else {
      expected.push((word.text, size))
    }
  }

  lines = set(words.map(word => word.text).join(" "), width, bold_words)
  expect lines.map(line => (line.text, Int(line.width))) == expected
}

type Narrow = Int where 6 <= it <= 25

test "in a narrow column, each line is as wide as its text" (
  words: List<Word>,
  bold_words: u8,
  width: Narrow,
) {
  for line in set(words.map(word => word.text).join(" "), width, bold_words) {
    var measured = 0
    for at, char in line.text.char_list() {
      measured += (if char == 'W' { 3 } else { 1 }) * (if at < line.bold_chars { 2 } else { 1 })
    }

    expect line.width == measured and 0 < measured <= width
  }
}

// U+FE0F follows many emoji, and is left behind when the emoji is taken out for print.
test "a line that shows nothing isn't printed" {
  unseen = each("\u{fe0f}", "\u{34f}", "\u{e0100}")
  expect texts("goats\n{unseen}\nfor {unseen} sale", 20) == ["goats", "for sale"]
  expect texts("call 0803 123{unseen} 4567", 14) == ["call", "0803 123 4567"]
}

test "a format character that shows, such as the Arabic number sign, isn't dropped" {
  expect set("\u{600}12", 9) fails :no_width('\u{600}')
}

test "a bold heading doesn't make the line below it bold" {
  lines = set("sale\n----------\nfridge", 10, bold_words: 1)
  expect lines.map(line => (line.text, line.bold_chars))
    == [("sale", 4), ("----------", 0), ("fridge", 0)]
  expect set("to let\n- flat\n- shop", 20, bold_words: 2).map(line => line.bold_chars) == [6, 0, 0]
}
