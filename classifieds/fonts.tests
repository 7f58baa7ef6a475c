fn ruler() -> Ruler {
  Ruler.of(json.decode<Font>(`{"space": 3, "widths": {"il": 2, "eo₦=": 5, "í": 3}}`))
}

test "a character has the width of its group" {
  expect ruler().width('l') == 2
  expect ruler().width('₦') == 5
}

test "an accented letter has its own width, or else its plain letter's" {
  expect ruler().width('í') == 3
  expect ruler().width('ị') == 2
  expect ruler().width('ọ') == 5
}

test "tone marks and invisible characters take no room" {
  expect ruler().width(each('\u{301}', '\u{200b}', '\u{202a}')) == 0
}

test "a character that the font gives no width is refused" {
  expect ruler().width('🔥') fails :no_width('🔥')
  expect ruler().width('≠') fails :no_width('≠')
  expect "{Refusal.no_width('🔥')}" == "the sheet can't print 🔥 (U+1F525)"
  expect "{Refusal.no_width('\u{1b}')}" == "the sheet can't print U+001B"
}

test "a font can't give a character two widths, or a negative one" {
  widths = each(`{"ab": 2, "bc": 3}`, `{"é": 2, "e\u0301": 3}`, `{"a": -1}`)
  expect json.decode<Font>("\{\"space\": 3, \"widths\": {widths}}") fails json.Error { .. }
}
