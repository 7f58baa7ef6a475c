fn found(text: Str) -> List<Text> {
  chars = text.char_list()
  find(chars).map(phone => Text.from_chars(chars[phone.start..phone.end]))
}

test "a number is found in each of its usual forms" {
  number = each(
    "08031234567",
    "0803 123 4567",
    "0803-123-4567",
    "0803.123.4567",
    "0803 – 123 – 4567",
    "0 9 1 2 1 2 3 4 5 6 7",
    "+234 803 123 4567",
    "+ 234 (0) 803 123 4567",
    "234 703 123 4567",
    "00234 813 123 4567",
    "0201 234 5678",
    "01 234 5678",
    "+234 1 234 5678",
    "0700 2255 6226",
    "+44 20 7946 0958",
    "+1 (202) 555-0143",
  )
  expect found("Call {number} today.") == ["{number}"]
}

test "other figures aren't numbers" {
  text = each(
    "",
    "₦1 500 000 000",
    "₦80000 - 90000",
    "2015 2016 2017",
    "07-01-2027",
    "0803 123 456",
    "080312345678",
    "108031234567",
    "0803, 123, 4567",
    "0803 and 1234567",
  )
  expect found(text).is_empty()
}

test "numbers side by side are told apart" {
  between = each(" ", "/", ", ", "-", "\n")
  expect found("0803 123 4567{between}0902 765 4321") == ["0803 123 4567", "0902 765 4321"]
}

test "a figure beside a number isn't taken into it" {
  expect found("0803 123 4567 24 hours") == ["0803 123 4567"]
  expect found("Flat 01 0803 123 4567") == ["0803 123 4567"]
  expect found("Closes 07-01-2027 080 3123 4567") == ["080 3123 4567"]
  expect found("+44 20 7946 0958 080 3123 4567") == ["+44 20 7946 0958", "080 3123 4567"]
}

test "a stray plus sign doesn't hide a local number" {
  expect found("WhatsApp + 0803 123 4567") == ["0803 123 4567"]
}

test "a number from Ghana, Britain or North America ends where it should" {
  number = each("+233 24 123 4567", "+44 (0) 7911 123456", "+1 202 555 0143")
  expect found("{number}\n3 bedrooms") == ["{number}"]
}

test "a number from any other country is found by its plus sign" {
  expect found("Dubai: +971 50 123 4567") == ["+971 50 123 4567"]
}

test "the zeros that end a price or a time don't begin a number" {
  figure = each("₦2,000.00", "18:00")
  expect found("{figure} 2015 2016").is_empty()
  expect found("{figure} 234 810 845 1818") == ["234 810 845 1818"]
}
