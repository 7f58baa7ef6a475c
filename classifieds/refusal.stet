// The reasons why an ad can't be quoted, in words for the advertiser.

pub type Refusal = no_width(Char) | too_wide(Char) | no_regions | unknown_region(Text)

pub Refusal is Shown {
  fn text(self) -> Text {
    match self {
      :no_width(char) => "the sheet can't print {describe(char)}"
      :too_wide(char) => "{describe(char)} is wider than the column"
      :no_regions => "choose at least one region"
      :unknown_region(name) => "the rate card has no region or area named \"{name}\""
    }
  }
}

fn describe(char: Char) -> Text {
  code = "U+{Int(char).hex(4).upper_ascii()}"
  if char.is_unsafe_to_print() { code } else { "{char} ({code})" }
}
