// The widths of characters. Any unit will do, if the columns are measured in it too.

import json { Json }
import unicode
import ./refusal { Refusal }

// Each key of `widths` lists characters that have the same width, as in `"iljI": 222`.
pub data Font { space: Size, widths: Map<Text, Size> }
  where is_consistent(widths), "gives one character two widths"

pub Font is Json

// The width that the font gives a character other than a space, or none if it can't print it.
internal spec fn Font.width_of(self, char: Char) -> Int? {
  if is_zero_width(char) { return 0 }
  listed_width(@widths.entry_list(), char)
    else listed_width(@widths.entry_list(), try plain_letter(char))
}

// A font lists no character at two widths, so it doesn't matter that this finds the last.
spec fn listed_width(groups: [MapEntry<Text, Size>], char: Char) -> Int? {
  last = try groups.last()
  if utf8_chars(unicode.nfc_spec(last.key)).has(Int(char)) and not is_zero_width(char) {
    return last.value
  }

  listed_width(groups[..groups.size - 1], char)
}

spec fn is_zero_width(char: Char) -> Bool {
  unicode.category(char) == :nonspacing_mark or unicode.is_default_ignorable(char)
}

// A font, indexed by character.
pub type Ruler { pub readonly space: Size, widths: Map<Char, Size> }

pub spec fn Ruler.measures(self, font: Font) -> Bool {
  @space == font.space and every char: Char {
    @widths.get(char) == listed_width(font.widths.entry_list(), char)
  }
}

pub fn Ruler.of(font: Font) -> Ruler {
  claim result.measures(font)

  Ruler { space: font.space, widths: by_char(font.widths) }
}

// A letter that the font doesn't list, such as ẹ, is as wide as it would be without its accents.
// Any other is refused, since a guessed width could make the preview wrong.
pub fn Ruler.width(self, char: Char) -> Size {
  claim every font: Font {
    if @measures(font) {
      if succeeds { font.width_of(char) == result } else { font.width_of(char) is none }
    }
  }

  if takes_no_room(char) { return 0 }
  if @widths.get(char) is some(width) { return width }
  plain = plain_letter(char) else fail Refusal.no_width(char)
  @widths.get(plain) else fail Refusal.no_width(char)
}

fn by_char(groups: Map<Text, Size>) -> Map<Char, Size> {
  claim every char: Char { result.get(char) == listed_width(groups.entry_list(), char) }

  var widths = Map<Char, Size>()
  for at, group in groups.entry_list() {
    invariant every char: Char {
      widths.get(char) == listed_width(groups.entry_list()[..at], char)
    }

    chars = listed(group.key)
    spec before = widths
    for done, char in chars {
      invariant every other: Char {
        widths.get(other) == if chars[..done].has(other) { group.value } else { before.get(other) }
      }

      widths[char] = group.value
    }
  }

  widths
}

fn is_consistent(groups: Map<Text, Size>) -> Bool {
  widths = by_char(groups)
  groups.all((group, width) => listed(group).all(char => widths.get(char) == width))
}

fn listed(group: Str) -> List<Char> {
  claim every char: Char {
    result.has(char)
      == (utf8_chars(unicode.nfc_spec(group)).has(Int(char)) and not is_zero_width(char))
  }

  unicode.nfc(group).char_list().filter(char => not takes_no_room(char))
}

fn takes_no_room(char: Char) -> Bool {
  unicode.category(char) is :nonspacing_mark or unicode.is_default_ignorable(char)
}

// Unicode takes some signs apart too, such as ≠ into = and a stroke, but those aren't letters.
fn plain_letter(char: Char) -> Char? {
  if unicode.is_letter(char) { unicode.nfd("{char}").char_list()[0] } else { none }
}
