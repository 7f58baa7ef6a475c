// The widths of characters. Any unit will do, if the columns are measured in it too.

import json { Json }
import unicode
import ./refusal { Refusal }

// Each key of `widths` lists characters that have the same width, as in `"iljI": 222`.
pub data Font { space: Size, widths: Map<Text, Size> }
  where is_consistent(widths), "gives one character two widths"

pub Font is Json

// A font, indexed by character.
pub type Ruler { pub readonly space: Size, widths: Map<Char, Size> }

pub fn Ruler.of(font: Font) -> Ruler { Ruler { space: font.space, widths: by_char(font.widths) } }

// A letter that the font doesn't list, such as ẹ, is as wide as it would be without its accents.
// Any other is refused, since a guessed width could make the preview wrong.
pub fn Ruler.width(self, char: Char) -> Size {
  if takes_no_room(char) { return 0 }
  @widths.get(char) else @widths.get(without_accents(char)) else fail Refusal.no_width(char)
}

fn by_char(groups: Map<Text, Size>) -> Map<Char, Size> {
  var widths = Map<Char, Size>()
  for group, width in groups {
    for char in listed(group) { widths[char] = width }
  }

  widths
}

fn is_consistent(groups: Map<Text, Size>) -> Bool {
  widths = by_char(groups)
  groups.all((group, width) => listed(group).all(char => widths.get(char) == width))
}

fn listed(group: Str) -> List<Char> {
  unicode.nfc(group).char_list().filter(char => not takes_no_room(char))
}

fn takes_no_room(char: Char) -> Bool { unicode.category(char) is :nonspacing_mark | :format }

// Unicode takes some signs apart too, such as ≠ into = and a stroke, but those are left whole.
fn without_accents(char: Char) -> Char {
  if unicode.is_letter(char) { unicode.nfd("{char}").char_list()[0] } else { char }
}
