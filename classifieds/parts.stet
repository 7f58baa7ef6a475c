// Counts the parts of words that are strung together. "Ade's.car.₦1,500" has three.

import unicode
import ./characters { is_alphanumeric, is_combining }
import ./wording { Mark, Wording }

pub type MostParts = Int where it >= 1

// A word with more than `most_parts` parts counts as one word for each of them.
pub fn word_count(words: Wording, most_parts: MostParts?) -> Size {
  most = most_parts else return words.word_count()
  in_each_word(words.marks).sum(count => if count > most { count } else { 1 })
}

// Returns how many parts each chargeable word has. A part is counted at its first letter or digit.
pub fn in_each_word(marks: [Mark]) -> List<Size> {
  var counts = List<Size>(), is_new_word = true, is_new_part = true
  for at, mark in marks {
    if mark.joint.starts_word() { is_new_word = true }
    if is_alphanumeric(mark.char) {
      if is_new_word { counts.push(1) } else if is_new_part { counts[counts.size - 1] += 1 }

      is_new_word = false
      is_new_part = false
    } else if ends_part(marks, at) {
      is_new_part = true
    }
  }

  counts
}

// Whether `marks[at]`, which is no letter or digit, ends a part. Nothing inside a phone number
// does, since it has to be one word however it's spaced.
fn ends_part(marks: [Mark], at: Size) -> Bool {
  if marks[at].is_inside_number { return false }
  match marks[at].char {
    ',' | '.' => not stands_between(marks, at, unicode.is_digit)
    '\'' | '’' => not stands_between(marks, at, unicode.is_letter)
    else => not is_combining(marks[at].char)
  }
}

// Looks past the accents of the character before, as in "Ọ̀yọ́'s".
fn stands_between(marks: [Mark], at: Size, is_wanted: pure fn(Char) -> Bool) -> Bool {
  before = marks[..at].last_where(mark => not is_combining(mark.char)) else return false
  after = marks.get(at + 1) else return false
  is_wanted(before.char) and is_wanted(after.char)
}
