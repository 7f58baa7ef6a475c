// Counts the parts of words that are strung together. "Ade's.car.₦1,500" has three.

import unicode
import ./characters { as_dialled, is_alphanumeric, is_combining, is_invisible, is_visible }
import ./part_rules { is_accent, is_in_part, joins, parts_until }
import ./phone_rules { dialled }
import ./phones
import ./text_rules { is_unpaid, takes_space }
import ./wording { Wording }

pub type MostParts = Int where it >= 1

// A word with more than `most_parts` parts counts as one word for each of them.
pub fn word_count(words: Wording, most_parts: MostParts?) -> Size {
  claim result >= words.word_count()

  most = most_parts else return words.word_count()
  in_each_word(words).sum(count => if count > most { count } else { 1 })
}

// Returns how many parts each chargeable word has. A part is counted at its first letter or digit.
pub fn in_each_word(words: Wording) -> List<Size> {
  claim result == parts_until(
    words.chars,
    words.numbers,
    phones.possible_insides(dialled(words.chars)),
    words.chars.size,
  )

  // Nothing inside a phone number ends a part, since it has to be one word however it's spaced.
  is_in_number = phones.possible_insides(words.chars.map(as_dialled))

  var counts = List<Size>(), is_new_word = false, is_new_part = true
  for at, char in words.chars {
    invariant counts == parts_until(words.chars, words.numbers, is_in_number, at)
    invariant is_new_word == is_unpaid(words.chars, words.numbers, at)
    invariant is_new_part == not is_in_part(words.chars, is_in_number, at)

    if words.joints[at].starts_word() { is_new_word = true }
    if is_visible(char) and is_alphanumeric(char) {
      if is_new_word { counts.push(1) } else if is_new_part { counts[counts.size - 1] += 1 }
      is_new_word = false
      is_new_part = false
    } else if not is_in_number[at] and not keeps_part_going(words.chars, at) {
      is_new_part = true
    }
  }

  counts
}

fn keeps_part_going(chars: [Char], at: Size) -> Bool {
  proved require at < chars.size
  claim result == (not takes_space(chars[at]) or is_accent(chars[at]) or joins(chars, at))

  match chars[at] {
    ',' | '.' => stands_between(chars, at, unicode.is_digit)
    '\'' | '’' => stands_between(chars, at, unicode.is_letter)
    else => is_passed_over(chars[at])
  }
}

// Looks past invisible characters, and the accents of the character before, as in "Ọ̀yọ́'s".
fn stands_between(chars: [Char], at: Size, is_wanted: pure fn(Char) -> Bool) -> Bool {
  before = chars[..at].last_where(char => not is_passed_over(char)) else return false
  after = chars[at + 1..].first_where(char => not is_invisible(char)) else return false
  is_wanted(before) and is_wanted(after)
}

fn is_passed_over(char: Char) -> Bool { is_combining(char) or is_invisible(char) }
