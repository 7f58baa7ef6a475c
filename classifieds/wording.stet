// Reads an ad's text as words. The site's count and the sheet's lines both start from this.

import unicode
import ./phones

// What stands between a character and the one before it. A line breaks at the loosest joint that
// it can.
pub table Joint | has_space: Bool | looseness: Int {
  paragraph     | false           | 4  // a line break, or the start of the text
  space         | true            | 4
  next_number   | false           | 4  // before the second number in "08031234567/08021234567"
  number_edge   | false           | 3  // on each side of the number in "Tel:08031234567/Ade"
  phone_space   | true            | 2
  letter        | false           | 1
  accent        | false           | 0  // inside what a reader sees as one character
}

// A character that shows on paper. Whitespace is kept only as joints.
pub data Mark { char: Char, joint: Joint }

pub type Wording {
  pub readonly marks: List<Mark>,
  word_starts: List<Size>,  // the first mark of each chargeable word
}
  claim every mark in @marks { is_ink(mark.char) }

// All of `chars` but whitespace and invisible format characters, such as a zero-width space.
pub spec fn ink(chars: [Char]) -> [Char] { chars.filter(char => is_ink(char)) }
pub spec fn is_ink(char: Char) -> Bool { not char.is_space() and unicode.category(char) != :format }

pub fn Wording.of(text: Str) -> Wording {
  claim result.marks.map(mark => mark.char) == ink(text.char_list())

  chars = text.char_list()
  joints = find_joints(text, chars)
  var marks = List<Mark>()
  for at, char in chars {
    if is_visible(char) { marks.push(Mark { char, joint: joints[at] }) }
  }

  Wording { word_starts: chargeable_words(marks), marks }
}

pub fn Wording.word_count(self) -> Size { @word_starts.size }

// How many marks the first `words` words take, with any punctuation that stands among them.
pub fn Wording.marks_in_first(self, words: Size) -> Size {
  if words == 0 { 0 } else if words < @word_count() { @word_starts[words] } else { @marks.size }
}

// Returns a joint for each of `chars`, which are those of `text`. Only visible ones' are used.
fn find_joints(text: Str, chars: [Char]) -> List<Joint> {
  var joints = List<Joint>(), gap: Joint? = :paragraph
  for grapheme in unicode.graphemes(text) {
    var inner = Joint.letter
    for char in grapheme.chars {
      joints.push(if is_visible(char) { gap.take() else inner } else { inner })
      inner = :accent
      if is_line_break(char) { gap = :paragraph }
      if char.is_space() and gap is none { gap = :space }
    }
  }

  bind_phones(chars, edit joints)
  joints
}

// Makes each phone number part of one word, and gives no word two numbers. A word that's too wide
// for its column can break at a number's edges.
fn bind_phones(chars: [Char], edit joints: List<Joint>) {
  var previous_end: Size? = none
  for phone in phones.find(chars) {
    for at in phone.start + 1..phone.end {
      if joints[at].starts_word() { joints[at] = :phone_space }
    }

    if previous_end is some(end)
        and not joints[end..=phone.start].any(joint => joint.starts_word()) {
      joints[phone.start] = :next_number
    }

    if joints[phone.start] is :letter { joints[phone.start] = :number_edge }
    if chars[phone.end..].find_where(is_visible) is some(skipped)
        and joints[phone.end + skipped] is :letter {
      joints[phone.end + skipped] = :number_edge
    }

    previous_end = phone.end
  }
}

// A word is chargeable if it has a letter or a digit, so a dash or an ampersand alone is free.
fn chargeable_words(marks: [Mark]) -> List<Size> {
  var starts = List<Size>(), uncounted: Size? = none
  for at, mark in marks {
    if mark.joint.starts_word() { uncounted = at }
    is_chargeable = unicode.is_letter(mark.char) or unicode.is_digit(mark.char)
    if is_chargeable and uncounted.take() is some(start) { starts.push(start) }
  }

  starts
}

fn Joint.starts_word(self) -> Bool { self is :paragraph | :space | :next_number }

fn is_visible(char: Char) -> Bool { not char.is_space() and unicode.category(char) != :format }

fn is_line_break(char: Char) -> Bool { char is '\n'..='\r' | '\u{85}' | '\u{2028}' | '\u{2029}' }
