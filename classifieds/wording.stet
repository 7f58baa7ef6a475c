// Reads an ad's text as words. The site's count and the sheet's lines both start from this.

part proofs/wording

import unicode
import ./characters {
  as_dialled, is_alphanumeric, is_blank, is_invisible, is_line_break, is_visible,
}
import ./phone_rules { dialled }
import ./phones { Phone, are_numbers_in }
import ./text_rules {
  Gap, Letter, follows_break, follows_comma, ink, is_chargeable, is_ink, is_inside, is_unpaid,
  letters, starts_word, typed_gap, words_until,
}

// What stands between a character and the one before it. A line breaks at the loosest joint that
// it can.
pub table Joint | gap: Gap    | looseness: Int {
  paragraph     | :line_break | 4  // a line break, or the start of the text
  phone_break   | :line_break | 4  // inside a number that was typed on two lines
  space         | :space      | 4
  comma         | :touching   | 4  // after the comma in "fridge,freezer"
  next_number   | :touching   | 4  // before the second number in "08031234567/08021234567"
  number_edge   | :touching   | 3  // on each side of the number in "Tel:08031234567/Ade"
  phone_space   | :space      | 2
  letter        | :touching   | 1
  accent        | :touching   | 0  // inside what a reader sees as one character
}

// A character that shows on paper. Whitespace is kept only as joints.
pub data Mark { char: Char, joint: Joint }

pub type Wording {
  pub readonly chars: List<Char>,    // the whole text, with its whitespace and invisible characters
  pub readonly joints: List<Joint>,  // one for each of those
  pub readonly numbers: List<Phone>,
  pub readonly marks: List<Mark>,
  word_starts: List<Size>,  // the first mark of each chargeable word
}
  claim @joints.size == @chars.size
  claim every at, joint in @joints { joint.starts_word() == starts_word(@chars, @numbers, at) }
  claim @word_starts.size == words_until(@chars, @numbers, @chars.size)
  claim every mark in @marks { is_ink(mark.char) }
  claim every start in @word_starts { start < @marks.size }

pub spec fn letters_of(marks: [Mark]) -> [Letter] {
  marks.map(mark => Letter { char: mark.char, gap: mark.joint.gap })
}

pub fn Wording.of(text: Str) -> Wording {
  spec typed = text.char_list()
  claim result.chars == typed and result.numbers == numbers_in(typed)
  claim result.marks.map(mark => mark.char) == ink(typed)
  claim letters_of(result.marks) == letters(typed, typed.size)
  claim if result.word_count() == 0 {
    every mark in result.marks { not is_chargeable(mark.char) }
  }

  claim result.word_count() == words_until(typed, numbers_in(typed), typed.size)

  chars = text.char_list()
  numbers = numbers_in(chars)
  var joints = find_joints(text, chars)
  bind_phones(chars, numbers, edit joints)

  var marks = List<Mark>()
  for at, char in chars {
    invariant letters_of(marks) == letters(chars, at)
    invariant words_in(marks) == words_until(chars, numbers, at)
    invariant ends_unpaid(marks) == is_unpaid(chars, numbers, at)
    invariant every mark in marks { is_ink(mark.char) and chars[..at].has(mark.char) }

    if is_visible(char) { marks.push(Mark { char, joint: joints[at] }) }
  }

  proof first_letter_is_counted(chars, numbers, chars.size)
  Wording { chars, joints, numbers, word_starts: chargeable_words(marks), marks }
}

pub fn Wording.word_count(self) -> Size { @word_starts.size }

// How many marks the first `words` words take, with any punctuation that stands among them or
// follows them in the same paragraph, as in "*** SALE ***".
pub fn Wording.marks_in_first(self, words: Size) -> Size {
  if words == 0 { return 0 }
  if words > @word_count() { return @marks.size }

  next_word = if words < @word_count() { @word_starts[words] } else { @marks.size }
  for at in @word_starts[words - 1] + 1..next_word {
    if @marks[at].joint is :paragraph { return at }
  }

  next_word
}

pub fn numbers_in(chars: [Char]) -> List<Phone> { phones.find(chars.map(as_dialled)) }

// Returns a joint for each of `chars`, which are those of `text`. Only visible ones' are used.
fn find_joints(text: Str, chars: [Char]) -> List<Joint> {
  claim result.size == chars.size
  claim every at, joint in result { is_typed(joint, chars, at) }

  var joints = grapheme_joints(text, chars.size), gap: Joint? = :paragraph
  for at, char in chars {
    invariant every done in 0..at { is_typed(joints[done], chars, done) }
    invariant every later in at..chars.size { joints[later] is :letter | :accent }
    invariant match typed_gap(chars, at) {
      :touching => gap is none
      :space => gap == :space
      :line_break => gap == :paragraph
    }

    if is_visible(char) and gap.take() is some(joint) { joints[at] = joint }
    if comma_ends_word(chars, at) { joints[at] = :comma }
    if is_line_break(char) { gap = :paragraph }
    if is_blank(char) and gap is none { gap = :space }
  }

  joints
}

// Whether a comma ends a word just before `chars[at]`. The one in "1,500" doesn't.
fn comma_ends_word(chars: [Char], at: Size) -> Bool {
  proved require at < chars.size
  claim result == follows_comma(chars, at)
  claim if result { typed_gap(chars, at) is :touching }

  next = chars[at]
  if not is_visible(next) or not (is_alphanumeric(next) or next == '₦') { return false }
  comma = chars[..at].find_last_where(char => not is_invisible(char)) else return false
  chars[comma] == ',' and not (unicode.is_digit(next) and ends_with_digit(chars[..comma]))
}

// A keycap is a digit too, though its frame comes last.
fn ends_with_digit(chars: [Char]) -> Bool {
  chars.last_where(char => not is_invisible(as_dialled(char))) is some(last)
    and unicode.is_digit(last)
}

fn grapheme_joints(text: Str, char_count: Size) -> List<Joint> {
  claim result.size == char_count and every joint in result { joint is :letter | :accent }

  var joints = List.filled(char_count, Joint.accent), at = 0
  for grapheme in unicode.graphemes(text) {
    joints[at] = :letter
    at += grapheme.char_count()
  }

  joints
}

// Makes each phone number part of one word, and gives no word two numbers. A word that's too wide
// for its column can break at a number's edges.
fn bind_phones(chars: [Char], numbers: [Phone], edit joints: List<Joint>) {
  proved require joints.size == chars.size, are_numbers_in(dialled(chars), numbers)
  proved require every at, joint in joints { is_typed(joint, chars, at) }
  claim joints.size == chars.size
    and every at, joint in joints { is_bound(joint, chars, numbers, at) }

  for index, phone in numbers {
    spec bound = if index == 0 { 0 } else { numbers[index - 1].end }

    invariant joints.size == chars.size and bound <= chars.size
    invariant every at in 0..bound { is_bound(joints[at], chars, numbers, at) }
    invariant every at in bound..chars.size { is_typed(joints[at], chars, at) }

    prove bound <= phone.start < phone.end <= chars.size
    prove every at in bound..phone.end { is_inside(numbers, at) == (at > phone.start) }
    proof number_starts_with_ink(chars, phone)
    proof number_has_no_comma(chars, phone)
    prove every at in bound..phone.end {
      at == phone.start or every other in numbers { other.start != at }
    }

    prove every other in 0..numbers.size { other == index or numbers[other].start != phone.start }
    prove every at in bound..=phone.start { joints[at].starts_word() == follows_break(chars, at) }

    spec before = joints
    for at in phone.start + 1..phone.end {
      invariant joints.size == chars.size
      invariant every other, joint in joints {
        joint
          == if phone.start < other < at { before[other].inside_number() } else { before[other] }
      }

      joints[at] = joints[at].inside_number()
    }

    if index > 0
        and not joints[numbers[index - 1].end..=phone.start].any(joint => joint.starts_word()) {
      joints[phone.start] = :next_number
    }

    if joints[phone.start] is :letter { joints[phone.start] = :number_edge }
    if chars[phone.end..].find_where(is_visible) is some(skipped)
        and joints[phone.end + skipped] is :letter {
      joints[phone.end + skipped] = :number_edge
    }
  }
}

// A word is chargeable if it has a letter or a digit, so a dash or an ampersand alone is free.
fn chargeable_words(marks: [Mark]) -> List<Size> {
  proved require every mark in marks { is_ink(mark.char) }
  claim result.size == words_in(marks) and every start in result { start < marks.size }

  var starts = List<Size>(), uncounted: Size? = none
  for at, mark in marks {
    invariant starts.size == words_in(marks[..at])
      and (uncounted is not none) == ends_unpaid(marks[..at])

    if mark.joint.starts_word() { uncounted = at }
    if is_alphanumeric(mark.char) and uncounted.take() is some(start) { starts.push(start) }
  }

  starts
}

pub fn Joint.starts_word(self) -> Bool { self is :paragraph | :space | :comma | :next_number }

// A line break is printed even here, since the figures around it may only look like one number.
fn Joint.inside_number(self) -> Joint {
  match self {
    :paragraph => :phone_break
    :space => :phone_space
    else => self
  }
}
