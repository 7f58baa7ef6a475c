// Says what the printed lines have to be, and when they can't be set, for claims.

part of typeset

// What shows on paper when `lines` are printed.
pub spec fn printed(lines: [Line]) -> [Char] { lines.flat_map(line => ink(line.text.char_list())) }

// Whether `lines` are `letters[..end]` cut into pieces, none of them empty. Within a line every
// space is kept and none is added, and every line break ends a line and its paragraph.
pub spec fn lays_out(lines: [Line], letters: [Letter], end: Int) -> Bool {
  last = lines.last() else return end == 0
  start = end - ink(last.text.char_list()).size
  0 <= start < end <= letters.size
    and last.text.char_list() == spelled(letters[start..end])
    and (every at in start + 1..end { letters[at].gap != :line_break })
    and last.ends_paragraph == (end == letters.size or letters[end].gap == :line_break)
    and lays_out(lines[..lines.size - 1], letters, start)
}

// Whether the line's width is that of its text, with its opening in bold.
internal spec fn Line.is_measured_in(self, faces: Fonts) -> Bool {
  chars = @text.char_list()
  @bold_chars <= chars.size and text_width(chars, @bold_chars, faces) == @width
}

// This is none if a character has no width.
spec fn text_width(chars: [Char], bold_chars: Int, faces: Fonts) -> Int? {
  last = chars.last() else return 0
  font = if chars.size <= bold_chars { faces.bold } else { faces.regular }
  width = if last == ' ' { font.space } else { try font.width_of(last) }
  before = try text_width(chars[..chars.size - 1], bold_chars, faces)
  before + width
}

// The width of the mark at `at` in the font that it's set in, if that has one.
spec fn mark_width(words: Wording, bold_words: Size, faces: Fonts, at: Int) -> Int? {
  mark = try words.marks.get(at)
  font = if at < words.marks_in_first(bold_words) { faces.bold } else { faces.regular }
  font.width_of(mark.char)
}

pub spec fn lacks_width(words: Wording, bold_words: Size, faces: Fonts, char: Char) -> Bool {
  any at, mark in words.marks {
    mark.char == char and mark_width(words, bold_words, faces, at) is none
  }
}

// Whether `char`, with the accents that can't be parted from it, is wider than the column.
pub spec fn is_too_wide(
  words: Wording,
  bold_words: Size,
  faces: Fonts,
  column_width: Int,
  char: Char,
) -> Bool {
  any start, mark in words.marks {
    any end in start + 1..=words.marks.size {
      mark.char == char
        and (every at in start + 1..end { words.marks[at].joint is :accent })
        and marks_width(words, bold_words, faces, start, end) > column_width
    }
  }
}

spec fn marks_width(words: Wording, bold_words: Size, faces: Fonts, start: Int, end: Int) -> Int {
  decreases end - start

  if end <= start { return 0 }
  marks_width(words, bold_words, faces, start, end - 1)
    + (mark_width(words, bold_words, faces, end - 1) else 0)
}
