// The terms and lemmas that the proofs of typeset.stet use.

part of typeset

spec fn Glyph.is_from(self, faces: Fonts) -> Bool {
  font = if @is_bold { faces.bold } else { faces.regular }
  is_ink(@char)
    and font.width_of(@char) == @width
    and @space == if @joint.gap is :space { font.space } else { 0 }
}

spec fn are_set_in(glyphs: [Glyph], faces: Fonts) -> Bool {
  (every glyph in glyphs { glyph.is_from(faces) })
    and every at in 1..glyphs.size { glyphs[at - 1].is_bold or not glyphs[at].is_bold }
}

proof fn bold_past_the_end(chars: [Char], bold_chars: Int, faces: Fonts) {
  require chars.size <= bold_chars
  claim every more in 0..=2 {
    text_width(chars, bold_chars + more, faces) == text_width(chars, bold_chars, faces)
  }
}

spec fn line_width(glyphs: [Glyph]) -> Int {
  if glyphs.size == 0 {
    0
  } else {
    glyphs.sum(glyph => glyph.space + glyph.width) - glyphs[0].space
  }
}

spec fn are_glyphs_of(glyphs: [Glyph], words: Wording, bold_words: Size, faces: Fonts) -> Bool {
  glyphs.size <= words.marks.size and every at, glyph in glyphs {
    glyph.char == words.marks[at].char
      and glyph.joint == words.marks[at].joint
      and mark_width(words, bold_words, faces, at) == glyph.width
  }
}

// Whether the first `end` glyphs are one character that's wider than the column.
spec fn overflows(glyphs: [Glyph], end: Int, column_width: Int) -> Bool {
  1 <= end <= glyphs.size
    and (every at in 1..end { glyphs[at].joint is :accent })
    and line_width(glyphs[..end]) > column_width
}

proof fn accents_add_up(
  glyphs: [Glyph],
  words: Wording,
  bold_words: Size,
  faces: Fonts,
  start: Int,
  end: Int,
) {
  require are_glyphs_of(glyphs, words, bold_words, faces),
    are_set_in(glyphs, faces),
    0 <= start < end <= glyphs.size
  require every at in start + 1..end { glyphs[at].joint is :accent }
  decreases end - start
  claim line_width(glyphs[start..end]) == marks_width(words, bold_words, faces, start, end)

  if end > start + 1 {
    accents_add_up(glyphs, words, bold_words, faces, start, end - 1)
  }
}

spec fn glyph_letters(glyphs: [Glyph]) -> [Letter] {
  glyphs.map(glyph => Letter { char: glyph.char, gap: glyph.joint.gap })
}
