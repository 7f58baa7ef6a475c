// Wraps an ad's wording into the lines of a printed column.

import json { Json }
import ./fonts { Font, Ruler }
import ./refusal { Refusal }
import ./text_rules { Letter, ink, is_ink, spelled }
import ./wording { Joint, Wording, letters_of }

pub data Fonts { regular: Font, bold: Font }

pub data Line {
  text: Text,
  bold_chars: Size,  // how many characters (code points) at the start of `text` are bold
  width: Size,
  ends_paragraph: Bool,
}

pub Fonts is Json
pub Line is Json

// A mark in its font. `space` is the width of the space before it, which a line break replaces.
data Glyph { char: Char, joint: Joint, is_bold: Bool, width: Size, space: Size }

// Fills each line with as many whole words as fit. Only a word that's wider than the column is
// broken, and it gets no hyphen, which would change an address or a number.
pub fn wrap(words: Wording, bold_words: Size, faces: Fonts, column_width: Size) -> List<Line> {
  claim if succeeds { printed(result) == ink(words.marks.map(mark => mark.char)) }
  claim if succeeds { lays_out(result, letters_of(words.marks), words.marks.size) }
  claim if succeeds {
    every line in result { line.width <= column_width and line.is_measured_in(faces) }
  }

  claim if succeeds { result.size <= words.marks.size }
  claim if fails { fails :no_width(_) | :too_wide(_) }
  claim if fails :no_width(char) { lacks_width(words, bold_words, faces, char) }
  claim if fails :too_wide(char) { is_too_wide(words, bold_words, faces, column_width, char) }

  glyphs = measure(words, bold_words, faces)
  var lines = List<Line>(), done = 0
  while done < glyphs.size {
    invariant lines.size <= done <= glyphs.size
    invariant printed(lines) == ink(glyphs[..done].map(glyph => glyph.char))
    invariant lays_out(lines, glyph_letters(glyphs), done)
    decreases glyphs.size - done

    prove every size in 1..=glyphs.size - done {
      if overflows(glyphs[done..], size, column_width) {
        is_too_wide(words, bold_words, faces, column_width, glyphs[done].char)
      }
    } by {
      accents_add_up(glyphs, words, bold_words, faces, done, done + size)
    }

    end = done + first_line_size(glyphs[done..], column_width)
    ends_paragraph = end == glyphs.size or glyphs[end].joint is :paragraph
    prove glyph_letters(glyphs[done..end]) == glyph_letters(glyphs)[done..end]
    prove ink(glyphs[done..end].map(glyph => glyph.char)).size == end - done
    lines.push(set_line(glyphs[done..end], ends_paragraph))
    prove lines[lines.size - 1].is_measured_in(faces)
    done = end
  }

  lines
}

// What shows on paper when `lines` are printed.
pub spec fn printed(lines: [Line]) -> [Char] { lines.flat_map(line => ink(line.text.char_list())) }

// Whether `lines` are `letters[..end]` cut into pieces, none of them empty. Within a line every
// space is kept and none is added, and every line break ends a line and its paragraph.
pub spec fn lays_out(lines: [Line], letters: [Letter], end: Int) -> Bool {
  last = lines.last() else return end == 0
  start = end - ink(last.text.char_list()).size
  0 <= start < end <= letters.size
    and last.text.char_list() == spelled(letters[start..end])
    and (every at in start + 1..end { letters[at].gap != :line_break })
    and last.ends_paragraph == (end == letters.size or letters[end].gap == :line_break)
    and lays_out(lines[..lines.size - 1], letters, start)
}

// The width of the mark at `at` in the font that it's set in, if that has one.
pub spec fn mark_width(words: Wording, bold_words: Size, faces: Fonts, at: Int) -> Int? {
  mark = try words.marks.get(at)
  font = if at < words.marks_in_first(bold_words) { faces.bold } else { faces.regular }
  font.width_of(mark.char)
}

pub spec fn lacks_width(words: Wording, bold_words: Size, faces: Fonts, char: Char) -> Bool {
  any at, mark in words.marks {
    mark.char == char and mark_width(words, bold_words, faces, at) is none
  }
}

// Whether `char`, with the accents that can't be parted from it, is wider than the column.
pub spec fn is_too_wide(
  words: Wording,
  bold_words: Size,
  faces: Fonts,
  column_width: Int,
  char: Char,
) -> Bool {
  any start, mark in words.marks {
    any end in start + 1..=words.marks.size {
      mark.char == char
        and (every at in start + 1..end { words.marks[at].joint is :accent })
        and marks_width(words, bold_words, faces, start, end) > column_width
    }
  }
}

spec fn marks_width(words: Wording, bold_words: Size, faces: Fonts, start: Int, end: Int) -> Int {
  decreases end - start

  if end <= start { return 0 }
  marks_width(words, bold_words, faces, start, end - 1)
    + (mark_width(words, bold_words, faces, end - 1) else 0)
}

spec fn are_glyphs_of(glyphs: [Glyph], words: Wording, bold_words: Size, faces: Fonts) -> Bool {
  glyphs.size <= words.marks.size and every at, glyph in glyphs {
    glyph.char == words.marks[at].char
      and glyph.joint == words.marks[at].joint
      and mark_width(words, bold_words, faces, at) == glyph.width
  }
}

// Whether the first `end` glyphs are one character that's wider than the column.
spec fn overflows(glyphs: [Glyph], end: Int, column_width: Int) -> Bool {
  1 <= end <= glyphs.size
    and (every at in 1..end { glyphs[at].joint is :accent })
    and line_width(glyphs[..end]) > column_width
}

proof fn accents_add_up(
  glyphs: [Glyph],
  words: Wording,
  bold_words: Size,
  faces: Fonts,
  start: Int,
  end: Int,
) {
  require are_glyphs_of(glyphs, words, bold_words, faces),
    are_set_in(glyphs, faces),
    0 <= start < end <= glyphs.size
  require every at in start + 1..end { glyphs[at].joint is :accent }
  decreases end - start
  claim line_width(glyphs[start..end]) == marks_width(words, bold_words, faces, start, end)

  if end > start + 1 {
    accents_add_up(glyphs, words, bold_words, faces, start, end - 1)
  }
}

spec fn glyph_letters(glyphs: [Glyph]) -> [Letter] {
  glyphs.map(glyph => Letter { char: glyph.char, gap: glyph.joint.gap() })
}

// Whether the line's width is that of its text, with its opening in bold.
internal spec fn Line.is_measured_in(self, faces: Fonts) -> Bool {
  chars = @text.char_list()
  @bold_chars <= chars.size and text_width(chars, @bold_chars, faces) == @width
}

// This is none if a character has no width.
spec fn text_width(chars: [Char], bold_chars: Int, faces: Fonts) -> Int? {
  last = chars.last() else return 0
  font = if chars.size <= bold_chars { faces.bold } else { faces.regular }
  width = if last == ' ' { font.space } else { try font.width_of(last) }
  before = try text_width(chars[..chars.size - 1], bold_chars, faces)
  before + width
}

spec fn Glyph.is_from(self, faces: Fonts) -> Bool {
  font = if @is_bold { faces.bold } else { faces.regular }
  is_ink(@char)
    and font.width_of(@char) == @width
    and @space == if @joint.has_space { font.space } else { 0 }
}

spec fn are_set_in(glyphs: [Glyph], faces: Fonts) -> Bool {
  (every glyph in glyphs { glyph.is_from(faces) })
    and every at in 1..glyphs.size { glyphs[at - 1].is_bold or not glyphs[at].is_bold }
}

proof fn bold_past_the_end(chars: [Char], bold_chars: Int, faces: Fonts) {
  require chars.size <= bold_chars
  claim every more in 0..=2 {
    text_width(chars, bold_chars + more, faces) == text_width(chars, bold_chars, faces)
  }
}

spec fn line_width(glyphs: [Glyph]) -> Int {
  if glyphs.size == 0 {
    0
  } else {
    glyphs.sum(glyph => glyph.space + glyph.width) - glyphs[0].space
  }
}

fn measure(words: Wording, bold_words: Size, faces: Fonts) -> List<Glyph> {
  claim if succeeds {
    result.map(glyph => glyph.char) == words.marks.map(mark => mark.char)
  }

  claim if succeeds {
    are_set_in(result, faces) and glyph_letters(result) == letters_of(words.marks)
  }

  claim if succeeds { are_glyphs_of(result, words, bold_words, faces) }
  claim if fails { fails :no_width(_) }
  claim if fails :no_width(char) { lacks_width(words, bold_words, faces, char) }

  regular = Ruler.of(faces.regular)
  bold = Ruler.of(faces.bold)
  bold_marks = words.marks_in_first(bold_words)
  var glyphs = List<Glyph>()
  for at, mark in words.marks {
    invariant are_glyphs_of(glyphs, words, bold_words, faces)
    invariant glyphs.size == at and glyph_letters(glyphs) == letters_of(words.marks[..at])
    invariant every done, glyph in glyphs {
      glyph.is_from(faces) and glyph.is_bold == (done < bold_marks)
    }

    is_bold = at < bold_marks
    ruler = if is_bold { bold } else { regular }
    glyphs.push(Glyph {
      char: mark.char,
      joint: mark.joint,
      is_bold,
      width: ruler.width(mark.char),
      space: if mark.joint.has_space { ruler.space } else { 0 },
    })
  }

  glyphs
}

// Returns how many of `glyphs` go on the first line.
fn first_line_size(glyphs: [Glyph], column_width: Size) -> Size {
  require glyphs.size > 0

  claim if succeeds {
    1 <= result <= glyphs.size and line_width(glyphs[..result]) <= column_width
  }

  claim if succeeds {
    every at in 1..result { glyphs[at].joint != :paragraph }
  }

  claim if fails { fails :too_wide(_) }
  claim if fails :too_wide(char) {
    char == glyphs[0].char and any end in 1..=glyphs.size { overflows(glyphs, end, column_width) }
  }

  var width = 0, best_break = 0, loosest = Joint.letter.looseness
  for at, glyph in glyphs {
    invariant width == line_width(glyphs[..at]) and 0 <= width <= column_width
    invariant every inner in 1..at { glyphs[inner].joint != :paragraph }
    invariant if best_break == 0 {
      loosest == 1 and every inner in 1..at { glyphs[inner].joint is :accent }
    }

    invariant 0 <= best_break <= at and line_width(glyphs[..best_break]) <= column_width

    if at > 0 {
      if glyph.joint is :paragraph { return at }
      if glyph.joint.looseness >= loosest {
        best_break = at
        loosest = glyph.joint.looseness
      }

      width += glyph.space
    }

    width += glyph.width
    if width > column_width {
      prove if best_break == 0 { overflows(glyphs, at + 1, column_width) }
      if best_break == 0 { fail Refusal.too_wide(glyphs[0].char) }
      return best_break
    }
  }

  glyphs.size
}

fn set_line(glyphs: [Glyph], ends_paragraph: Bool) -> Line {
  claim ink(result.text.char_list()) == ink(glyphs.map(glyph => glyph.char))
  claim result.text.char_list() == spelled(glyph_letters(glyphs))
    and result.ends_paragraph == ends_paragraph
  claim result.width == line_width(glyphs)
  claim every faces: Fonts {
    if are_set_in(glyphs, faces) { result.is_measured_in(faces) }
  }

  var chars = List<Char>(), width = 0, bold_chars = 0
  for at, glyph in glyphs {
    invariant ink(chars) == ink(glyphs[..at].map(done => done.char))
    invariant width == line_width(glyphs[..at])
    invariant chars == spelled(glyph_letters(glyphs[..at]))
    invariant 0 <= bold_chars <= chars.size
    invariant if at == 0 or glyphs[at - 1].is_bold { bold_chars == chars.size }
    invariant every faces: Fonts {
      if are_set_in(glyphs, faces) { text_width(chars, bold_chars, faces) == width }
    }

    prove every faces: Fonts {
      if bold_chars == chars.size {
        text_width(chars, bold_chars + 1, faces) == text_width(chars, bold_chars, faces)
          and text_width(chars, bold_chars + 2, faces) == text_width(chars, bold_chars, faces)
      }
    } by {
      bold_past_the_end(chars, bold_chars, faces)
    }

    if at > 0 {
      if glyph.joint.has_space { chars.push(' ') }
      width += glyph.space
    }

    chars.push(glyph.char)
    width += glyph.width
    if glyph.is_bold { bold_chars = chars.size }
  }

  Line { text: Text.from_chars(chars), bold_chars, width, ends_paragraph }
}
