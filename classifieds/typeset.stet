// Wraps an ad's wording into the lines of a printed column.

part line_rules, proofs/typeset

import json { Json }
import ./fonts { Font, Ruler }
import ./refusal { Refusal }
import ./text_rules { Letter, ink, is_ink, spelled }
import ./wording { Joint, Wording, letters_of }

pub data Fonts { regular: Font, bold: Font }

pub data Line {
  text: Text,
  bold_chars: Size,  // how many characters (code points) at the start of `text` are bold
  width: Size,
  ends_paragraph: Bool,
}

pub Fonts is Json
pub Line is Json

// A mark in its font. `space` is the width of the space before it, which a line break replaces.
data Glyph { char: Char, joint: Joint, is_bold: Bool, width: Size, space: Size }

// Fills each line with as many whole words as fit. Only a word that's wider than the column is
// broken, and it gets no hyphen, which would change an address or a number.
pub fn wrap(words: Wording, bold_words: Size, faces: Fonts, column_width: Size) -> List<Line> {
  claim if succeeds { printed(result) == ink(words.marks.map(mark => mark.char)) }
  claim if succeeds { lays_out(result, letters_of(words.marks), words.marks.size) }
  claim if succeeds {
    every line in result { line.width <= column_width and line.is_measured_in(faces) }
  }

  claim if succeeds { result.size <= words.marks.size }
  claim if fails { fails :no_width(_) | :too_wide(_) }
  claim if fails :no_width(char) { lacks_width(words, bold_words, faces, char) }
  claim if fails :too_wide(char) { is_too_wide(words, bold_words, faces, column_width, char) }

  glyphs = measure(words, bold_words, faces)
  var lines = List<Line>(), done = 0
  while done < glyphs.size {
    invariant printed(lines) == ink(glyphs[..done].map(glyph => glyph.char))
    invariant lays_out(lines, glyph_letters(glyphs), done)
    decreases glyphs.size - done

    prove every size in 1..=glyphs.size - done {
      if overflows(glyphs[done..], size, column_width) {
        is_too_wide(words, bold_words, faces, column_width, glyphs[done].char)
      }
    } by {
      accents_add_up(glyphs, words, bold_words, faces, done, done + size)
    }

    end = done + first_line_size(glyphs[done..], column_width)
    ends_paragraph = end == glyphs.size or glyphs[end].joint.gap is :line_break
    prove glyph_letters(glyphs[done..end]) == glyph_letters(glyphs)[done..end]
    prove ink(glyphs[done..end].map(glyph => glyph.char)).size == end - done
    lines.push(set_line(glyphs[done..end], ends_paragraph))
    done = end
  }

  lines
}

fn measure(words: Wording, bold_words: Size, faces: Fonts) -> List<Glyph> {
  claim if succeeds {
    result.map(glyph => glyph.char) == words.marks.map(mark => mark.char)
  }

  claim if succeeds {
    are_set_in(result, faces) and glyph_letters(result) == letters_of(words.marks)
  }

  claim if succeeds { are_glyphs_of(result, words, bold_words, faces) }
  claim if fails { fails :no_width(_) }
  claim if fails :no_width(char) { lacks_width(words, bold_words, faces, char) }

  regular = Ruler.of(faces.regular)
  bold = Ruler.of(faces.bold)
  bold_marks = words.marks_in_first(bold_words)
  var glyphs = List<Glyph>()
  for at, mark in words.marks {
    invariant glyphs.size == at and glyph_letters(glyphs) == letters_of(words.marks[..at])
    invariant every done, glyph in glyphs {
      glyph.is_from(faces) and glyph.is_bold == (done < bold_marks)
    }

    is_bold = at < bold_marks
    ruler = if is_bold { bold } else { regular }
    glyphs.push(Glyph {
      char: mark.char,
      joint: mark.joint,
      is_bold,
      width: ruler.width(mark.char),
      space: if mark.joint.gap is :space { ruler.space } else { 0 },
    })
  }

  glyphs
}

// Returns how many of `glyphs` go on the first line.
fn first_line_size(glyphs: [Glyph], column_width: Size) -> Size {
  require glyphs.size > 0

  claim if succeeds {
    1 <= result <= glyphs.size and line_width(glyphs[..result]) <= column_width
  }

  claim if succeeds {
    every at in 1..result { glyphs[at].joint.gap != :line_break }
  }

  claim if fails { fails :too_wide(_) }
  claim if fails :too_wide(char) {
    char == glyphs[0].char and any end in 1..=glyphs.size { overflows(glyphs, end, column_width) }
  }

  var width = 0, best_break = 0, loosest = Joint.letter.looseness
  for at, glyph in glyphs {
    invariant width == line_width(glyphs[..at]) and 0 <= width <= column_width
    invariant if best_break == 0 {
      loosest == 1 and every inner in 1..at { glyphs[inner].joint is :accent }
    }

    if at > 0 {
      if glyph.joint.gap is :line_break { return at }
      if glyph.joint.looseness >= loosest {
        best_break = at
        loosest = glyph.joint.looseness
      }

      width += glyph.space
    }

    width += glyph.width
    if width > column_width {
      prove if best_break == 0 { overflows(glyphs, at + 1, column_width) }
      if best_break == 0 { fail Refusal.too_wide(glyphs[0].char) }
      return best_break
    }
  }

  glyphs.size
}

fn set_line(glyphs: [Glyph], ends_paragraph: Bool) -> Line {
  claim ink(result.text.char_list()) == ink(glyphs.map(glyph => glyph.char))
  claim result.text.char_list() == spelled(glyph_letters(glyphs))
    and result.ends_paragraph == ends_paragraph
  claim result.width == line_width(glyphs)
  claim every faces: Fonts {
    if are_set_in(glyphs, faces) { result.is_measured_in(faces) }
  }

  var chars = List<Char>(), width = 0, bold_chars = 0
  for at, glyph in glyphs {
    invariant ink(chars) == ink(glyphs[..at].map(done => done.char))
    invariant width == line_width(glyphs[..at])
    invariant chars == spelled(glyph_letters(glyphs[..at]))
    invariant 0 <= bold_chars <= chars.size
    invariant if at == 0 or glyphs[at - 1].is_bold { bold_chars == chars.size }
    invariant every faces: Fonts {
      if are_set_in(glyphs, faces) { text_width(chars, bold_chars, faces) == width }
    }

    prove every faces: Fonts {
      if bold_chars == chars.size {
        text_width(chars, bold_chars + 1, faces) == text_width(chars, bold_chars, faces)
          and text_width(chars, bold_chars + 2, faces) == text_width(chars, bold_chars, faces)
      }
    } by {
      bold_past_the_end(chars, bold_chars, faces)
    }

    if at > 0 {
      if glyph.joint.gap is :space { chars.push(' ') }
      width += glyph.space
    }

    chars.push(glyph.char)
    width += glyph.width
    if glyph.is_bold { bold_chars = chars.size }
  }

  Line { text: Text.from_chars(chars), bold_chars, width, ends_paragraph }
}
