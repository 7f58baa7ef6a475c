// Compares the preview with a plain model, for what isn't proved: where lines break, which words
// are bold, and what counts as one character. The model is told how each word is made up, so it
// shares nothing with the code that reads text.

import ./fonts { Font }
import ./typeset { Fonts, Line }
import ./wording { Wording }

// A word is parts, a part is groups that spaces separate, and a group is characters that can't be
// broken. They're parted here by |, a space and a dot.
table Word  | shape: Str                                | is_free: Bool {
  short     | "a"                                       | false
  wide      | "W.o.W"                                   | false
  long      | "g.e.n.e.r.a.t.o.r.s"                     | false
  toned     | "ọ\u{300}.y.ọ\u{301}.ọ\u{300}.ẹ\u{301}"   | false
  flag      | "n.🇳🇬.🇳🇬"                                 | false
  listed    | "f.a.n.,"                                 | false
  price     | "₦.1.,.5.0.0.,"                           | false
  dash      | "-"                                       | true
  number    | "0.8.0.3 1.2.3 4.5.6.7|,"                 | false
  unspaced  | "t.e.l.:|0.8.0.3.1.2.3.4.5.6.7|/.a.d.e"   | false
  bracketed | "t.e.l|(.+.2.3.4.) 8.0.3 1.2.3.4.5.6.7|," | false
}

table Between | text: Str           | ends_paragraph: Bool {
  space       | " "                 | false
  spaces      | "\t\u{a0} "         | false
  invisible   | " \u{200b}"         | false
  line_break  | "\n"                | true
  blank_line  | " \r\n\u{200e}\r\n" | true
  separator   | "\u{2028}"          | true
}

// The widest character, a bold W or flag, takes 6.
type Width = Int where 6 <= it <= 60

fn font(unit: u8, space: Size) -> Font {
  plain = "abcdefghijklmnopqrstuvwxyz0123456789-/:,()+₦🇳🇬"
  Font { space, widths: Map.of_pairs([(plain, unit), ("W", 3 * unit)]) }
}

fn model_width(text: Str, is_bold: Bool) -> Int {
  text.char_list().sum(char => match char {
    ' ' => if is_bold { 3 } else { 2 }
    '\u{300}' | '\u{301}' => 0
    'W' => if is_bold { 6 } else { 3 }
    else => if is_bold { 2 } else { 1 }
  })
}

fn text_of(shape: Str) -> Text { shape.replace("|", "").replace(".", "") }

const empty_line = Line { text: "", bold_chars: 0, width: 0, ends_paragraph: false }

data Page { width: Width, lines: List<Line> = [], current: Line = empty_line }

fn Page.end_line(edit self, ends_paragraph: Bool) {
  if @current.text.is_empty() { return }
  @lines.push(Line { ..@current, ends_paragraph })
  @current = empty_line
}

fn Page.add_if_it_fits(edit self, shape: Str, has_space: Bool, is_bold: Bool) -> Bool {
  text = if has_space and not @current.text.is_empty() {
    " {text_of(shape)}"
  } else {
    text_of(shape)
  }

  if @current.width + model_width(text, is_bold) > @width { return false }
  @current.text.add(text)
  @current.width += model_width(text, is_bold)
  if is_bold { @current.bold_chars = @current.text.char_count() }
  true
}

// A piece goes on this line, or else on the next, and only then is it taken apart.
fn Page.place(edit self, shape: Str, has_space: Bool, is_bold: Bool, dividers: Str) {
  if @add_if_it_fits(shape, has_space, is_bold) { return }
  @end_line(false)
  if @add_if_it_fits(shape, has_space, is_bold) { return }
  divider = dividers[..1]
  for piece in shape.split_text(divider) { @place(piece, divider == " ", is_bold, dividers[1..]) }
}

// Whether two words are still two with no space between them. A comma between two digits only parts
// them if each is a phone number's.
fn needs_no_space(word: Word, next: Word) -> Bool {
  word.shape.ends_with(",") and next is not :dash and not (word is :price and next is :number)
}

test "the preview matches a plain model" (
  words: List<(Word, Between)>,
  bold: u8,
  width: Width,
  skips_spaces: Bool,
) {
  bold_words = Int(bold) % (words.size + 2)
  var text = "", page = Page { width }, counted = 0, is_bold = bold_words > 0, has_space = true
  for at, (word, between) in words {
    if not word.is_free { counted += 1 }
    if counted > bold_words { is_bold = false }
    page.place(word.shape, has_space, is_bold, "| .")
    has_space = between.ends_paragraph
      or not (skips_spaces and words.get(at + 1) is some((next, _)) and needs_no_space(word, next))
    text.add(text_of(word.shape))
    if has_space { text.add(between.text) }
    if between.ends_paragraph {
      page.end_line(true)
      if counted == bold_words { is_bold = false }
    }
  }

  page.end_line(true)
  wording = Wording.of(text)
  expect wording.word_count() == counted
  expect typeset.wrap(wording, bold_words, Fonts { regular: font(1, 2), bold: font(2, 3) }, width)
    == page.lines
}

fn typed(words: [(Word, Between)]) -> Text {
  words.map(((word, between)) => "{text_of(word.shape)}{between.text}").join("")
}

test "what's below a bold heading is set just as it would be alone" (
  opening: List<(Word, Between)>,
  rest: List<(Word, Between)>,
  width: Width,
) {
  faces = Fonts { regular: font(1, 2), bold: font(2, 3) }
  heading = Wording.of(typed(opening))
  whole = Wording.of("{typed(opening)}\n{typed(rest)}")
  expect typeset.wrap(whole, heading.word_count(), faces, width)
    == typeset.wrap(heading, heading.word_count(), faces, width)
      + typeset.wrap(Wording.of(typed(rest)), 0, faces, width)
}
