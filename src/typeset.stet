// Breaks a caption's text into centered rows, and finds where each glyph goes. Everything here is
// measured in the font's own pixels.

part proofs/typeset

import unicode
import ./font { Font, Glyph }

// A glyph that has a shape, with the position of its shape's top left corner.
pub data Mark { character: Char, x: Int, y: Int }

// The font has a shape for the mark, which is inside these edges.
pub spec fn Mark.is_inside(self, font: Font, left: Int, top: Int, right: Int, bottom: Int) -> Bool {
  font.glyphs.get(@character) is some(glyph)
    and left <= @x <= right - glyph.shape.width
    and top <= @y <= bottom - glyph.shape.height
}

pub data TextBox { width: Int, height: Int, marks: List<Mark> }

pub spec fn TextBox.has_no_ink(self, font: Font) -> Bool {
  every mark in @marks {
    if font.glyphs.get(mark.character) is some(glyph) {
      every level in glyph.shape.coverage { level == 0 }
    }
  }
}

// A font of equal cells gives even a no-break space a shape, all of whose pixels are clear.
pub fn TextBox.is_blank(self, font: Font) -> Bool {
  claim result == @has_no_ink(font)

  not @marks.any(
    mark => font.glyphs.get(mark.character) is some(glyph)
      and glyph.shape.coverage.any(level => level != 0)
  )
}

pub data MissingGlyph { character: Char }

// How far some text moves the pen, and what it spans, counted from where the pen began. A shape
// can reach outside the pen's path, as an italic f does.
data Extent { advance: Int = 0, left: Int = 0, right: Int = 0 }

fn Extent.width(self) -> Int { @right - @left }

fn Extent.followed_by(self, next: Extent) -> Extent {
  Extent {
    advance: @advance + next.advance,
    left: min(@left, @advance + next.left),
    right: max(@right, @advance + next.right),
  }
}

// Text that stays on one row. `space` comes before it, unless it starts the row.
data Piece { text: Str, extent: Extent, space: Int }

// The pieces from `first` up to, but not including, `end`.
data Row { first: Size, end: Size, extent: Extent }

// The result is only wider than `max_width` if a single character is.
pub fn typeset(text: Str, font: Font, max_width: Int) -> TextBox fails MissingGlyph {
  claim if fails missing { not font.glyphs.has(missing.character) }
  claim if succeeds { result.width >= 0 and result.height >= 0 }
  claim if succeeds {
    every mark in result.marks { mark.is_inside(font, 0, 0, result.width, result.height) }
  }

  visible = visible_text(text, font)
  reach = reach_of(visible, font)

  // Rows are centered on x = 0 until the widest one is known.
  var box = TextBox { width: 0, height: 0, marks: [] }
  proof paragraphs_are_made_from(visible)
  for paragraph in visible.lines() {
    invariant box.is_centered(font)

    pieces = split_into_pieces(paragraph, font, max_width)
    for row in wrap_evenly(pieces, max_width) {
      prove every piece in pieces[row.first..row.end] {
        are_between(utf8_chars(piece.text), font, reach)
      }

      pen = -row.extent.width() / 2 - row.extent.left
      add_marks(edit box.marks, pieces[row.first..row.end], font, pen, box.height, reach)
      box.width = max(box.width, row.extent.width())
      box.height += reach.ascent + reach.descent
    }
  }

  for edit mark in box.marks { mark.x += box.width / 2 }
  box
}

// How far each row goes above and below its baseline.
data Reach { ascent: Int, descent: Int }

fn reach_of(text: Str, font: Font) -> Reach {
  claim result.ascent >= 0, result.descent >= 0, are_between(utf8_chars(text), font, result)

  var reach = Reach { ascent: max(font.ascent, 0), descent: max(font.descent, 0) }
  spec var seen: List<Int> = []
  for character in text.chars {
    invariant seen + utf8_chars(_rest) == utf8_chars(text), are_between(seen, font, reach)

    spec seen = seen + [Int(character)]
    if is_between_words(character) { continue }
    if font.glyphs.get(character) is some(glyph) and has_shape(glyph) {
      reach.ascent = max(reach.ascent, glyph.bottom + glyph.shape.height)
      reach.descent = max(reach.descent, -glyph.bottom)
    }
  }

  reach
}

// Returns a font with just the glyphs that these texts need.
pub fn trimmed(font: Font, texts: [Str]) -> Font {
  claim result.ascent == font.ascent, result.descent == font.descent
  claim every character, glyph in result.glyphs { font.glyphs.get(character) == glyph }

  claim result.glyphs.has(' ') == font.glyphs.has(' ')
  claim every text in texts {
    every character in visible_text(text, font).chars {
      result.glyphs.has(character) == font.glyphs.has(character)
    }
  }

  var characters = Set.of([' '])
  for index, text in texts {
    invariant characters.has(' ')
    invariant every i in 0..index {
      every character in visible_text(texts[i], font).chars { characters.has(character) }
    }

    characters.extend(visible_text(text, font).char_list())
  }

  var needed = Font { ascent: font.ascent, descent: font.descent, glyphs: Map() }
  for character in characters {
    invariant every done in characters {
      needed.glyphs.has(done) or _rest.has(done) or not font.glyphs.has(done)
    }

    if font.glyphs.get(character) is some(glyph) { needed.glyphs[character] = glyph }
  }

  needed
}

// Drops what's never drawn, such as a byte order mark. It also joins accents to their letters,
// unless the font can only draw the text as it's written.
pub fn visible_text(text: Str, font: Font) -> Text {
  var written = ""
  for character in text.chars {
    if not unicode.is_default_ignorable(character) { written.push_char(character) }
  }

  joined = unicode.nfc(written)
  if joined != written and has_glyphs(written, font) and not has_glyphs(joined, font) {
    return written
  }

  joined
}

fn has_glyphs(text: Str, font: Font) -> Bool {
  text.chars.all(character => is_between_words(character) or font.glyphs.has(character))
}

// These are the characters that `words` splits at.
fn is_between_words(character: Char) -> Bool { character is ' ' | '\t' | '\n' | '\u{c}' | '\r' }

pub fn has_shape(glyph: Glyph) -> Bool { not glyph.shape.coverage.is_empty() }

fn glyph_for(character: Char, font: Font) -> read Glyph {
  font.glyphs.get(character) else fail MissingGlyph { character }
}

fn measure(text: Str, font: Font) -> Extent {
  claim if succeeds { result.span() == text_span(utf8_chars(text), font) }
  claim if fails missing { not font.glyphs.has(missing.character) }

  var extent = Extent {}
  for character in text.chars {
    invariant extent.span().has_pen()
    invariant extent.span().then(text_span(utf8_chars(_rest), font))
      == text_span(utf8_chars(text), font)

    glyph = glyph_for(character, font)
    (left, right) = if has_shape(glyph) {
      (glyph.left, glyph.left + glyph.shape.width)
    } else {
      (0, 0)
    }

    extent = extent.followed_by(Extent {
      advance: glyph.advance,
      left: min(left, 0),
      right: max(right, glyph.advance),
    })
  }

  extent
}

// Splits a paragraph into words. A word that's too wide for any row, such as a sentence in a
// script that has no spaces, is split into its characters.
fn split_into_pieces(paragraph: Str, font: Font, max_width: Int) -> List<Piece> {
  from paragraph
  claim if succeeds {
    every piece in result {
      piece.is_measured(font) and is_made_from(piece.text, paragraph)
    }
  }

  claim if fails missing { not font.glyphs.has(missing.character) }

  proof words_are_made_from(paragraph)
  var pieces = List<Piece>()
  for word in paragraph.words() {
    invariant every later in _rest.remaining() { is_made_from(later, paragraph) }
    invariant every piece in pieces {
      piece.is_measured(font) and is_made_from(piece.text, paragraph)
    }

    var space: Int = if pieces.is_empty() { 0 } else { glyph_for(' ', font).advance }
    extent = measure(word, font)
    if extent.width() <= max_width {
      pieces.push(Piece { text: word, extent, space })
      continue
    }

    var start: Size = 0
    for grapheme in unicode.graphemes(word) {
      // This is the grapheme again, since `graphemes` doesn't claim that it's part of the word.
      text = word[start..start + grapheme.size]
      proof slice_is_made_from(word, start, start + text.size)
      pieces.push(Piece { text, extent: measure(text, font), space })
      (start, space) = (start + text.size, 0)
    }
  }

  pieces
}

// Fills each row in turn.
fn wrap(pieces: [Piece], max_width: Int) -> List<Row> {
  claim every row in result { row.is_measured(pieces) }

  var rows = List<Row>()
  for index, piece in pieces {
    invariant if rows.last() is some(row) { row.end == index }

    if edit rows.last() is some(row) {
      extent = row.extent.followed_by(Extent { advance: piece.space }).followed_by(piece.extent)
      if extent.width() <= max_width {
        row = Row { first: row.first, end: index + 1, extent }
        continue
      }
    }

    rows.push(Row { first: index, end: index + 1, extent: piece.extent })
  }

  rows
}

// Wraps at the least width that needs no extra row, so that a last word isn't left by itself.
fn wrap_evenly(pieces: [Piece], max_width: Int) -> List<Row> {
  claim every row in result { row.is_measured(pieces) }

  var rows = wrap(pieces, max_width), too_narrow = 0, wide_enough = max_width
  while rows.size > 1 and too_narrow + 1 < wide_enough {
    decreases wide_enough - too_narrow

    width = too_narrow + (wide_enough - too_narrow) / 2
    narrower = wrap(pieces, width)
    if narrower.size <= rows.size {
      rows = narrower
      wide_enough = width
    } else {
      too_narrow = width
    }
  }

  rows
}

fn add_marks(edit marks: List<Mark>, row: [Piece], font: Font, start: Int, top: Int, reach: Reach) {
  spec bottom = top + reach.ascent + reach.descent

  proved require every piece in row {
    piece.is_measured(font) and are_between(utf8_chars(piece.text), font, reach)
  }

  claim if succeeds {
    adds_inside(old marks, marks, font, start, row_span(row), top, bottom)
  }

  claim if fails missing { not font.glyphs.has(missing.character) }

  var pen = start
  for index, piece in row {
    invariant pen == start + row_span(row[..index]).advance
    invariant adds_inside(old marks, marks, font, start, row_span(row[..index]), top, bottom)

    if index > 0 { pen += piece.space }
    spec span = row_span(row[..index + 1])
    for character in piece.text.chars {
      spec rest = text_span(utf8_chars(_rest), font)

      invariant pen + rest.advance == start + span.advance
      invariant start + span.left <= pen + rest.left, pen + rest.right <= start + span.right

      glyph = glyph_for(character, font)
      y = top + reach.ascent - glyph.bottom - glyph.shape.height
      if has_shape(glyph) { marks.push(Mark { character, x: pen + glyph.left, y }) }
      pen += glyph.advance
    }
  }
}
