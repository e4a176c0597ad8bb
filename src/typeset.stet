// Breaks a caption's text into centered rows, and finds where each glyph goes. Everything here is
// measured in the font's own pixels.

import unicode
import ./font { Font, Glyph }

// A glyph that has a shape, with the position of its shape's top left corner.
pub data Mark { character: Char, x: Int, y: Int }

// Every mark's shape is inside the box.
pub data TextBox { width: Int, height: Int, marks: List<Mark> }

pub spec fn TextBox.has_no_ink(self, font: Font) -> Bool {
  every mark in @marks {
    if font.glyphs.get(mark.character) is some(glyph) {
      every level in glyph.shape.coverage { level == 0 }
    }
  }
}

// A font of equal cells gives even a no-break space a shape, all of whose pixels are clear.
pub fn TextBox.is_blank(self, font: Font) -> Bool {
  claim result == @has_no_ink(font)

  not @marks.any(
    mark => font.glyphs.get(mark.character) is some(glyph)
      and glyph.shape.coverage.any(level => level != 0)
  )
}

pub data MissingGlyph { character: Char }

// How far some text moves the pen, and what it spans, counted from where the pen began. A shape
// can reach outside the pen's path, as an italic f does.
data Extent { advance: Int = 0, left: Int = 0, right: Int = 0 }

fn Extent.width(self) -> Int { @right - @left }

fn Extent.followed_by(self, next: Extent) -> Extent {
  Extent {
    advance: @advance + next.advance,
    left: min(@left, @advance + next.left),
    right: max(@right, @advance + next.right),
  }
}

// Text that stays on one row. `space` comes before it, unless it starts the row.
data Piece { text: Str, extent: Extent, space: Int }

// The pieces from `first` up to, but not including, `end`.
data Row { first: Size, end: Size, extent: Extent }

// The result is only wider than `max_width` if a single character is.
pub fn typeset(text: Str, font: Font, max_width: Int) -> TextBox fails MissingGlyph {
  claim if fails missing { not font.glyphs.has(missing.character) }
  claim if succeeds { result.width >= 0 and result.height >= 0 }

  visible = visible_text(text)
  var ascent = max(font.ascent, 0), descent = max(font.descent, 0)
  for character in visible.chars {
    if font.glyphs.get(character) is some(glyph) and has_shape(glyph) {
      ascent = max(ascent, glyph.bottom + glyph.shape.height)
      descent = max(descent, -glyph.bottom)
    }
  }

  // Rows are centered on x = 0 until the widest one is known.
  var box = TextBox { width: 0, height: 0, marks: [] }
  for paragraph in visible.lines() {
    pieces = split_into_pieces(paragraph, font, max_width)
    for row in wrap_evenly(pieces, max_width) {
      pen = -row.extent.width() / 2 - row.extent.left
      add_marks(edit box.marks, pieces[row.first..row.end], font, pen, box.height + ascent)
      box.width = max(box.width, row.extent.width())
      box.height += ascent + descent
    }
  }

  for edit mark in box.marks { mark.x += box.width / 2 }
  box
}

// Joins accents to their letters, and drops what's never drawn, such as a byte order mark.
pub fn visible_text(text: Str) -> Text {
  var visible = ""
  for character in text.chars {
    if not unicode.is_default_ignorable(character) { visible.push_char(character) }
  }

  unicode.nfc(visible)
}

pub fn has_shape(glyph: Glyph) -> Bool { not glyph.shape.coverage.is_empty() }

fn glyph_for(character: Char, font: Font) -> read Glyph {
  font.glyphs.get(character) else fail MissingGlyph { character }
}

fn measure(text: Str, font: Font) -> Extent {
  var extent = Extent {}
  for character in text.chars {
    glyph = glyph_for(character, font)
    (left, right) = if has_shape(glyph) {
      (glyph.left, glyph.left + glyph.shape.width)
    } else {
      (0, 0)
    }

    extent = extent.followed_by(Extent {
      advance: glyph.advance,
      left: min(left, 0),
      right: max(right, glyph.advance),
    })
  }

  extent
}

// Splits a paragraph into words. A word that's too wide for any row, such as a sentence in a
// script that has no spaces, is split into its characters.
fn split_into_pieces(paragraph: Str, font: Font, max_width: Int) -> List<Piece> {
  from paragraph

  var pieces = List<Piece>()
  for word in paragraph.words() {
    var space: Int = if pieces.is_empty() { 0 } else { glyph_for(' ', font).advance }
    extent = measure(word, font)
    if extent.width() <= max_width {
      pieces.push(Piece { text: word, extent, space })
      continue
    }

    for grapheme in unicode.graphemes(word) {
      pieces.push(Piece { text: grapheme, extent: measure(grapheme, font), space })
      space = 0
    }
  }

  pieces
}

// Fills each row in turn.
fn wrap(pieces: [Piece], max_width: Int) -> List<Row> {
  var rows = List<Row>()
  for index, piece in pieces {
    if edit rows.last() is some(row) {
      extent = row.extent.followed_by(Extent { advance: piece.space }).followed_by(piece.extent)
      if extent.width() <= max_width {
        row = Row { first: row.first, end: index + 1, extent }
        continue
      }
    }

    rows.push(Row { first: index, end: index + 1, extent: piece.extent })
  }

  rows
}

// Wraps at the least width that needs no extra row, so that a last word isn't left by itself.
fn wrap_evenly(pieces: [Piece], max_width: Int) -> List<Row> {
  var rows = wrap(pieces, max_width), too_narrow = 0, wide_enough = max_width
  while rows.size > 1 and too_narrow + 1 < wide_enough {
    decreases wide_enough - too_narrow

    width = too_narrow + (wide_enough - too_narrow) / 2
    narrower = wrap(pieces, width)
    if narrower.size <= rows.size {
      rows = narrower
      wide_enough = width
    } else {
      too_narrow = width
    }
  }

  rows
}

fn add_marks(edit marks: List<Mark>, row: [Piece], font: Font, start: Int, baseline: Int) {
  var pen = start
  for index, piece in row {
    if index > 0 { pen += piece.space }
    for character in piece.text.chars {
      glyph = glyph_for(character, font)
      top = baseline - glyph.bottom - glyph.shape.height
      if has_shape(glyph) { marks.push(Mark { character, x: pen + glyph.left, y: top }) }
      pen += glyph.advance
    }
  }
}
