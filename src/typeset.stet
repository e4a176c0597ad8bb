// Breaks a caption's text into centered rows, and finds where each glyph goes. Everything here is
// measured in the font's own pixels.

part proofs/typeset

import unicode
import ./font { Font, Glyph }
import ./tidying { can_set, is_between_words, is_kind_of_space, visible_text }

// A glyph that has a shape, with the position of its shape's top left corner.
pub data Mark { character: Char, x: Int, y: Int }

// The font has a shape for the mark, which is inside these edges.
pub spec fn Mark.is_inside(self, font: Font, left: Int, top: Int, right: Int, bottom: Int) -> Bool {
  font.glyphs.get(@character) is some(glyph)
    and left <= @x <= right - glyph.shape.width
    and top <= @y <= bottom - glyph.shape.height
}

pub data TextBox { width: Int, height: Int, marks: List<Mark> }

pub spec fn TextBox.has_no_ink(self, font: Font) -> Bool {
  every mark in @marks {
    if font.glyphs.get(mark.character) is some(glyph) {
      every level in glyph.shape.coverage { level == 0 }
    }
  }
}

// A font of equal cells gives even a no-break space a shape, all of whose pixels are clear.
pub fn TextBox.is_blank(self, font: Font) -> Bool {
  claim result == @has_no_ink(font)

  not @marks.any(
    mark => font.glyphs.get(mark.character) is some(glyph)
      and glyph.shape.coverage.any(level => level != 0)
  )
}

pub data MissingGlyph { character: Char }

// The font can't set the character, which is one of the letters or the space between them.
spec fn MissingGlyph.is_true_of(self, letters: [Int], font: Font) -> Bool {
  not can_set(@character, font) and (@character == ' ' or letters.has(Int(@character)))
}

pub spec fn is_missing(character: Char, text: Str, font: Font) -> Bool {
  visible_text(text, font) returns _
    and MissingGlyph { character }.is_true_of(letters_of(visible_text(text, font)), font)
}

// How far some text moves the pen, and what it spans, counted from where the pen began. A shape
// can reach outside the pen's path, as an italic f does.
data Extent { advance: Int = 0, left: Int = 0, right: Int = 0 }

fn Extent.width(self) -> Int { @right - @left }

fn Extent.followed_by(self, next: Extent) -> Extent {
  Extent {
    advance: @advance + next.advance,
    left: min(@left, @advance + next.left),
    right: max(@right, @advance + next.right),
  }
}

// Text that stays on one row. `space` comes before it, unless it starts the row.
data Piece { text: Str, extent: Extent, space: Int }

// The pieces from `first` up to, but not including, `end`.
data Row { first: Size, end: Size, extent: Extent }

// The characters of a text's words, in order.
pub spec fn letters_of(text: [u8]) -> [Int] { utf8_chars(text).filter(is_in_word) }

// It isn't a tab, a line feed, a form feed, a carriage return or a space.
spec fn is_in_word(code: Int) -> Bool { code is not 9 | 10 | 12 | 13 | 32 }

// Only a space may go without its glyph. This doesn't call `can_set`, so that it checks it.
spec fn has_stand_in(code: Int, font: Font) -> Bool {
  0 <= code <= 0x10_ffff
    and Char.of(u32(code)) is some(character)
    and is_kind_of_space(character)
    and font.glyphs.has(' ')
}

// The font can set all these letters, and the marks are those that have a shape, in order.
spec fn spell(marks: [Mark], letters: [Int], font: Font) -> Bool {
  (every code in letters { glyph_at(code, font) is not none or has_stand_in(code, font) })
    and marks.map(mark => Int(mark.character)) == letters.filter(
      code => glyph_at(code, font) is some(glyph) and glyph.shape.coverage.size > 0
    )
}

// The result is only wider than `max_width` if a single character is.
pub fn typeset(text: Str, font: Font, max_width: Int) -> TextBox fails MissingGlyph {
  // No letter is dropped, added or moved past another.
  claim if succeeds {
    spell(result.marks, letters_of(visible_text(text, font)), font)
  }

  claim if fails missing { is_missing(missing.character, text, font) }
  claim if succeeds { result.width >= 0 and result.height >= 0 }
  claim if succeeds {
    every mark in result.marks { mark.is_inside(font, 0, 0, result.width, result.height) }
  }

  visible = visible_text(text, font)
  reach = reach_of(visible, font)

  // Rows are centered on x = 0 until the widest one is known.
  var box = TextBox { width: 0, height: 0, marks: [] }
  paragraphs = visible.split('\n').list()
  proof paragraphs_have_letters(visible)
  for done, paragraph in paragraphs {
    spec earlier = paragraphs[..done].flat_map(each => letters_of(each))

    invariant box.is_centered(font), spell(box.marks, earlier, font)

    prove every code in letters_of(paragraph) { letters_of(visible).has(code) }
    pieces = split_into_pieces(paragraph, font, max_width)
    prove are_between(letters_in(pieces), font, reach)
    rows = wrap_evenly(pieces, max_width)
    for index, row in rows {
      invariant spell(box.marks, earlier + letters_in(pieces[..end_of(rows[..index])]), font)

      proof row_has_next_letters(pieces, row.first, row.end)
      pen = -row.extent.width() / 2 - row.extent.left
      add_marks(edit box.marks, pieces[row.first..row.end], font, pen, box.height, reach)
      box.width = max(box.width, row.extent.width())
      box.height += reach.ascent + reach.descent
    }
  }

  for edit mark in box.marks { mark.x += box.width / 2 }
  box
}

// How far each row goes above and below its baseline.
data Reach { ascent: Int, descent: Int }

fn reach_of(text: Str, font: Font) -> Reach {
  claim result.ascent >= 0, result.descent >= 0, are_between(letters_of(text), font, result)

  var reach = Reach { ascent: max(font.ascent, 0), descent: max(font.descent, 0) }
  spec var seen: List<Int> = []
  for character in text.chars {
    invariant seen + utf8_chars(_rest) == utf8_chars(text),
      are_between(seen.filter(is_in_word), font, reach)

    spec seen = seen + [Int(character)]
    if is_between_words(character) { continue }
    if font.glyphs.get(character) is some(glyph) and has_shape(glyph) {
      reach.ascent = max(reach.ascent, glyph.bottom + glyph.shape.height)
      reach.descent = max(reach.descent, -glyph.bottom)
    }
  }

  reach
}

pub fn has_shape(glyph: Glyph) -> Bool { not glyph.shape.coverage.is_empty() }

fn glyph_for(character: Char, font: Font) -> read Glyph {
  font.glyphs.get(character) else fail MissingGlyph { character }
}

// The width of what stands in for a character that the font lacks.
fn stand_in_width(character: Char, font: Font) -> Int {
  if not can_set(character, font) { fail MissingGlyph { character } }
  glyph_for(' ', font).advance
}

fn measure(text: Str, font: Font) -> Extent {
  claim if succeeds { result.span() == text_span(utf8_chars(text), font) }
  claim if fails missing { missing.is_true_of(utf8_chars(text), font) }

  var extent = Extent {}
  for character in text.chars {
    invariant extent.span().has_pen()
    invariant extent.span().then(text_span(utf8_chars(_rest), font))
      == text_span(utf8_chars(text), font)

    glyph = font.glyphs.get(character) else {
      width = stand_in_width(character, font)
      extent = extent.followed_by(Extent { advance: width, right: width })
      continue
    }

    (left, right) = if has_shape(glyph) {
      (glyph.left, glyph.left + glyph.shape.width)
    } else {
      (0, 0)
    }

    extent = extent.followed_by(Extent {
      advance: glyph.advance,
      left: min(left, 0),
      right: max(right, glyph.advance),
    })
  }

  extent
}

// Splits a paragraph into words. A word that's too wide for any row, such as a sentence in a
// script that has no spaces, is split into its characters.
fn split_into_pieces(paragraph: Str, font: Font, max_width: Int) -> List<Piece> {
  from paragraph
  claim terminates
  claim if succeeds { letters_in(result) == letters_of(paragraph) }
  claim if succeeds {
    every piece in result { piece.is_measured(font) }
  }

  claim if fails missing { missing.is_true_of(letters_of(paragraph), font) }

  proof words_have_letters(paragraph)
  var pieces = List<Piece>()
  for word in paragraph.words() {
    invariant letters_in(pieces) + _rest.remaining().flat_map(later => utf8_chars(later))
      == letters_of(paragraph)

    var space: Int = if pieces.is_empty() { 0 } else { glyph_for(' ', font).advance }
    extent = measure(word, font)
    if extent.width() <= max_width {
      pieces.push(Piece { text: word, extent, space })
      continue
    }

    spec earlier = letters_in(pieces)
    var start: Size = 0
    while start < word.size {
      decreases word.size - start
      invariant word.is_boundary(start),
        letters_in(pieces) == earlier + utf8_chars(word.bytes[..start])

      text = unicode.first_graphemes(word[start..], 1)
      proof utf8_chars_cut(word, start + text.size)
      proof utf8_chars_cut(word.bytes[..start + text.size], start)
      pieces.push(Piece { text, extent: measure(text, font), space })
      (start, space) = (start + text.size, 0)
    }
  }

  pieces
}

// Fills each row in turn.
fn wrap(pieces: [Piece], max_width: Int) -> List<Row> {
  claim every row in result { row.is_measured(pieces) }
  claim are_in_turn(result), end_of(result) == pieces.size

  var rows = List<Row>()
  for index, piece in pieces {
    invariant are_in_turn(rows), end_of(rows) == index

    if edit rows.last() is some(row) {
      extent = row.extent.followed_by(Extent { advance: piece.space }).followed_by(piece.extent)
      if extent.width() <= max_width {
        row = Row { first: row.first, end: index + 1, extent }
        continue
      }
    }

    rows.push(Row { first: index, end: index + 1, extent: piece.extent })
  }

  rows
}

// Wraps at the least width that needs no extra row, so that a last word isn't left by itself.
fn wrap_evenly(pieces: [Piece], max_width: Int) -> List<Row> {
  claim every row in result { row.is_measured(pieces) }
  claim are_in_turn(result), end_of(result) == pieces.size

  var rows = wrap(pieces, max_width), too_narrow = 0, wide_enough = max_width
  while rows.size > 1 and too_narrow + 1 < wide_enough {
    decreases wide_enough - too_narrow

    width = too_narrow + (wide_enough - too_narrow) / 2
    narrower = wrap(pieces, width)
    if narrower.size <= rows.size {
      rows = narrower
      wide_enough = width
    } else {
      too_narrow = width
    }
  }

  rows
}

fn add_marks(edit marks: List<Mark>, row: [Piece], font: Font, start: Int, top: Int, reach: Reach) {
  spec bottom = top + reach.ascent + reach.descent

  proved require every piece in row { piece.is_measured(font) }
  proved require are_between(letters_in(row), font, reach)
  claim if succeeds {
    adds_inside(old marks, marks, font, start, row_span(row), top, bottom)
      and spell(marks[old marks.size..], letters_in(row), font)
  }

  claim if fails missing { missing.is_true_of(letters_in(row), font) }

  var pen = start
  for index, piece in row {
    invariant pen == start + row_span(row[..index]).advance
    invariant adds_inside(old marks, marks, font, start, row_span(row[..index]), top, bottom)
    invariant spell(marks[old marks.size..], letters_in(row[..index]), font)

    if index > 0 { pen += piece.space }
    spec var seen = letters_in(row[..index])
    spec span = row_span(row[..index + 1])
    for character in piece.text.chars {
      spec rest = text_span(utf8_chars(_rest), font)

      invariant pen + rest.advance == start + span.advance
      invariant start + span.left <= pen + rest.left, pen + rest.right <= start + span.right
      invariant adds_inside(old marks, marks, font, start, span, top, bottom)
      invariant are_between(utf8_chars(_rest), font, reach)
      invariant seen + utf8_chars(_rest) == letters_in(row[..index + 1])
      invariant old marks.size <= marks.size, spell(marks[old marks.size..], seen, font)

      spec seen = seen + [Int(character)]
      glyph = font.glyphs.get(character) else {
        pen += stand_in_width(character, font)
        continue
      }

      y = top + reach.ascent - glyph.bottom - glyph.shape.height
      if has_shape(glyph) { marks.push(Mark { character, x: pen + glyph.left, y }) }
      pen += glyph.advance
    }
  }
}
