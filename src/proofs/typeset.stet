// Why the marks spell the text, and are inside its box: paragraphs, words and rows each keep all
// the letters in order, and text is drawn as it was measured.

part of typeset

// An Extent whose numbers have no limit.
spec data Span { advance: Int = 0, left: Int = 0, right: Int = 0 }

spec fn Extent.span(self) -> Span { Span { advance: @advance, left: @left, right: @right } }

spec fn Span.then(self, next: Span) -> Span {
  Span {
    advance: @advance + next.advance,
    left: min(@left, @advance + next.left),
    right: max(@right, @advance + next.right),
  }
}

spec fn Span.has_pen(self) -> Bool { @left <= 0 <= @advance <= @right }

spec fn glyph_at(code: Int, font: Font) -> Glyph? {
  if not 0 <= code <= 0x10_ffff { return none }
  font.glyphs.get(try Char.of(u32(code)))
}

spec fn character_span(code: Int, font: Font) -> Span {
  glyph = glyph_at(code, font) else {
    space = font.glyphs.get(' ') else return Span {}
    return Span { advance: space.advance, right: space.advance }
  }

  if not has_shape(glyph) { return Span { advance: glyph.advance, right: glyph.advance } }
  Span {
    advance: glyph.advance,
    left: min(glyph.left, 0),
    right: max(glyph.left + glyph.shape.width, glyph.advance),
  }
}

spec fn text_span(codes: [Int], font: Font) -> Span {
  claim result.has_pen()

  first = codes.first() else return Span {}
  character_span(first, font).then(text_span(codes[1..], font))
}

spec fn Piece.is_measured(self, font: Font) -> Bool {
  @extent.span() == text_span(utf8_chars(@text), font)
}

spec fn row_span(pieces: [Piece]) -> Span {
  last = pieces.last() else return Span {}
  if pieces.size == 1 { return last.extent.span() }
  row_span(pieces[..pieces.size - 1]).then(Span { advance: last.space }).then(last.extent.span())
}

spec fn Row.is_measured(self, pieces: [Piece]) -> Bool {
  @first < @end <= pieces.size and @extent.span() == row_span(pieces[@first..@end])
}

spec fn TextBox.is_centered(self, font: Font) -> Bool {
  @width >= 0 and @height >= 0 and every mark in @marks {
    mark.is_inside(font, -(@width / 2), 0, (@width + 1) / 2, @height)
  }
}

// The earlier marks are kept, and the new ones are inside a row whose pen began at `start`.
spec fn adds_inside(
  earlier: [Mark],
  marks: [Mark],
  font: Font,
  start: Int,
  span: Span,
  top: Int,
  bottom: Int,
) -> Bool {
  earlier.is_prefix_of(marks) and every i in earlier.size..marks.size {
    marks[i].is_inside(font, start + span.left, top, start + span.right, bottom)
  }
}

// None of these characters that's drawn reaches further from the baseline than this.
spec fn are_between(codes: [Int], font: Font, reach: Reach) -> Bool {
  every code in codes {
    if glyph_at(code, font) is some(glyph) and has_shape(glyph) {
      -reach.descent <= glyph.bottom <= reach.ascent - glyph.shape.height
    }
  }
}

proof fn paragraphs_have_letters(text: [u8]) {
  require is_utf8(text)
  decreases text.size
  claim text.parts('\n').flat_map(paragraph => letters_of(paragraph)) == letters_of(text)

  spec end = text.find_or_end('\n')
  if end < text.size {
    utf8_chars_around(text, end, is_in_word)
    paragraphs_have_letters(text[end + 1..])
  }
}

proof fn has_no_spaces(word: [u8]) {
  require every byte in word { not byte.is_space() }
  decreases word.size
  claim every code in utf8_chars(word) { is_in_word(code) }

  if word.size > 0 and utf8_whole(word, 0) { has_no_spaces(word[utf8_width(word[0])..]) }
}

spec fn letters_in(pieces: [Piece]) -> [Int] { pieces.flat_map(piece => utf8_chars(piece.text)) }

spec fn end_of(rows: [Row]) -> Int {
  if rows.size == 0 { 0 } else { rows[rows.size - 1].end }
}

// Each row starts where the one before it ended.
spec fn are_in_turn(rows: [Row]) -> Bool {
  every index, row in rows { row.first == end_of(rows[..index]) }
}

proof fn row_has_next_letters(pieces: [Piece], first: Int, end: Int) {
  require 0 <= first <= end <= pieces.size
  claim letters_in(pieces[..end]) == letters_in(pieces[..first]) + letters_in(pieces[first..end])
  claim every code in letters_in(pieces[first..end]) { letters_in(pieces).has(code) }
}

proof fn words_have_letters(text: [u8]) {
  require is_utf8(text)
  decreases text.size
  claim text.word_list().flat_map(word => utf8_chars(word)) == letters_of(text)

  spec start = text.word_start(0)
  skips_spaces(text, start)
  if start < text.size {
    spec end = text.word_end(start + 1)
    utf8_chars_cut(text[start..], end - start)
    has_no_spaces(text[start..end])
    prove letters_of(text[start..end]) == utf8_chars(text[start..end])
    words_have_letters(text[end..])
  }
}

proof fn skips_spaces(text: [u8], count: Int) {
  require is_utf8(text), 0 <= count <= text.size, every i in 0..count { text[i].is_space() }
  decreases count
  claim is_utf8(text[count..]), letters_of(text[count..]) == letters_of(text)

  if count > 0 {
    // A space is a whole character, and isn't a letter.
    utf8_chars_around(text, 0, is_in_word)
    skips_spaces(text[1..], count - 1)
  }
}
