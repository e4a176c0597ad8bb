// Why every mark is inside its box: text is drawn as it was measured, and has only the characters
// that the rows' height was worked out from.

part of typeset

// An Extent whose numbers have no limit.
spec data Span { advance: Int = 0, left: Int = 0, right: Int = 0 }

spec fn Extent.span(self) -> Span { Span { advance: @advance, left: @left, right: @right } }

spec fn Span.then(self, next: Span) -> Span {
  Span {
    advance: @advance + next.advance,
    left: min(@left, @advance + next.left),
    right: max(@right, @advance + next.right),
  }
}

spec fn Span.has_pen(self) -> Bool { @left <= 0 <= @advance <= @right }

spec fn glyph_at(code: Int, font: Font) -> Glyph? {
  if not 0 <= code <= 0x10_ffff { return none }
  font.glyphs.get(try Char.of(u32(code)))
}

spec fn character_span(code: Int, font: Font) -> Span {
  glyph = glyph_at(code, font) else return Span {}
  if not has_shape(glyph) { return Span { advance: glyph.advance, right: glyph.advance } }
  Span {
    advance: glyph.advance,
    left: min(glyph.left, 0),
    right: max(glyph.left + glyph.shape.width, glyph.advance),
  }
}

spec fn text_span(codes: [Int], font: Font) -> Span {
  claim result.has_pen()

  first = codes.first() else return Span {}
  character_span(first, font).then(text_span(codes[1..], font))
}

spec fn Piece.is_measured(self, font: Font) -> Bool {
  is_word(@text) and @extent.span() == text_span(utf8_chars(@text), font)
}

spec fn row_span(pieces: [Piece]) -> Span {
  last = pieces.last() else return Span {}
  if pieces.size == 1 { return last.extent.span() }
  row_span(pieces[..pieces.size - 1]).then(Span { advance: last.space }).then(last.extent.span())
}

spec fn Row.is_measured(self, pieces: [Piece]) -> Bool {
  @first < @end <= pieces.size and @extent.span() == row_span(pieces[@first..@end])
}

spec fn TextBox.is_centered(self, font: Font) -> Bool {
  @width >= 0 and @height >= 0 and every mark in @marks {
    mark.is_inside(font, -(@width / 2), 0, (@width + 1) / 2, @height)
  }
}

// The earlier marks are kept, and the new ones are inside a row whose pen began at `start`.
spec fn adds_inside(
  earlier: [Mark],
  marks: [Mark],
  font: Font,
  start: Int,
  span: Span,
  top: Int,
  bottom: Int,
) -> Bool {
  earlier.is_prefix_of(marks) and every i in earlier.size..marks.size {
    marks[i].is_inside(font, start + span.left, top, start + span.right, bottom)
  }
}

spec fn is_in_word(code: Int) -> Bool { code is not 9 | 10 | 12 | 13 | 32 }

spec fn is_word(text: [u8]) -> Bool {
  every code in utf8_chars(text) { is_in_word(code) }
}

// None of these characters that's drawn reaches further from the baseline than this.
spec fn are_between(codes: [Int], font: Font, reach: Reach) -> Bool {
  every code in codes {
    if is_in_word(code) and glyph_at(code, font) is some(glyph) and has_shape(glyph) {
      -reach.descent <= glyph.bottom <= reach.ascent - glyph.shape.height
    }
  }
}

spec fn is_made_from(piece: [u8], whole: [u8]) -> Bool {
  every code in utf8_chars(piece) { utf8_chars(whole).has(code) }
}

proof fn slice_is_made_from(text: [u8], start: Int, end: Int) {
  require is_utf8(text), start <= end, text.is_boundary(start), text.is_boundary(end)
  claim is_utf8(text[start..end]), is_made_from(text[start..end], text)

  utf8_chars_cut(text, end)
  utf8_chars_cut(text[..end], start)
}

proof fn lines_are_made_from(text: [u8]) {
  require is_utf8(text)
  decreases text.size
  claim every line in text.line_list() { is_utf8(line) and is_made_from(line, text) }

  spec end = text.find_or_end('\n')
  if end < text.size {
    utf8_chars_around(text, end, _ => false)
    slice_is_made_from(text, 0, if end > 0 and text[end - 1] == '\r' { end - 1 } else { end })
    slice_is_made_from(text, end + 1, text.size)
    lines_are_made_from(text[end + 1..])
  }
}

// `lines` also drops a byte order mark.
proof fn paragraphs_are_made_from(text: Str) {
  require is_utf8(text), text.size <= Size.max_items()
  claim every line in text.lines() { is_made_from(line, text) }

  lines_are_made_from(text)
}

proof fn words_are_made_from(text: [u8]) {
  require is_utf8(text)
  decreases text.size
  claim every word in text.word_list() { is_made_from(word, text) and is_word(word) }

  spec start = text.word_start(0)
  if start < text.size {
    spec end = text.word_end(start + 1)
    if start > 0 { utf8_chars_around(text, start - 1, _ => false) }
    slice_is_made_from(text, start, end)
    slice_is_made_from(text, end, text.size)
    has_no_spaces(text[start..end])
    words_are_made_from(text[end..])
  }
}

proof fn has_no_spaces(word: [u8]) {
  require every byte in word { not byte.is_space() }
  decreases word.size
  claim is_word(word)

  if word.size > 0 and utf8_whole(word, 0) { has_no_spaces(word[utf8_width(word[0])..]) }
}
