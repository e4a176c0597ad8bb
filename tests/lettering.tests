// A slow typesetter that's written from NOTES.md, and shares no code with the package's.

import captions { Font, Glyph, Mask }

// Text as it's set, in the font's pixels. `levels` has those that aren't clear.
pub data Lettering { width: Int, height: Int, levels: Map<(Int, Int), u8> }

// Unicode's space characters, apart from the ordinary one.
pub const other_spaces = [
  '\u{a0}', '\u{1680}', '\u{2000}', '\u{2001}', '\u{2002}', '\u{2003}', '\u{2004}', '\u{2005}',
  '\u{2006}', '\u{2007}', '\u{2008}', '\u{2009}', '\u{200a}', '\u{202f}', '\u{205f}', '\u{3000}',
]

fn glyph_of(character: Char, font: Font) -> Glyph {
  if font.glyphs.get(character) is some(glyph) { return glyph }
  if not other_spaces.has(character) { panic("the text uses the font's letters") }
  Glyph { advance: glyph_of(' ', font).advance, left: 0, bottom: 0, shape: Mask.clear(0, 0) }
}

// Returns where a row begins, counted from its pen's start, and how wide it is.
fn span(row: Str, font: Font) -> (Int, Int) {
  var pen = 0, left = 0, right = 0
  for character in row.chars {
    glyph = glyph_of(character, font)
    if character != ' ' and glyph.shape.coverage.size > 0 {
      left = min(left, pen + glyph.left)
      right = max(right, pen + glyph.left + glyph.shape.width)
    }

    pen += glyph.advance
  }

  (left, max(right, pen) - left)
}

// Fills rows up to `width`. Only a word that's wider than `room` may be broken.
fn filled_rows(paragraph: Str, font: Font, room: Int, width: Int) -> List<Text> {
  var rows = List<Text>()
  for word in paragraph.words() {
    parts: List<Text> = if span(word, font).1 <= room {
      [word]
    } else {
      word.char_list().map(letter => "{letter}")
    }

    for index, part in parts {
      longer = (rows.last() else "") + (if index == 0 { " " } else { "" }) + part
      if rows.size > 0 and span(longer, font).1 <= width {
        rows[rows.size - 1] = longer
      } else {
        rows.push(part)
      }
    }
  }

  rows
}

// Narrows the rows for as long as that adds none.
fn even_rows(paragraph: Str, font: Font, room: Int) -> List<Text> {
  var rows = filled_rows(paragraph, font, room, room)
  if rows.size <= 1 { return rows }
  for width in reverse 1..room {
    narrower = filled_rows(paragraph, font, room, width)
    if narrower.size > rows.size { break }
    rows = narrower
  }

  rows
}

pub const line_ends = ['\n', '\r', '\u{b}', '\u{85}', '\u{2028}', '\u{2029}']

fn paragraphs_of(text: Str) -> List<Text> {
  var paragraphs: List<Text> = [""]
  for character in text.chars {
    if line_ends.has(character) {
      paragraphs.push("")
    } else {
      paragraphs[paragraphs.size - 1].push_char(character)
    }
  }

  paragraphs
}

pub fn set_slowly(text: Str, font: Font, room: Int) -> Lettering {
  rows = paragraphs_of(text).flat_map(paragraph => even_rows(paragraph, font, room))
  var ascent = max(font.ascent, 0), descent = max(font.descent, 0)
  for character, glyph in font.glyphs {
    is_drawn = character != ' ' and rows.any(row => row.contains("{character}"))
    if is_drawn and glyph.shape.coverage.size > 0 {
      ascent = max(ascent, glyph.bottom + glyph.shape.height)
      descent = max(descent, -glyph.bottom)
    }
  }

  width = rows.map(row => span(row, font).1).max() else 0
  var levels = Map<(Int, Int), u8>()
  for index, row in rows {
    (left, row_width) = span(row, font)
    baseline = index * (ascent + descent) + ascent
    var pen = width / 2 - row_width / 2 - left
    for character in row.chars {
      glyph = glyph_of(character, font)
      if character != ' ' { draw(edit levels, glyph, pen, baseline) }
      pen += glyph.advance
    }
  }

  Lettering { width, height: rows.size * (ascent + descent), levels }
}

fn draw(edit levels: Map<(Int, Int), u8>, glyph: Glyph, pen: Int, baseline: Int) {
  for at, level in glyph.shape.coverage {
    if level == 0 { continue }
    x = pen + glyph.left + at % glyph.shape.width
    y = baseline - glyph.bottom - glyph.shape.height + at / glyph.shape.width
    levels[(x, y)] = max(levels.get((x, y)) else 0, level)
  }
}
