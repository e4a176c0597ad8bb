// Turns a line's text into tiles.
//
// Each glyph is outlined once, at the start. The text is typeset again when its caption appears,
// since a play's text takes far less room than the positions of its glyphs.

import ./blend { Ink }
import ./color { Color, to_yuv }
import ./font { Font }
import ./layout { Style, Video, text_width }
import ./mask { Length }
import ./placement { Rect }
import ./stamp { Band, Stamp, band_height, vector_width }
import ./tiles { Inks, Tiles }
import ./typeset { has_shape, typeset, visible_text }

// `font` has just the glyphs that are needed, and `stamps` has those that draw something.
pub type Stencils { font: Font, stamps: Map<Char, Stamp>, video: Video, style: Style }

// Gets ready to draw any of these texts, which have to have been laid out.
pub fn Stencils.new(texts: [Str], font: Font, video: Video, style: Style) -> Stencils {
  var characters = Set.of([' '])
  for text in texts {
    for character in visible_text(text).chars { characters.add(character) }
  }

  var needed = Font { ascent: font.ascent, descent: font.descent, glyphs: Map() }
  var stamps = Map<Char, Stamp>()
  for character in characters {
    glyph = font.glyphs.get(character) else continue
    needed.glyphs[character] = glyph
    if has_shape(glyph) and not is_separator(character) {
      stamps[character] = Stamp(glyph.shape, style.scale, style.outline)
    }
  }

  Stencils { font: needed, stamps, video, style }
}

// What comes between words is never drawn, even if the font gives it a shape.
fn is_separator(character: Char) -> Bool { character is ' ' | '\t' | '\n' | '\r' | '\u{c}' }

// `place` is measured in blocks.
pub fn Stencils.draw(self, text: Str, color: Color, place: Rect) -> Tiles {
  box = typeset(text, @font, text_width(@video, @style)) catch _ {
    panic("the text was laid out in this font")
  }

  (left, columns) = tile_columns(2 * place.left, 2 * place.right, @video.width)
  (top, height) = (2 * place.top, 2 * (place.bottom - place.top))
  stamps = box.marks.map(mark => Placed {
    stamp: @stamps.get(mark.character) else panic("each caption's glyphs were outlined"),
    x: 2 * place.left - left + mark.x * @style.scale,
    y: mark.y * @style.scale,
  })

  inks = inks_for(color, @style.outline_color, @video)
  is_in_thirds = stamps.all(placed => placed.stamp.is_in_thirds)
  var tiles = Tiles(inks, @video.width, is_in_thirds, columns.size * height / 2)
  var band = Band(2 * place.right - left)
  for y in 0..height by band_height {
    for placed in stamps {
      if y - placed.stamp.height < placed.y < y + band_height {
        band.add(placed.stamp, placed.x, i32(placed.y - y))
      }
    }

    tiles.add(edit band, left, top + y, min(height - y, band_height), columns)
  }

  tiles
}

data Placed { stamp: read Stamp, x: Length, y: Length }

// Returns where the tiles for the pixels from `left` to `right` begin, and how far from there each
// one is. A tile that would stick out of the picture is moved back, to overlap the one before it.
fn tile_columns(left: Length, right: Length, picture_width: Length) -> (Length, List<Length>) {
  furthest = max(picture_width.round_down(2) - vector_width, 0)
  start = min(left.round_down(vector_width), furthest)
  var columns = List<Length>()
  for x in start..right by vector_width { columns.push(min(x, furthest) - start) }
  (start, columns)
}

fn inks_for(letter_color: Color, outline_color: Color, video: Video) -> Inks {
  letter = to_yuv(letter_color, video.color_space)
  outline = to_yuv(outline_color, video.color_space)
  Inks {
    y: Ink { letter: letter.y, outline: outline.y },
    u: Ink { letter: letter.u, outline: outline.u },
    v: Ink { letter: letter.v, outline: outline.v },
  }
}
