// Turns a line's text into tiles.
//
// Each glyph is outlined once, at the start. The text is typeset again when its caption appears,
// since a play's text takes far less room than the positions of its glyphs.

import ./blend { Ink }
import ./color { Color, to_yuv }
import ./font { Font }
import ./layout { Style, Video, has_size, text_width }
import ./mask { Length }
import ./placement { Rect }
import ./stamp { Band, Stamp, band_height, vector_width }
import ./tiles { Inks, Tiles }
import ./typeset { Mark, typeset }

// The font, the video and the style are the ones that the captions were laid out with.
pub type Stencils {
  pub readonly font: Font,
  pub readonly stamps: Map<Char, Stamp>,
  pub readonly video: Video,
  pub readonly style: Style,
}
  claim every character, stamp in @stamps {
    @font.glyphs.get(character) is some(glyph)
      and stamp.shows(glyph.shape, @style.scale, @style.outline)
  }

pub fn Stencils.new(
  characters: Set<Char>,
  take font: Font,
  video: Video,
  style: Style,
) -> Stencils {
  claim identical(result.font, font), result.video == video, result.style == style
  claim every character in characters {
    result.stamps.has(character) or not font.glyphs.has(character)
  }

  var stamps = Map<Char, Stamp>()
  for character, glyph in font.glyphs {
    invariant every done in characters {
      stamps.has(done) or _rest.has(done) or not font.glyphs.has(done)
    }

    if characters.has(character) {
      stamps[character] = Stamp(glyph.shape, style.scale, style.outline)
    }
  }

  Stencils { font, stamps, video, style }
}

// The place is in the picture and is the text's size, and each of the text's glyphs has a stamp.
pub spec fn Stencils.can_draw(self, text: Str, place: Rect) -> Bool {
  is_in_picture(place, @video)
    and has_size(text, place.right - place.left, place.bottom - place.top, @font, @video, @style)
    and typeset(text, @font, text_width(@video, @style)) returns box
    and every mark in box.marks { @stamps.has(mark.character) }
}

spec fn is_in_picture(place: Rect, video: Video) -> Bool {
  0 <= place.left <= place.right <= video.width / 2
    and 0 <= place.top <= place.bottom <= video.height / 2
}

// The mark has a stamp, which is inside the place, outline and all.
spec fn Stencils.fits(self, mark: Mark, place: Rect) -> Bool {
  @stamps.get(mark.character) is some(stamp)
    and 0 <= mark.x * @style.scale <= 2 * (place.right - place.left) - stamp.width
    and 0 <= mark.y * @style.scale <= 2 * (place.bottom - place.top) - stamp.height
}

// `place` is measured in blocks.
pub fn Stencils.draw(self, text: Str, color: Color, place: Rect) -> Tiles {
  // This rules out the panic here, and the one in `assemble`.
  proved require @can_draw(text, place)

  box = typeset(text, @font, text_width(@video, @style)) catch _ {
    panic("the text was laid out in this font")
  }

  prove every mark in box.marks { @fits(mark, place) }
  @assemble(box.marks, inks_for(color, @style.outline_color, @video), place)
}

fn Stencils.assemble(self, marks: [Mark], inks: Inks, place: Rect) -> Tiles {
  proved require is_in_picture(place, @video), every mark in marks { @fits(mark, place) }

  (left, columns) = tile_columns(2 * place.left, 2 * place.right, @video.width)
  (top, height) = (2 * place.top, 2 * (place.bottom - place.top))
  stamps = marks.map(mark => Placed {
    stamp: @stamps.get(mark.character) else panic("each caption's glyphs were outlined"),
    x: 2 * place.left - left + mark.x * @style.scale,
    y: mark.y * @style.scale,
  })

  is_in_thirds = stamps.all(placed => placed.stamp.is_in_thirds)
  var tiles = Tiles(inks, @video.width, is_in_thirds, columns.size * height / 2)
  var band = Band(2 * place.right - left)
  for y in 0..height by band_height {
    for placed in stamps {
      if y - placed.stamp.height < placed.y < y + band_height {
        band.add(placed.stamp, placed.x, i32(placed.y - y))
      }
    }

    tiles.add(edit band, left, top + y, min(height - y, band_height), columns)
  }

  tiles
}

data Placed { stamp: read Stamp, x: Length, y: Length }

// Returns where the tiles for the pixels from `left` to `right` begin, and how far from there each
// one is. A tile that would stick out of the picture is moved back, to overlap the one before it.
fn tile_columns(left: Length, right: Length, picture_width: Length) -> (Length, List<Length>) {
  furthest = max(picture_width.round_down(2) - vector_width, 0)
  start = min(left.round_down(vector_width), furthest)
  var columns = List<Length>()
  for x in start..right by vector_width { columns.push(min(x, furthest) - start) }
  (start, columns)
}

fn inks_for(letter_color: Color, outline_color: Color, video: Video) -> Inks {
  letter = to_yuv(letter_color, video.color_space)
  outline = to_yuv(outline_color, video.color_space)
  Inks {
    y: Ink { letter: letter.y, outline: outline.y },
    u: Ink { letter: letter.u, outline: outline.u },
    v: Ink { letter: letter.v, outline: outline.v },
  }
}
