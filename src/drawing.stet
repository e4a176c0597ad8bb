// Turns a line's text into tiles.
//
// Each glyph is outlined once, at the start. The text is typeset again when its caption appears,
// since a play's text takes far less room than the positions of its glyphs.

part proofs/drawing

import ./blend { Ink }
import ./color { Color, Yuv, to_yuv }
import ./cover { Block, Cover }
import ./mask { Length }
import ./measuring { has_size }
import ./placement { Rect }
import ./planes { Inks }
import ./setup { Setup, Video }
import ./stamp { Band, Stamp, band_height, outlines_neighbors, vector_width }
import ./tiles { Tiles }
import ./typeset as setting { Mark, typeset }

// The setup is the one that the captions were laid out with.
pub type Stencils { pub readonly setup: Setup, pub readonly stamps: Map<Char, Stamp> }
  claim every character, stamp in @stamps {
    @setup.font.glyphs.get(character) is some(glyph)
      and stamp.shows(glyph.shape, @setup.style.scale, @setup.style.outline)
  }

pub fn Stencils.new(characters: Set<Char>, take setup: Setup) -> Stencils {
  claim identical(result.setup, setup)
  claim every character in characters {
    result.stamps.has(character) or not setup.font.glyphs.has(character)
  }

  var stamps = Map<Char, Stamp>()
  for character, glyph in setup.font.glyphs {
    invariant every done in characters {
      stamps.has(done) or _rest.has(done) or not setup.font.glyphs.has(done)
    }

    if characters.has(character) {
      stamps[character] = Stamp(glyph.shape, setup.style.scale, setup.style.outline)
    }
  }

  Stencils { setup, stamps }
}

// The place is in the picture and is the text's size, and each of the text's glyphs has a stamp.
pub spec fn Stencils.can_draw(self, text: Str, place: Rect) -> Bool {
  is_in_picture(place, @setup.video)
    and has_size(text, place.right - place.left, place.bottom - place.top, @setup)
    and typeset(text, @setup.font, @setup.text_width()) returns box
    and every mark in box.marks { @stamps.has(mark.character) }
}

spec fn is_in_picture(place: Rect, video: Video) -> Bool {
  0 <= place.left <= place.right <= video.width / 2
    and 0 <= place.top <= place.bottom <= video.height / 2
}

// The mark has a stamp, which is inside the place, outline and all.
spec fn Stencils.fits(self, mark: Mark, place: Rect) -> Bool {
  @stamps.get(mark.character) is some(stamp)
    and 0 <= mark.x * @setup.style.scale <= 2 * (place.right - place.left) - stamp.width
    and 0 <= mark.y * @setup.style.scale <= 2 * (place.bottom - place.top) - stamp.height
}

// What the marks cover of a pixel, counted from their caption's corner.
spec fn Stencils.cover(self, marks: [Mark], x: Int, y: Int) -> Cover {
  last = marks.last() else return Cover {}
  stamp = @stamps.get(last.character) else return Cover {}
  @cover(marks[..marks.size - 1], x, y)
    .joined(stamp.cover(x - last.x * @setup.style.scale, y - last.y * @setup.style.scale))
}

// What they cover of one of the picture's blocks.
pub spec fn Stencils.block(self, marks: [Mark], place: Rect, across: Int, down: Int) -> Block {
  opaque

  (x, y) = (2 * (across - place.left), 2 * (down - place.top))
  Block {
    upper_left: @cover(marks, x, y),
    upper_right: @cover(marks, x + 1, y),
    lower_left: @cover(marks, x, y + 1),
    lower_right: @cover(marks, x + 1, y + 1),
  }
}

pub spec fn Stencils.marks(self, text: Str) -> [Mark] {
  if typeset(text, @setup.font, @setup.text_width()) returns box { return box.marks }
  []
}

// The tiles have this text's letters and outline at this place, in this color, and nothing else.
pub spec fn Stencils.has_drawn(self, tiles: Tiles, text: Str, color: Color, place: Rect) -> Bool {
  tiles.inks == @inks(color)
    and tiles.picture_width == @setup.video.width
    and every across: Size, down: Size {
      tiles.block(across, down) == @block(@marks(text), place, across, down)
        and (place.has(across, down) or tiles.block(across, down) == Block {})
    }
}

// `place` is measured in blocks.
pub fn Stencils.draw(self, text: Str, color: Color, place: Rect) -> Tiles {
  proved require @can_draw(text, place)
  claim @has_drawn(result, text, color, place)

  // These have passed their checks once, on the same values, when the text was laid out.
  claim never panics except [
    typeset,
    setting.split_into_pieces,
    setting.add_marks,
    setting.Extent.width,
    setting.Extent.followed_by,
  ]

  box = typeset(text, @setup.font, @setup.text_width()) catch _ {
    panic("the text was laid out in this font")
  }

  prove every mark in box.marks { @fits(mark, place) }
  @assemble(box.marks, @inks(color), place)
}

fn Stencils.assemble(self, marks: [Mark], inks: Inks, place: Rect) -> Tiles {
  proved require is_in_picture(place, @setup.video), every mark in marks { @fits(mark, place) }
  claim never panics
  claim result.inks == inks, result.picture_width == @setup.video.width
  claim every across: Size, down: Size {
    result.block(across, down) == @block(marks, place, across, down)
      and (place.has(across, down) or result.block(across, down) == Block {})
  }

  prove every across: Int, down: Int {
    place.has(across, down) or @block(marks, place, across, down) == Block {}
  } by {
    block_stays_inside(self, marks, place, across, down)
  }

  (left, columns) = tile_columns(2 * place.left, 2 * place.right, @setup.video.width)
  (top, height) = (2 * place.top, 2 * (place.bottom - place.top))
  var stamps = List<Placed>()
  stamps.reserve(marks.size)
  for index, mark in marks {
    invariant stamps.size == index
    invariant every i, placed in stamps {
      @stamps.get(marks[i].character) == placed.stamp
        and placed.x == 2 * place.left - left + marks[i].x * @setup.style.scale
        and placed.y == marks[i].y * @setup.style.scale
    }

    stamps.push(Placed {
      stamp: @stamps.get(mark.character) else panic("each caption's glyphs were outlined"),
      x: 2 * place.left - left + mark.x * @setup.style.scale,
      y: mark.y * @setup.style.scale,
    })
  }

  is_in_thirds = stamps.all(placed => placed.stamp.is_in_thirds)
  var tiles = Tiles(inks, @setup.video.width, is_in_thirds, columns.size * height / 2)
  var band = Band(2 * place.right - left)
  for index in 0..height.ceil_div(band_height) {
    // Each pass empties the band into the tiles, which then have the caption down to there.
    invariant band.is_clear()
    invariant every across: Size, down: Size {
      tiles.block(across, down)
        == if 2 * down < top + index * band_height {
          @block(marks, place, across, down)
        } else {
          Block {}
        }
    }

    y = index * band_height
    spec stride = band.stride
    for done, placed in stamps {
      invariant band.stride == stride, if is_in_thirds { band.is_in_thirds() }
      invariant every across in 0..stride, down in 0..band_height {
        band.cover(across, down) == @cover(marks[..done], left + across - 2 * place.left, y + down)
      }

      if y - placed.stamp.height < placed.y < y + band_height {
        band.add(placed.stamp, placed.x, i32(placed.y - y))
      }
    }

    proof fills_band(self, marks, place, band, left, y)

    tiles.add(edit band, left, top + y, min(height - y, band_height), columns)
  }

  tiles
}

data Placed { stamp: read Stamp, x: Length, y: Length }

// Returns where the tiles for the pixels from `left` to `right` begin, and how far from there each
// one is. A tile that would stick out of the picture is moved back, to overlap the one before it.
fn tile_columns(left: Length, right: Length, picture_width: Length) -> (Length, List<Length>) {
  spec width = 2 * min(picture_width / 2, 32)

  proved require left <= right <= picture_width, right % 2 == 0
  claim result.0 % 2 == 0, result.0 <= left
  claim every x in result.1 {
    x % 2 == 0 and result.0 + x < right and result.0 + x + width <= picture_width
  }

  claim every pixel in 0..right - result.0 {
    any x in result.1 { x <= pixel < x + width }
  }

  furthest = max(picture_width.round_down(2) - vector_width, 0)
  start = min(left.round_down(vector_width), furthest)
  count = (right - start).ceil_div(vector_width)
  columns = List.filled_by(count, index => Length(min(index * vector_width, furthest - start)))
  prove every pixel in 0..right - start {
    columns[pixel / 64] <= pixel < columns[pixel / 64] + width
  }

  (start, columns)
}

pub fn Stencils.inks(self, letter_color: Color) -> Inks {
  claim Yuv { y: result.y.letter, u: result.u.letter, v: result.v.letter }
    == to_yuv(letter_color, @setup.video.color_space)
  claim Yuv { y: result.y.outline, u: result.u.outline, v: result.v.outline }
    == to_yuv(@setup.style.outline_color, @setup.video.color_space)

  letter = to_yuv(letter_color, @setup.video.color_space)
  outline = to_yuv(@setup.style.outline_color, @setup.video.color_space)
  Inks {
    y: Ink { letter: letter.y, outline: outline.y },
    u: Ink { letter: letter.u, outline: outline.u },
    v: Ink { letter: letter.v, outline: outline.v },
  }
}
