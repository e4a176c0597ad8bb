// Keeps the masks of the captions that are showing.
//
// Each glyph is outlined once, at the start. A caption's masks are put together from those when it
// appears, and dropped when it has gone, since a whole play's would take hundreds of megabytes.

import ./blend { Ink }
import ./color { Color, to_yuv }
import ./font { Font }
import ./layout { Caption, Style, Video }
import ./mask { Length }
import ./stamp { Band, Stamp, band_height, vector_width }
import ./tiles { Inks, Tiles }

// `showing` has the sprites for `frame`, by their indexes in `captions`. The first `started`
// captions have begun by then, and needn't be looked at again unless time goes backward.
pub type Sprites {
  pub readonly captions: List<Caption>,
  pub readonly showing: Map<Int, Tiles> = Map(),
  frame: Size = 0,
  started: Size = 0,
  glyphs: Map<Char, Stamp>,
  outline_color: Color,
  video: Video,
}
  claim @captions.is_sorted_by(caption => caption.frames.first)
  claim @started <= @captions.size
  claim every index, _ in @showing { 0 <= index < @captions.size }
  claim every index in 0..@started { @captions[index].frames.end <= @frame or @showing.has(index) }
  claim every index in 0..@started { @captions[index].frames.first <= @frame }

pub fn Sprites.new(
  take captions: List<Caption>,
  font: Font,
  style: Style,
  video: Video,
) -> Sprites {
  proved require captions.is_sorted_by(caption => caption.frames.first)

  var glyphs = Map<Char, Stamp>()
  for caption in captions {
    for mark in caption.marks {
      glyph = font.glyphs.get(mark.character) else panic("the text was typeset in this font")
      _ = glyphs.get_or_insert_by(
        mark.character,
        () => Stamp(glyph.shape, style.scale, style.outline),
      )
    }
  }

  Sprites { captions, glyphs, outline_color: style.outline_color, video }
}

// Calls `paint_one` for each caption that's on the frame.
pub fn Sprites.paint(edit self, frame: Size, paint_one: fn(edit Tiles)) {
  @seek(frame)
  for _, edit sprite in @showing { paint_one(edit sprite) }
}

// Gets ready for any frame. A caption that was already showing keeps its masks.
pub fn Sprites.seek(edit self, frame: Size) {
  claim @captions == old @captions
  claim every index: Int {
    @showing.has(index) == (0 <= index < @captions.size and @captions[index].frames.has(frame))
  }

  if frame < @frame { @started = 0 }
  @frame = frame
  @showing.retain((index, _) => @captions[index].frames.has(frame))
  while @captions.get(@started) is some(caption) and caption.frames.first <= frame {
    if caption.frames.has(frame) and not @showing.has(@started) {
      @showing[@started] = assemble(caption, @glyphs, @outline_color, @video)
    }

    @started += 1
  }
}

fn assemble(
  caption: Caption,
  glyphs: Map<Char, Stamp>,
  outline_color: Color,
  video: Video,
) -> Tiles {
  place = caption.blocks
  (left, columns) = tile_columns(2 * place.left, 2 * place.right, video.width)
  (top, height) = (2 * place.top, 2 * (place.bottom - place.top))
  stamps = caption.marks.map(mark => Placed {
    stamp: glyphs.get(mark.character) else panic("each caption's glyphs were outlined"),
    x: 2 * place.left - left + mark.x,
    y: mark.y,
  })

  inks = inks_for(caption.color, outline_color, video)
  is_in_thirds = stamps.all(placed => placed.stamp.is_in_thirds)
  var tiles = Tiles(inks, video.width, is_in_thirds, columns.size * height / 2)
  var band = Band(2 * place.right - left)
  for y in 0..height by band_height {
    for placed in stamps {
      if y - placed.stamp.height < placed.y < y + band_height {
        band.add(placed.stamp, placed.x, i32(placed.y - y))
      }
    }

    tiles.add(edit band, left, top + y, min(height - y, band_height), columns)
  }

  tiles
}

data Placed { stamp: read Stamp, x: Length, y: Length }

// Returns where the tiles for the pixels from `left` to `right` begin, and how far from there each
// one is. A tile that would stick out of the picture is moved back, to overlap the one before it.
fn tile_columns(left: Length, right: Length, picture_width: Length) -> (Length, List<Length>) {
  furthest = max(picture_width.round_down(2) - vector_width, 0)
  start = min(left.round_down(vector_width), furthest)
  var columns = List<Length>()
  for x in start..right by vector_width { columns.push(min(x, furthest) - start) }
  (start, columns)
}

fn inks_for(letter_color: Color, outline_color: Color, video: Video) -> Inks {
  letter = to_yuv(letter_color, video.color_space)
  outline = to_yuv(outline_color, video.color_space)
  Inks {
    y: Ink { letter: letter.y, outline: outline.y },
    u: Ink { letter: letter.u, outline: outline.u },
    v: Ink { letter: letter.v, outline: outline.v },
  }
}
