// Keeps the masks of the captions that are showing.
//
// Each glyph is outlined once, at the start. A caption's masks are put together from those when it
// appears, and dropped when it has gone, since a whole play's would take hundreds of megabytes.

import ./blend { Ink, Layer, Shapes }
import ./color { Color, ColorSpace, to_yuv }
import ./font { Font }
import ./layout { Caption, Style }
import ./mask { Length, Mask }
import ./schedule { Frames }

// A caption that's ready to paint. Its position is in blocks.
pub data Sprite { left: Length, top: Length, y: Layer, u: Layer, v: Layer }

// `showing` has the sprites for every frame in `steady`, by their indexes in `captions`.
pub type Sprites {
  pub readonly captions: List<Caption>,
  pub readonly showing: Map<Int, Sprite>,
  steady: Frames,
  glyphs: Map<Char, Shapes>,
  outline_color: Color,
  color_space: ColorSpace,
}
  claim every frame in @steady.first..@steady.end {
    every index, caption in @captions { @showing.has(index) == caption.frames.has(frame) }
  }
  claim every index, _ in @showing { 0 <= index < @captions.size }

pub fn Sprites.new(
  take captions: List<Caption>,
  font: Font,
  style: Style,
  color_space: ColorSpace,
) -> Sprites {
  var glyphs = Map<Char, Shapes>()
  for caption in captions {
    for mark in caption.marks {
      glyph = font.glyphs.get(mark.character) else panic("the text was typeset in this font")
      _ = glyphs.get_or_insert_by(mark.character, () => outline_glyph(glyph.shape, style))
    }
  }

  Sprites {
    captions,
    showing: Map(),
    steady: Frames { first: 0, end: 0 },
    glyphs,
    outline_color: style.outline_color,
    color_space,
  }
}

fn outline_glyph(shape: Mask, style: Style) -> Shapes {
  enlarged = shape.enlarged(style.scale)
  outlined = enlarged.outlined(style.outline)
  var letters = Mask.clear(outlined.width, outlined.height)
  letters.add(enlarged, style.outline, style.outline)
  Shapes { letters, outlined }
}

// Gets ready for any frame. This has no work to do unless a caption has come or gone.
pub fn Sprites.seek(edit self, frame: Size) {
  claim @captions == old @captions
  claim every index: Int {
    @showing.has(index) == (0 <= index < @captions.size and @captions[index].frames.has(frame))
  }

  if @steady.has(frame) { return }
  var showing = Map<Int, Sprite>(), previous = replace(edit @showing, Map())
  for index, caption in @captions {
    if caption.frames.has(frame) {
      showing[index] =
        previous.swap_remove(index) else assemble(caption, @glyphs, @outline_color, @color_space)
    }
  }

  @showing = showing
  @steady = steady_around(frame, @captions)
}

// Returns the frames around `frame` during which no caption comes or goes.
fn steady_around(frame: Size, captions: [Caption]) -> Frames {
  claim result.has(frame)
  claim every other in result.first..result.end {
    every caption in captions { caption.frames.has(other) == caption.frames.has(frame) }
  }

  var first = 0, end = Int.max_value()
  for caption in captions {
    for change in [caption.frames.first, caption.frames.end] {
      if change <= frame { first = max(first, change) } else { end = min(end, change) }
    }
  }

  Frames { first, end }
}

// All the letters go in one mask and all the outlines in another, so an outline never covers the
// letter beside it.
fn assemble(
  caption: Caption,
  glyphs: Map<Char, Shapes>,
  outline_color: Color,
  color_space: ColorSpace,
) -> Sprite {
  place = caption.blocks
  (width, height) = (2 * (place.right - place.left), 2 * (place.bottom - place.top))
  var letters = Mask.clear(width, height), outlined = Mask.clear(width, height)
  for mark in caption.marks {
    glyph = glyphs.get(mark.character) else panic("each caption's glyphs were outlined")
    letters.add(glyph.letters, mark.x, mark.y)
    outlined.add(glyph.outlined, mark.x, mark.y)
  }

  pixels = Shapes { letters, outlined }
  blocks = pixels.by_block()
  (letter, outline) = (to_yuv(caption.color, color_space), to_yuv(outline_color, color_space))
  Sprite {
    left: place.left,
    top: place.top,
    y: Layer(pixels, Ink { letter: letter.y, outline: outline.y }),
    u: Layer(blocks, Ink { letter: letter.u, outline: outline.u }),
    v: Layer(blocks, Ink { letter: letter.v, outline: outline.v }),
  }
}
