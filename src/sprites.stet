// Keeps the masks of the captions that are showing.
//
// Each glyph is outlined once, at the start. A caption's masks are put together from those when it
// appears, and dropped when it has gone, since a whole play's would take hundreds of megabytes.

import ./blend { Ink, Layer, Shapes }
import ./color { Color, ColorSpace, to_yuv }
import ./font { Font }
import ./layout { Caption, Style }
import ./mask { Length, Mask }

// A caption that's ready to paint. Its position is in blocks.
pub data Sprite { left: Length, top: Length, y: Layer, u: Layer, v: Layer }

// `showing` has the sprites for `frame`, by their indexes in `captions`. The first `started`
// captions have begun by then, and needn't be looked at again unless time goes backward.
pub type Sprites {
  pub readonly captions: List<Caption>,
  pub readonly showing: Map<Int, Sprite> = Map(),
  frame: Size = 0,
  started: Size = 0,
  glyphs: Map<Char, Shapes>,
  outline_color: Color,
  color_space: ColorSpace,
}
  claim @captions.is_sorted_by(caption => caption.frames.first)
  claim @started <= @captions.size
  claim every index, _ in @showing { 0 <= index < @captions.size }
  claim every index in 0..@started { @captions[index].frames.end <= @frame or @showing.has(index) }
  claim every index in 0..@started { @captions[index].frames.first <= @frame }

pub fn Sprites.new(
  take captions: List<Caption>,
  font: Font,
  style: Style,
  color_space: ColorSpace,
) -> Sprites {
  proved require captions.is_sorted_by(caption => caption.frames.first)

  var glyphs = Map<Char, Shapes>()
  for caption in captions {
    for mark in caption.marks {
      glyph = font.glyphs.get(mark.character) else panic("the text was typeset in this font")
      _ = glyphs.get_or_insert_by(mark.character, () => outline_glyph(glyph.shape, style))
    }
  }

  Sprites { captions, glyphs, outline_color: style.outline_color, color_space }
}

fn outline_glyph(shape: Mask, style: Style) -> Shapes {
  enlarged = shape.enlarged(style.scale)
  outlined = enlarged.outlined(style.outline)
  var letters = Mask.clear(outlined.width, outlined.height)
  letters.add(enlarged, style.outline, style.outline)
  Shapes { letters, outlined }
}

// Gets ready for any frame. A caption that was already showing keeps its masks.
pub fn Sprites.seek(edit self, frame: Size) {
  claim @captions == old @captions
  claim every index: Int {
    @showing.has(index) == (0 <= index < @captions.size and @captions[index].frames.has(frame))
  }

  if frame < @frame { @started = 0 }
  @frame = frame
  @showing.retain((index, _) => @captions[index].frames.has(frame))
  while @captions.get(@started) is some(caption) and caption.frames.first <= frame {
    if caption.frames.has(frame) and not @showing.has(@started) {
      @showing[@started] = assemble(caption, @glyphs, @outline_color, @color_space)
    }

    @started += 1
  }
}

// All the letters go in one mask and all the outlines in another, so an outline never covers the
// letter beside it.
fn assemble(
  caption: Caption,
  glyphs: Map<Char, Shapes>,
  outline_color: Color,
  color_space: ColorSpace,
) -> Sprite {
  place = caption.blocks
  (width, height) = (2 * (place.right - place.left), 2 * (place.bottom - place.top))
  var letters = Mask.clear(width, height), outlined = Mask.clear(width, height)
  for mark in caption.marks {
    glyph = glyphs.get(mark.character) else panic("each caption's glyphs were outlined")
    letters.add(glyph.letters, mark.x, mark.y)
    outlined.add(glyph.outlined, mark.x, mark.y)
  }

  pixels = Shapes { letters, outlined }
  blocks = pixels.by_block()
  (letter, outline) = (to_yuv(caption.color, color_space), to_yuv(outline_color, color_space))
  Sprite {
    left: place.left,
    top: place.top,
    y: Layer(pixels, Ink { letter: letter.y, outline: outline.y }),
    u: Layer(blocks, Ink { letter: letter.u, outline: outline.u }),
    v: Layer(blocks, Ink { letter: letter.v, outline: outline.v }),
  }
}
