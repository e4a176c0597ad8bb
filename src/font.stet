// A bitmap font.

import ./mask { Length, Mask }

// A distance in pixels, in either direction.
pub type Offset = Int where -65_535 <= it <= 65_535

pub data Glyph {
  advance: Length,  // how far the pen moves to the right
  left: Offset,     // how far the shape's left edge is to the right of the pen
  bottom: Offset,   // how far the shape's bottom edge is above the baseline
  shape: Mask,
}

// A row of text takes `ascent` pixels above its baseline and `descent` below it, or more if a
// glyph that's drawn in its caption needs more.
pub data Font { ascent: Offset, descent: Offset, glyphs: Map<Char, Glyph> }
