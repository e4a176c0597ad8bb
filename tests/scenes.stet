// Makes up fonts, text and pictures for the other tests.

import captions { Font, Glyph, Mask }
import random

pub fn noise(edit rng: random.Rng, size: Int) -> List<u8> {
  var bytes = List<u8>()
  for _ in 0..size { bytes.push(u8(rng.below(256))) }
  bytes
}

// Its glyphs overlap one another, and its W can be wider than a vector.
pub fn any_font(edit rng: random.Rng) -> Font {
  solid = [1, 3, 3, 15, 255][rng.below(5)]
  var glyphs = Map<Char, Glyph>()
  for character in "abcW ".chars {
    (width, height) = (rng.below(if character == 'W' { 70 } else { 9 }), rng.below(10))
    coverage = noise(edit rng, width * height).map(level => u8(level % (solid + 1) * (255 / solid)))
    glyphs[character] = Glyph {
      advance: rng.below(width + 9),
      left: rng.below(5) - 2,
      bottom: rng.below(5) - 2,
      shape: Mask { width, height, coverage },
    }
  }

  Font { ascent: rng.below(9), descent: rng.below(3), glyphs }
}

// It has words, runs of spaces and newlines, in the letters of `any_font`.
pub fn any_text(edit rng: random.Rng) -> Text {
  var text = ""
  for _ in 0..=rng.below(20) { text.push("aabbccW  \n"[rng.below(10)]) }
  text
}

// A picture may be narrower than a tile, about as wide as one, or several tiles wide.
pub fn any_width(edit rng: random.Rng) -> Int {
  [1 + rng.below(64), 62 + rng.below(6), 64 + rng.below(140)][rng.below(3)]
}
