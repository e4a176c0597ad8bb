// Blends a caption into one plane of a frame. Brightness and color go through the same code, each
// with masks of its own resolution.

import ./mask { Length, Mask }

// How much of each sample the letters cover, and how much the letters and their outline cover.
pub data Shapes { letters: Mask, outlined: Mask }
  where letters.width == outlined.width and letters.height == outlined.height

// Returns the shapes for the color planes, which have one sample for each block of four pixels.
pub fn Shapes.by_block(self) -> Shapes {
  Shapes { letters: @letters.by_block(), outlined: @outlined.by_block() }
}

// Part of a row that has something to paint.
data Run { row: Length, start: Length, size: Length }

// Shapes without their clear parts, which are about half of a caption's box. The coverage of each
// run follows that of the one before.
pub type Stencil { runs: List<Run>, letters: List<u8>, outlined: List<u8> }

// The number of samples that one vector holds.
const lanes = 32

pub simd fn Stencil.new(shapes: Shapes) -> Stencil {
  var stencil = Stencil { runs: [], letters: [], outlined: [] }
  for row in 0..shapes.outlined.height {
    outlined = shapes.outlined.row(row)
    first = outlined.find_where(coverage => coverage != 0) else continue
    last = outlined.find_last_where(coverage => coverage != 0) else first

    // Taking in a few clear samples costs less than painting the last few one at a time.
    size = min((last + 1 - first).round_up(lanes), outlined.size)
    start = min(first, outlined.size - size)
    stencil.runs.push(Run { row, start, size })
    stencil.letters.extend(shapes.letters.row(row)[start..start + size])
    stencil.outlined.extend(outlined[start..start + size])
  }

  stencil
}

// The values that solid letters and a solid outline have in one plane.
pub data Ink { letter: u8, outline: u8 }

// Mixes the letter, the outline and the picture by the share of the sample that each one covers,
// and rounds once. The shares add up to 255, so every step fits in 16 bits.
inline fn mix(picture: u8, letters: u8, outlined: u8, ink: Ink) -> u8 {
  claim if letters == 0 and outlined == 0 { result == picture }
  claim if letters == 255 { result == ink.letter }
  claim if letters == 0 and outlined == 255 { result == ink.outline }

  covered = max(letters, outlined)
  sum = u16(picture) * u16(255 - covered)
    +% u16(ink.letter) * u16(letters)
    +% u16(ink.outline) * u16(covered - letters)
  u8.wrap((sum +% 127) / 255)
}

// Paints the stencil with its top left corner at sample (x, y). Each row of the plane starts
// `stride` bytes after the one above.
pub simd fn paint(
  edit plane: [u8],
  stride: Size,
  x: Length,
  y: Length,
  stencil: Stencil,
  ink: Ink,
) {
  var at: Size = 0
  for run in stencil.runs {
    start = (y + run.row) * stride + x + run.start
    (letters, outlined) = (stencil.letters[at..at + run.size], stencil.outlined[at..at + run.size])
    paint_row(edit plane[start..start + run.size], letters, outlined, ink)
    at += run.size
  }
}

inline fn paint_row(edit samples: [u8], letters: [u8], outlined: [u8], ink: Ink) {
  require letters.size == samples.size, outlined.size == samples.size

  for at in 0..samples.size {
    samples[at] = mix(samples[at], letters[at], outlined[at], ink)
  }
}

// Like `paint`, for a plane that has a U and a V side by side at each position.
pub simd fn paint_pairs(
  edit plane: [u8],
  stride: Size,
  x: Length,
  y: Length,
  stencil: Stencil,
  u: Ink,
  v: Ink,
) {
  var at: Size = 0
  for run in stencil.runs {
    start = (y + run.row) * stride + 2 * (x + run.start)
    (letters, outlined) = (stencil.letters[at..at + run.size], stencil.outlined[at..at + run.size])
    paint_row_of_pairs(edit plane[start..start + 2 * run.size], letters, outlined, u, v)
    at += run.size
  }
}

inline fn paint_row_of_pairs(edit pairs: [u8], letters: [u8], outlined: [u8], u: Ink, v: Ink) {
  require pairs.size == 2 * letters.size, outlined.size == letters.size

  for at in 0..letters.size {
    pairs[2 * at] = mix(pairs[2 * at], letters[at], outlined[at], u)
    pairs[2 * at + 1] = mix(pairs[2 * at + 1], letters[at], outlined[at], v)
  }
}
