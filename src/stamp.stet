// Outlined glyphs, and the band of rows where they're put together into a caption.

import cpu/simd512
import ./mask { Length, Mask }

// The number of pixels that one vector holds.
pub const vector_width = 64

// A glyph at its final size. Each row lists how much of each pixel the letter covers, and then how
// much it covers with its outline. Spare bytes at the end let a whole vector be read from anywhere.
pub type Stamp {
  width: Length,
  pub readonly height: Length,
  coverage: List<u8>,
  // whether each pixel is clear, solid, or one or two thirds covered
  pub readonly is_in_thirds: Bool,
}

pub fn Stamp.new(shape: Mask, scale: Length, outline: Length) -> Stamp {
  enlarged = shape.enlarged(scale)
  outlined = enlarged.outlined(outline)
  var letters = Mask.clear(outlined.width, outlined.height), coverage = List<u8>()
  letters.add(enlarged, outline, outline)
  coverage.reserve(2 * outlined.coverage.size + vector_width)
  for y in 0..outlined.height {
    coverage.extend(letters.row(y))
    coverage.extend(outlined.row(y))
  }

  coverage.grow_by(vector_width, 0)
  is_in_thirds = shape.coverage.all(level => level % 85 == 0)
  Stamp { width: outlined.width, height: outlined.height, coverage, is_in_thirds }
}

// A caption is put together this many rows at a time, so that the work stays in the nearest cache.
pub const band_height = 16

// Its rows are laid out like a Stamp's. The letters are kept apart from the outlines, so an outline
// never covers the letter beside it.
pub type Band { stride: u32, coverage: List<u8> }

pub fn Band.new(width: Length) -> Band {
  stride = width.round_up(vector_width) + vector_width
  Band { stride: u32(stride), coverage: List.filled(2 * stride * band_height, u8(0)) }
}

// Adds the part of a stamp that's in the band, with its top left corner at (x, y). Where two shapes
// meet, the more solid one wins.
pub simd fn Band.add(edit self, stamp: Stamp, x: Length, y: i32) {
  simd512.enable()
  (first, end) = (max(-Int(y), 0), min(band_height - Int(y), stamp.height))
  edit coverage = @coverage[..]
  (stride, width, source) = (Int(@stride), stamp.width, stamp.coverage[..])
  for column in 0..width by vector_width {
    count = u8(min(width - column, vector_width))
    var inside = [u8(0); 64]
    for k in 0..64 {
      inside[k] = if u8(k) < count { 255 } else { 0 }
    }

    var from = 2 * first * width + column, to = 2 * (first + y) * stride + x + column
    for _ in 2 * first..2 * end {
      raise(edit coverage[to..to + 64], source[from..from + 64], inside)
      (from, to) = (from + width, to + stride)
    }
  }
}

inline fn raise(edit row: [u8], floor: [u8], inside: [u8; 64]) {
  require row.size == 64, floor.size == 64

  var raised = [u8(0); 64]
  for k in 0..64 { raised[k] = max(row[k], floor[k] & inside[k]) }
  for k in 0..64 { row[k] = raised[k] }
}

// One vector's worth of a row.
pub data Strip { letters: [u8; 64], outlined: [u8; 64] }

// Returns the pixels from (x, y) on, and leaves them clear.
pub inline fn Band.lift(edit self, x: Length, y: Length) -> Strip {
  at = 2 * y * @stride + x
  letters = lift_row(edit @coverage[at..at + 64])
  Strip { letters, outlined: lift_row(edit @coverage[at + @stride..at + @stride + 64]) }
}

inline fn lift_row(edit row: [u8]) -> [u8; 64] {
  require row.size == 64

  var lifted = [u8(0); 64]
  for k in 0..64 { lifted[k] = row[k] }
  for k in 0..64 { row[k] = 0 }
  lifted
}
