// A caption that's ready to paint, as the tiles that have something in them.
//
// A tile is a row of 32 blocks, which is 64 pixels by 2. Tiles are on a grid that starts at the
// picture's left edge, so each row of one is a single cache line if the plane's rows are aligned.

import masks
import cpu/simd512
import ./blend { Ink, Lanes, load_pairs, paint_pairs, paint_singles, shares_of }
import ./mask { Length }
import ./stamp { Band, Strip }

pub data Inks { y: Ink, u: Ink, v: Ink }

// A tile's top left block.
data Corner { across: u16, down: u16 }

// A tile's width in blocks. It's only less than 32 if the whole picture's is.
type Width = Int where 0 <= it <= 32

// Painting mostly waits for the frame's bytes, so it asks for them this many tiles ahead.
const lookahead = 8

// Each tile has its blocks' shares in `blocks`. In `pixels` it has four more vectors of shares: for
// the even and the odd pixels of its upper row, and then of its lower row.
pub type Tiles {
  inks: Inks,
  width: Width,
  corners: List<Corner> = [],
  blocks: List<Lanes> = [],
  pixels: List<[Lanes; 4]> = [],
}

pub fn Tiles.new(inks: Inks, picture_width: Length, capacity: Size) -> Tiles {
  var tiles = Tiles { inks, width: min(picture_width / 2, 32) }
  tiles.corners.reserve(capacity)
  tiles.blocks.reserve(capacity)
  tiles.pixels.reserve(capacity)
  tiles
}

// Moves the first `height` rows of a band into tiles. Its corner is at pixel (left, top), and each
// tile starts at one of the `columns`, which count from `left`.
pub simd fn Tiles.add(
  edit self,
  edit band: Band,
  left: Length,
  top: Length,
  height: Length,
  columns: [Length],
) {
  simd512.enable()
  for y in 0..height by 2 {
    for x in columns {
      upper = band.lift(x, y)
      lower = band.lift(x, y + 1)
      if masks.bitmask_x64(k => (upper.outlined[k] | lower.outlined[k]) != 0) == 0 { continue }
      @corners.push(Corner { across: u16((left + x) / 2), down: u16((top + y) / 2) })
      @blocks.push(block_shares(upper, lower))
      (above, below) = (pixel_shares(upper), pixel_shares(lower))
      @pixels.push([above.0, above.1, below.0, below.1])
    }
  }
}

inline fn pixel_shares(strip: Strip) -> (Lanes, Lanes) {
  (letters, outlined) = (load_pairs(strip.letters), load_pairs(strip.outlined))
  var even = [u16(0); 32], odd = [u16(0); 32]
  for k in 0..32 {
    even[k] = shares_of(letters[k] & 255, outlined[k] & 255)
    odd[k] = shares_of(letters[k] >> 8, outlined[k] >> 8)
  }

  (even, odd)
}

inline fn block_shares(upper: Strip, lower: Strip) -> Lanes {
  letters = averages(upper.letters, lower.letters)
  outlined = averages(upper.outlined, lower.outlined)
  var shares = [u16(0); 32]
  for k in 0..32 { shares[k] = shares_of(letters[k], outlined[k]) }
  shares
}

// Returns the average coverage of each block of four pixels.
inline fn averages(upper: [u8; 64], lower: [u8; 64]) -> Lanes {
  (above, below) = (load_pairs(upper), load_pairs(lower))
  var blocks = [u16(0); 32]
  for k in 0..32 {
    blocks[k] = ((above[k] & 255) + (above[k] >> 8) + (below[k] & 255) + (below[k] >> 8) + 2) / 4
  }

  blocks
}

// The number of bytes from the start of one row to the start of the next, in each kind of plane.
pub data Strides { brightness: Size, color: Size }

pub simd fn Tiles.paint_planar(self, edit y: [u8], edit u: [u8], edit v: [u8], strides: Strides) {
  simd512.enable()
  (inks, stride) = (copy @inks, stride_in(u, strides.color))
  @paint(edit y, strides.brightness, (corner, next, shares, width) => {
    u.prefetch(next.down * stride + next.across)
    v.prefetch(next.down * stride + next.across)
    at = corner.down * stride + corner.across
    padded(edit u[at..at + width], 32, (edit row) => paint_singles(edit row, shares, inks.u))
    padded(edit v[at..at + width], 32, (edit row) => paint_singles(edit row, shares, inks.v))
  })
}

// Like `paint_planar`, for a color plane that has a U and a V for each block.
pub simd fn Tiles.paint_semiplanar(self, edit y: [u8], edit uv: [u8], strides: Strides) {
  simd512.enable()
  (inks, stride) = (copy @inks, stride_in(uv, strides.color))
  @paint(edit y, strides.brightness, (corner, next, shares, width) => {
    uv.prefetch(next.down * stride + 2 * Int(next.across))
    at = corner.down * stride + 2 * Int(corner.across)
    padded(
      edit uv[at..at + 2 * width],
      64,
      (edit row) => paint_pairs(edit row, (shares, shares), (inks.u, inks.v)),
    )
  })
}

// Paints each tile's brightness, and has `paint_color` do the rest. That's given the tile's corner,
// a later tile's to prefetch, the shares of its blocks and its width.
inline fn Tiles.paint(
  self,
  edit y: [u8],
  stride: Size,
  paint_color: fn(Corner, Corner, Lanes, Width),
) {
  // A constant gives the usual case a loop of its own, with no tests in it.
  if @width == 32 {
    @paint_as(edit y, stride_in(y, stride), 32, paint_color)
  } else {
    @paint_as(edit y, stride_in(y, stride), @width, paint_color)
  }
}

inline fn Tiles.paint_as(
  self,
  edit y: [u8],
  stride: Stride,
  width: Width,
  paint_color: fn(Corner, Corner, Lanes, Width),
) {
  corners = @corners[..]
  (ink, blocks, pixels) = (copy @inks.y, @blocks[..corners.size], @pixels[..corners.size])
  for index, corner in corners {
    next = corners[min(index + lookahead, corners.size - 1)]
    y.prefetch(2 * (next.down * stride + next.across))
    y.prefetch(2 * (next.down * stride + next.across) + stride)
    for row in 0..2 {
      at = 2 * (corner.down * stride + corner.across) + row * stride
      shares = (pixels[index][2 * row], pixels[index][2 * row + 1])
      padded(
        edit y[at..at + 2 * width],
        64,
        (edit samples) => paint_pairs(edit samples, shares, (ink, ink)),
      )
    }

    paint_color(corner, next, blocks[index], width)
  }
}

// Has `paint` work on exactly `size` samples, by padding a copy of them if there are fewer.
inline fn padded(edit samples: [u8], size: Size, paint: fn(edit [u8])) {
  if samples.size == size { return paint(edit samples) }
  var whole = [u8(0); 64]
  whole[..samples.size].copy_from(samples)
  paint(edit whole[..size])
  samples.copy_from(whole[..samples.size])
}

// No plane that fits in memory is this large. Saying so saves testing each offset for overflow.
type Stride = Int where 0 <= it < 1 << 46

// A stride can only be longer than its plane if there's just one row, and then it isn't used.
inline fn stride_in(plane: [u8], stride: Size) -> Stride { min(stride, plane.size) }
