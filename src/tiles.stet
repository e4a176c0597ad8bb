// A caption that's ready to paint, as the tiles that have something in them.
//
// A tile is a row of 32 blocks, which is 64 pixels by 2. Tiles are on a grid that starts at the
// picture's left edge, so each row of one is a single cache line if the plane's rows are aligned.

import masks
import cpu/simd512
import ./blend { Ink, Lanes, lanes_of, load_pairs }
import ./mask { Length }
import ./stamp { Band, Strip }

pub data Inks { y: Ink, u: Ink, v: Ink }

// A tile's top left block.
data Corner { across: u16, down: u16 }

// A tile's width in blocks. It's only less than 32 if the whole picture's is.
type Width = Int where 0 <= it <= 32

// Painting mostly waits for the frame's bytes, so it asks for them this many tiles ahead.
const lookahead = 8

// Each tile has a few vectors in `shares`. The first is for its blocks. If the caption is in
// thirds, one more is enough for all its pixels. Otherwise there are four, for the even and the odd
// pixels of its upper row, and then of its lower row.
pub type Tiles {
  inks: Inks,
  width: Width,
  is_in_thirds: Bool,
  corners: List<Corner> = [],
  shares: List<Lanes> = [],
}

inline fn vectors_per_tile(is_in_thirds: Bool) -> Size {
  if is_in_thirds { 2 } else { 5 }
}

pub fn Tiles.new(inks: Inks, picture_width: Length, is_in_thirds: Bool, capacity: Size) -> Tiles {
  var tiles = Tiles { inks, width: min(picture_width / 2, 32), is_in_thirds }
  tiles.corners.reserve(capacity)
  tiles.shares.reserve(capacity * vectors_per_tile(is_in_thirds))
  tiles
}

// Moves the first `height` rows of a band into tiles. Its corner is at pixel (left, top), and each
// tile starts at one of the `columns`, which count from `left`.
pub simd fn Tiles.add(
  edit self,
  edit band: Band,
  left: Length,
  top: Length,
  height: Length,
  columns: [Length],
) {
  simd512.enable()
  for y in 0..height by 2 {
    for x in columns {
      upper = band.lift(x, y)
      lower = band.lift(x, y + 1)
      if masks.bitmask_x64(k => (upper.outlined[k] | lower.outlined[k]) != 0) == 0 { continue }
      @corners.push(Corner { across: u16((left + x) / 2), down: u16((top + y) / 2) })
      @shares.push(block_shares(upper, lower))
      if @is_in_thirds {
        @shares.push(pixel_thirds(upper, lower))
      } else {
        push_pixel_shares(edit @shares, upper)
        push_pixel_shares(edit @shares, lower)
      }
    }
  }
}

// The upper row's shares are in the low four bits of each byte, and the lower row's in the rest.
inline fn pixel_thirds(upper: Strip, lower: Strip) -> Lanes {
  (above, below) = (row_thirds(upper), row_thirds(lower))
  lanes_of(k => above[k] | (below[k] <<% 4))
}

inline fn row_thirds(strip: Strip) -> Lanes {
  (letters, outlined) = (load_pairs(strip.letters), load_pairs(strip.outlined))
  lanes_of(k => blend.thirds_of(letters[k], outlined[k]))
}

inline fn push_pixel_shares(edit shares: List<Lanes>, strip: Strip) {
  (letters, outlined) = (load_pairs(strip.letters), load_pairs(strip.outlined))
  shares.push(lanes_of(k => blend.shares_of(letters[k] & 255, outlined[k] & 255)))
  shares.push(lanes_of(k => blend.shares_of(letters[k] >> 8, outlined[k] >> 8)))
}

inline fn block_shares(upper: Strip, lower: Strip) -> Lanes {
  letters = averages(upper.letters, lower.letters)
  outlined = averages(upper.outlined, lower.outlined)
  lanes_of(k => blend.shares_of(letters[k], outlined[k]))
}

// Returns the average coverage of each block of four pixels.
inline fn averages(upper: [u8; 64], lower: [u8; 64]) -> Lanes {
  (above, below) = (load_pairs(upper), load_pairs(lower))
  lanes_of(k => ((above[k] & 255) + (above[k] >> 8) + (below[k] & 255) + (below[k] >> 8) + 2) / 4)
}

// The number of bytes from the start of one row to the start of the next, in each kind of plane.
pub data Strides { brightness: Size, color: Size }

pub simd fn Tiles.paint_planar(self, edit y: [u8], edit u: [u8], edit v: [u8], strides: Strides) {
  simd512.enable()
  (inks, stride) = (copy @inks, stride_in(u, strides.color))
  @paint(edit y, stride_in(y, strides.brightness), (corner, next, shares, width) => {
    u.prefetch(next.down * stride + next.across)
    v.prefetch(next.down * stride + next.across)
    at = corner.down * stride + corner.across
    padded(edit u[at..at + width], 32, (edit row) => blend.paint_singles(edit row, shares, inks.u))
    padded(edit v[at..at + width], 32, (edit row) => blend.paint_singles(edit row, shares, inks.v))
  })
}

// Like `paint_planar`, for a color plane that has a U and a V for each block.
pub simd fn Tiles.paint_semiplanar(self, edit y: [u8], edit uv: [u8], strides: Strides) {
  simd512.enable()
  (inks, stride) = (copy @inks, stride_in(uv, strides.color))
  @paint(edit y, stride_in(y, strides.brightness), (corner, next, shares, width) => {
    uv.prefetch(next.down * stride + 2 * Int(next.across))
    at = corner.down * stride + 2 * Int(corner.across)
    padded(
      edit uv[at..at + 2 * width],
      64,
      (edit row) => blend.paint_pairs(edit row, (shares, shares), (inks.u, inks.v)),
    )
  })
}

// Paints each tile's brightness, and has `paint_color` do the rest. That's given the tile's corner,
// a later tile's to prefetch, the shares of its blocks and its width.
inline fn Tiles.paint(
  self,
  edit y: [u8],
  stride: Stride,
  paint_color: fn(Corner, Corner, Lanes, Width),
) {
  // Constants give each of the usual cases a loop of its own, with no tests in it.
  match (@width, @is_in_thirds) {
    (32, true) => @paint_as(edit y, stride, 32, true, paint_color)
    (32, false) => @paint_as(edit y, stride, 32, false, paint_color)
    else => @paint_as(edit y, stride, @width, @is_in_thirds, paint_color)
  }
}

inline fn Tiles.paint_as(
  self,
  edit y: [u8],
  stride: Stride,
  width: Width,
  is_in_thirds: Bool,
  paint_color: fn(Corner, Corner, Lanes, Width),
) {
  (ink, corners, count) = (copy @inks.y, @corners[..], vectors_per_tile(is_in_thirds))
  all_shares = @shares[..count * corners.size]
  for index, corner in corners {
    next = corners[min(index + lookahead, corners.size - 1)]
    y.prefetch(2 * (next.down * stride + next.across))
    y.prefetch(2 * (next.down * stride + next.across) + stride)

    shares = all_shares[count * index..count * index + count]
    at = 2 * (corner.down * stride + corner.across)
    padded(edit y[at..at + 2 * width], 64, (edit row) => paint_pixels(edit row, shares, 0, ink))
    padded(
      edit y[at + stride..at + stride + 2 * width],
      64,
      (edit row) => paint_pixels(edit row, shares, 1, ink),
    )
    paint_color(corner, next, shares[0], width)
  }
}

inline fn paint_pixels(edit samples: [u8], shares: [Lanes], row: u8, ink: Ink) {
  if shares.size == vectors_per_tile(true) {
    blend.paint_thirds(edit samples, lanes_of(k => shares[1][k] >> (4 * row)), ink)
  } else {
    blend.paint_pairs(edit samples, (shares[2 * row + 1], shares[2 * row + 2]), (ink, ink))
  }
}

// Has `paint` work on exactly `size` samples, by padding a copy of them if there are fewer.
inline fn padded(edit samples: [u8], size: Size, paint: fn(edit [u8])) {
  if samples.size == size { return paint(edit samples) }
  var whole = [u8(0); 64]
  whole[..samples.size].copy_from(samples)
  paint(edit whole[..size])
  samples.copy_from(whole[..samples.size])
}

// No plane that fits in memory is this large. Saying so saves testing each offset for overflow.
type Stride = Int where 0 <= it < 1 << 46

// A stride can only be longer than its plane if there's just one row, and then it isn't used.
inline fn stride_in(plane: [u8], stride: Size) -> Stride { min(stride, plane.size) }
