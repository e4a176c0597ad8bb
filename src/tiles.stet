// A caption that's ready to paint, as the tiles that have something in them.
//
// A tile is a row of 32 blocks, which is 64 pixels by 2. Tiles are on a grid that starts at the
// picture's left edge, so each row of one is a single cache line if the plane's rows are aligned.

import masks
import cpu/simd512
import ./blend { Ink, Lanes, lanes_of, load_pairs }
import ./mask { Length }
import ./stamp { Band, Strip }

pub data Inks { y: Ink, u: Ink, v: Ink }

// A tile's top left block.
data Corner { across: u16, down: u16 }

// Where a tile starts in each kind of plane.
data Offsets { brightness: Size, color: Size }

// A tile's width in blocks. It's only less than 32 if the whole picture's is.
type Width = Int where 0 <= it <= 32

// Painting mostly waits for memory, so it asks for the frame's bytes and the shares this many
// tiles ahead.
const lookahead = 16

// Each tile has a few vectors in `shares`. The first is for its blocks. If the caption is in
// thirds, one more is enough for all its pixels. Otherwise there are four, for the even and the odd
// pixels of its upper row, and then of its lower row.
//
// `offsets` is for the planes that were painted last, whose strides and block size are
// `located_for`.
pub type Tiles {
  inks: Inks,
  width: Width,
  is_in_thirds: Bool,
  corners: List<Corner> = [],
  shares: List<Lanes> = [],
  offsets: List<Offsets> = [],
  located_for: (Strides, u8)? = none,
}

inline fn vectors_per_tile(is_in_thirds: Bool) -> Size {
  if is_in_thirds { 2 } else { 5 }
}

pub fn Tiles.new(inks: Inks, picture_width: Length, is_in_thirds: Bool, capacity: Size) -> Tiles {
  var tiles = Tiles { inks, width: min(picture_width / 2, 32), is_in_thirds }
  tiles.corners.reserve(capacity)
  tiles.shares.reserve(capacity * vectors_per_tile(is_in_thirds))
  tiles
}

// Moves the first `height` rows of a band into tiles. Its corner is at pixel (left, top), and each
// tile starts at one of the `columns`, which count from `left`.
pub simd fn Tiles.add(
  edit self,
  edit band: Band,
  left: Length,
  top: Length,
  height: Length,
  columns: [Length],
) {
  simd512.enable()
  for y in 0..height by 2 {
    for x in columns {
      upper = band.lift(x, y)
      lower = band.lift(x, y + 1)
      if masks.bitmask_x64(k => (upper.outlined[k] | lower.outlined[k]) != 0) == 0 { continue }
      @corners.push(Corner { across: u16((left + x) / 2), down: u16((top + y) / 2) })
      @shares.push(block_shares(upper, lower))
      if @is_in_thirds {
        @shares.push(pixel_thirds(upper, lower))
      } else {
        push_pixel_shares(edit @shares, upper)
        push_pixel_shares(edit @shares, lower)
      }
    }
  }
}

// The upper row's shares are in the low four bits of each byte, and the lower row's in the rest.
inline fn pixel_thirds(upper: Strip, lower: Strip) -> Lanes {
  (above, below) = (row_thirds(upper), row_thirds(lower))
  lanes_of(k => above[k] | (below[k] <<% 4))
}

inline fn row_thirds(strip: Strip) -> Lanes {
  (letters, outlined) = (load_pairs(strip.letters), load_pairs(strip.outlined))
  lanes_of(k => blend.thirds_of(letters[k], outlined[k]))
}

inline fn push_pixel_shares(edit shares: List<Lanes>, strip: Strip) {
  (letters, outlined) = (load_pairs(strip.letters), load_pairs(strip.outlined))
  shares.push(lanes_of(k => blend.shares_of(letters[k] & 255, outlined[k] & 255)))
  shares.push(lanes_of(k => blend.shares_of(letters[k] >> 8, outlined[k] >> 8)))
}

inline fn block_shares(upper: Strip, lower: Strip) -> Lanes {
  letters = averages(upper.letters, lower.letters)
  outlined = averages(upper.outlined, lower.outlined)
  lanes_of(k => blend.shares_of(letters[k], outlined[k]))
}

// Returns the average coverage of each block of four pixels.
inline fn averages(upper: [u8; 64], lower: [u8; 64]) -> Lanes {
  (above, below) = (load_pairs(upper), load_pairs(lower))
  lanes_of(k => ((above[k] & 255) + (above[k] >> 8) + (below[k] & 255) + (below[k] >> 8) + 2) / 4)
}

// The number of bytes from the start of one row to the start of the next, in each kind of plane.
pub data Strides { brightness: Size, color: Size }

pub simd fn Tiles.paint_planar(
  edit self,
  edit y: [u8],
  edit u: [u8],
  edit v: [u8],
  strides: Strides,
) {
  simd512.enable()
  @locate(strides, 1)
  @paint(edit y, strides.brightness, (at, later, shares, width, inks) => {
    u.prefetch(later)
    v.prefetch(later)
    padded(edit u[at..at + width], 32, (edit row) => blend.paint_singles(edit row, shares, inks.0))
    padded(edit v[at..at + width], 32, (edit row) => blend.paint_singles(edit row, shares, inks.1))
  })
}

// Like `paint_planar`, for a color plane that has a U and a V for each block.
pub simd fn Tiles.paint_semiplanar(edit self, edit y: [u8], edit uv: [u8], strides: Strides) {
  simd512.enable()
  @locate(strides, 2)
  @paint(edit y, strides.brightness, (at, later, shares, width, inks) => {
    uv.prefetch(later)
    padded(
      edit uv[at..at + 2 * width],
      64,
      (edit row) => blend.paint_pairs(edit row, (shares, shares), inks),
    )
  })
}

// Works out where each tile is in the planes, unless they're laid out as the last frame's were. A
// block takes `block_size` bytes of its color plane.
fn Tiles.locate(edit self, strides: Strides, block_size: u8) {
  if @located_for == (strides, block_size) { return }
  @located_for = (strides, block_size)
  @offsets.clear()
  @offsets.reserve(@corners.size + lookahead)
  for corner in @corners {
    @offsets.push(Offsets {
      brightness: 2 * (corner.down * strides.brightness + corner.across),
      color: corner.down * strides.color + Int(corner.across) * block_size,
    })
  }

  // These give the last tiles something harmless to prefetch.
  @offsets.grow_by(lookahead, @offsets.last() else Offsets { brightness: 0, color: 0 })
}

// Paints each tile's brightness, and has `paint_color` do the rest. That's given the tile's offset,
// a later one to prefetch, the shares of its blocks, its width, and the inks for U and V.
inline fn Tiles.paint(
  self,
  edit y: [u8],
  stride: Size,
  paint_color: fn(Size, Size, Lanes, Width, (Ink, Ink)),
) {
  // Constants give each of the usual cases a loop of its own, with no tests in it. One product
  // drops out of each color sample's mix if the outline is black, white or gray.
  (u, v) = (copy @inks.u, copy @inks.v)
  if @width < 32 {
    @paint_as(edit y, stride, @width, @is_in_thirds, (u, v), paint_color)
  } else if not @is_in_thirds {
    @paint_as(edit y, stride, 32, false, (u, v), paint_color)
  } else if u.outline == 128 and v.outline == 128 {
    @paint_as(
      edit y,
      stride,
      32,
      true,
      (Ink { ..u, outline: 128 }, Ink { ..v, outline: 128 }),
      paint_color,
    )
  } else {
    @paint_as(edit y, stride, 32, true, (u, v), paint_color)
  }
}

inline fn Tiles.paint_as(
  self,
  edit y: [u8],
  stride: Size,
  width: Width,
  is_in_thirds: Bool,
  color_inks: (Ink, Ink),
  paint_color: fn(Size, Size, Lanes, Width, (Ink, Ink)),
) {
  (ink, count, step) = (copy @inks.y, @corners.size, vectors_per_tile(is_in_thirds))
  (offsets, all_shares) = (@offsets[..count + lookahead], @shares[..step * count])
  for index in 0..count {
    (at, later) = (copy offsets[index], copy offsets[index + lookahead])
    shares = all_shares[step * index..step * index + step]
    y.prefetch(later.brightness)
    y.prefetch(later.brightness + stride)

    // Asking for one lane takes one instruction, where a whole vector would take two.
    for vector in 0..step { shares[0].prefetch(32 * (step * lookahead + vector)) }

    (upper, lower) = (at.brightness, at.brightness + stride)
    padded(
      edit y[upper..upper + 2 * width],
      64,
      (edit row) => paint_pixels(edit row, shares, 0, ink),
    )
    padded(
      edit y[lower..lower + 2 * width],
      64,
      (edit row) => paint_pixels(edit row, shares, 1, ink),
    )
    paint_color(at.color, later.color, shares[0], width, color_inks)
  }
}

inline fn paint_pixels(edit samples: [u8], shares: [Lanes], row: u8, ink: Ink) {
  if shares.size == vectors_per_tile(true) {
    blend.paint_thirds(edit samples, lanes_of(k => shares[1][k] >> (4 * row)), ink)
  } else {
    blend.paint_pairs(edit samples, (shares[2 * row + 1], shares[2 * row + 2]), (ink, ink))
  }
}

// Has `paint` work on exactly `size` samples, by padding a copy of them if there are fewer.
inline fn padded(edit samples: [u8], size: Size, paint: fn(edit [u8])) {
  if samples.size == size { return paint(edit samples) }
  var whole = [u8(0); 64]
  whole[..samples.size].copy_from(samples)
  paint(edit whole[..size])
  samples.copy_from(whole[..samples.size])
}
