// A caption that's ready to paint, as the tiles that have something in them.
//
// A tile is a row of 32 blocks, which is 64 pixels by 2. Tiles are on a grid that starts at the
// picture's left edge, so each row of one is a single cache line if the plane's rows are aligned.

part proofs/tiles

import masks
import cpu/simd512
import ./blend { Ink, Lanes, are_valid, blended, cover_in, cover_in_thirds, lanes_of, load_pairs }
import ./cover { Block, Cover }
import ./mask { Length }
import ./planes { Grid, Inks, Plane }
import ./stamp { Band, Strip, band_height, block_of }

// A tile's top left block.
data Corner { across: u16, down: u16 }

// Where a tile starts in each kind of plane.
data Offsets { brightness: Size, color: Size }

// A tile's width in blocks. It's only less than 32 if the whole picture's is.
type Width = Int where 0 <= it <= 32

// How many bytes a block takes in its color plane.
type BlockSize = u8 where 1 <= it <= 2

// Painting mostly waits for memory, so it asks for the frame's bytes and the shares this many
// tiles ahead.
const lookahead = 16

// Each tile has a few vectors in `shares`. The first is for its blocks. If the caption is in
// thirds, one more is enough for all its pixels. Otherwise there are four, for the even and the odd
// pixels of its upper row, and then of its lower row.
//
// `offsets` is for the planes that were painted last, whose strides and block size are
// `located_for`. `lifted` has the coverages that each tile's shares were made from.
pub type Tiles {
  pub readonly inks: Inks,
  pub readonly picture_width: Length,
  pub readonly width: Width,
  pub readonly is_in_thirds: Bool,
  corners: List<Corner> = [],
  shares: List<Lanes> = [],
  offsets: List<Offsets> = [],
  located_for: (Strides, BlockSize)? = none,
  lifted: ProofOnly<List<Tile>> = proof_only([]),
}
  claim @width == min(@picture_width / 2, 32)
  claim @corners.size == @lifted.size,
    @shares.size == vectors_per_tile(@is_in_thirds) * @lifted.size
  claim every index, tile in @lifted {
    @corners.get(index) == tile.corner
      and tile.fits(@width, @picture_width)
      and tile.is_new_to(@lifted[..index])
  }
  claim every index, tile in @lifted {
    has_tile(shares_at(@shares, @is_in_thirds, index), tile.upper, tile.lower)
  }
  claim if @located_for is some((strides, block_size)) {
    are_located(@offsets, @corners, strides, block_size)
  }

// What the caption covers of one of the picture's blocks.
pub spec fn Tiles.block(self, across: Int, down: Int) -> Block { block_in(@lifted, across, down) }

pub spec fn Tiles.is_like(self, other: Tiles) -> Bool {
  @inks == other.inks
    and @picture_width == other.picture_width
    and @is_in_thirds == other.is_in_thirds
}

inline fn vectors_per_tile(is_in_thirds: Bool) -> Size {
  if is_in_thirds { 2 } else { 5 }
}

pub fn Tiles.new(inks: Inks, picture_width: Length, is_in_thirds: Bool, capacity: Size) -> Tiles {
  claim result.inks == inks,
    result.picture_width == picture_width,
    result.is_in_thirds == is_in_thirds
  claim every across: Size, down: Size { result.block(across, down) == Block {} }

  var tiles = Tiles { inks, picture_width, width: min(picture_width / 2, 32), is_in_thirds }
  tiles.corners.reserve(capacity)
  tiles.shares.reserve(capacity * vectors_per_tile(is_in_thirds))
  tiles
}

// Moves the first `height` rows of a band into tiles. Its corner is at pixel (left, top), and each
// tile starts at one of the `columns`, which count from `left`.
pub simd fn Tiles.add(
  edit self,
  edit band: Band,
  left: Length,
  top: Length,
  height: Length,
  columns: [Length],
) {
  proved require left % 2 == 0, top % 2 == 0, height % 2 == 0, height <= band_height
  proved require if @is_in_thirds { band.is_in_thirds() }
  proved require every x in columns {
    x % 2 == 0 and x + 64 <= band.stride and left + x + 2 * @width <= @picture_width
  }

  // All that's in the band is within reach of those tiles, and below any earlier ones.
  proved require every across: Size, down: Size {
    band.block(across, down) == Block {}
      or (2 * down < height and any x in columns { x <= 2 * across < x + 2 * @width })
  }

  proved require every across: Size, down: Size {
    band.block(across, down) == Block {} or left + 2 * across + 2 <= @picture_width
  }

  proved require every across: Size, down: Size {
    2 * down < top or @block(across, down) == Block {}
  }

  claim @is_like(old self), band.stride == old band.stride, band.is_clear()
  claim every across: Size, down: Size {
    @block(across, down)
      == (old band).block(across - left / 2, down - top / 2).over((old self).block(across, down))
  }

  simd512.enable()
  for row in 0..height / 2 {
    invariant @is_filling(band, old self, old band, left, top)
    invariant every across: Size, down: Size { down >= row or band.block(across, down) == Block {} }

    for done, x in columns {
      invariant @is_filling(band, old self, old band, left, top)
      invariant every across: Size, down: Size {
        down >= row or band.block(across, down) == Block {}
      }

      invariant every k in 0..done, across in columns[k] / 2..columns[k] / 2 + 32 {
        band.block(across, row) == Block {}
      }

      @add_tile(edit band, x, 2 * row, Corner {
        across: u16((left + x) / 2),
        down: u16(top / 2 + row),
      })
    }
  }

  prove every x in 0..band.stride, y in 0..band_height { band.cover(x, y) == Cover {} } by {
    prove band.block(x / 2, y / 2) == Block {}
  }
}

// Moves the band's tile at pixel (x, y) to this corner of the picture, unless it's empty.
inline fn Tiles.add_tile(edit self, edit band: Band, x: Length, y: Length, corner: Corner) {
  spec left = corner.across - x / 2
  spec top = corner.down - y / 2

  proved require x % 2 == 0, y % 2 == 0, x + 64 <= band.stride, y < band_height
  proved require 2 * (corner.across + @width) <= @picture_width
  proved require if @is_in_thirds { band.is_in_thirds() }
  proved require every k in 0..32 {
    band.block(x / 2 + k, y / 2) == Block {}
      or (k < @width and @block(corner.across + k, corner.down) == Block {})
  }

  claim @is_like(old self), band.stride == old band.stride
  claim if @is_in_thirds { band.is_in_thirds() }
  claim every across: Int, down: Int {
    band.block(across, down)
      == if down == y / 2 and x / 2 <= across < x / 2 + 32 {
        Block {}
      } else {
        (old band).block(across, down)
      }
  }

  claim every across: Size, down: Size {
    is_in_tile = down == corner.down and corner.across <= across < corner.across + 32
    added = if is_in_tile { (old band).block(across - left, down - top) } else { Block {} }
    @block(across, down) == added.over((old self).block(across, down))
  }

  (upper, lower) = band.lift_blocks(x, y)
  if is_clear(upper, lower) { return }
  @push(corner, upper, lower)
}

inline fn is_clear(upper: Strip, lower: Strip) -> Bool {
  proved require upper.is_valid(), lower.is_valid()
  claim if result {
    every k in 0..32 { block_of(upper, lower, k) == Block {} }
  }

  masks.bitmask_x64(k => (upper.outlined[k] | lower.outlined[k]) != 0) == 0
}

inline fn Tiles.push(edit self, corner: Corner, upper: Strip, lower: Strip) {
  spec tile = Tile { corner, upper, lower }

  proved require upper.is_valid(),
    lower.is_valid(),
    tile.fits(@width, @picture_width),
    tile.is_new_to(@lifted)
  proved require if @is_in_thirds { upper.is_in_thirds() and lower.is_in_thirds() }
  claim @is_like(old self), @lifted == old @lifted + [tile]

  push_shares(edit @shares, upper, lower, @is_in_thirds)

  @corners.push(corner)
  @lifted = proof_only(@lifted + [tile])
  @located_for = none
}

inline fn push_shares(edit shares: List<Lanes>, upper: Strip, lower: Strip, is_in_thirds: Bool) {
  proved require upper.is_valid(), lower.is_valid()
  proved require if is_in_thirds { upper.is_in_thirds() and lower.is_in_thirds() }
  claim shares.size == old shares.size + vectors_per_tile(is_in_thirds),
    (old shares).is_prefix_of(shares)
  claim has_tile(shares[old shares.size..], upper, lower)

  shares.push(block_shares(upper, lower))
  if is_in_thirds {
    shares.push(pixel_thirds(upper, lower))
  } else {
    push_pixel_shares(edit shares, upper)
    push_pixel_shares(edit shares, lower)
  }
}

// The upper row's shares are in the low four bits of each byte, and the lower row's in the rest.
inline fn pixel_thirds(upper: Strip, lower: Strip) -> Lanes {
  proved require upper.is_in_thirds(), lower.is_in_thirds()
  claim has_thirds(result, 0, upper), has_thirds(result, 1, lower)

  (above, below) = (row_thirds(upper), row_thirds(lower))
  prove every k in 0..32 {
    both = above[k] | (below[k] <<% 4)
    every side in 0..2 {
      cover_in_thirds(both, side) == cover_in_thirds(above[k], side)
        and cover_in_thirds(both >> 4, side) == cover_in_thirds(below[k], side)
    }
  }

  lanes_of(k => above[k] | (below[k] <<% 4))
}

inline fn row_thirds(strip: Strip) -> Lanes {
  proved require strip.is_in_thirds()
  claim has_thirds(result, 0, strip), every k in 0..32 { result[k] & 0xf0f0 == 0 }

  (letters, outlined) = (load_pairs(strip.letters), load_pairs(strip.outlined))
  lanes_of(k => blend.thirds_of(letters[k], outlined[k]))
}

inline fn push_pixel_shares(edit shares: List<Lanes>, strip: Strip) {
  claim shares.size == old shares.size + 2, (old shares).is_prefix_of(shares)
  claim has_pixels(shares[shares.size - 2], shares[shares.size - 1], strip)

  (letters, outlined) = (load_pairs(strip.letters), load_pairs(strip.outlined))
  shares.push(lanes_of(k => blend.shares_of(letters[k] & 255, outlined[k] & 255)))
  shares.push(lanes_of(k => blend.shares_of(letters[k] >> 8, outlined[k] >> 8)))
}

inline fn block_shares(upper: Strip, lower: Strip) -> Lanes {
  proved require upper.is_valid(), lower.is_valid()
  claim has_blocks(result, upper, lower)

  letters = averages(upper.letters, lower.letters)
  outlined = averages(upper.outlined, lower.outlined)
  lanes_of(k => blend.shares_of(letters[k], outlined[k]))
}

// Returns the average coverage of each block of four pixels.
inline fn averages(upper: [u8; 64], lower: [u8; 64]) -> Lanes {
  claim every k in 0..32 {
    result[k] == (upper[2 * k] + upper[2 * k + 1] + lower[2 * k] + lower[2 * k + 1] + 2) / 4
  }

  (above, below) = (load_pairs(upper), load_pairs(lower))
  lanes_of(k => ((above[k] & 255) + (above[k] >> 8) + (below[k] & 255) + (below[k] >> 8) + 2) / 4)
}

// The number of bytes from the start of one row to the start of the next, in each kind of plane.
pub data Strides { brightness: Size, color: Size }

pub spec fn grid_of(plane: Plane, strides: Strides) -> Grid {
  Grid { plane, stride: if plane is :y { strides.brightness } else { strides.color } }
}

// The rows don't overlap.
internal spec fn Strides.hold(self, picture_width: Int, block_size: Int) -> Bool {
  @brightness >= picture_width and @color >= picture_width / 2 * block_size
}

// Each byte of the plane has been painted once, by what the caption covers of its block.
pub spec fn Tiles.has_painted(self, plane: [u8], original: [u8], grid: Grid) -> Bool {
  plane.size == original.size and every at in 0..plane.size {
    plane[at] == grid.painted(at, original[at], @block(grid.across(at), grid.down(at)), @inks)
  }
}

pub spec fn Tiles.has_same_caption(self, other: Tiles) -> Bool {
  @is_like(other) and @lifted == other.lifted
}

pub simd fn Tiles.paint_planar(
  edit self,
  edit y: [u8],
  edit u: [u8],
  edit v: [u8],
  strides: Strides,
) {
  proved require strides.hold(@picture_width, 1)
  claim @has_same_caption(old self)
  claim @has_painted(y, old y, grid_of(:y, strides))
  claim @has_painted(u, old u, grid_of(:u, strides)), @has_painted(v, old v, grid_of(:v, strides))

  simd512.enable()
  @locate(strides, 1)
  @paint(edit y, edit u, edit v, strides, 1)
}

// Like `paint_planar`, for a color plane that has a U and a V for each block.
pub simd fn Tiles.paint_semiplanar(edit self, edit y: [u8], edit uv: [u8], strides: Strides) {
  proved require strides.hold(@picture_width, 2)
  claim @has_same_caption(old self)
  claim @has_painted(y, old y, grid_of(:y, strides)),
    @has_painted(uv, old uv, grid_of(:uv, strides))

  simd512.enable()
  @locate(strides, 2)
  var no_v = List<u8>()
  @paint(edit y, edit uv, edit no_v, strides, 2)
}

// Works out where each tile is in the planes, unless they're laid out as the last frame's were.
fn Tiles.locate(edit self, strides: Strides, block_size: BlockSize) {
  claim @has_same_caption(old self), @located_for == (strides, block_size)

  if @located_for == (strides, block_size) { return }
  @located_for = (strides, block_size)
  @offsets.clear()
  @offsets.reserve(@corners.size + lookahead)
  for index, corner in @corners {
    invariant @offsets.size == index,
      every i in 0..index { @offsets[i].are_of(@corners[i], strides, block_size) }

    @offsets.push(Offsets {
      brightness: 2 * (corner.down * strides.brightness + corner.across),
      color: corner.down * strides.color + Int(corner.across) * block_size,
    })
  }

  // These give the last tiles something harmless to prefetch.
  @offsets.grow_by(lookahead, @offsets.last() else Offsets { brightness: 0, color: 0 })
}

// If a block takes two bytes, `u` has both of them and `v` is empty.
inline fn Tiles.paint(
  self,
  edit y: [u8],
  edit u: [u8],
  edit v: [u8],
  strides: Strides,
  block_size: BlockSize,
) {
  proved require @is_ready_for(strides, block_size), block_size == 1 or v.size == 0
  claim are_painted(@lifted, @inks, y, old y, grid_of(:y, strides))
  claim are_painted(@lifted, @inks, u, old u, strides.u_grid(block_size))
  claim are_painted(@lifted, @inks, v, old v, grid_of(:v, strides))

  // Constants give each of the usual cases a loop of its own, with no tests in it. One product
  // drops out of each color sample's mix if the outline is black, white or gray.
  brush = Brush { strides, block_size, width: @width, is_in_thirds: @is_in_thirds, inks: @inks }
  if @width < 32 {
    @paint_with(edit y, edit u, edit v, brush)
  } else if not @is_in_thirds {
    @paint_with(edit y, edit u, edit v, Brush { ..brush, width: 32, is_in_thirds: false })
  } else if @inks.u.outline == 128 and @inks.v.outline == 128 {
    inks = Inks {
      y: @inks.y,
      u: Ink { ..@inks.u, outline: 128 },
      v: Ink { ..@inks.v, outline: 128 },
    }

    @paint_with(edit y, edit u, edit v, Brush { ..brush, width: 32, is_in_thirds: true, inks })
  } else {
    @paint_with(edit y, edit u, edit v, Brush { ..brush, width: 32, is_in_thirds: true })
  }
}

// What's the same for all of a caption's tiles.
data Brush { strides: Strides, block_size: BlockSize, width: Width, is_in_thirds: Bool, inks: Inks }

inline fn Tiles.paint_with(self, edit y: [u8], edit u: [u8], edit v: [u8], brush: Brush) {
  spec y_grid = grid_of(:y, brush.strides)
  spec u_grid = brush.strides.u_grid(brush.block_size)
  spec v_grid = grid_of(:v, brush.strides)

  proved require @is_ready_for(brush.strides, brush.block_size),
    brush.block_size == 1 or v.size == 0
  proved require brush.width == @width, brush.is_in_thirds == @is_in_thirds, brush.inks == @inks
  claim are_painted(@lifted, @inks, y, old y, y_grid)
  claim are_painted(@lifted, @inks, u, old u, u_grid)
  claim are_painted(@lifted, @inks, v, old v, v_grid)

  (stride, count, step) =
    (brush.strides.brightness, @corners.size, vectors_per_tile(brush.is_in_thirds))
  (offsets, all_shares) = (@offsets[..count + lookahead], @shares[..step * count])
  for index in 0..count {
    invariant are_painted(@lifted[..index], @inks, y, old y, y_grid)
    invariant are_painted(@lifted[..index], @inks, u, old u, u_grid)
    invariant are_painted(@lifted[..index], @inks, v, old v, v_grid)

    (at, later) = (copy offsets[index], copy offsets[index + lookahead])
    shares = all_shares[step * index..step * index + step]
    tile: ProofOnly<Tile> = proof_only(@lifted[index])
    y.prefetch(later.brightness)
    y.prefetch(later.brightness + stride)

    // Asking for one lane takes one instruction, where a whole vector would take two.
    for vector in 0..step { shares[0].prefetch(32 * (step * lookahead + vector)) }

    brush.paint_brightness(edit y, at, shares, tile)
    u.prefetch(later.color)
    if brush.block_size == 2 {
      brush.paint_uv(edit u, at, shares, tile)
    } else {
      v.prefetch(later.color)
      brush.paint_u_or_v(edit u, :u, at, shares, tile)
      brush.paint_u_or_v(edit v, :v, at, shares, tile)
    }
  }
}

inline fn Brush.paint_brightness(
  self,
  edit y: [u8],
  at: Offsets,
  shares: [Lanes],
  tile: ProofOnly<Tile>,
) {
  spec grid = grid_of(:y, @strides)

  proved require @is_aimed(at, shares, tile)
  claim tile.is_painted(@inks, y, old y, grid)

  (upper, lower, size) = (at.brightness, at.brightness + @strides.brightness, 2 * @width)
  paint_row(edit y[upper..upper + size], shares, 0, @inks.y, proof_only(tile.upper))
  paint_row(edit y[lower..lower + size], shares, 1, @inks.y, proof_only(tile.lower))
  proof paints_two_rows(tile, @width, @inks, y, old y, grid, upper)
}

inline fn paint_row(
  edit samples: [u8],
  shares: [Lanes],
  row: u8,
  ink: Ink,
  strip: ProofOnly<Strip>,
) {
  proved require samples.size <= 64, has_row(shares, row, strip)
  claim every x in 0..samples.size { samples[x] == blended((old samples)[x], strip.cover(x), ink) }

  padded(edit samples, 64, (edit whole) => if shares.size == vectors_per_tile(true) {
    blend.paint_thirds(edit whole, lanes_of(k => shares[1][k] >> (4 * row)), ink)
  } else {
    blend.paint_pairs(edit whole, (shares[2 * row + 1], shares[2 * row + 2]), (ink, ink))
  })
}

inline fn Brush.paint_u_or_v(
  self,
  edit samples: [u8],
  plane: Plane,
  at: Offsets,
  shares: [Lanes],
  tile: ProofOnly<Tile>,
) {
  proved require @is_aimed(at, shares, tile), @block_size == 1, plane is :u | :v
  claim tile.is_painted(@inks, samples, old samples, grid_of(plane, @strides))

  ink = if plane is :u { @inks.u } else { @inks.v }
  padded(
    edit samples[at.color..at.color + @width],
    32,
    (edit row) => blend.paint_singles(edit row, shares[0], ink),
  )
  proof paints_blocks(tile, @width, @inks, samples, old samples, grid_of(plane, @strides), at.color)
}

inline fn Brush.paint_uv(self, edit uv: [u8], at: Offsets, shares: [Lanes], tile: ProofOnly<Tile>) {
  proved require @is_aimed(at, shares, tile), @block_size == 2
  claim tile.is_painted(@inks, uv, old uv, grid_of(:uv, @strides))

  padded(
    edit uv[at.color..at.color + 2 * @width],
    64,
    (edit row) => blend.paint_pairs(edit row, (shares[0], shares[0]), (@inks.u, @inks.v)),
  )
  proof paints_block_pairs(tile, @width, @inks, uv, old uv, grid_of(:uv, @strides), at.color)
}

// Has `paint` work on exactly `size` samples, by padding a copy of them if there are fewer.
inline fn padded(edit samples: [u8], size: Size, paint: fn(edit [u8])) {
  if samples.size == size { return paint(edit samples) }
  var whole = [u8(0); 64]
  whole[..samples.size].copy_from(samples)
  paint(edit whole[..size])
  samples.copy_from(whole[..samples.size])
}
