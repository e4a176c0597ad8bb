// What the tiles' shares stand for.

part of tiles

// A tile, as it came out of the band.
data Tile { corner: Corner, upper: Strip, lower: Strip }

// What the tile has for one of the picture's blocks.
spec fn Tile.block(self, across: Int, down: Int) -> Block {
  if down == @corner.down { block_of(@upper, @lower, across - @corner.across) } else { Block {} }
}

spec fn block_in(tiles: [Tile], across: Int, down: Int) -> Block {
  last = tiles.last() else return Block {}
  last.block(across, down).over(block_in(tiles[..tiles.size - 1], across, down))
}

// Tiles may overlap, but a block would be painted twice if two had something in it.
spec fn Tile.is_new_to(self, tiles: [Tile]) -> Bool {
  every across: Size, down: Size {
    @block(across, down) == Block {} or block_in(tiles, across, down) == Block {}
  }
}

// It has nothing past its first `width` blocks, and those are in the picture.
spec fn Tile.fits(self, width: Int, picture_width: Int) -> Bool {
  2 * (@corner.across + width) <= picture_width
    and every k in width..32 { block_of(@upper, @lower, k) == Block {} }
}

// Each block that was in the `full` band is either still there, or has moved to the tiles.
spec fn Tiles.is_filling(
  self,
  band: Band,
  earlier: Tiles,
  full: Band,
  left: Int,
  top: Int,
) -> Bool {
  @is_like(earlier)
    and band.stride == full.stride
    and (not @is_in_thirds or band.is_in_thirds())
    and (every across: Size, down: Size {
      band.block(across, down) == Block {} or band.block(across, down) == full.block(across, down)
    })
    and every across: Size, down: Size {
      has_moved = band.block(across - left / 2, down - top / 2) == Block {}
      added = if has_moved { full.block(across - left / 2, down - top / 2) } else { Block {} }
      @block(across, down) == added.over(earlier.block(across, down))
    }
}

spec fn shares_at(shares: [Lanes], is_in_thirds: Bool, index: Int) -> [Lanes] {
  (start, end) = if is_in_thirds { (2 * index, 2 * index + 2) } else { (5 * index, 5 * index + 5) }
  if 0 <= start and end <= shares.size { shares[start..end] } else { [] }
}

spec fn has_tile(shares: [Lanes], upper: Strip, lower: Strip) -> Bool {
  opaque

  shares.size > 0
    and has_blocks(shares[0], upper, lower)
    and has_row(shares, 0, upper)
    and has_row(shares, 1, lower)
}

spec fn has_blocks(shares: Lanes, upper: Strip, lower: Strip) -> Bool {
  are_valid(shares)
    and every k in 0..32 { cover_in(shares[k]) == block_of(upper, lower, k).average() }
}

spec fn has_row(shares: [Lanes], row: Int, strip: Strip) -> Bool {
  if row is not 0 | 1 or not strip.is_valid() { return false }
  if shares.size == 2 { return has_thirds(shares[1], row, strip) }
  shares.size == 5 and has_pixels(shares[2 * row + 1], shares[2 * row + 2], strip)
}

spec fn has_thirds(thirds: Lanes, row: Int, strip: Strip) -> Bool {
  every k in 0..32 {
    lane = if row == 0 { thirds[k] } else { thirds[k] >> 4 }
    cover_in_thirds(lane, 0) == strip.cover(2 * k)
      and cover_in_thirds(lane, 1) == strip.cover(2 * k + 1)
  }
}

spec fn has_pixels(even: Lanes, odd: Lanes, strip: Strip) -> Bool {
  every k in 0..32 {
    cover_in(even[k]) == strip.cover(2 * k) and cover_in(odd[k]) == strip.cover(2 * k + 1)
  }
}

spec fn Strides.u_grid(self, block_size: Int) -> Grid {
  grid_of(if block_size == 1 { :u } else { :uv }, self)
}

spec fn Offsets.are_of(self, corner: Corner, strides: Strides, block_size: Int) -> Bool {
  @brightness == 2 * corner.down * strides.brightness + 2 * corner.across
    and @color == corner.down * strides.color + corner.across * block_size
}

spec fn are_located(
  offsets: [Offsets],
  corners: [Corner],
  strides: Strides,
  block_size: Int,
) -> Bool {
  offsets.size == corners.size + lookahead
    and every i, corner in corners { offsets[i].are_of(corner, strides, block_size) }
}

spec fn Tiles.is_ready_for(self, strides: Strides, block_size: BlockSize) -> Bool {
  @located_for == (strides, block_size) and strides.hold(@picture_width, block_size)
}

// These are the tile's offsets and shares, and its rows don't run into the next ones.
spec fn Brush.is_aimed(self, at: Offsets, shares: [Lanes], tile: Tile) -> Bool {
  at.are_of(tile.corner, @strides, @block_size)
    and has_tile(shares, tile.upper, tile.lower)
    and tile.fits(@width, @strides.brightness)
    and (tile.corner.across + @width) * @block_size <= @strides.color
}

spec fn Tile.is_painted_at(
  self,
  at: Int,
  inks: Inks,
  plane: [u8],
  original: [u8],
  grid: Grid,
) -> Bool {
  0 <= at < min(plane.size, original.size)
    and plane[at] == grid.painted(at, original[at], @block(grid.across(at), grid.down(at)), inks)
}

spec fn Tile.is_painted(self, inks: Inks, plane: [u8], original: [u8], grid: Grid) -> Bool {
  opaque

  plane.size == original.size
    and every at in 0..plane.size { @is_painted_at(at, inks, plane, original, grid) }
}

spec fn are_painted(tiles: [Tile], inks: Inks, plane: [u8], original: [u8], grid: Grid) -> Bool {
  opaque

  plane.size == original.size and every at in 0..plane.size {
    plane[at]
      == grid.painted(at, original[at], block_in(tiles, grid.across(at), grid.down(at)), inks)
  }
}

proof fn paints_two_rows(
  tile: Tile,
  width: Width,
  inks: Inks,
  plane: [u8],
  original: [u8],
  grid: Grid,
  upper: Int,
) {
  spec lower = upper + grid.stride

  require grid.plane is :y, plane.size == original.size, tile.fits(width, grid.stride)
  require upper == 2 * tile.corner.down * grid.stride + 2 * tile.corner.across
  require every at in 0..plane.size {
    plane[at]
      == if upper <= at < upper + 2 * width {
        blended(original[at], tile.upper.cover(at - upper), inks.y)
      } else if lower <= at < lower + 2 * width {
        blended(original[at], tile.lower.cover(at - lower), inks.y)
      } else {
        Int(original[at])
      }
  }

  claim tile.is_painted(inks, plane, original, grid)
}

proof fn paints_blocks(
  tile: Tile,
  width: Width,
  inks: Inks,
  plane: [u8],
  original: [u8],
  grid: Grid,
  start: Int,
) {
  spec ink = if grid.plane is :u { inks.u } else { inks.v }

  require grid.plane is :u | :v, plane.size == original.size, tile.fits(width, 2 * grid.stride)
  require start == tile.corner.down * grid.stride + tile.corner.across
  require every at in 0..plane.size {
    cover = block_of(tile.upper, tile.lower, at - start).average()
    plane[at]
      == if start <= at < start + width {
        blended(original[at], cover, ink)
      } else {
        Int(original[at])
      }
  }

  claim tile.is_painted(inks, plane, original, grid)
}

proof fn paints_block_pairs(
  tile: Tile,
  width: Width,
  inks: Inks,
  plane: [u8],
  original: [u8],
  grid: Grid,
  start: Int,
) {
  require grid.plane is :uv, plane.size == original.size, tile.fits(width, grid.stride)
  require start == tile.corner.down * grid.stride + 2 * tile.corner.across
  require every at in 0..plane.size {
    cover = block_of(tile.upper, tile.lower, (at - start) / 2).average()
    ink = if (at - start) % 2 == 0 { inks.u } else { inks.v }
    plane[at]
      == if start <= at < start + 2 * width {
        blended(original[at], cover, ink)
      } else {
        Int(original[at])
      }
  }

  claim tile.is_painted(inks, plane, original, grid)
}
