// What the tiles' shares stand for.

part of tiles

// A tile, as it came out of the band.
data Tile { corner: Corner, upper: Strip, lower: Strip }

// What the tile has for one of the picture's blocks.
spec fn Tile.block(self, across: Int, down: Int) -> Block {
  if down == @corner.down { block_of(@upper, @lower, across - @corner.across) } else { Block {} }
}

spec fn block_in(tiles: [Tile], across: Int, down: Int) -> Block {
  last = tiles.last() else return Block {}
  last.block(across, down).over(block_in(tiles[..tiles.size - 1], across, down))
}

// Tiles may overlap, but a block would be painted twice if two had something in it.
spec fn Tile.is_new_to(self, tiles: [Tile]) -> Bool {
  every across: Size, down: Size {
    @block(across, down) == Block {} or block_in(tiles, across, down) == Block {}
  }
}

// It has nothing past its first `width` blocks, and those are in the picture.
spec fn Tile.fits(self, width: Int, picture_width: Int) -> Bool {
  2 * (@corner.across + width) <= picture_width
    and every k in width..32 { block_of(@upper, @lower, k) == Block {} }
}

// Each block that was in the `full` band is either still there, or has moved to the tiles.
spec fn Tiles.is_filling(
  self,
  band: Band,
  earlier: Tiles,
  full: Band,
  left: Int,
  top: Int,
) -> Bool {
  @is_like(earlier)
    and band.stride == full.stride
    and (not @is_in_thirds or band.is_in_thirds())
    and (every across: Size, down: Size {
      band.block(across, down) == Block {} or band.block(across, down) == full.block(across, down)
    })
    and every across: Size, down: Size {
      has_moved = band.block(across - left / 2, down - top / 2) == Block {}
      added = if has_moved { full.block(across - left / 2, down - top / 2) } else { Block {} }
      @block(across, down) == added.over(earlier.block(across, down))
    }
}

spec fn shares_at(shares: [Lanes], is_in_thirds: Bool, index: Int) -> [Lanes] {
  (start, end) = if is_in_thirds { (2 * index, 2 * index + 2) } else { (5 * index, 5 * index + 5) }
  if 0 <= start and end <= shares.size { shares[start..end] } else { [] }
}

spec fn has_tile(shares: [Lanes], upper: Strip, lower: Strip) -> Bool {
  opaque

  shares.size > 0
    and has_blocks(shares[0], upper, lower)
    and has_row(shares, 0, upper)
    and has_row(shares, 1, lower)
}

spec fn has_blocks(shares: Lanes, upper: Strip, lower: Strip) -> Bool {
  are_valid(shares)
    and every k in 0..32 { cover_in(shares[k]) == block_of(upper, lower, k).average() }
}

spec fn has_row(shares: [Lanes], row: Int, strip: Strip) -> Bool {
  if row is not 0 | 1 or not strip.is_valid() { return false }
  if shares.size == 2 { return has_thirds(shares[1], row, strip) }
  shares.size == 5 and has_pixels(shares[2 * row + 1], shares[2 * row + 2], strip)
}

spec fn has_thirds(thirds: Lanes, row: Int, strip: Strip) -> Bool {
  every k in 0..32 {
    lane = if row == 0 { thirds[k] } else { thirds[k] >> 4 }
    cover_in_thirds(lane, 0) == strip.cover(2 * k)
      and cover_in_thirds(lane, 1) == strip.cover(2 * k + 1)
  }
}

spec fn has_pixels(even: Lanes, odd: Lanes, strip: Strip) -> Bool {
  every k in 0..32 {
    cover_in(even[k]) == strip.cover(2 * k) and cover_in(odd[k]) == strip.cover(2 * k + 1)
  }
}

proof fn packs_two_rows(above: u16, below: u16) {
  spec both = above | (below <<% 4)

  require above & 0xf0f0 == 0, below & 0xf0f0 == 0

  claim cover_in_thirds(both, 0) == cover_in_thirds(above, 0),
    cover_in_thirds(both, 1) == cover_in_thirds(above, 1)
  claim cover_in_thirds(both >> 4, 0) == cover_in_thirds(below, 0),
    cover_in_thirds(both >> 4, 1) == cover_in_thirds(below, 1)
}
