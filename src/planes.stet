// Says, for claims, which block each byte of a frame belongs to, and what painting does to it.

import ./blend { Ink, blended }
import ./cover { Block }

pub type Plane = y | u | v | uv

pub data Inks { y: Ink, u: Ink, v: Ink }

// A plane whose rows start `stride` bytes apart.
pub spec data Grid { plane: Plane, stride: Int }

pub spec fn Grid.column(self, at: Int) -> Int {
  opaque

  claim if at >= 0 { 0 <= result <= at }

  at % max(@stride, 1)
}

pub spec fn Grid.row(self, at: Int) -> Int {
  opaque

  claim if at >= 0 { 0 <= result <= at }

  at / max(@stride, 1)
}

// These give a byte's block. A row's padding is in blocks that are past the picture's last whole
// one.
pub spec fn Grid.across(self, at: Int) -> Int {
  if @plane is :y | :uv { @column(at) / 2 } else { @column(at) }
}

pub spec fn Grid.down(self, at: Int) -> Int {
  if @plane is :y { @row(at) / 2 } else { @row(at) }
}

// Brightness is blended by its own pixel's cover, and color by the average of its block's.
pub spec fn Grid.painted(self, at: Int, picture: Int, block: Block, inks: Inks) -> Int {
  opaque

  claim if block == Block {} { result == picture }

  (is_left, is_upper) = (@column(at) % 2 == 0, @row(at) % 2 == 0)
  match @plane {
    :y if is_upper =>
      blended(picture, if is_left { block.upper_left } else { block.upper_right }, inks.y)
    :y => blended(picture, if is_left { block.lower_left } else { block.lower_right }, inks.y)
    :u => blended(picture, block.average(), inks.u)
    :v => blended(picture, block.average(), inks.v)
    :uv => blended(picture, block.average(), if is_left { inks.u } else { inks.v })
  }
}
