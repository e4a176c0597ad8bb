// Shapes, kept as how much of each pixel they cover.

// A width or a height in pixels. Video formats keep these in 16 bits.
pub type Length = Int where 0 <= it <= 65_535

// The coverage is listed row by row, from 0 for a clear pixel to 255 for a solid one.
pub data Mask { width: Length, height: Length, coverage: List<u8> }
  where coverage.size == width * height

// A pixel of some rows that are listed in turn. Whatever is outside them is clear.
pub spec fn level_in(rows: [u8], width: Int, height: Int, x: Int, y: Int) -> Int {
  if 0 <= x < width and 0 <= y < height { Int(rows.get(y * width + x) else 0) } else { 0 }
}

// A run of bytes that stays in one row has only that row's pixels.
pub proof fn run_is_in_one_row(width: Int, height: Int, left: Int, row: Int, size: Int) {
  require 0 <= left <= width - size, 0 <= row < height
  claim every x in 0..width, y in 0..height {
    0 <= y * width + x < width * height
      and (y == row or not 0 <= y * width + x - (row * width + left) < size)
  }
}

internal spec fn Mask.at(self, x: Int, y: Int) -> Int { level_in(@coverage, @width, @height, x, y) }

pub fn Mask.clear(width: Length, height: Length) -> Mask {
  claim result.width == width, result.height == height
  claim every x in 0..width, y in 0..height { result.at(x, y) == 0 }

  Mask { width, height, coverage: List.filled(width * height, u8(0)) }
}

pub fn Mask.row(self, y: Int) -> [u8] { @coverage[y * @width..(y + 1) * @width] }

// Adds a shape with its top left corner at (x, y). Where two shapes meet, the more solid one wins.
pub simd fn Mask.add(edit self, shape: Mask, x: Length, y: Length) {
  require x + shape.width <= @width, y + shape.height <= @height
  claim @width == old @width, @height == old @height
  claim every across in 0..@width, down in 0..@height {
    @at(across, down) == max((old self).at(across, down), shape.at(across - x, down - y))
  }

  for row in 0..shape.height {
    invariant every across in 0..@width, down in 0..@height {
      @at(across, down) == max(
        (old self).at(across, down),
        if down < y + row { shape.at(across - x, down - y) } else { 0 },
      )
    }

    start = (y + row) * @width + x
    raise(edit @coverage[start..start + shape.width], shape.row(row))
  }
}

inline fn raise(edit row: [u8], floor: [u8]) {
  require row.size == floor.size
  claim every x in 0..row.size { row[x] == max((old row)[x], floor[x]) }

  for x in 0..row.size { row[x] = max(row[x], floor[x]) }
}

// Returns the shape with each pixel turned into a square of `scale` by `scale`.
pub fn Mask.enlarged(self, scale: Length) -> Mask {
  spec width = @width * scale

  claim result.width == width, result.height == @height * scale
  claim every x in 0..result.width, y in 0..result.height {
    result.at(x, y) == @at(x / scale, y / scale)
  }

  var coverage = List<u8>()
  for y in 0..@height * scale {
    invariant coverage.size == y * width
    invariant every x in 0..width, above in 0..y {
      coverage.get(above * width + x) == @at(x / scale, above / scale)
    }

    spec earlier = coverage
    for done, pixel in @row(y / scale) {
      invariant coverage.size == earlier.size + done * scale, earlier.is_prefix_of(coverage)
      invariant every x in 0..done * scale {
        coverage[earlier.size + x] == @at(x / scale, y / scale)
      }

      coverage.grow_by(scale, pixel)
    }
  }

  Mask { width: @width * scale, height: @height * scale, coverage }
}

// The point is within radius + 1/2 of the pen's middle.
pub spec fn is_under_pen(across: Int, down: Int, radius: Int) -> Bool {
  4 * (across * across + down * down) < (2 * radius + 1) * (2 * radius + 1)
}

// Returns the shape together with its outline, in a mask that's `radius` larger on each side.
//
// The pen is a disc of radius + 1/2. The extra half takes in the diagonal neighbors even at radius
// 1, so every block of four that holds part of a letter is covered all over.
pub fn Mask.outlined(self, radius: Length) -> Mask {
  claim result.width == @width + 2 * radius, result.height == @height + 2 * radius

  // Each pixel is as solid as the most solid one that the pen reaches from there, and no more.
  claim every across in -radius..radius + 1, down in -radius..radius + 1 {
    if is_under_pen(across, down, radius) { result.includes(self, radius + across, radius + down) }
  }

  claim result.stays_near(self, radius)

  var grown = Mask.clear(@width + 2 * radius, @height + 2 * radius)
  for down in -radius..radius + 1 {
    invariant every across in -radius..radius + 1, above in -radius..down {
      if is_under_pen(across, above, radius) {
        grown.includes(self, radius + across, radius + above)
      }
    }

    reach = (radius * radius + radius - down * down).isqrt()
    prove every across in -radius..radius + 1 {
      is_under_pen(across, down, radius) == (-reach <= across <= reach)
    }

    for across in -reach..reach + 1 {
      invariant grown.width == @width + 2 * radius,
        grown.height == @height + 2 * radius,
        grown.stays_near(self, radius)
      invariant every left in -radius..radius + 1, above in -radius..down + 1 {
        if is_under_pen(left, above, radius) and (above < down or left < across) {
          grown.includes(self, radius + left, radius + above)
        }
      }

      grown.add(self, radius + across, radius + down)
    }
  }

  grown
}

// The mask is at least as solid as the shape, with the shape's corner at (left, top).
internal spec fn Mask.includes(self, shape: Mask, left: Int, top: Int) -> Bool {
  every x in 0..@width, y in 0..@height { @at(x, y) >= shape.at(x - left, y - top) }
}

internal spec fn Mask.stays_near(self, shape: Mask, radius: Int) -> Bool {
  every x in 0..@width, y in 0..@height {
    @at(x, y) == 0 or any across in -radius..radius + 1, down in -radius..radius + 1 {
      is_under_pen(across, down, radius)
        and @at(x, y) == shape.at(x - radius - across, y - radius - down)
    }
  }
}
