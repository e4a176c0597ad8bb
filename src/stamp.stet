// Outlined glyphs, and the band of rows where they're put together into a caption.

part proofs/stamp

import cpu/simd512
import ./cover { Block, Cover, is_whole_thirds }
import ./mask { Length, Mask, is_under_pen, level_in, run_is_in_one_row }

// The number of pixels that one vector holds.
pub const vector_width = 64

// A glyph at its final size. Each row lists how much of each pixel the letter covers, and then how
// much it covers with its outline. Spare bytes at the end let a whole vector be read from anywhere.
pub type Stamp {
  pub readonly width: Length,
  pub readonly height: Length,
  coverage: List<u8>,
  // whether each pixel is clear, solid, or one or two thirds covered
  pub readonly is_in_thirds: Bool,
}
  // Its two masks have the same size.
  claim @coverage.size == 2 * @width * @height + vector_width
  claim every x in 0..@width, y in 0..@height { @cover(x, y).is_valid() }
  claim if @is_in_thirds {
    every x in 0..@width, y in 0..@height { @cover(x, y).is_in_thirds() }
  }

spec fn Stamp.level(self, x: Int, line: Int) -> Int {
  level_in(@coverage, @width, 2 * @height, x, line)
}

pub spec fn Stamp.cover(self, x: Int, y: Int) -> Cover {
  Cover { letters: @level(x, 2 * y), outlined: @level(x, 2 * y + 1) }
}

// Its letter is the enlarged shape, and its outline is what a round pen makes of that.
pub spec fn Stamp.shows(self, shape: Mask, scale: Int, outline: Int) -> Bool {
  scale > 0
    and @width == shape.width * scale + 2 * outline
    and @height == shape.height * scale + 2 * outline
    and @is_outlined_by(outline)
    and every x in 0..@width, y in 0..@height {
      @cover(x, y).letters
        == shape.at((x - outline).floor_div(scale), (y - outline).floor_div(scale))
    }
}

// Each pixel's outline is as solid as the most solid part of the letter that the pen reaches.
pub spec fn Stamp.is_outlined_by(self, radius: Int) -> Bool {
  opaque

  @outline_surrounds(radius) and @outline_stays_near(radius)
}

spec fn Stamp.outline_surrounds(self, radius: Int) -> Bool {
  every x in 0..@width, y in 0..@height, across in -radius..radius + 1, down in -radius
      ..radius + 1 {
    if is_under_pen(across, down, radius) {
      @cover(x + across, y + down).outlined >= @cover(x, y).letters
    }
  }
}

spec fn Stamp.outline_stays_near(self, radius: Int) -> Bool {
  every x in 0..@width, y in 0..@height {
    @cover(x, y).outlined == 0 or any across in -radius..radius + 1, down in -radius..radius + 1 {
      is_under_pen(across, down, radius)
        and @cover(x, y).outlined == @cover(x - across, y - down).letters
    }
  }
}

pub fn Stamp.new(shape: Mask, scale: Length, outline: Length) -> Stamp {
  proved require scale > 0
  claim result.shows(shape, scale, outline)

  enlarged = shape.enlarged(scale)
  outlined = enlarged.outlined(outline)
  (width, height) = (outlined.width, outlined.height)
  var letters = Mask.clear(width, height)
  letters.add(enlarged, outline, outline)
  is_in_thirds = shape.coverage.all(level => level % 85 == 0)

  // The pen's middle draws the letter itself.
  prove is_under_pen(0, 0, outline), outlined.includes(enlarged, outline, outline)

  // Enlarging and outlining only copy the shape's levels.
  prove if is_in_thirds {
    every x in 0..enlarged.width, y in 0..enlarged.height { is_whole_thirds(enlarged.at(x, y)) }
  }

  stamp = Stamp { width, height, coverage: rows_in_turn(letters, outlined), is_in_thirds }
  prove every x in 0..width, y in 0..height {
    stamp.cover(x, y)
      == Cover { letters: enlarged.at(x - outline, y - outline), outlined: outlined.at(x, y) }
  }

  proof has_the_outline(stamp, enlarged, outlined, outline)

  stamp
}

fn rows_in_turn(letters: Mask, outlined: Mask) -> List<u8> {
  spec width = letters.width
  spec height = letters.height

  proved require outlined.width == width, outlined.height == height
  claim result.size == 2 * width * height + vector_width
  claim every x in 0..width, y in 0..height {
    level_in(result, width, 2 * height, x, 2 * y) == letters.at(x, y)
      and level_in(result, width, 2 * height, x, 2 * y + 1) == outlined.at(x, y)
  }

  var coverage = List<u8>()
  coverage.reserve(2 * outlined.coverage.size + vector_width)
  for y in 0..outlined.height {
    invariant coverage.size == 2 * y * width

    coverage.extend(letters.row(y))
    coverage.extend(outlined.row(y))
  }

  coverage.grow_by(vector_width, 0)
  coverage
}

// A caption is put together this many rows at a time, so that the work stays in the nearest cache.
pub const band_height = 16

// Its rows are laid out like a Stamp's. The letters are kept apart from the outlines, so an outline
// never covers the letter beside it.
pub type Band { pub readonly stride: u32, coverage: List<u8> }
  claim @coverage.size == 2 * @stride * band_height
  // No letter covers more than it does with its outline.
  claim every x in 0..@stride, y in 0..band_height { @cover(x, y).is_valid() }

spec fn Band.level(self, x: Int, line: Int) -> Int {
  level_in(@coverage, @stride, 2 * band_height, x, line)
}

pub spec fn Band.cover(self, x: Int, y: Int) -> Cover { cover_in_rows(@coverage, @stride, x, y) }

spec fn cover_in_rows(rows: [u8], stride: Int, x: Int, y: Int) -> Cover {
  opaque

  claim (0 <= x < stride and 0 <= y < band_height) or result == Cover {}

  Cover {
    letters: level_in(rows, stride, 2 * band_height, x, 2 * y),
    outlined: level_in(rows, stride, 2 * band_height, x, 2 * y + 1),
  }
}

pub spec fn Band.block(self, across: Int, down: Int) -> Block {
  Block {
    upper_left: @cover(2 * across, 2 * down),
    upper_right: @cover(2 * across + 1, 2 * down),
    lower_left: @cover(2 * across, 2 * down + 1),
    lower_right: @cover(2 * across + 1, 2 * down + 1),
  }
}

pub spec fn Band.is_clear(self) -> Bool {
  every x in 0..@stride, y in 0..band_height { @cover(x, y) == Cover {} }
}

pub spec fn Band.is_in_thirds(self) -> Bool {
  every x in 0..@stride, y in 0..band_height { @cover(x, y).is_in_thirds() }
}

pub fn Band.new(width: Length) -> Band {
  claim result.stride >= width + vector_width
  claim result.is_clear()

  stride = width.round_up(vector_width) + vector_width
  Band { stride: u32(stride), coverage: List.filled(2 * stride * band_height, u8(0)) }
}

// Adds the part of a stamp that's in the band, with its top left corner at (x, y). Where two shapes
// meet, the more solid one wins.
pub simd fn Band.add(edit self, stamp: Stamp, x: Length, y: i32) {
  proved require x + stamp.width + vector_width <= @stride, -stamp.height < y < band_height
  claim @stride == old @stride
  claim every across in 0..@stride, down in 0..band_height {
    @cover(across, down) == (old self).cover(across, down).joined(stamp.cover(across - x, down - y))
  }

  simd512.enable()
  (first, end) = (max(-Int(y), 0), min(band_height - Int(y), stamp.height))
  edit coverage = @coverage[..]
  (stride, width, source) = (Int(@stride), stamp.width, stamp.coverage[..])
  for column in 0..width by vector_width {
    // The stamp's columns so far have been added.
    invariant is_raised(coverage, old self, stamp, x, y, column, 0)

    count = u8(min(width - column, vector_width))
    var inside = [u8(0); 64]
    for k in 0..64 {
      inside[k] = if u8(k) < count { 255 } else { 0 }
    }

    var from = 2 * first * width + column, to = 2 * (first + y) * stride + x + column
    prove every k in 0..64 {
      inside[k] == if column + k < width { 255 } else { 0 }
    }

    for _line in 2 * first..2 * end {
      invariant from == _line * width + column, to == (_line + 2 * y) * stride + x + column
      invariant is_raised(coverage, old self, stamp, x, y, column, _line)

      // The lanes that are past the stamp's edge add nothing.
      prove every k in 0..64 {
        source[from + k] & inside[k] == stamp.level(column + k, _line)
      }

      spec earlier = coverage
      raise(edit coverage[to..to + 64], source[from..from + 64], inside)
      proof raises_one_line(earlier, coverage, old self, stamp, x, y, column, _line)
      (from, to) = (from + width, to + stride)
    }
  }
}

inline fn raise(edit row: [u8], floor: [u8], inside: [u8; 64]) {
  require row.size == 64, floor.size == 64
  claim every k in 0..64 { row[k] == max((old row)[k], floor[k] & inside[k]) }

  var raised = [u8(0); 64]
  for k in 0..64 { raised[k] = max(row[k], floor[k] & inside[k]) }
  for k in 0..64 { row[k] = raised[k] }
}

// One vector's worth of a row.
pub data Strip { letters: [u8; 64], outlined: [u8; 64] }

pub spec fn Strip.cover(self, x: Int) -> Cover {
  if 0 <= x < 64 { Cover { letters: @letters[x], outlined: @outlined[x] } } else { Cover {} }
}

pub spec fn Strip.is_valid(self) -> Bool {
  every x in 0..64 { @cover(x).is_valid() }
}

pub spec fn Strip.is_in_thirds(self) -> Bool {
  every x in 0..64 { @cover(x).is_in_thirds() }
}

// Returns the pixels from (x, y) on, and leaves them clear.
pub inline fn Band.lift(edit self, x: Length, y: Length) -> Strip {
  proved require x + vector_width <= @stride, y < band_height
  claim @stride == old @stride
  claim every k in 0..64 { result.cover(k) == (old self).cover(x + k, y) }
  claim every across in 0..@stride, down in 0..band_height {
    @cover(across, down)
      == if down == y and x <= across < x + 64 { Cover {} } else { (old self).cover(across, down) }
  }

  prove every k in 0..64 { @level(x + k, 2 * y) <= @level(x + k, 2 * y + 1) } by {
    prove @cover(x + k, y).is_valid()
  }

  at = 2 * y * @stride + x
  letters = lift_row(edit @coverage[at..at + 64])
  Strip { letters, outlined: lift_row(edit @coverage[at + @stride..at + @stride + 64]) }
}

pub spec fn block_of(upper: Strip, lower: Strip, k: Int) -> Block {
  Block {
    upper_left: upper.cover(2 * k),
    upper_right: upper.cover(2 * k + 1),
    lower_left: lower.cover(2 * k),
    lower_right: lower.cover(2 * k + 1),
  }
}

// Lifts 32 blocks, from pixel (x, y) on.
pub inline fn Band.lift_blocks(edit self, x: Length, y: Length) -> (Strip, Strip) {
  proved require x % 2 == 0, y % 2 == 0, x + vector_width <= @stride, y < band_height
  claim @stride == old @stride, result.0.is_valid(), result.1.is_valid()
  claim if (old self).is_in_thirds() {
    @is_in_thirds() and result.0.is_in_thirds() and result.1.is_in_thirds()
  }

  claim every k in 0..32 {
    block_of(result.0, result.1, k) == (old self).block(x / 2 + k, y / 2)
  }

  claim every across: Int, down: Int {
    @block(across, down)
      == if down == y / 2 and x / 2 <= across < x / 2 + 32 {
        Block {}
      } else {
        (old self).block(across, down)
      }
  }

  upper = @lift(x, y)
  (upper, @lift(x, y + 1))
}

inline fn lift_row(edit row: [u8]) -> [u8; 64] {
  require row.size == 64
  claim every k in 0..64 { result[k] == (old row)[k] and row[k] == 0 }

  var lifted = [u8(0); 64]
  for k in 0..64 { lifted[k] = row[k] }
  for k in 0..64 { row[k] = 0 }
  lifted
}
