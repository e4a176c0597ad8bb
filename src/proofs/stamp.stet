// Lemmas about a stamp's outline, and about adding it to a band a vector at a time.

part of stamp

proof fn has_the_outline(stamp: Stamp, letter: Mask, outlined: Mask, radius: Length) {
  require stamp.width == outlined.width, stamp.width == letter.width + 2 * radius
  require stamp.height == outlined.height, stamp.height == letter.height + 2 * radius
  require every x in 0..stamp.width, y in 0..stamp.height {
    stamp.cover(x, y)
      == Cover { letters: letter.at(x - radius, y - radius), outlined: outlined.at(x, y) }
  }

  require outlined.stays_near(letter, radius)
  require every across in -radius..radius + 1, down in -radius..radius + 1 {
    if is_under_pen(across, down, radius) {
      outlined.includes(letter, radius + across, radius + down)
    }
  }

  claim stamp.is_outlined_by(radius)

  prove stamp.outline_surrounds(radius)
}

// Even the thinnest pen reaches a pixel's eight neighbors.
pub proof fn outlines_neighbors(stamp: Stamp, radius: Int, x: Int, y: Int, across: Int, down: Int) {
  require stamp.is_outlined_by(radius), radius > 0, -1 <= across <= 1, -1 <= down <= 1
  claim stamp.cover(x, y).letters <= stamp.cover(x + across, y + down).outlined <= 255
}

// The band has had the stamp's pixels left of `column` added, and some lines of the next vector.
spec fn is_raised(
  coverage: [u8],
  band: Band,
  stamp: Stamp,
  x: Int,
  y: Int,
  column: Int,
  lines: Int,
) -> Bool {
  every across in 0..band.stride, line in 0..2 * band_height {
    is_done = across - x < column + if line - 2 * y < lines { vector_width } else { 0 }
    level_in(coverage, band.stride, 2 * band_height, across, line) == max(
      band.level(across, line),
      if is_done { stamp.level(across - x, line - 2 * y) } else { 0 },
    )
  }
}

proof fn raises_one_line(
  earlier: [u8],
  later: [u8],
  band: Band,
  stamp: Stamp,
  x: Length,
  y: i32,
  column: Int,
  line: Int,
) {
  spec to = (line + 2 * y) * band.stride + x + column

  require 0 <= column, x + column + 64 <= band.stride, 0 <= line + 2 * y < 2 * band_height
  require earlier.size == 2 * band.stride * band_height, later.size == earlier.size
  require every at in 0..later.size {
    later[at] == max(
      Int(earlier[at]),
      if to <= at < to + 64 { stamp.level(column + at - to, line) } else { 0 },
    )
  }

  require is_raised(earlier, band, stamp, x, y, column, line)

  claim is_raised(later, band, stamp, x, y, column, line + 1)

  // A row's spare bytes keep the vector from reaching the next row.
  run_is_in_one_row(band.stride, 2 * band_height, x + column, line + 2 * y, 64)
}
