// Shapes, kept as how much of each pixel they cover.

// A width or a height in pixels. Video formats keep these in 16 bits.
pub type Length = Int where 0 <= it <= 65_535

// How much of a pixel or a block the letters cover, and how much they cover with their outline.
pub spec data Cover { letters: Int = 0, outlined: Int = 0 }

pub spec fn Cover.is_valid(self) -> Bool { 0 <= @letters <= @outlined <= 255 }

pub spec fn Cover.is_in_thirds(self) -> Bool {
  is_whole_thirds(@letters) and is_whole_thirds(@outlined)
}

pub spec fn is_whole_thirds(level: Int) -> Bool { level is 0 | 85 | 170 | 255 }

// The coverage is listed row by row, from 0 for a clear pixel to 255 for a solid one.
pub data Mask { width: Length, height: Length, coverage: List<u8> }
  where coverage.size == width * height

pub fn Mask.clear(width: Length, height: Length) -> Mask {
  Mask { width, height, coverage: List.filled(width * height, u8(0)) }
}

pub fn Mask.row(self, y: Int) -> [u8] { @coverage[y * @width..(y + 1) * @width] }

// Adds a shape with its top left corner at (x, y). Where two shapes meet, the more solid one wins.
pub simd fn Mask.add(edit self, shape: Mask, x: Length, y: Length) {
  require x + shape.width <= @width, y + shape.height <= @height

  for row in 0..shape.height {
    start = (y + row) * @width + x
    raise(edit @coverage[start..start + shape.width], shape.row(row))
  }
}

inline fn raise(edit row: [u8], floor: [u8]) {
  require row.size == floor.size

  for x in 0..row.size { row[x] = max(row[x], floor[x]) }
}

// Returns the shape with each pixel turned into a square of `scale` by `scale`.
pub fn Mask.enlarged(self, scale: Length) -> Mask {
  var coverage = List<u8>()
  for y in 0..@height * scale {
    for pixel in @row(y / scale) { coverage.grow_by(scale, pixel) }
  }

  Mask { width: @width * scale, height: @height * scale, coverage }
}

// Returns the shape together with its outline, in a mask that's `radius` larger on each side.
//
// The pen is a disc of radius + 1/2. The extra half takes in the diagonal neighbors even at radius
// 1, so every block of four that holds part of a letter is covered all over.
pub fn Mask.outlined(self, radius: Length) -> Mask {
  var grown = Mask.clear(@width + 2 * radius, @height + 2 * radius)
  for down in -radius..=radius {
    reach = (radius * radius + radius - down * down).isqrt()
    for across in -reach..=reach { grown.add(self, radius + across, radius + down) }
  }

  grown
}
