// Blends a caption into one plane of a frame. Brightness and color go through the same code, each
// with masks of its own resolution.

import ./mask { Length, Mask }

// How much of each sample the letters cover, and how much the letters and their outline cover.
pub data Shapes { letters: Mask, outlined: Mask }
  where letters.width == outlined.width and letters.height == outlined.height

// Returns the shapes for the color planes, which have one sample for each block of four pixels.
pub fn Shapes.by_block(self) -> Shapes {
  Shapes { letters: @letters.by_block(), outlined: @outlined.by_block() }
}

// The values that solid letters and a solid outline have in one plane.
pub data Ink { letter: u8, outline: u8 }

// A painted sample is the letter, the outline and the picture, mixed by the share that each one
// covers, and rounded once. Shares are counted in 255ths, so every step fits in 16 bits. All but
// the last step is the same on every frame, and is done in advance.

inline fn picture_share(letters: u8, outlined: u8) -> u8 { 255 - max(letters, outlined) }

// The 127 makes the division in `mix` round to the nearest value.
inline fn ink_part(letters: u8, outlined: u8, ink: Ink) -> u16 {
  rim = max(letters, outlined) - letters
  u16(ink.letter) * u16(letters) +% u16(ink.outline) * u16(rim) +% 127
}

inline fn mix(picture: u8, share: u8, ink: u16) -> u8 {
  u8.wrap((u16(picture) * u16(share) +% ink) / 255)
}

// The wrapping operators above save guards in the inner loops. This shows that they never wrap.
pub proof fn mixes_exactly(picture: u8, letters: u8, outlined: u8, ink: Ink) {
  spec painted = mix(picture, picture_share(letters, outlined), ink_part(letters, outlined, ink))
  spec covered = max(letters, outlined)
  spec exact = picture * (255 - covered) + ink.letter * letters + ink.outline * (covered - letters)

  claim -127 <= 255 * painted - exact <= 127
  claim if letters == 0 and outlined == 0 { painted == picture }
  claim if letters == 255 { painted == ink.letter }
  claim if letters == 0 and outlined == 255 { painted == ink.outline }
}

// Part of a row that has something to paint.
data Run { row: Length, start: Length, size: Length }

// What a caption does to one plane, without the clear parts of its box. `shares` and `inks` have
// an item for each sample of each run in turn.
pub type Layer { runs: List<Run>, shares: List<u8>, inks: List<u16> }

// The number of samples that one vector holds.
const lanes = 32

pub simd fn Layer.new(shapes: Shapes, ink: Ink) -> Layer {
  runs = find_runs(shapes.outlined)
  size = runs.sum(run => run.size)
  var shares = List.filled(size, u8(0)), inks = List.filled(size, u16(0)), at: Size = 0
  for run in runs {
    letters = shapes.letters.row(run.row)[run.start..run.start + run.size]
    outlined = shapes.outlined.row(run.row)[run.start..run.start + run.size]
    prepare_run(
      edit shares[at..at + run.size],
      edit inks[at..at + run.size],
      letters,
      outlined,
      ink,
    )
    at += run.size
  }

  Layer { runs, shares, inks }
}

fn find_runs(mask: Mask) -> List<Run> {
  var runs = List<Run>()
  for row in 0..mask.height {
    first = mask.row(row).find_where(coverage => coverage != 0) else continue
    last = mask.row(row).find_last_where(coverage => coverage != 0) else first

    // Taking in a few clear samples costs less than painting the last few one at a time.
    size = min((last + 1 - first).round_up(lanes), mask.width)
    runs.push(Run { row, start: min(first, mask.width - size), size })
  }

  runs
}

inline fn prepare_run(
  edit shares: [u8],
  edit inks: [u16],
  letters: [u8],
  outlined: [u8],
  ink: Ink,
) {
  require inks.size == shares.size, letters.size == shares.size, outlined.size == shares.size

  for at in 0..shares.size {
    shares[at] = picture_share(letters[at], outlined[at])
    inks[at] = ink_part(letters[at], outlined[at], ink)
  }
}

// Paints the layer with its top left corner at sample (x, y). Each row of the plane starts `stride`
// bytes after the one above.
pub simd fn Layer.paint(self, edit plane: [u8], stride: Size, x: Length, y: Length) {
  var at: Size = 0
  for run in @runs {
    (start, end) = ((y + run.row) * stride + x + run.start, at + run.size)
    paint_run(edit plane[start..start + run.size], @shares[at..end], @inks[at..end])
    at = end
  }
}

inline fn paint_run(edit samples: [u8], shares: [u8], inks: [u16]) {
  require shares.size == samples.size, inks.size == samples.size

  for at in 0..samples.size { samples[at] = mix(samples[at], shares[at], inks[at]) }
}

// Paints two layers of the same shapes into a plane that has a U and a V at each position.
pub simd fn paint_pairs(u: Layer, v: Layer, edit plane: [u8], stride: Size, x: Length, y: Length) {
  var at: Size = 0
  for run in u.runs {
    (start, end) = ((y + run.row) * stride + 2 * (x + run.start), at + run.size)
    paint_run_of_pairs(
      edit plane[start..start + 2 * run.size],
      u.shares[at..end],
      u.inks[at..end],
      v.inks[at..end],
    )
    at = end
  }
}

inline fn paint_run_of_pairs(edit pairs: [u8], shares: [u8], u: [u16], v: [u16]) {
  require pairs.size == 2 * shares.size, u.size == shares.size, v.size == shares.size

  for at in 0..shares.size {
    pairs[2 * at] = mix(pairs[2 * at], shares[at], u[at])
    pairs[2 * at + 1] = mix(pairs[2 * at + 1], shares[at], v[at])
  }
}
