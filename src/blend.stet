// Blends letters and their outline into rows of samples.
//
// A painted sample is the letter, the outline and the picture, mixed by the share that each one
// covers, and rounded once. Each step is written so that it becomes one vector instruction on
// 16-bit lanes, and a small change can undo that, so time any edit.

import masks { Lane32 }

// The values that solid letters and a solid outline have in one plane.
pub data Ink { letter: u8, outline: u8 }

// One vector. It holds 64 samples, as 32 pairs.
pub type Lanes = [u16; 32]

pub inline fn lanes_of(lane: fn(Lane32) -> u16) -> Lanes {
  var lanes = [u16(0); 32]
  for k in 0..32 { lanes[k] = lane(k) }
  lanes
}

pub inline fn load_pairs(samples: [u8]) -> Lanes {
  require samples.size == 64

  lanes_of(k => samples.load_le16(2 * k))
}

inline fn store_pairs(edit samples: [u8], pairs: Lanes) {
  require samples.size == 64

  for k in 0..32 { samples.store_le16(2 * k, pairs[k]) }
}

// Returns a sample's shares, in 255ths. The low byte is the picture's, the high byte is the
// letter's, and the outline has the rest.
pub inline fn shares_of(letters: u16, outlined: u16) -> u16 { (outlined ^ 255) | (letters <<% 8) }

// Multiplies two unsigned bytes by two signed ones, and adds the products. The instruction that
// does this clamps, but no sum here is large enough for that to matter.
inline fn dot(unsigned: u16, signed: u16) -> i16 {
  low = i32(u8.wrap(unsigned)) * i32(i8.wrap(signed))
  high = i32(u8.wrap(unsigned >> 8)) * i32(i8.wrap(signed >> 8))
  i16((low + high).clamp(-32_768, 32_767))
}

// A mix starts from the outline, and moves toward the picture and the letter by their shares. These
// are those two, as signed bytes. Flipping a byte's top bit takes 128 from it.
inline fn targets_of(picture: u16, ink: Ink) -> u16 { picture ^ ((u16(ink.letter) << 8) ^ 0x8080) }

// The 128 makes the division by 255, which is a multiplication here, round to the nearest value.
inline fn mix(targets: u16, shares: u16, ink: Ink) -> u16 {
  moved = dot(shares, targets) -% dot(shares, (u16(ink.outline) * 257) ^ 0x8080)
  u16((u32(u16.wrap(moved) +% (u16(ink.outline) * 255 + 128)) * 257) >> 16)
}

// The wrapping operators and the clamp above are what the instructions do. This shows that the
// answer is exact all the same.
pub proof fn mixes_exactly(picture: u8, letters: u8, outlined: u8, ink: Ink) {
  require letters <= outlined

  spec painted = mix(targets_of(picture, ink), shares_of(letters, outlined), ink)
  spec exact =
    picture * (255 - outlined) + ink.letter * letters + ink.outline * (outlined - letters)

  tested claim -127 <= 255 * painted - exact <= 127
  tested claim if outlined == 0 { painted == picture }
  tested claim if letters == 255 { painted == ink.letter }
  tested claim if letters == 0 and outlined == 255 { painted == ink.outline }
}

// Paints 64 samples. The even ones and the odd ones each have their own shares and ink.
pub inline fn paint_pairs(edit samples: [u8], shares: (Lanes, Lanes), inks: (Ink, Ink)) {
  require samples.size == 64

  pairs = load_pairs(samples)
  even = lanes_of(k => targets_of(pairs[k] & 255, inks.0))
  odd = lanes_of(k => targets_of(pairs[k] >> 8, inks.1))
  painted =
    lanes_of(k => mix(even[k], shares.0[k], inks.0) | (mix(odd[k], shares.1[k], inks.1) <<% 8))
  store_pairs(edit samples, painted)
}

// Paints 32 samples.
pub inline fn paint_singles(edit samples: [u8], shares: Lanes, ink: Ink) {
  require samples.size == 32

  targets = lanes_of(k => targets_of(samples[k], ink))
  painted = lanes_of(k => mix(targets[k], shares[k], ink))
  for k in 0..32 { samples[k] = u8.wrap(painted[k]) }
}

// Most fonts have one or two bits to a pixel, so their shares are whole thirds. A pixel's shares
// then fit in four bits, which leaves far less to read on each frame.
//
// This takes the coverages of a pair of pixels. Each is 0, 85, 170 or 255, in which every two bits
// repeat the number of thirds. The left pixel's shares go in bits 0 and 1 of each byte, and the
// right one's in bits 2 and 3, in the same order as their targets.
pub inline fn thirds_of(letters: u16, outlined: u16) -> u16 {
  (~outlined & 0x0c03) | (letters.swap_bytes() & 0x030c)
}

// Each pixel stays in its own byte of the pair, and the letter takes the other one.
inline fn left_targets(pair: u16, ink: Ink) -> u16 { (pair & 0x00ff) | (u16(ink.letter) << 8) }

inline fn right_targets(pair: u16, ink: Ink) -> u16 { (pair & 0xff00) | u16(ink.letter) }

// Returns how far the pixel moves from the outline's value, times the sum of all three shares.
inline fn scaled_move(targets: u16, shares: u16, ink: Ink) -> i16 {
  dot(targets, shares) -% dot(u16(ink.outline) * 257, shares)
}

// Rounds to the nearest value.
inline fn divide(value: i16, divisor: u8) -> i16 {
  require divisor is 3 | 12

  i16.wrap((i32(value) * (32_768 / i32(divisor) + 1) + 16_384) >> 15)
}

// Paints 64 pixels, by the shares in the low four bits of each byte of `thirds`.
pub inline fn paint_thirds(edit samples: [u8], thirds: Lanes, ink: Ink) {
  require samples.size == 64

  pairs = load_pairs(samples)
  left_shares = lanes_of(k => thirds[k] & 0x0303)
  right_shares = lanes_of(k => thirds[k] & 0x0c0c)
  lefts = lanes_of(k => left_targets(pairs[k], ink))
  rights = lanes_of(k => right_targets(pairs[k], ink))

  var left_moves = [i16(0); 32], right_moves = [i16(0); 32]
  for k in 0..32 { left_moves[k] = scaled_move(lefts[k], left_shares[k], ink) }
  for k in 0..32 {
    right_moves[k] = scaled_move(rights[k], right_shares[k], ink)
  }

  for k in 0..32 { left_moves[k] = divide(left_moves[k], 3) }
  for k in 0..32 { right_moves[k] = divide(right_moves[k], 12) }

  // A move may be down, but its low byte is enough to add it to the outline.
  var moves = [u8(0); 64]
  store_pairs(
    edit moves,
    lanes_of(k => (u16.wrap(left_moves[k]) & 255) | (u16.wrap(right_moves[k]) <<% 8)),
  )
  for k in 0..64 { samples[k] = ink.outline +% moves[k] }
}
