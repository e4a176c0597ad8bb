// Blends letters and their outline into rows of samples.
//
// A painted sample is the letter, the outline and the picture, mixed by the share that each one
// covers, and rounded once. Each step is written so that it becomes one vector instruction on
// 16-bit lanes, and a small change can undo that, so time any edit.

part proofs/blend

import masks { Lane32 }
import ./cover { Cover }

// The values that solid letters and a solid outline have in one plane.
pub data Ink { letter: u8, outline: u8 }

// The nearest value to the exact mix. There are no ties, since 255 is odd.
pub spec fn blended(picture: Int, cover: Cover, ink: Ink) -> Int {
  opaque

  claim if cover == Cover {} { result == picture }

  exact = picture * (255 - cover.outlined)
    + ink.letter * cover.letters
    + ink.outline * (cover.outlined - cover.letters)
  (exact + 127).floor_div(255)
}

// One vector. It holds 64 samples, as 32 pairs.
pub type Lanes = [u16; 32]

pub inline fn lanes_of(lane: fn(Lane32) -> u16) -> Lanes {
  var lanes = [u16(0); 32]
  for k in 0..32 { lanes[k] = lane(k) }
  lanes
}

pub inline fn load_pairs(samples: [u8]) -> Lanes {
  require samples.size == 64
  claim every k in 0..32 { result[k] == samples[2 * k] + 256 * samples[2 * k + 1] }

  lanes_of(k => samples.load_le16(2 * k))
}

inline fn store_pairs(edit samples: [u8], pairs: Lanes) {
  require samples.size == 64
  claim every at in 0..64 {
    samples[at] == u8.wrap(if at % 2 == 0 { pairs[at / 2] } else { pairs[at / 2] >> 8 })
  }

  for k in 0..32 { samples.store_le16(2 * k, pairs[k]) }
}

// Returns a sample's shares, in 255ths. The low byte is the picture's, the high byte is the
// letter's, and the outline has the rest.
pub inline fn shares_of(letters: u16, outlined: u16) -> u16 {
  claim if letters <= 255 and outlined <= 255 { cover_in(result) == Cover { letters, outlined } }

  (outlined ^ 255) | (letters <<% 8)
}

pub spec fn cover_in(shares: u16) -> Cover {
  Cover { letters: shares / 256, outlined: 255 - shares % 256 }
}

pub spec fn are_valid(shares: Lanes) -> Bool {
  every k in 0..32 { cover_in(shares[k]).is_valid() }
}

// Multiplies two unsigned bytes by two signed ones, and adds the products. The instruction that
// does this clamps, but no sum here is large enough for that to matter.
inline fn dot(unsigned: u16, signed: u16) -> i16 {
  low = i32(u8.wrap(unsigned)) * i32(i8.wrap(signed))
  high = i32(u8.wrap(unsigned >> 8)) * i32(i8.wrap(signed >> 8))
  i16((low + high).clamp(-32_768, 32_767))
}

// A mix starts from the outline, and moves toward the picture and the letter by their shares. These
// are those two, as signed bytes. Flipping a byte's top bit takes 128 from it.
inline fn targets_of(picture: u16, ink: Ink) -> u16 { picture ^ ((u16(ink.letter) << 8) ^ 0x8080) }

inline fn mix(targets: u16, shares: u16, ink: Ink) -> u16 {
  rounded(dot(shares, targets) -% dot(shares, (u16(ink.outline) * 257) ^ 0x8080), ink.outline)
}

// Adds a move in 255ths to the outline. The 128 makes the division, which is a multiplication here,
// round to the nearest value.
inline fn rounded(move: i16, outline: u8) -> u16 {
  u16((u32(u16.wrap(move) +% (u16(outline) * 255 + 128)) * 257) >> 16)
}

// Paints 64 samples. The even ones and the odd ones each have their own shares and ink.
pub inline fn paint_pairs(edit samples: [u8], shares: (Lanes, Lanes), inks: (Ink, Ink)) {
  require samples.size == 64
  claim if are_valid(shares.0) and are_valid(shares.1) {
    every at in 0..64 {
      (lanes, ink) = if at % 2 == 0 { (shares.0, inks.0) } else { (shares.1, inks.1) }
      samples[at] == blended((old samples)[at], cover_in(lanes[at / 2]), ink)
    }
  }

  pairs = load_pairs(samples)
  even = lanes_of(k => targets_of(pairs[k] & 255, inks.0))
  odd = lanes_of(k => targets_of(pairs[k] >> 8, inks.1))
  painted =
    lanes_of(k => mix(even[k], shares.0[k], inks.0) | (mix(odd[k], shares.1[k], inks.1) <<% 8))
  prove every k in 0..32 {
    if are_valid(shares.0) and are_valid(shares.1) {
      u8.wrap(painted[k]) == blended(samples[2 * k], cover_in(shares.0[k]), inks.0)
        and u8.wrap(painted[k] >> 8) == blended(samples[2 * k + 1], cover_in(shares.1[k]), inks.1)
    }
  } by {
    mixes_pair(samples[2 * k], samples[2 * k + 1], pairs[k], (shares.0[k], shares.1[k]), inks)
  }

  store_pairs(edit samples, painted)
}

// Paints 32 samples.
pub inline fn paint_singles(edit samples: [u8], shares: Lanes, ink: Ink) {
  require samples.size == 32
  claim if are_valid(shares) {
    every k in 0..32 {
      samples[k] == blended((old samples)[k], cover_in(shares[k]), ink)
    }
  }

  targets = lanes_of(k => targets_of(samples[k], ink))
  painted = lanes_of(k => mix(targets[k], shares[k], ink))
  prove every k in 0..32 {
    if are_valid(shares) {
      u8.wrap(painted[k]) == blended(samples[k], cover_in(shares[k]), ink)
    }
  } by {
    mixes_shares(samples[k], shares[k], ink)
  }

  for k in 0..32 { samples[k] = u8.wrap(painted[k]) }
}

// Most fonts have one or two bits to a pixel, so their shares are whole thirds. A pixel's shares
// then fit in four bits, which leaves far less to read on each frame.
//
// This takes the coverages of a pair of pixels. Each is 0, 85, 170 or 255, in which every two bits
// repeat the number of thirds. The left pixel's shares go in bits 0 and 1 of each byte, and the
// right one's in bits 2 and 3, in the same order as their targets.
pub inline fn thirds_of(letters: u16, outlined: u16) -> u16 {
  spec left = Cover { letters: letters % 256, outlined: outlined % 256 }
  spec right = Cover { letters: letters / 256, outlined: outlined / 256 }

  claim if left.is_in_thirds() { cover_in_thirds(result, 0) == left }
  claim if right.is_in_thirds() { cover_in_thirds(result, 1) == right }
  claim result & 0xf0f0 == 0

  (~outlined & 0x0c03) | (letters.swap_bytes() & 0x030c)
}

// `side` is 0 for the left pixel, and 1 for the right one.
pub spec fn cover_in_thirds(thirds: u16, side: Int) -> Cover {
  (picture, letters) = if side == 0 {
    (thirds & 3, (thirds >> 8) & 3)
  } else {
    ((thirds >> 10) & 3, (thirds >> 2) & 3)
  }

  Cover { letters: 85 * letters, outlined: 255 - 85 * picture }
}

pub spec fn are_valid_thirds(thirds: Lanes) -> Bool {
  every k in 0..32 {
    cover_in_thirds(thirds[k], 0).is_valid() and cover_in_thirds(thirds[k], 1).is_valid()
  }
}

// Each pixel stays in its own byte of the pair, and the letter takes the other one.
inline fn left_targets(pair: u16, ink: Ink) -> u16 { (pair & 0x00ff) | (u16(ink.letter) << 8) }

inline fn right_targets(pair: u16, ink: Ink) -> u16 { (pair & 0xff00) | u16(ink.letter) }

// Returns how far the pixel moves from the outline's value, times the sum of all three shares.
inline fn scaled_move(targets: u16, shares: u16, ink: Ink) -> i16 {
  dot(targets, shares) -% dot(u16(ink.outline) * 257, shares)
}

// Rounds to the nearest value.
inline fn divide(value: i16, divisor: u8) -> i16 {
  require divisor is 3 | 12

  i16.wrap((i32(value) * (32_768 / i32(divisor) + 1) + 16_384) >> 15)
}

// A move may be down, but its low byte is enough to add it to the outline.
inline fn low_bytes(left: i16, right: i16) -> u16 {
  (u16.wrap(left) & 255) | (u16.wrap(right) <<% 8)
}

// Paints 64 pixels, by the shares in the low four bits of each byte of `thirds`.
pub inline fn paint_thirds(edit samples: [u8], thirds: Lanes, ink: Ink) {
  require samples.size == 64
  claim if are_valid_thirds(thirds) {
    every at in 0..64 {
      samples[at] == blended((old samples)[at], cover_in_thirds(thirds[at / 2], at % 2), ink)
    }
  }

  pairs = load_pairs(samples)
  left_shares = lanes_of(k => thirds[k] & 0x0303)
  right_shares = lanes_of(k => thirds[k] & 0x0c0c)
  lefts = lanes_of(k => left_targets(pairs[k], ink))
  rights = lanes_of(k => right_targets(pairs[k], ink))

  var left_moves = [i16(0); 32], right_moves = [i16(0); 32]
  for k in 0..32 { left_moves[k] = scaled_move(lefts[k], left_shares[k], ink) }
  for k in 0..32 {
    right_moves[k] = scaled_move(rights[k], right_shares[k], ink)
  }

  for k in 0..32 { left_moves[k] = divide(left_moves[k], 3) }
  for k in 0..32 { right_moves[k] = divide(right_moves[k], 12) }

  prove every k in 0..32 {
    low_bytes(left_moves[k], right_moves[k]) == lane_moves(pairs[k], thirds[k], ink)
  }

  var moves = [u8(0); 64]
  store_pairs(edit moves, lanes_of(k => low_bytes(left_moves[k], right_moves[k])))
  prove every at in 0..64 {
    if are_valid_thirds(thirds) {
      ink.outline +% moves[at] == blended(samples[at], cover_in_thirds(thirds[at / 2], at % 2), ink)
    }
  } by {
    mixes_thirds(samples[2 * (at / 2)], samples[2 * (at / 2) + 1], thirds[at / 2], ink)
  }

  for k in 0..64 { samples[k] = ink.outline +% moves[k] }
}
