// Blends letters and their outline into rows of samples.
//
// A painted sample is the letter, the outline and the picture, mixed by the share that each one
// covers, and rounded once. Each step is written so that it becomes one vector instruction on
// 16-bit lanes, and a small change can undo that, so time any edit.

import masks { Lane32 }

// The values that solid letters and a solid outline have in one plane.
pub data Ink { letter: u8, outline: u8 }

// One vector. It holds 64 samples, as 32 pairs.
pub type Lanes = [u16; 32]

pub inline fn lanes_of(lane: fn(Lane32) -> u16) -> Lanes {
  var lanes = [u16(0); 32]
  for k in 0..32 { lanes[k] = lane(k) }
  lanes
}

pub inline fn load_pairs(samples: [u8]) -> Lanes {
  require samples.size == 64

  lanes_of(k => samples.load_le16(2 * k))
}

inline fn store_pairs(edit samples: [u8], pairs: Lanes) {
  require samples.size == 64

  for k in 0..32 { samples.store_le16(2 * k, pairs[k]) }
}

// Returns a sample's shares, in 255ths. The low byte is the picture's, the high byte is the
// letter's, and the outline has the rest.
pub inline fn shares_of(letters: u16, outlined: u16) -> u16 { (outlined ^ 255) | (letters <<% 8) }

// Multiplies two unsigned bytes by two signed ones, and adds the products. The instruction that
// does this clamps, but no sum here is large enough for that to matter.
inline fn dot(unsigned: u16, signed: u16) -> i16 {
  low = i32(u8.wrap(unsigned)) * i32(i8.wrap(signed))
  high = i32(u8.wrap(unsigned >> 8)) * i32(i8.wrap(signed >> 8))
  i16((low + high).clamp(-32_768, 32_767))
}

// A mix starts from the outline, and moves toward the picture and the letter by their shares. These
// are those two, as signed bytes. Flipping a byte's top bit takes 128 from it.
inline fn targets_of(picture: u16, ink: Ink) -> u16 { picture ^ ((u16(ink.letter) << 8) ^ 0x8080) }

inline fn mix(targets: u16, shares: u16, ink: Ink) -> u16 {
  rounded(dot(shares, targets) -% dot(shares, (u16(ink.outline) * 257) ^ 0x8080), ink.outline)
}

// Adds a move in 255ths to the outline. The 128 makes the division, which is a multiplication here,
// round to the nearest value.
inline fn rounded(move: i16, outline: u8) -> u16 {
  u16((u32(u16.wrap(move) +% (u16(outline) * 255 + 128)) * 257) >> 16)
}

// The wrapping operators and the clamp above are what the instructions do. This shows that the
// answer is exact all the same.
pub proof fn mixes_exactly(picture: u8, letters: u8, outlined: u8, ink: Ink) {
  require letters <= outlined

  spec painted = mix(targets_of(picture, ink), shares_of(letters, outlined), ink)
  spec exact =
    picture * (255 - outlined) + ink.letter * letters + ink.outline * (outlined - letters)

  claim -127 <= 255 * painted - exact <= 127
  claim if outlined == 0 { painted == picture }
  claim if letters == 255 { painted == ink.letter }
  claim if letters == 0 and outlined == 255 { painted == ink.outline }

  // Shares add up to at most 255, so neither `dot` clamps, and their difference is the whole move.
  spec shares = shares_of(letters, outlined)
  spec targets = targets_of(picture, ink)
  spec origins = (u16(ink.outline) * 257) ^ 0x8080
  signed_dot_is_exact(shares, targets, 255 - outlined, letters, picture, ink.letter)
  signed_dot_is_exact(shares, origins, 255 - outlined, letters, ink.outline, ink.outline)
  prove 0 <= exact <= 255 * 255
  prove Int(dot(shares, targets)) - dot(shares, origins) + 255 * ink.outline == exact
}

proof fn signed_dot_is_exact(
  shares: u16,
  values: u16,
  low_share: u8,
  high_share: u8,
  low: u8,
  high: u8,
) {
  require u8.wrap(shares) == low_share, u8.wrap(shares >> 8) == high_share
  require i8.wrap(values) == Int(low) - 128, i8.wrap(values >> 8) == Int(high) - 128
  require Int(low_share) + high_share <= 255
  claim dot(shares, values) == low_share * (Int(low) - 128) + high_share * (Int(high) - 128)
}

// Paints 64 samples. The even ones and the odd ones each have their own shares and ink.
pub inline fn paint_pairs(edit samples: [u8], shares: (Lanes, Lanes), inks: (Ink, Ink)) {
  require samples.size == 64

  pairs = load_pairs(samples)
  even = lanes_of(k => targets_of(pairs[k] & 255, inks.0))
  odd = lanes_of(k => targets_of(pairs[k] >> 8, inks.1))
  painted =
    lanes_of(k => mix(even[k], shares.0[k], inks.0) | (mix(odd[k], shares.1[k], inks.1) <<% 8))
  store_pairs(edit samples, painted)
}

// Paints 32 samples.
pub inline fn paint_singles(edit samples: [u8], shares: Lanes, ink: Ink) {
  require samples.size == 32

  targets = lanes_of(k => targets_of(samples[k], ink))
  painted = lanes_of(k => mix(targets[k], shares[k], ink))
  for k in 0..32 { samples[k] = u8.wrap(painted[k]) }
}

// Most fonts have one or two bits to a pixel, so their shares are whole thirds. A pixel's shares
// then fit in four bits, which leaves far less to read on each frame.
//
// This takes the coverages of a pair of pixels. Each is 0, 85, 170 or 255, in which every two bits
// repeat the number of thirds. The left pixel's shares go in bits 0 and 1 of each byte, and the
// right one's in bits 2 and 3, in the same order as their targets.
pub inline fn thirds_of(letters: u16, outlined: u16) -> u16 {
  (~outlined & 0x0c03) | (letters.swap_bytes() & 0x030c)
}

// Each pixel stays in its own byte of the pair, and the letter takes the other one.
inline fn left_targets(pair: u16, ink: Ink) -> u16 { (pair & 0x00ff) | (u16(ink.letter) << 8) }

inline fn right_targets(pair: u16, ink: Ink) -> u16 { (pair & 0xff00) | u16(ink.letter) }

// Returns how far the pixel moves from the outline's value, times the sum of all three shares.
inline fn scaled_move(targets: u16, shares: u16, ink: Ink) -> i16 {
  dot(targets, shares) -% dot(u16(ink.outline) * 257, shares)
}

// Rounds to the nearest value.
inline fn divide(value: i16, divisor: u8) -> i16 {
  require divisor is 3 | 12

  i16.wrap((i32(value) * (32_768 / i32(divisor) + 1) + 16_384) >> 15)
}

// A move may be down, but its low byte is enough to add it to the outline.
inline fn low_bytes(left: i16, right: i16) -> u16 {
  (u16.wrap(left) & 255) | (u16.wrap(right) <<% 8)
}

// Paints 64 pixels, by the shares in the low four bits of each byte of `thirds`.
pub inline fn paint_thirds(edit samples: [u8], thirds: Lanes, ink: Ink) {
  require samples.size == 64

  pairs = load_pairs(samples)
  left_shares = lanes_of(k => thirds[k] & 0x0303)
  right_shares = lanes_of(k => thirds[k] & 0x0c0c)
  lefts = lanes_of(k => left_targets(pairs[k], ink))
  rights = lanes_of(k => right_targets(pairs[k], ink))

  var left_moves = [i16(0); 32], right_moves = [i16(0); 32]
  for k in 0..32 { left_moves[k] = scaled_move(lefts[k], left_shares[k], ink) }
  for k in 0..32 {
    right_moves[k] = scaled_move(rights[k], right_shares[k], ink)
  }

  for k in 0..32 { left_moves[k] = divide(left_moves[k], 3) }
  for k in 0..32 { right_moves[k] = divide(right_moves[k], 12) }

  var moves = [u8(0); 64]
  store_pairs(edit moves, lanes_of(k => low_bytes(left_moves[k], right_moves[k])))
  for k in 0..64 { samples[k] = ink.outline +% moves[k] }
}

// A number of thirds.
pub type Level = u8 where it <= 3

// One pixel, and how many thirds of it are covered.
pub data Pixel { picture: u8, letters: Level, outlined: Level } where letters <= outlined

spec fn Pixel.exact_thirds(self, ink: Ink) -> Int {
  @picture * (3 - @outlined) + ink.letter * @letters + ink.outline * (@outlined - @letters)
}

// Takes a pair of pixels through the steps of `paint_thirds`. Each comes to the nearest value to
// its exact mix, so a clear one keeps its byte.
pub proof fn mixes_thirds_exactly(left: Pixel, right: Pixel, ink: Ink) {
  spec pair = u16(left.picture + 256 * right.picture)
  spec thirds = thirds_of(
    u16(85 * (left.letters + 256 * right.letters)),
    u16(85 * (left.outlined + 256 * right.outlined)),
  )
  spec left_move = scaled_move(left_targets(pair, ink), thirds & 0x0303, ink)
  spec right_move = scaled_move(right_targets(pair, ink), thirds & 0x0c0c, ink)
  spec moves = low_bytes(divide(left_move, 3), divide(right_move, 12))

  claim -1 <= 3 * (ink.outline +% u8.wrap(moves)) - left.exact_thirds(ink) <= 1
  claim -1 <= 3 * (ink.outline +% u8.wrap(moves >> 8)) - right.exact_thirds(ink) <= 1

  // The left pixel has the picture in its low byte, and its shares count thirds.
  prove thirds & 0x0303 == 3 - left.outlined + 256 * left.letters by bits
  prove left_targets(pair, ink) == left.picture + 256 * ink.letter by bits

  // The right one has the picture in its high byte, and its shares count twelfths.
  prove thirds & 0x0c0c == 4 * right.letters + 256 * (4 * (3 - right.outlined)) by bits
  prove right_targets(pair, ink) == ink.letter + 256 * right.picture by bits

  moves_exactly(
    left_targets(pair, ink),
    thirds & 0x0303,
    left.picture,
    ink.letter,
    3 - left.outlined,
    left.letters,
    ink,
  )
  moves_exactly(
    right_targets(pair, ink),
    thirds & 0x0c0c,
    ink.letter,
    right.picture,
    4 * right.letters,
    4 * (3 - right.outlined),
    ink,
  )
  prove left_move == left.exact_thirds(ink) - 3 * ink.outline
  prove right_move == 4 * (right.exact_thirds(ink) - 3 * ink.outline)
  prove 0 <= left.exact_thirds(ink) <= 765
  prove 0 <= right.exact_thirds(ink) <= 765
  rounds_thirds(left_move, right_move, left.exact_thirds(ink), right.exact_thirds(ink), ink.outline)
}

proof fn moves_exactly(
  targets: u16,
  shares: u16,
  low: u8,
  high: u8,
  low_share: u8,
  high_share: u8,
  ink: Ink,
) {
  require targets == low + 256 * high, shares == low_share + 256 * high_share
  require low_share <= 12, high_share <= 12
  claim scaled_move(targets, shares, ink)
    == low * low_share + high * high_share - ink.outline * (low_share + high_share)

  prove i8.wrap(shares) == low_share and i8.wrap(shares >> 8) == high_share
  prove dot(targets, shares) == low * low_share + high * high_share
}

proof fn rounds_thirds(left_move: i16, right_move: i16, left: Int, right: Int, outline: u8) {
  require 0 <= left <= 765, left_move == left - 3 * outline
  require 0 <= right <= 765, right_move == 4 * (right - 3 * outline)

  spec moves = low_bytes(divide(left_move, 3), divide(right_move, 12))

  claim -1 <= 3 * (outline +% u8.wrap(moves)) - left <= 1
  claim -1 <= 3 * (outline +% u8.wrap(moves >> 8)) - right <= 1

  prove -1 <= 3 * divide(left_move, 3) - left_move <= 1
  keeps_low_bytes(divide(left_move, 3), divide(right_move, 12), outline)
}

proof fn keeps_low_bytes(left: i16, right: i16, outline: u8) {
  require 0 <= outline + left <= 255, 0 <= outline + right <= 255
  claim outline +% u8.wrap(low_bytes(left, right)) == outline + left
  claim outline +% u8.wrap(low_bytes(left, right) >> 8) == outline + right
}
