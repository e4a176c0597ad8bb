// Blends letters and their outline into rows of samples.
//
// A painted sample is the letter, the outline and the picture, mixed by the share that each one
// covers, and rounded once. Each step is written so that it becomes one vector instruction on
// 16-bit lanes, and a small change can undo that, so time any edit.

// The values that solid letters and a solid outline have in one plane.
pub data Ink { letter: u8, outline: u8 }

// One vector. It holds 64 samples, as 32 pairs.
pub type Lanes = [u16; 32]

pub inline fn load_pairs(samples: [u8]) -> Lanes {
  require samples.size == 64

  var pairs = [u16(0); 32]
  for k in 0..32 { pairs[k] = samples.load_le16(2 * k) }
  pairs
}

inline fn store_pairs(edit samples: [u8], pairs: Lanes) {
  require samples.size == 64

  for k in 0..32 { samples.store_le16(2 * k, pairs[k]) }
}

// Returns a sample's shares, in 255ths. The low byte is the picture's, the high byte is the
// letter's, and the outline has the rest.
pub inline fn shares_of(letters: u16, outlined: u16) -> u16 { (outlined ^ 255) | (letters <<% 8) }

// Multiplies two unsigned bytes by two signed ones, and adds the products. The instruction that
// does this clamps, but no sum here is large enough for that to matter.
inline fn dot(unsigned: u16, signed: u16) -> i16 {
  low = i32(u8.wrap(unsigned)) * i32(i8.wrap(signed))
  high = i32(u8.wrap(unsigned >> 8)) * i32(i8.wrap(signed >> 8))
  i16((low + high).clamp(-32_768, 32_767))
}

// A mix starts from the outline, and moves toward the picture and the letter by their shares. These
// are those two, as signed bytes. Flipping a byte's top bit takes 128 from it.
inline fn targets_of(picture: u16, ink: Ink) -> u16 { picture ^ ((u16(ink.letter) << 8) ^ 0x8080) }

// The 128 makes the division by 255, which is a multiplication here, round to the nearest value.
inline fn mix(targets: u16, shares: u16, ink: Ink) -> u16 {
  moved = dot(shares, targets) -% dot(shares, (u16(ink.outline) * 257) ^ 0x8080)
  u16((u32(u16.wrap(moved) +% (u16(ink.outline) * 255 + 128)) * 257) >> 16)
}

// The wrapping operators and the clamp above are what the instructions do. This shows that the
// answer is exact all the same.
pub proof fn mixes_exactly(picture: u8, letters: u8, outlined: u8, ink: Ink) {
  require letters <= outlined

  spec painted = mix(targets_of(picture, ink), shares_of(letters, outlined), ink)
  spec exact =
    picture * (255 - outlined) + ink.letter * letters + ink.outline * (outlined - letters)

  tested claim -127 <= 255 * painted - exact <= 127
  tested claim if outlined == 0 { painted == picture }
  tested claim if letters == 255 { painted == ink.letter }
  tested claim if letters == 0 and outlined == 255 { painted == ink.outline }
}

// Paints 64 samples. The even ones and the odd ones each have their own shares and ink.
pub inline fn paint_pairs(edit samples: [u8], shares: (Lanes, Lanes), inks: (Ink, Ink)) {
  require samples.size == 64

  var pairs = load_pairs(samples), even = [u16(0); 32], odd = [u16(0); 32]
  for k in 0..32 { even[k] = targets_of(pairs[k] & 255, inks.0) }
  for k in 0..32 { odd[k] = targets_of(pairs[k] >> 8, inks.1) }
  for k in 0..32 {
    pairs[k] = mix(even[k], shares.0[k], inks.0) | (mix(odd[k], shares.1[k], inks.1) <<% 8)
  }

  store_pairs(edit samples, pairs)
}

// Paints 32 samples.
pub inline fn paint_singles(edit samples: [u8], shares: Lanes, ink: Ink) {
  require samples.size == 32

  var lanes = [u16(0); 32]
  for k in 0..32 { lanes[k] = targets_of(samples[k], ink) }
  for k in 0..32 { lanes[k] = mix(lanes[k], shares[k], ink) }
  for k in 0..32 { samples[k] = u8.wrap(lanes[k]) }
}
