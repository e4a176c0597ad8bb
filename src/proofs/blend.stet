// Why each lane of a blend comes to the exact answer.

part of blend

// The wrapping operators and the clamp in `mix` are what the instructions do. This shows that the
// answer is exact all the same.
proof fn mixes_exactly(picture: u8, letters: u8, outlined: u8, ink: Ink) {
  require letters <= outlined

  spec painted = mix(targets_of(picture, ink), shares_of(letters, outlined), ink)
  spec exact =
    picture * (255 - outlined) + ink.letter * letters + ink.outline * (outlined - letters)

  claim painted == blended(picture, Cover { letters, outlined }, ink)
  claim -127 <= 255 * painted - exact <= 127
  claim if outlined == 0 { painted == picture }
  claim if letters == 255 { painted == ink.letter }
  claim if letters == 0 and outlined == 255 { painted == ink.outline }

  unfold blended(picture, Cover { letters, outlined }, ink)

  // Shares add up to at most 255, so neither `dot` clamps, and their difference is the whole move.
  spec shares = shares_of(letters, outlined)
  spec targets = targets_of(picture, ink)
  spec origins = (u16(ink.outline) * 257) ^ 0x8080
  signed_dot_is_exact(shares, targets, 255 - outlined, letters, picture, ink.letter)
  signed_dot_is_exact(shares, origins, 255 - outlined, letters, ink.outline, ink.outline)
  prove 0 <= exact <= 255 * 255
  prove Int(dot(shares, targets)) - dot(shares, origins) + 255 * ink.outline == exact
}

proof fn mixes_shares(picture: u8, shares: u16, ink: Ink) {
  spec painted = mix(targets_of(picture, ink), shares, ink)
  spec cover = cover_in(shares)

  claim if cover.is_valid() { painted <= 255 and painted == blended(picture, cover, ink) }

  if cover.is_valid() {
    mixes_exactly(picture, u8(cover.letters), u8(cover.outlined), ink)
    prove shares_of(u16(cover.letters), u16(cover.outlined)) == shares
  }
}

proof fn mixes_pair(left: u8, right: u8, pair: u16, shares: (u16, u16), inks: (Ink, Ink)) {
  spec even = mix(targets_of(pair & 255, inks.0), shares.0, inks.0)
  spec odd = mix(targets_of(pair >> 8, inks.1), shares.1, inks.1)

  require pair == left + 256 * right, cover_in(shares.0).is_valid(), cover_in(shares.1).is_valid()

  claim u8.wrap(even | (odd <<% 8)) == blended(left, cover_in(shares.0), inks.0)
  claim u8.wrap((even | (odd <<% 8)) >> 8) == blended(right, cover_in(shares.1), inks.1)

  prove pair & 255 == left, pair >> 8 == right
  mixes_shares(left, shares.0, inks.0)
  mixes_shares(right, shares.1, inks.1)
}

proof fn signed_dot_is_exact(
  shares: u16,
  values: u16,
  low_share: u8,
  high_share: u8,
  low: u8,
  high: u8,
) {
  require u8.wrap(shares) == low_share, u8.wrap(shares >> 8) == high_share
  require i8.wrap(values) == Int(low) - 128, i8.wrap(values >> 8) == Int(high) - 128
  require Int(low_share) + high_share <= 255
  claim dot(shares, values) == low_share * (Int(low) - 128) + high_share * (Int(high) - 128)
}

// A number of thirds.
type Level = u8 where it <= 3

// One pixel, and how many thirds of it are covered.
data Pixel { picture: u8, letters: Level, outlined: Level } where letters <= outlined

spec fn Pixel.exact_thirds(self, ink: Ink) -> Int {
  @picture * (3 - @outlined) + ink.letter * @letters + ink.outline * (@outlined - @letters)
}

spec fn Pixel.cover(self) -> Cover { Cover { letters: 85 * @letters, outlined: 85 * @outlined } }

proof fn thirds_round_as_255ths(pixel: Pixel, ink: Ink) {
  claim -1 <= 3 * blended(pixel.picture, pixel.cover(), ink) - pixel.exact_thirds(ink) <= 1
}

// What one lane of `paint_thirds` adds to the outline, in each of its bytes.
spec fn lane_moves(pair: u16, thirds: u16, ink: Ink) -> u16 {
  low_bytes(
    divide(scaled_move(left_targets(pair, ink), thirds & 0x0303, ink), 3),
    divide(scaled_move(right_targets(pair, ink), thirds & 0x0c0c, ink), 12),
  )
}

proof fn mixes_thirds(left: u8, right: u8, thirds: u16, ink: Ink) {
  spec covers = (cover_in_thirds(thirds, 0), cover_in_thirds(thirds, 1))
  spec moves = lane_moves(u16(left + 256 * right), thirds, ink)

  require covers.0.is_valid(), covers.1.is_valid()

  claim ink.outline +% u8.wrap(moves) == blended(left, covers.0, ink)
  claim ink.outline +% u8.wrap(moves >> 8) == blended(right, covers.1, ink)

  spec one = Pixel {
    picture: left,
    letters: u8(covers.0.letters / 85),
    outlined: u8(covers.0.outlined / 85),
  }

  spec other = Pixel {
    picture: right,
    letters: u8(covers.1.letters / 85),
    outlined: u8(covers.1.outlined / 85),
  }

  mixes_thirds_exactly(one, other, thirds, ink)
  thirds_round_as_255ths(one, ink)
  thirds_round_as_255ths(other, ink)
}

proof fn mixes_thirds_exactly(left: Pixel, right: Pixel, thirds: u16, ink: Ink) {
  require cover_in_thirds(thirds, 0) == left.cover(), cover_in_thirds(thirds, 1) == right.cover()

  spec pair = u16(left.picture + 256 * right.picture)
  spec left_move = scaled_move(left_targets(pair, ink), thirds & 0x0303, ink)
  spec right_move = scaled_move(right_targets(pair, ink), thirds & 0x0c0c, ink)
  spec moves = low_bytes(divide(left_move, 3), divide(right_move, 12))

  claim -1 <= 3 * (ink.outline +% u8.wrap(moves)) - left.exact_thirds(ink) <= 1
  claim -1 <= 3 * (ink.outline +% u8.wrap(moves >> 8)) - right.exact_thirds(ink) <= 1

  // The left pixel has the picture in its low byte, and its shares count thirds.
  prove thirds & 0x0303 == 3 - left.outlined + 256 * left.letters by bits

  // The right one has the picture in its high byte, and its shares count twelfths.
  prove thirds & 0x0c0c == 4 * right.letters + 256 * (4 * (3 - right.outlined)) by bits
  prove right_targets(pair, ink) == ink.letter + 256 * right.picture by bits

  moves_exactly(
    left_targets(pair, ink),
    thirds & 0x0303,
    left.picture,
    ink.letter,
    3 - left.outlined,
    left.letters,
    ink,
  )
  moves_exactly(
    right_targets(pair, ink),
    thirds & 0x0c0c,
    ink.letter,
    right.picture,
    4 * right.letters,
    4 * (3 - right.outlined),
    ink,
  )
  prove left_move == left.exact_thirds(ink) - 3 * ink.outline
  prove right_move == 4 * (right.exact_thirds(ink) - 3 * ink.outline)
  prove 0 <= left.exact_thirds(ink) <= 765
  prove 0 <= right.exact_thirds(ink) <= 765
  rounds_thirds(left_move, right_move, left.exact_thirds(ink), right.exact_thirds(ink), ink.outline)
}

proof fn moves_exactly(
  targets: u16,
  shares: u16,
  low: u8,
  high: u8,
  low_share: u8,
  high_share: u8,
  ink: Ink,
) {
  require targets == low + 256 * high, shares == low_share + 256 * high_share
  require low_share <= 12, high_share <= 12
  claim scaled_move(targets, shares, ink)
    == low * low_share + high * high_share - ink.outline * (low_share + high_share)

  prove i8.wrap(shares) == low_share and i8.wrap(shares >> 8) == high_share
  prove dot(targets, shares) == low * low_share + high * high_share
}

proof fn rounds_thirds(left_move: i16, right_move: i16, left: Int, right: Int, outline: u8) {
  require 0 <= left <= 765, left_move == left - 3 * outline
  require 0 <= right <= 765, right_move == 4 * (right - 3 * outline)

  spec moves = low_bytes(divide(left_move, 3), divide(right_move, 12))

  claim -1 <= 3 * (outline +% u8.wrap(moves)) - left <= 1
  claim -1 <= 3 * (outline +% u8.wrap(moves >> 8)) - right <= 1

  keeps_low_bytes(divide(left_move, 3), divide(right_move, 12), outline)
}

proof fn keeps_low_bytes(left: i16, right: i16, outline: u8) {
  require 0 <= outline + left <= 255, 0 <= outline + right <= 255
  claim outline +% u8.wrap(low_bytes(left, right)) == outline + left
  claim outline +% u8.wrap(low_bytes(left, right) >> 8) == outline + right
}
