test "a sample is the nearest value to the exact mix" (picture: u8, a: u8, b: u8, ink: Ink) {
  (letters, outlined) = (min(a, b), max(a, b))
  exact = (
    F64(ink.letter) * F64(letters) + F64(ink.outline) * F64(outlined - letters)
      + F64(picture) * F64(255 - outlined)
  ) / 255.0
  painted = mix(targets_of(picture, ink), shares_of(letters, outlined), ink)
  expect (F64(painted) - exact).abs() < 0.5
}

test "each sample is painted by its own shares, and clear ones are left alone" {
  var shares = [shares_of(0, 0); 32], samples = [u8(100); 32]
  (shares[1], shares[2], shares[3]) = (shares_of(255, 255), shares_of(0, 255), shares_of(0, 51))
  paint_singles(edit samples, shares, Ink { letter: 200, outline: 0 })
  expect samples[..4] == [100, 200, 0, 80] and samples[4..].all(sample => sample == 100)
}

// The 64 pixels take every pair of coverages in turn, on both sides of a pair of pixels.
test "painting in thirds gives the same bytes as painting in 255ths" (picture: [u8; 64], ink: Ink) {
  var letters = [u8(0); 64], outlined = [u8(0); 64]
  for at in 0..64 {
    (a, b) = (u8(at % 17 % 4 * 85), u8(at % 17 / 4 % 4 * 85))
    (letters[at], outlined[at]) = (min(a, b), max(a, b))
  }

  var samples = picture
  thirds = lanes_of(k => thirds_of(letters.load_le16(2 * k), outlined.load_le16(2 * k)))
  paint_thirds(edit samples, thirds, ink)
  for at, sample in samples {
    expect sample == mix(targets_of(picture[at], ink), shares_of(letters[at], outlined[at]), ink)
  }
}
