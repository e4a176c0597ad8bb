test "a sample is the nearest value to the exact mix" (picture: u8, a: u8, b: u8, ink: Ink) {
  (letters, outlined) = (min(a, b), max(a, b))
  exact = (
    F64(ink.letter) * F64(letters) + F64(ink.outline) * F64(outlined - letters)
      + F64(picture) * F64(255 - outlined)
  ) / 255.0
  painted = mix(targets_of(picture, ink), shares_of(letters, outlined), ink)
  expect (F64(painted) - exact).abs() < 0.5
}

test "each sample is painted by its own shares, and clear ones are left alone" {
  var shares = [shares_of(0, 0); 32], samples = [u8(100); 32]
  (shares[1], shares[2], shares[3]) = (shares_of(255, 255), shares_of(0, 255), shares_of(0, 51))
  paint_singles(edit samples, shares, Ink { letter: 200, outline: 0 })
  expect samples[..4] == [100, 200, 0, 80] and samples[4..].all(sample => sample == 100)
}
