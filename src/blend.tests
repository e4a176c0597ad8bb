test "a sample is the nearest value to the exact mix" (picture: u8, a: u8, b: u8, ink: Ink) {
  (letters, outlined) = (min(a, b), max(a, b))
  exact = (
    F64(ink.letter) * F64(letters) + F64(ink.outline) * F64(outlined - letters)
      + F64(picture) * F64(255 - outlined)
  ) / 255.0
  painted = mix(picture, picture_share(letters, outlined), ink_part(letters, outlined, ink))
  expect (F64(painted) - exact).abs() < 0.5
}

test "a layer is painted at its place, and clear samples are left alone" {
  shapes = Shapes {
    letters: Mask { width: 2, height: 2, coverage: [255, 0, 0, 0] },
    outlined: Mask { width: 2, height: 2, coverage: [255, 255, 51, 0] },
  }

  var plane = List.filled(12, u8(100))
  Layer(shapes, Ink { letter: 200, outline: 0 }).paint(edit plane, 4, 1, 1)
  expect plane == [100, 100, 100, 100, 100, 200, 0, 100, 100, 80, 100, 100]
}
