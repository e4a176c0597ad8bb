fn samples(red: u8, green: u8, blue: u8, space: ColorSpace) -> (u8, u8, u8) {
  yuv = to_yuv(Color { red, green, blue }, space)
  (yuv.y, yuv.u, yuv.v)
}

// These are the published values of the 100% color bars.
test samples {
  255, 255, 255, :bt709  => (235, 128, 128)
  0, 0, 0, :bt709        => (16, 128, 128)
  255, 255, 0, :bt709    => (219, 16, 138)
  0, 255, 255, :bt709    => (188, 154, 16)
  255, 0, 0, :bt709      => (63, 102, 240)
  255, 255, 0, :bt601    => (210, 16, 146)
  0, 0, 255, :bt601      => (41, 240, 110)
  255, 0, 0, :bt601_full => (76, 85, 255)
  0, 0, 255, :bt709_full => (18, 255, 116)
}

test "no gray has a tint" {
  gray = u8(each(0..256))
  (_, u, v) = samples(gray, gray, gray, each(ColorSpace.all))
  expect u == 128 and v == 128
}
