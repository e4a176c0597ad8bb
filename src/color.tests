fn samples(red: u8, green: u8, blue: u8, space: ColorSpace) -> (u8, u8, u8) {
  yuv = to_yuv(Color { red, green, blue }, space)
  (yuv.y, yuv.u, yuv.v)
}

// These are the published values of the 100% color bars.
test samples {
  255, 255, 255, :bt709  => (235, 128, 128)
  0, 0, 0, :bt709        => (16, 128, 128)
  255, 255, 0, :bt709    => (219, 16, 138)
  0, 255, 255, :bt709    => (188, 154, 16)
  255, 0, 0, :bt709      => (63, 102, 240)
  255, 255, 0, :bt601    => (210, 16, 146)
  0, 0, 255, :bt601      => (41, 240, 110)
  255, 0, 0, :bt601_full => (76, 85, 255)
  0, 0, 255, :bt709_full => (18, 255, 116)
}

test "no gray has a tint" {
  gray = u8(each(0..256))
  (_, u, v) = samples(gray, gray, gray, each(ColorSpace.all))
  expect u == 128 and v == 128
}

// These are the published factors for turning U and V back into red, green and blue.
const decoders = [
  (ColorSpace.bt601, 16.0, 1.1644, [1.5960, -0.3918, -0.8130, 2.0172]),
  (ColorSpace.bt709, 16.0, 1.1644, [1.7927, -0.2132, -0.5329, 2.1124]),
  (ColorSpace.bt601_full, 0.0, 1.0, [1.4020, -0.3441, -0.7141, 1.7720]),
  (ColorSpace.bt709_full, 0.0, 1.0, [1.5748, -0.1873, -0.4681, 1.8556]),
]

test "a player shows the color that was asked for" (color: Color) {
  for (space, black, gain, factors) in decoders {
    yuv = to_yuv(color, space)
    (y, u, v) = (gain * (F64(yuv.y) - black), F64(yuv.u) - 128.0, F64(yuv.v) - 128.0)

    // Each sample is rounded by up to a half, which the largest factors turn into 1.64.
    expect (y + factors[0] * v - F64(color.red)).abs() < 1.66
    expect (y + factors[1] * u + factors[2] * v - F64(color.green)).abs() < 1.66
    expect (y + factors[3] * u - F64(color.blue)).abs() < 1.66
  }
}
