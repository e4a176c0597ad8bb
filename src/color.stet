// Colors, and the values that stand for them in a frame.

pub data Color { red: u8, green: u8, blue: u8 }

pub const white = Color { red: 255, green: 255, blue: 255 }

// How a video's samples stand for colors. HD video is normally bt709, and SD video bt601. Those
// keep brightness between 16 and 235, while the `_full` ones use every value, as JPEG does.
pub table ColorSpace | red_share: F64 | blue_share: F64 | is_full_range: Bool {
  bt601              | 0.299          | 0.114           | false
  bt709              | 0.2126         | 0.0722          | false
  bt601_full         | 0.299          | 0.114           | true
  bt709_full         | 0.2126         | 0.0722          | true
}

// A color as its brightness (y), and its blue and red differences (u and v).
pub data Yuv { y: u8, u: u8, v: u8 }

pub fn to_yuv(color: Color, space: ColorSpace) -> Yuv {
  (red, green, blue) = (F64(color.red) / 255.0, F64(color.green) / 255.0, F64(color.blue) / 255.0)
  green_share = 1.0 - space.red_share - space.blue_share
  brightness = space.red_share * red + green_share * green + space.blue_share * blue
  (black, y_span, uv_span) = if space.is_full_range {
    (0.0, 255.0, 255.0)
  } else {
    (16.0, 219.0, 224.0)
  }

  Yuv {
    y: sample(black + y_span * brightness),
    u: sample(128.0 + uv_span * (blue - brightness) / (2.0 * (1.0 - space.blue_share))),
    v: sample(128.0 + uv_span * (red - brightness) / (2.0 * (1.0 - space.red_share))),
  }
}

// In full range, pure red and pure blue come to 255.5, which the standard clips.
fn sample(value: F64) -> u8 { u8(value.round().to_int_clamped(0, 255)) }
