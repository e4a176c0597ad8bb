// Compares painted frames, byte for byte, with those of a plain painter. It builds each caption's
// masks whole, and blends one sample at a time.

import captions { Color, ColorSpace, Font, FrameRate, Glyph, Line, Position, Strides, Style, Video }
import random
import ./helpers { demo_font }
import ./scenes { any_font, any_text, any_width, noise }
import ../src/color { to_yuv }
import ../src/mask { Mask }
import ../src/typeset { typeset }

const rate = FrameRate { frames: 1 }

data Scene { lines: List<Line>, font: Font, video: Video, style: Style }

// Returns how much of each pixel the letters cover, and how much they cover with their outline.
fn plain_masks(text: Str, place: Position, scene: Scene) -> (Mask, Mask) {
  Style { scale, outline, margin, .. } = scene.style
  room = 2 * ((scene.video.width - margin) / 2 - margin.ceil_div(2))
  var letters = Mask.clear(place.width, place.height)
  var outlined = Mask.clear(place.width, place.height)
  for mark in typeset(text, scene.font, (room - 2 * outline) / scale).marks {
    glyph = scene.font.glyphs.get(mark.character) else panic("the text was typeset in this font")
    shape = glyph.shape.enlarged(scale)
    letters.add(shape, mark.x * scale + outline, mark.y * scale + outline)
    outlined.add(shape.outlined(outline), mark.x * scale, mark.y * scale)
  }

  (letters, outlined)
}

fn plain_blocks(mask: Mask) -> Mask {
  var coverage = List<u8>()
  for y in 0..mask.height by 2 {
    (upper, lower) = (mask.row(y), mask.row(y + 1))
    for x in 0..mask.width by 2 {
      coverage.push(u8((Int(upper[x]) + upper[x + 1] + lower[x] + lower[x + 1] + 2) / 4))
    }
  }

  Mask { width: mask.width / 2, height: mask.height / 2, coverage }
}

// The masks' corner is at `start`, and their samples are `step` bytes apart.
fn plain_blend(
  edit plane: [u8],
  start: Int,
  step: Int,
  stride: Int,
  masks: (Mask, Mask),
  inks: (u8, u8),
) {
  for y in 0..masks.0.height {
    for x in 0..masks.0.width {
      (letters, outlined) = (Int(masks.0.row(y)[x]), Int(masks.1.row(y)[x]))
      edit sample = plane[start + y * stride + x * step]
      exact = (255 - outlined) * sample + letters * inks.0 + (outlined - letters) * inks.1
      sample = u8((exact + 127) / 255)
    }
  }
}

// Has one track paint each of these frames in turn.
fn expect_plain_frames(scene: Scene, edit rng: random.Rng, numbers: [Int] = [0]) {
  var track = captions.plan_lossy(scene.lines, scene.font, scene.video, scene.style).0
  for number in numbers { expect_plain_frame(scene, edit track, number, edit rng) }
}

// Paints a frame into both kinds of planes. Their last rows have no padding.
fn expect_plain_frame(scene: Scene, edit track: captions.Track, number: Int, edit rng: random.Rng) {
  video = scene.video
  (across, down) = (video.width.ceil_div(2), video.height.ceil_div(2))
  (y_stride, color_stride) = (video.width + rng.below(3), across + rng.below(3))
  uv_stride = 2 * across + rng.below(3)
  var y = noise(edit rng, y_stride * (video.height - 1) + video.width)
  var u = noise(edit rng, color_stride * (down - 1) + across), v = noise(edit rng, u.size)
  var uv = noise(edit rng, uv_stride * (down - 1) + 2 * across)
  var planar = (copy y, copy u, copy v), semiplanar = (copy y, copy uv)

  strides = Strides { brightness: y_stride, color: color_stride }
  track.paint_planar(number, edit planar.0, edit planar.1, edit planar.2, strides)
  track.paint_semiplanar(number, edit semiplanar.0, edit semiplanar.1, Strides {
    ..strides,
    color: uv_stride,
  })

  outline = to_yuv(scene.style.outline_color, video.color_space)
  for index, line in scene.lines {
    if not (line.start <= number * 1s < line.end) { continue }
    place = track.position(index) else continue
    letter = to_yuv(line.color, video.color_space)
    pixels = plain_masks(line.text, place, scene)
    blocks = (plain_blocks(pixels.0), plain_blocks(pixels.1))
    y_start = place.top * y_stride + place.left
    color_start = place.top / 2 * color_stride + place.left / 2
    uv_start = place.top / 2 * uv_stride + place.left
    plain_blend(edit y, y_start, 1, y_stride, pixels, (letter.y, outline.y))
    plain_blend(edit u, color_start, 1, color_stride, blocks, (letter.u, outline.u))
    plain_blend(edit v, color_start, 1, color_stride, blocks, (letter.v, outline.v))
    plain_blend(edit uv, uv_start, 2, uv_stride, blocks, (letter.u, outline.u))
    plain_blend(edit uv, uv_start + 1, 2, uv_stride, blocks, (letter.v, outline.v))
  }

  expect planar == (y, u, v)
  expect semiplanar == (y, uv)
}

// Grays and the brightest colors are much likelier than they would be by chance.
fn any_color(edit rng: random.Rng) -> Color {
  var parts = noise(edit rng, 3)
  match rng.below(4) {
    0 => parts.fill(parts[0])
    1 => parts = parts.map(part => part / 128 * 255)
    else => {}
  }

  Color { red: parts[0], green: parts[1], blue: parts[2] }
}

test "any font, style and video are painted as the plain painter paints them" (seed: u32) {
  var rng = random.new(seed), lines = List<Line>()
  for start in [1s, 0s, 0s, 2s, 0s, 0s] {
    (text, end) = (any_text(edit rng), start + (1 + rng.below(2)) * 1s)
    lines.push(Line { start, end, text, color: any_color(edit rng) })
  }

  video = Video {
    width: any_width(edit rng),
    height: 1 + rng.below(90),
    rate,
    color_space: ColorSpace.all[rng.below(4)],
  }

  style = Style {
    scale: 1 + rng.below(2),
    outline: rng.below(4),
    outline_color: any_color(edit rng),
    margin: rng.below(3),
    gap: rng.below(2),
  }

  var numbers = [0, 1, 2]
  rng.shuffle(edit numbers)
  expect_plain_frames(Scene { lines, font: any_font(edit rng), video, style }, edit rng, numbers)
}

test "a quarrel in the demo's font is painted as the plain painter paints it" {
  set_time_limit(120s)
  var rng = random.new(1)
  lines = [
    "You said you’d be at the café by eight, and I waited there until they put the chairs up.",
    "Just… WAIT!",
  ].map(text => Line { start: 0s, end: 1s, text, color: any_color(edit rng) })
  scene = Scene {
    lines,
    font: demo_font(),
    video: Video { width: 1920, height: 280, rate },
    style: Style { scale: 2, outline: 4 },
  }

  _ = captions.plan(lines, scene.font, scene.video, scene.style)
  expect_plain_frames(scene, edit rng)
}

test "a caption that reaches the edge of the widest video is painted in full" {
  set_time_limit(120s)
  var rng = random.new(1)
  bar = Mask { width: 32_766, height: 1, coverage: List.filled(32_766, u8(170)) }
  glyphs = Map.of_pairs([('_', Glyph { advance: 32_766, left: 0, bottom: 0, shape: bar })])
  scene = Scene {
    lines: [Line { start: 0s, end: 1s, text: "__", color: any_color(edit rng) }],
    font: Font { ascent: 1, descent: 0, glyphs },
    video: Video { width: 65_535, height: 4, rate },
    style: Style { outline: 1, margin: 0 },
  }

  expect captions.plan(scene.lines, scene.font, scene.video, scene.style).position(0)?.width
    == 65_534
  expect_plain_frames(scene, edit rng)
}

test "a caption may mix kinds of glyphs, and what's between its words is never drawn" {
  var rng = random.new(1), glyphs = Map<Char, Glyph>()
  for (character, width, level) in [
    ('a', 2, 85),
    ('b', 2, 84),
    (' ', 40_000, 255),
    ('\t', 40_000, 255),
  ] {
    shape = Mask { width, height: 2, coverage: List.filled(2 * width, u8(level)) }
    glyphs[character] = Glyph { advance: 5, left: 0, bottom: 0, shape }
  }

  scene = Scene {
    lines: [Line { start: 0s, end: 1s, text: "a\tab", color: any_color(edit rng) }],
    font: Font { ascent: 2, descent: 0, glyphs },
    video: Video { width: 80, height: 8, rate },
    style: Style { scale: 2, outline: 1, margin: 0 },
  }

  _ = captions.plan(scene.lines, scene.font, scene.video, scene.style)
  expect_plain_frames(scene, edit rng)
}
