import random
import ./src/font { small_font }
import ./src/mask { drawn }
import ./tests/helpers { painted, tight, yellow }

const video = Video { width: 12, height: 8, rate: FrameRate { frames: 10 } }
const backdrop: u8 = 100

test "brightness is blended by the pixel, and color by the block" {
  var track =
    plan([Line { start: 0s, end: 1s, text: "ab", color: yellow }], small_font(), video, tight)
  expect track.position(0) == Position { left: 2, top: 2, width: 8, height: 6 }

  frame = painted(edit track, 0, backdrop)
  names = Map.of_pairs([(backdrop, "."), (16, "o"), (219, "#")])
  expect frame[..96].chunks(12).map(row => row.map(y => names.get(y) else "?").join("")) == [
    "............",
    "............",
    ".....ooo....",
    "..oooo#oo...",
    "..o##o##o...",
    "..o##o##o...",
    "..ooooooo...",
    "............",
  ]

  // Yellow's V is 138 and black's is 128, so a block that's a quarter letter has 130.5.
  expect frame[120..].chunks(6).map(row => row.list()) == [
    [100, 100, 100, 100, 100, 100],
    [100, 114, 121, 131, 107, 100],
    [100, 133, 133, 138, 114, 100],
    [100, 114, 114, 114, 107, 100],
  ]
}

test "a caption is on the frames in its range, in whatever order they're painted" {
  var track = plan([Line { start: 250ms, end: 500ms, text: "a" }], small_font(), video, tight)
  for number in [0, 1, 2, 3, 4, 5, 6, 4, 2, 3, 1_000_000, 3] {
    expect painted(edit track, number, backdrop).any(byte => byte != backdrop) == (number is 3 | 4)
  }
}

test "a line that doesn't fit fails the plan, unless the caller accepts losses" {
  lines = ["ab", "ba", "z", ""].map(text => Line { start: 0s, end: 1s, text })
  lost = [Omission { line: 1, reason: :no_room }, Omission { line: 2, reason: :missing_glyph('z') }]
  expect plan(lines, small_font(), video, tight) fails Omitted { omissions: lost }

  (track, omissions) = plan_lossy(lines, small_font(), video, tight)
  expect omissions == lost
  expect track.position(0) is not none and track.position(each(-1, 1, 2, 3, 4)) is none
}

test "a frame of the wrong size is refused, and left alone" {
  var track = plan([Line { start: 0s, end: 1s, text: "a" }], small_font(), video, tight)
  size = each(0, 143, 145)
  var frame = List.filled(size, backdrop)
  expect track.paint_i420(0, edit frame) fails :frame_size(144, size)
  expect track.paint_nv12(0, edit frame) fails :frame_size(144, size)
  expect frame == List.filled(size, backdrop)
}

test "a plane that can't hold its rows is refused" {
  var track = plan([Line { start: 0s, end: 1s, text: "a" }], small_font(), video, tight)
  var y = [backdrop; 96], u = [backdrop; 24], v = [backdrop; 24], uv = [backdrop; 48]
  packed = Strides { brightness: 12, color: 6 }
  expect track.paint_planar(0, edit y[1..], edit u, edit v, packed) fails :short_plane(:y)
  expect track.paint_planar(0, edit y, edit u[1..], edit v, packed) fails :short_plane(:u)
  expect track.paint_planar(0, edit y, edit u, edit v[1..], packed) fails :short_plane(:v)
  expect track.paint_semiplanar(0, edit y, edit uv, packed) fails :short_stride(:uv)

  vast = Strides { brightness: 12, color: 1 << 56 }
  expect track.paint_semiplanar(0, edit y, edit uv, vast) fails :short_plane(:uv)
  expect "{BadFrame.short_plane(:uv)}" == "the uv plane is too short for its rows"
}

test "a plane with one row can have any stride" {
  dot = Glyph { advance: 2, left: 0, bottom: 0, shape: drawn(["##", "##"]) }
  typeface = Font { ascent: 2, descent: 0, glyphs: Map.of_pairs([('a', dot)]) }
  lines = [Line { start: 0s, end: 1s, text: "a", color: yellow }]
  var track = plan(lines, typeface, Video { ..video, height: 2 }, Style { ..tight, outline: 0 })
  var y = [backdrop; 24], uv = [backdrop; 12]
  track.paint_semiplanar(0, edit y, edit uv, Strides { brightness: 12, color: 1 << 56 })
  expect uv[3..7] == [backdrop, 16, 138, backdrop]
}

test "a caption follows the planes when their strides or their format change" {
  lines = [Line { start: 0s, end: 1s, text: "ab", color: yellow }]
  var track = plan(lines, small_font(), video, tight)
  for (brightness, color, is_planar) in [
    (12, 12, true),
    (12, 12, false),
    (13, 12, false),
    (13, 14, false),
  ] {
    var fresh = plan(lines, small_font(), video, tight)
    strides = Strides { brightness, color }
    expect painted_planes(edit track, strides, is_planar)
      == painted_planes(edit fresh, strides, is_planar)
  }
}

fn painted_planes(edit track: Track, strides: Strides, is_planar: Bool) -> List<u8> {
  var y = [backdrop; 128], u = [backdrop; 64], v = [backdrop; 64]
  if is_planar {
    track.paint_planar(0, edit y, edit u, edit v, strides)
  } else {
    track.paint_semiplanar(0, edit y, edit u, strides)
  }

  concat([y, u, v])
}

// Puts padding between a plane's rows.
fn padded(plane: [u8], row_size: Size, padding: Size) -> List<u8> {
  plane.chunks(row_size).map(row => row.list()).join(List.filled(padding, u8(7)))
}

fn interleaved(u: [u8], v: [u8]) -> List<u8> {
  List.filled_by(2 * u.size, at => if at % 2 == 0 { u[at / 2] } else { v[at / 2] })
}

test "every format gets the same picture, and padding is left alone" (seed: u32) {
  var rng = random.new(seed)
  wide = Video { ..video, width: 20 + rng.below(150), height: 16 + rng.below(2) }
  lines = [
    Line { start: 0s, end: 1s, text: "sab".repeat(1 + rng.below(wide.width / 10)), color: yellow },
    Line { start: 0s, end: 1s, text: "fg" },
  ]
  var track = plan(lines, small_font(), wide, Style {
    ..tight,
    outline_color: Color { red: 0, green: 0, blue: 90 },
  })

  var before = List<u8>()
  for _ in 0..track.frame_size() { before.push(u8(rng.below(256))) }
  var after = copy before
  track.paint_i420(0, edit after)

  (u_start, across) = (wide.width * wide.height, (wide.width + 1) / 2)
  v_start = (u_start + before.size) / 2
  uv_before = interleaved(before[u_start..v_start], before[v_start..])
  uv_after = interleaved(after[u_start..v_start], after[v_start..])
  var nv12 = concat([before[..u_start], uv_before])
  track.paint_nv12(0, edit nv12)
  expect nv12 == concat([after[..u_start], uv_after])

  var y = padded(before[..u_start], wide.width, 5)
  var u = padded(before[u_start..v_start], across, 3), v = padded(before[v_start..], across, 3)
  track.paint_planar(0, edit y, edit u, edit v, Strides {
    brightness: wide.width + 5,
    color: across + 3,
  })

  expect y == padded(after[..u_start], wide.width, 5)
  expect u == padded(after[u_start..v_start], across, 3)
  expect v == padded(after[v_start..], across, 3)

  y = padded(before[..u_start], wide.width, 2)
  var uv = padded(uv_before, 2 * across, 1)
  track.paint_semiplanar(0, edit y, edit uv, Strides {
    brightness: wide.width + 2,
    color: 2 * across + 1,
  })

  expect y == padded(after[..u_start], wide.width, 2) and uv == padded(uv_after, 2 * across, 1)
}

test "a font with odd measurements still paints only inside its captions" (seed: u32) {
  var rng = random.new(seed), glyphs = Map<Char, Glyph>()
  for character in "ab \u{301}".chars {
    (width, height) = (rng.below(5), rng.below(5))
    shape = Mask { width, height, coverage: List.filled(width * height, u8(255)) }
    (left, bottom) = (rng.below(13) - 6, rng.below(13) - 6)
    glyphs[character] = Glyph { advance: rng.below(5), left, bottom, shape }
  }

  typeface = Font { ascent: rng.below(9) - 4, descent: rng.below(9) - 4, glyphs }
  wide = Video { ..video, width: 1 + rng.below(50), height: 1 + rng.below(70) }
  line = Line { start: 0s, end: 1s, text: "ab\u{301}a b\nbba" }
  var track = plan_lossy([line], typeface, wide, Style { ..tight, scale: 1 + rng.below(2) }).0
  place = track.position(0) else Position { left: 0, top: 0, width: 0, height: 0 }
  for at, sample in painted(edit track, 0, backdrop)[..wide.width * wide.height] {
    (x, y) = (at % wide.width - place.left, at / wide.width - place.top)
    expect sample == backdrop or (0 <= x < place.width and 0 <= y < place.height)
  }
}
