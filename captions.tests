import ./src/font { small_font }

const video = Video { width: 12, height: 8, rate: FrameRate { frames: 10 } }
const style = Style { outline: 1, margin: 0, gap: 0 }
const yellow = Color { red: 255, green: 255, blue: 0 }
const backdrop: u8 = 100

fn painted(edit track: Track, number: Size) -> List<u8> {
  var frame = List.filled(track.frame_size(), backdrop)
  track.paint_i420(number, edit frame)
  frame
}

test "brightness is blended by the pixel, and color by the block" {
  var track =
    plan([Line { start: 0s, end: 1s, text: "ab", color: yellow }], small_font(), video, style)
  expect track.position(0) == Position { left: 2, top: 2, width: 8, height: 6 }

  frame = painted(edit track, 0)
  names = Map.of_pairs([(backdrop, "."), (16, "o"), (219, "#")])
  expect frame[..96].chunks(12).map(row => row.map(y => names.get(y) else "?").join("")) == [
    "............",
    "............",
    ".....ooo....",
    "..oooo#oo...",
    "..o##o##o...",
    "..o##o##o...",
    "..ooooooo...",
    "............",
  ]

  // Yellow's V is 138 and black's is 128, so a block that's a quarter letter has 130.5.
  expect frame[120..].chunks(6).map(row => row.list()) == [
    [100, 100, 100, 100, 100, 100],
    [100, 114, 121, 131, 107, 100],
    [100, 133, 133, 138, 114, 100],
    [100, 114, 114, 114, 107, 100],
  ]
}

test "a caption is on the frames in its range, in whatever order they're painted" {
  var track = plan([Line { start: 250ms, end: 500ms, text: "a" }], small_font(), video, style)
  for number in [0, 1, 2, 3, 4, 5, 6, 4, 2, 3, 1_000_000, 3] {
    expect painted(edit track, number).any(byte => byte != backdrop) == (number is 3 | 4)
  }
}

test "a line that doesn't fit fails the plan, unless the caller accepts losses" {
  lines = ["ab", "ba", "z", ""].map(text => Line { start: 0s, end: 1s, text })
  lost = [Omission { line: 1, reason: :no_room }, Omission { line: 2, reason: :missing_glyph('z') }]
  expect plan(lines, small_font(), video, style) fails Omitted { omissions: lost }

  (track, omissions) = plan_lossy(lines, small_font(), video, style)
  expect omissions == lost
  expect track.position(0) is not none and track.position(each(-1, 1, 2, 3, 4)) is none
}

test "a frame of the wrong size is refused, and left alone" {
  var track = plan([Line { start: 0s, end: 1s, text: "a" }], small_font(), video, style)
  size = each(0, 143, 145)
  var frame = List.filled(size, backdrop)
  expect track.paint_i420(0, edit frame) fails :frame_size(144, size)
  expect frame == List.filled(size, backdrop)
}
