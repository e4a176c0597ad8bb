// Plans and paints everyday lines in the demo's font.

import captions { Font, FrameRate, Line, Position, Video }

const font_file: [u8] = embed "../demo/rehearsal-32.bdf"
const hd = Video { width: 1280, height: 720, rate: FrameRate { frames: 25 } }

fn demo_font() -> Font { captions.read_bdf(font_file) }

fn said(text: Str) -> Line { Line { start: 0s, end: 1s, text } }

fn at(left: Int, top: Int, width: Int, height: Int) -> Position {
  Position { left, top, width, height }
}

fn place_of(text: Str, video: Video = hd) -> Position? {
  captions.plan([said(text)], demo_font(), video).position(0)
}

fn reports(lines: [Line], font: Font = demo_font()) -> List<Text> {
  captions.plan_lossy(lines, font, hd).1.map(omission => "{omission}")
}

test "a line with Hebrew is reported and takes no room, whether or not the font has its letters" {
  var font = demo_font()
  if each(false, true) {
    for letter in "\u{5d0}\u{5d1}".chars { font.glyphs[letter] = copy try font.glyphs.get('x') }
  }

  lines = [said("Say \u{5d0}\u{5d1}"), said("Yes.")]
  expect captions.plan(lines, font, hd) fails captions.Omitted { .. }
  expect reports(lines, font) == ["lines[0] can't be shown: U+05D0 is written right to left"]

  track = captions.plan_lossy(lines, font, hd).0
  expect track.position(0) is none and track.position(1) == at(602, 664, 74, 40)
}

test "a line with Arabic is reported for that, though it has no frames either" {
  expect reports([Line { start: 1s, end: 1s, text: "\u{644}\u{627}" }])
    == ["lines[0] can't be shown: U+0644 is written right to left"]
}

test "a direction mark is ignored" { expect place_of("Yes.\u{200f}") == at(602, 664, 74, 40) }
