import ./font { Glyph, small_font }
import ./mask { Mask }
import ./schedule { FrameRate }
import ./setup { Style, Video }

const video = Video { width: 24, height: 17, rate: FrameRate { frames: 10 } }
const style = Style { outline: 1, margin: 1, gap: 1 }

fn small_setup() -> Setup { Setup { font: small_font(), video, style } }

fn said(text: Str, start: Duration = 0s, end: Duration = 1s) -> Line { Line { start, end, text } }

test "lines are placed in order of time, whatever order they come in" {
  layout = lay_out([said("ab", 500ms, 2s), said("b")], small_setup())
  expect layout.omissions.is_empty()
  expect layout.captions.map(caption => (caption.line, caption.frames, caption.blocks)) == [
    (1, Frames { first: 0, end: 10 }, Rect { left: 4, top: 5, right: 7, bottom: 8 }),
    (0, Frames { first: 5, end: 20 }, Rect { left: 4, top: 1, right: 8, bottom: 4 }),
  ]
}

test "each line that can't be shown is reported with its reason" {
  wide = said("aaaaaa")
  lines = [wide, wide, wide, said("a\na\na\na"), said("a", 1ms, 2ms), said("a", 2s, 1s), said("añ")]
  layout = lay_out(lines, small_setup())
  expect layout.captions.map(caption => caption.line) == [0, 1]
  expect layout.omissions.map(omission => "{omission}") == [
    "lines[2] can't be shown: other captions leave no room for it",
    "lines[3] can't be shown: it's too large for the picture",
    "lines[4] can't be shown: its time range has no frames",
    "lines[5] can't be shown: its time range has no frames",
    "lines[6] can't be shown: the font has no U+00F1",
  ]
}

test "a blank line takes no room, and isn't a loss" {
  expect lay_out([said(""), said(" \n")], small_setup()) == Layout { captions: [], omissions: [] }
}

test "a line of clear glyphs is blank, so it can't crowd out another" {
  var setup = small_setup()
  setup.font.glyphs['\u{a0}'] = Glyph { advance: 18, left: 0, bottom: 0, shape: Mask.clear(18, 9) }
  layout = lay_out([said("\u{a0}"), said("ab"), said("\u{a0}", 1s, 1s)], setup)
  expect layout.captions.map(caption => caption.line) == [1] and layout.omissions.is_empty()
}

test "a newline at its end doesn't make a line too large" {
  var setup = small_setup()
  setup.font.glyphs['\n'] = Glyph { advance: 3, left: 0, bottom: 0, shape: Mask.clear(2, 12) }
  expect lay_out([said("ab\n")], setup) == lay_out([said("ab")], setup)
}

test "a caption may fill the picture exactly" {
  exact = Video { ..video, width: 16, height: 12 }
  large = Style { scale: 2, outline: 2, margin: 0 }
  expect lay_out([said("ab")], Setup {
    font: small_font(),
    video: exact,
    style: large,
  }).captions[0].blocks == Rect { left: 0, top: 0, right: 8, bottom: 6 }

  smaller = each(Video { ..exact, width: 15 }, Video { ..exact, height: 11 })
  expect lay_out([said("ab")], Setup { font: small_font(), video: smaller, style: large }).omissions
    == [Omission { line: 0, reason: :too_large }]
}

test "any line, video and style give a caption or a report" (
  start: Duration,
  end: Duration,
  any_video: Video,
  any_style: Style,
) {
  setup = Setup { font: small_font(), video: any_video, style: any_style }
  layout = lay_out([said("fab gs", start, end)], setup)
  expect layout.captions.size + layout.omissions.size == 1
}
