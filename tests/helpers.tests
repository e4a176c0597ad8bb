// What the tests of the whole package share. tests/scenes.stet makes up their generated inputs.

import captions { Color, Font, FrameRate, Line, Position, Style, Track, Video }

pub const hd = Video { width: 1280, height: 720, rate: FrameRate { frames: 25 } }

// This suits a font and a picture of just a few pixels.
pub const tight = Style { outline: 1, margin: 0, gap: 0 }

pub const white = Color { red: 255, green: 255, blue: 255 }
pub const red = Color { red: 255, green: 0, blue: 0 }
pub const yellow = Color { red: 255, green: 255, blue: 0 }
pub const cyan = Color { red: 0, green: 255, blue: 255 }
pub const green = Color { red: 0, green: 255, blue: 0 }
pub const pink = Color { red: 255, green: 160, blue: 255 }

pub const demo_font_file: [u8] = embed "../demo/rehearsal-32.bdf"

pub fn demo_font() -> Font { captions.read_bdf(demo_font_file) }

// A name can only be shown in a font that has a colon. This one looks like the given letter.
pub fn with_colon(take font: Font, letter: Char) -> Font {
  var patched = font
  patched.glyphs[':'] = copy (patched.glyphs.get(letter) else panic("the font has that letter"))
  patched
}

// The line is on for the first second.
pub fn said(text: Str) -> Line { Line { start: 0s, end: 1s, text } }

// Writes a cue of a subtitle file. The times are in seconds.
pub fn timed(start: Int, end: Int, text: Str) -> Text {
  "00:{start.zero_pad(2)},000 --> 00:{end.zero_pad(2)},000\n{text}\n\n"
}

// Writes a subtitle file in which each cue lasts a second.
pub fn one_by_one(cues: [Text]) -> Text {
  List.filled_by(cues.size, index => timed(index, index + 1, cues[index])).join("")
}

pub fn at(left: Int, top: Int, width: Int, height: Int) -> Position {
  Position { left, top, width, height }
}

pub fn place_of(text: Str, font: Font = demo_font(), video: Video = hd) -> Position? {
  captions.plan([said(text)], font, video).position(0)
}

// Returns each line's text as it's shown, with its color and its place.
pub fn shown(lines: [Line], video: Video = hd) -> List<(Text, Color, Position)> {
  track = captions.plan(lines, demo_font(), video)
  List.filled_by(lines.size, index => {
    Line { text, color, speaker, .. } = lines[index]
    prefix: Text = if track.shows_name(index) and speaker is some(name) { "{name}: " } else { "" }
    (prefix + text, color, track.position(index) else panic("no line is blank"))
  })
}

pub fn reports(lines: [Line], font: Font = demo_font()) -> List<Text> {
  captions.plan_lossy(lines, font, hd).1.map(omission => "{omission}")
}

pub const gray: u8 = 128

// Paints an I420 frame whose bytes were all `backdrop`.
pub fn painted(edit track: Track, number: Size, backdrop: u8 = gray) -> List<u8> {
  var frame = List.filled(track.frame_size(), backdrop)
  track.paint_i420(number, edit frame)
  frame
}

pub fn picture_of(text: Str, font: Font = demo_font()) -> List<u8> {
  var track = captions.plan([said(text)], font, hd)
  painted(edit track, 0)
}
