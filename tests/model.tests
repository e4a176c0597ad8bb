// Compares painted frames with a slow painter that's written from SPEC.md. It asks the package only
// where each line is, and works out the rest a pixel at a time.

import captions { Color, Font, FrameRate, Line, Position, Style, Video }
import random
import ./helpers { demo_font, painted }
import ./lettering { Lettering, line_ends, other_spaces, set_slowly }
import ./scenes { any_font, any_text, any_width, noise }
import ../src/font { small_font }

// A color, with its published BT.709 values.
data Paint { color: Color, yuv: [F64; 3] }

const paints = [
  Paint { color: Color { red: 255, green: 255, blue: 0 }, yuv: [219.0, 16.0, 138.0] },
  Paint { color: Color { red: 0, green: 255, blue: 255 }, yuv: [188.0, 154.0, 16.0] },
  Paint { color: Color { red: 255, green: 0, blue: 0 }, yuv: [63.0, 102.0, 240.0] },
]

// What covers a pixel. `outlined` includes the letter.
data Cover { letter: F64 = 0.0, outlined: F64 = 0.0, yuv: [F64; 3] = [0.0; 3] }

// Returns the coverage of each of the picture's pixels that a caption's letters touch.
fn letter_pixels(lettering: Lettering, place: Position, style: Style) -> Map<(Int, Int), F64> {
  var pixels = Map<(Int, Int), F64>()
  for (x, y), level in lettering.levels {
    left = place.left + style.outline + x * style.scale
    top = place.top + style.outline + y * style.scale
    for down in top..top + style.scale {
      for across in left..left + style.scale { pixels[(across, down)] = F64(level) / 255.0 }
    }
  }

  pixels
}

fn covered_pixels(
  lettering: Lettering,
  color: Color,
  place: Position,
  style: Style,
) -> Map<(Int, Int), Cover> {
  paint = paints.first_where(each => each.color == color) else panic("an unknown color")
  var covers = Map<(Int, Int), Cover>()
  for (x, y), level in letter_pixels(lettering, place, style) {
    covers.get_or_insert((x, y), Cover { yuv: paint.yuv }).letter = level
    for down in -style.outline..=style.outline {
      for across in -style.outline..=style.outline {
        if F64(across * across + down * down).sqrt() > F64(style.outline) + 0.5 { continue }
        edit cover = covers.get_or_insert((x + across, y + down), Cover { yuv: paint.yuv })
        cover.outlined = max(cover.outlined, level)
      }
    }
  }

  covers
}

// The outline is always the last of the paints.
fn mixed(original: u8, cover: Cover, plane: Int) -> F64 {
  cover.letter * cover.yuv[plane]
    + (cover.outlined - cover.letter) * paints[2].yuv[plane]
    + (1.0 - cover.outlined) * F64(original)
}

fn expect_painted(original: [u8], frame: [u8], video: Video, covers: Map<(Int, Int), Cover>) {
  var at = 0
  for y in 0..video.height {
    for x in 0..video.width {
      expect (F64(frame[at]) - mixed(original[at], covers.get((x, y)) else Cover {}, 0)).abs() < 0.5
      at += 1
    }
  }

  for plane in 1..=2 {
    for y in 0..video.height by 2 {
      for x in 0..video.width by 2 {
        block = [(x, y), (x + 1, y), (x, y + 1), (x + 1, y + 1)].map(
          pixel => covers.get(pixel) else Cover {}
        )
        exact = block.sum(cover => mixed(original[at], cover, plane)) / 4.0

        // A block's two coverages are rounded as well as its result, by up to 0.5 each.
        expect (F64(frame[at]) - exact).abs() <= 1.5
        if block.all(cover => cover.outlined == 0.0) { expect frame[at] == original[at] }
        at += 1
      }
    }
  }

  expect at == frame.size
}

// How many of a side's pixels are in whole blocks, and inside the margins.
fn room_in(side: Int, style: Style) -> Int {
  var room = 0
  for at in 0..side by 2 {
    if style.margin <= at and at + 2 <= side - style.margin { room += 2 }
  }

  room
}

fn lettering_of(text: Str, font: Font, video: Video, style: Style) -> Lettering {
  set_slowly(text, font, (room_in(video.width, style) - 2 * style.outline) / style.scale)
}

fn is_on_frame(line: Line, number: Int, rate: FrameRate) -> Bool {
  F64(line.start.ms()) <= F64(number * rate.seconds * 1000) / F64(rate.frames) < F64(line.end.ms())
}

// Every line from `any_line` is over by this frame.
const last_frame = 16

// Checks what becomes of each line, and then paints a few frames in no order.
fn expect_slow_frames(lines: [Line], font: Font, video: Video, style: Style, edit rng: random.Rng) {
  (planned, omissions) = captions.plan_lossy(lines, font, video, style)
  var track = planned
  places = List.filled_by(lines.size, index => track.position(index))
  letterings = lines.map(line => lettering_of(line.text, font, video, style))
  for index, lettering in letterings {
    reasons = omissions.filter(each => each.line == index).map(each => each.reason)
    width = (lettering.width * style.scale + 2 * style.outline).round_up(2)
    height = (lettering.height * style.scale + 2 * style.outline).round_up(2)
    if lettering.levels.is_empty() {
      expect places[index] is none and reasons.is_empty()
    } else if not any number in 0..last_frame { is_on_frame(lines[index], number, video.rate) } {
      expect places[index] is none and reasons == [:no_frames]
    } else if width > room_in(video.width, style) or height > room_in(video.height, style) {
      expect places[index] is none and reasons == [:too_large]
    } else if places[index] is some(place) {
      expect (place.width, place.height) == (width, height) and reasons.is_empty()
    } else {
      expect reasons == [:no_room]
    }
  }

  for _ in 0..4 {
    number = rng.below(14)
    var covers = Map<(Int, Int), Cover>(), owners = Map<(Int, Int), Int>()
    for index, line in lines {
      if not is_on_frame(line, number, video.rate) { continue }
      place = places[index] else continue
      for (x, y), cover in covered_pixels(letterings[index], line.color, place, style) {
        expect style.margin <= x < video.width - style.margin
        expect style.margin <= y < video.height - style.margin
        expect owners.get_or_insert((x / 2, y / 2), index) == index
        covers[(x, y)] = cover
      }
    }

    original = noise(edit rng, track.frame_size())
    var frame = copy original
    track.paint_i420(number, edit frame)
    expect_painted(original, frame, video, covers)
  }
}

fn any_word(edit rng: random.Rng) -> Text {
  var text = ""
  for _ in 0..=rng.below(3) { text.push("abfgs"[rng.below(5)]) }
  text
}

fn any_line(text: Str, edit rng: random.Rng) -> Line {
  start = (rng.below(40) - 5) * 10ms
  end = start + rng.below(30) * 10ms
  Line { start, end, text, color: paints[rng.below(3)].color, is_top: rng.below(3) == 0 }
}

fn any_rate(edit rng: random.Rng) -> FrameRate {
  [FrameRate { frames: 25 }, FrameRate { frames: 24_000, seconds: 1001 }][rng.below(2)]
}

fn any_style(edit rng: random.Rng) -> Style {
  Style {
    scale: 1 + rng.below(2),
    outline: rng.below(4),
    outline_color: paints[2].color,
    margin: rng.below(4),
    gap: rng.below(3),
  }
}

test "words that crowd a small picture are painted as a slow painter would paint them" (seed: u32) {
  var rng = random.new(seed), lines = List<Line>()
  for _ in 0..8 { lines.push(any_line(any_word(edit rng), edit rng)) }
  video = Video { width: 36 + rng.below(12), height: 12 + rng.below(20), rate: any_rate(edit rng) }
  expect_slow_frames(lines, small_font(), video, any_style(edit rng), edit rng)
}

test "rows of words in any font and picture are painted as a slow painter would" (seed: u32) {
  var rng = random.new(seed), lines = List<Line>()
  for _ in 0..6 { lines.push(any_line(any_text(edit rng), edit rng)) }
  video = Video { width: any_width(edit rng), height: 1 + rng.below(90), rate: any_rate(edit rng) }
  expect_slow_frames(lines, any_font(edit rng), video, any_style(edit rng), edit rng)
}

// Has some of these characters among its words.
fn any_pasted_text(oddities: [Char], edit rng: random.Rng) -> Text {
  var text = ""
  for character in any_text(edit rng).chars {
    text.push_char(if rng.below(4) == 0 { oddities[rng.below(oddities.size)] } else { character })
  }

  text
}

test "pasted text is painted as a slow painter would, whatever glyphs the font has" (seed: u32) {
  // The slow typesetter has no NFC, which changes two of the spaces. typeset.tests has those.
  spaces = other_spaces.filter(space => space is not '\u{2000}' | '\u{2001}')
  oddities = line_ends.list() + ['\t', '\u{c}'] + spaces
  var rng = random.new(seed), lines = List<Line>()
  var font = any_font(edit rng)
  for character in oddities {
    if rng.below(2) == 0 {
      font.glyphs[character] = copy try any_font(edit rng).glyphs.get('a')
    }
  }

  for _ in 0..6 {
    lines.push(any_line(any_pasted_text(oddities, edit rng), edit rng))
  }

  video = Video { width: any_width(edit rng), height: 1 + rng.below(90), rate: any_rate(edit rng) }
  expect_slow_frames(lines, font, video, any_style(edit rng), edit rng)
}

// Returns a painted frame, then the same on another picture, and then the same in another color.
fn variations(text: Str, font: Font, video: Video, style: Style) -> List<List<u8>> {
  [(0, 0), (0, 255), (1, 0)].map(((paint, backdrop)) => {
    line = Line { start: 0s, end: 1s, text, color: paints[paint].color }
    var track = captions.plan([line], font, video, style)
    painted(edit track, 0, u8(backdrop))
  })
}

test "no block has both a letter's color and the picture's" {
  video = Video { width: 64, height: 24, rate: FrameRate { frames: 25 } }
  style = Style { scale: each(1, 2, 3), outline: each(1, 2, 3), margin: 0 }
  frames = variations("fab gé", small_font(), video, style)
  expect frames[0] != frames[1] and frames[0] != frames[2]
  for at, sample in frames[0] { expect sample == frames[1][at] or sample == frames[2][at] }
}

// A gray pixel is meant to let the picture through. But a block that has a solid one has to hide it
// in all six samples, and a letter's color mustn't reach a block that has none of the letter.
fn expect_clean_edges(text: Str, font: Font, style: Style) {
  lettering = set_slowly(text, font, 1000)
  video = Video {
    width: (lettering.width * style.scale + 2 * style.outline + 4).round_up(2),
    height: (lettering.height * style.scale + 2 * style.outline + 4).round_up(2),
    rate: FrameRate { frames: 25 },
  }

  track = captions.plan([Line { start: 0s, end: 1s, text }], font, video, style)
  if lettering.levels.is_empty() { return }
  letters = letter_pixels(lettering, track.position(0) else panic("it was planned"), style)
  frames = variations(text, font, video, style)
  pixel_count = video.width * video.height
  for y in 0..video.height by 2 {
    for x in 0..video.width by 2 {
      pixels = [(x, y), (x + 1, y), (x, y + 1), (x + 1, y + 1)]
      u_at = pixel_count + y / 2 * video.width / 2 + x / 2
      samples =
        pixels.map(pixel => pixel.1 * video.width + pixel.0) + [u_at, u_at + pixel_count / 4]
      if pixels.any(pixel => letters.get(pixel) == 1.0) {
        expect samples.all(at => frames[0][at] == frames[1][at])
      } else if not pixels.any(pixel => letters.has(pixel)) {
        expect samples.all(at => frames[0][at] == frames[2][at])
      }
    }
  }
}

test "the solid parts of any gray letters have clean edges" (seed: u32) {
  var rng = random.new(seed)
  style = Style { scale: 1 + rng.below(3), outline: 1 + rng.below(3), margin: 0 }
  expect_clean_edges("ab c\nca", any_font(edit rng), style)
}

test "the demo's font has clean edges" {
  style = Style { outline: each(1, 2), margin: 0 }
  expect_clean_edges("Wé’ll go…", demo_font(), style)
}
