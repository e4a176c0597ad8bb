// Compares painted frames with a slow painter that's written from SPEC.md. It asks the package only
// where each line is, and works out the rest a pixel at a time.

import captions { Color, Font, FrameRate, Line, Position, Style, Video }
import random
import ../src/font { small_font }

// A color, with its published BT.709 values.
data Paint { color: Color, yuv: [F64; 3] }

const paints = [
  Paint { color: Color { red: 255, green: 255, blue: 0 }, yuv: [219.0, 16.0, 138.0] },
  Paint { color: Color { red: 0, green: 255, blue: 255 }, yuv: [188.0, 154.0, 16.0] },
  Paint { color: Color { red: 255, green: 0, blue: 0 }, yuv: [63.0, 102.0, 240.0] },
]

// What covers a pixel. `outlined` includes the letter.
data Cover { letter: F64 = 0.0, outlined: F64 = 0.0, yuv: [F64; 3] = [0.0; 3] }

// Returns the coverage of each pixel in a word's letters.
fn letter_pixels(word: Str, font: Font, place: Position, style: Style) -> Map<(Int, Int), F64> {
  var pixels = Map<(Int, Int), F64>(), pen = if word.starts_with("f") { 1 } else { 0 }
  for character in word.chars {
    glyph = font.glyphs.get(character) else panic("the words use the font's letters")
    for y in 0..glyph.shape.height * style.scale {
      for x in 0..glyph.shape.width * style.scale {
        level = glyph.shape.coverage[y / style.scale * glyph.shape.width + x / style.scale]
        across = place.left + style.outline + (pen + glyph.left) * style.scale + x
        down = place.top + style.outline + (3 - glyph.bottom - glyph.shape.height) * style.scale + y
        edit pixel = pixels.get_or_insert((across, down), 0.0)
        pixel = max(pixel, F64(level) / 255.0)
      }
    }

    pen += glyph.advance
  }

  pixels
}

fn covered_pixels(line: Line, place: Position, style: Style) -> Map<(Int, Int), Cover> {
  paint = paints.first_where(each => each.color == line.color) else panic("an unknown color")
  var covers = Map<(Int, Int), Cover>()
  for (x, y), level in letter_pixels(line.text, small_font(), place, style) {
    if level == 0.0 { continue }
    covers.get_or_insert((x, y), Cover { yuv: paint.yuv }).letter = level
    for down in -style.outline..=style.outline {
      for across in -style.outline..=style.outline {
        if F64(across * across + down * down).sqrt() > F64(style.outline) + 0.5 { continue }
        edit cover = covers.get_or_insert((x + across, y + down), Cover { yuv: paint.yuv })
        cover.outlined = max(cover.outlined, level)
      }
    }
  }

  covers
}

// The outline is always the last of the paints.
fn mixed(original: u8, cover: Cover, plane: Int) -> F64 {
  cover.letter * cover.yuv[plane]
    + (cover.outlined - cover.letter) * paints[2].yuv[plane]
    + (1.0 - cover.outlined) * F64(original)
}

fn expect_painted(original: [u8], frame: [u8], video: Video, covers: Map<(Int, Int), Cover>) {
  var at = 0
  for y in 0..video.height {
    for x in 0..video.width {
      expect (F64(frame[at]) - mixed(original[at], covers.get((x, y)) else Cover {}, 0)).abs() < 0.5
      at += 1
    }
  }

  for plane in 1..=2 {
    for y in 0..video.height by 2 {
      for x in 0..video.width by 2 {
        block = [(x, y), (x + 1, y), (x, y + 1), (x + 1, y + 1)].map(
          pixel => covers.get(pixel) else Cover {}
        )
        exact = block.sum(cover => mixed(original[at], cover, plane)) / 4.0

        // A block's two coverages are rounded as well as its result, by up to 0.5 each.
        expect (F64(frame[at]) - exact).abs() <= 1.5
        if block.all(cover => cover.outlined == 0.0) { expect frame[at] == original[at] }
        at += 1
      }
    }
  }

  expect at == frame.size
}

fn any_line(edit rng: random.Rng) -> Line {
  var text = ""
  for _ in 0..=rng.below(3) { text.push("abfgs"[rng.below(5)]) }
  start = (rng.below(40) - 5) * 10ms
  Line { start, end: start + rng.below(30) * 10ms, text, color: paints[rng.below(3)].color }
}

test "frames are painted as a slow painter would paint them" (seed: u32) {
  var rng = random.new(seed)
  rate = [FrameRate { frames: 25 }, FrameRate { frames: 24_000, seconds: 1001 }][rng.below(2)]
  video = Video { width: 36 + rng.below(12), height: 12 + rng.below(20), rate }
  style = Style {
    scale: 1 + rng.below(2),
    outline: rng.below(4),
    outline_color: paints[2].color,
    margin: rng.below(4),
    gap: rng.below(3),
  }

  var lines = List<Line>()
  for _ in 0..8 { lines.push(any_line(edit rng)) }
  (planned, omissions) = captions.plan_lossy(lines, small_font(), video, style)
  var track = planned
  places = List.filled_by(lines.size, index => track.position(index))
  for index, place in places {
    expect (place is none) == omissions.any(omission => omission.line == index)
  }

  for _ in 0..4 {
    number = rng.below(14)
    time = F64(number * rate.seconds * 1000) / F64(rate.frames)
    var covers = Map<(Int, Int), Cover>(), owners = Map<(Int, Int), Int>()
    for index, line in lines {
      if not (F64(line.start.ms()) <= time < F64(line.end.ms())) { continue }
      place = places[index] else continue
      for (x, y), cover in covered_pixels(line, place, style) {
        expect style.margin <= x < video.width - style.margin
        expect style.margin <= y < video.height - style.margin
        expect owners.get_or_insert((x / 2, y / 2), index) == index
        covers[(x, y)] = cover
      }
    }

    var original = List<u8>()
    for _ in 0..track.frame_size() { original.push(u8(rng.below(256))) }
    var frame = copy original
    track.paint_i420(number, edit frame)
    expect_painted(original, frame, video, covers)
  }
}

test "no block has both a letter's color and the picture's" {
  video = Video { width: 64, height: 24, rate: FrameRate { frames: 25 } }
  style = Style { scale: each(1, 2, 3), outline: each(1, 2, 3), margin: 0 }
  frames = [(0, 0), (0, 255), (1, 0)].map(((paint, backdrop)) => {
    line = Line { start: 0s, end: 1s, text: "fab gé", color: paints[paint].color }
    var track = captions.plan([line], small_font(), video, style)
    var frame = List.filled(track.frame_size(), u8(backdrop))
    track.paint_i420(0, edit frame)
    frame
  })

  expect frames[0] != frames[1] and frames[0] != frames[2]
  for at, sample in frames[0] { expect sample == frames[1][at] or sample == frames[2][at] }
}
