// Checks where top lines go, and that they're otherwise like any other line.

import captions { FrameRate, Line, Position, Style, Video, read_subtitles }
import random
import ./helpers { at, demo_font, gray, hd, painted, shown, timed, white, with_colon, yellow }
import ./scenes { any_font, any_text, any_width }

const yes = Line { start: 0s, end: 1s, text: "Yes." }
const top_yes = Line { ..yes, is_top: true }

fn places(lines: [Line], video: Video = hd, style: Style = Style {}) -> List<Position?> {
  track = captions.plan(lines, demo_font(), video, style)
  List.filled_by(lines.size, index => track.position(index))
}

// Moves each plane of an I420 frame up by an even number of pixels, and fills in with gray.
fn moved_up(frame: [u8], distance: Int, video: Video) -> List<u8> {
  blocks = (video.width.ceil_div(2), video.height.ceil_div(2), distance / 2)
  var moved = List<u8>()
  for (width, height, rows) in [(video.width, video.height, distance), blocks, blocks] {
    moved.extend(frame[moved.size + rows * width..moved.size + height * width])
    moved.grow_by(rows * width, gray)
  }

  moved
}

test "a top line paints what an ordinary one does, but at the top" {
  expect places([top_yes]) == [at(602, 16, 74, 40)]

  var high = captions.plan([top_yes], demo_font(), hd), low = captions.plan([yes], demo_font(), hd)
  for number in [0, 24, 25] {
    frame = painted(edit high, number)
    expect frame.any(byte => byte != gray) == (number < 25)
    expect frame == moved_up(painted(edit low, number), 648, hd)
  }
}

test "ordinary lines stack from the bottom while a top line shows" {
  lines = [
    Line { start: 0s, end: 3s, text: "[A door slams]", is_top: true },
    Line { start: 1s, end: 2s, text: "Yes." },
    Line { start: 1s, end: 2s, text: "No." },
  ]
  expect places(lines) == [at(520, 16, 240, 40), at(602, 664, 74, 40), at(610, 616, 60, 40)]
}

test "an odd top margin is rounded up" {
  expect places([top_yes], Video { ..hd, width: 853, height: 481 }, Style { margin: 5 })
    == [at(390, 6, 74, 40)]
}

test "a top line goes below another, or beside whatever fills the middle" {
  expect places([top_yes, top_yes]) == [at(602, 16, 74, 40), at(602, 64, 74, 40)]
  expect places([yes, top_yes], Video { ..hd, height: 80 })
    == [at(602, 24, 74, 40), at(520, 16, 74, 40)]
}

test "in a crowded picture, a top line can land at the bottom" {
  file = timed(1, 3, "No.") + timed(2, 6, "No.").repeat(3) + timed(4, 6, `{\an8}Yes.`)
  seen = shown(read_subtitles(file), Video { ..hd, width: 426, height: 240 })
  expect seen[..4].map(line => line.2.top) == [184, 136, 88, 40]
  expect seen[4..] == [("Yes.", white, at(176, 184, 74, 40))]
}

test "alone, any top line is the same caption as at the bottom, only moved up" (seed: u32) {
  var rng = random.new(seed)
  font = with_colon(any_font(edit rng), 'c')
  rate = FrameRate { frames: 1 }
  video = Video { width: any_width(edit rng), height: 1 + rng.below(90), rate }
  style = Style { scale: 1 + rng.below(2), outline: rng.below(4), margin: rng.below(6) }
  line = Line {
    start: rng.below(2) * 1s,
    end: (1 + rng.below(2)) * 1s,
    text: any_text(edit rng),
    color: yellow,
    speaker: if rng.below(2) == 0 { "ab" } else { none },
  }

  var low = captions.plan_lossy([line], font, video, style)
  var high = captions.plan_lossy([Line { ..line, is_top: true }], font, video, style)
  top = style.margin.round_up(2)
  expect high.1 == low.1 and high.0.shows_name(0) == low.0.shows_name(0)
  expect high.0.position(0) == low.0.position(0).map(place => Position { ..place, top })

  place = low.0.position(0) else return
  for number in 0..3 {
    expect painted(edit high.0, number)
      == moved_up(painted(edit low.0, number), place.top - top, video)
  }
}
