// Paints made-up scenes, and exits with 1 if their checksum is wrong. Unlike the benchmark and the
// demo, they have narrow pictures, colored outlines and fonts with many grays, each of which has
// its own vector loop. test/sweep.sh builds and runs this.

import captions { Color, FrameRate, Line, Style, Track, Video }
import random
import ./scenes { any_font, any_text, any_width, noise }

// sweep.tests gets this from the proved code, run a lane at a time.
const expected_checksum: u64 = 1_060_264_581_663_083_846

fn any_track(edit rng: random.Rng) -> Track {
  var lines = List<Line>()
  for _ in 0..6 {
    parts = noise(edit rng, 3)
    color = Color { red: parts[0], green: parts[1], blue: parts[2] }
    lines.push(Line { start: 0s, end: 1s, text: any_text(edit rng), color })
  }

  rate = FrameRate { frames: 1 }
  video = Video { width: any_width(edit rng), height: 1 + rng.below(90), rate }
  outline_color = Color { red: u8(255 * rng.below(2)), green: 0, blue: 0 }
  style = Style { outline: rng.below(4), outline_color, margin: 0, gap: 0 }
  captions.plan_lossy(lines, any_font(edit rng), video, style).0
}

fn checksum() -> u64 {
  var rng = random.new(1), sum: u64 = 0
  for _ in 0..200 {
    var track = any_track(edit rng)
    var i420 = noise(edit rng, track.frame_size()), nv12 = copy i420
    track.paint_i420(0, edit i420)
    track.paint_nv12(0, edit nv12)
    for byte in i420 + nv12 { sum = sum.rotate_left(5) *% 31 +% u64(byte) }
  }

  sum
}

fn main() -> u8 {
  if checksum() == expected_checksum { 0 } else { 1 }
}
