// Times a three-hour rehearsal in 1080p, with a new line every two seconds. Each line lasts up to
// six, so there are usually two or three showing.

import captions { FrameRate, Line, Style, Track, Video }
import random

const font_file: [u8] = embed "../demo/rehearsal-32.bdf"
const video = Video { width: 1920, height: 1080, rate: FrameRate { frames: 30 } }
const frame_count = 3 * 60 * 60 * 30

const words: List<Text> = [
  "I", "you", "never", "said", "that", "Tomorrow,", "perhaps", "why?", "the",
]

fn script() -> List<Line> {
  var rng = random.new(1), lines = List<Line>()
  for second in 0..frame_count / 30 by 2 {
    var text = ""
    for _ in 0..2 + rng.below(14) { text.add("{words[rng.below(words.size)]} ") }
    lines.push(Line { start: second * 1s, end: second * 1s + 3s + rng.below(3000) * 1ms, text })
  }

  lines
}

// Goes around several frames, as a decoder does.
fn time_painting(name: Str, frame_size: Size, paint: fn(Size, edit [u8]) fails captions.BadFrame) {
  var frames = List.filled(8, List.filled(frame_size, u8(90)))
  start = Clock.monotonic()
  for number in 0..frame_count { paint(number, edit frames[number % 8]) }
  elapsed = Clock.monotonic() - start
  checksum = frames.sum(frame => frame.sum(byte => Int(byte)))
  Console.print(
    "{name}: {frame_count} frames in {elapsed}, {elapsed / frame_count} each (sum {checksum})"
  )
}

fn main() {
  lines = script()
  start = Clock.monotonic()
  var track =
    captions.plan(lines, captions.read_bdf(font_file), video, Style { scale: 2, outline: 4 })
  Console.print("planned {lines.size} lines in {Clock.monotonic() - start}")

  time_painting(
    "I420",
    track.frame_size(),
    (number, edit frame) => track.paint_i420(number, edit frame),
  )
  time_painting(
    "NV12",
    track.frame_size(),
    (number, edit frame) => track.paint_nv12(number, edit frame),
  )
}
