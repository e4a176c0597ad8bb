// Times a three-hour rehearsal in 1080p, as packed I420 and then as NV12 planes with padded rows.
// One to three of its 5,400 lines show on most frames, and up to six in a quarrel.

import captions { Color, FrameRate, Line, Strides, Style, Track, Video }
import random

const font_file: [u8] = embed "../demo/rehearsal-32.bdf"
const video = Video { width: 1920, height: 1080, rate: FrameRate { frames: 30 } }
const style = Style { scale: 2, outline: 4 }
const frame_count = 3 * 60 * 60 * 30
const line_count = 5400
const padded_stride = 1984

// A decoder goes around this many frames.
const buffer_count = 8

const speakers = [
  Color { red: 255, green: 255, blue: 255 },
  Color { red: 255, green: 225, blue: 60 },
  Color { red: 110, green: 230, blue: 255 },
  Color { red: 140, green: 255, blue: 140 },
]

const vocabulary = """
  I you never said that Tomorrow, perhaps why? the a to of and it was We don’t know what she meant
  by leaving door open. Please, just go home! Nobody is asking for your money café eight o'clock
  """

// A line starts about every two seconds, except that six of every sixty come in a rush.
fn script() -> List<Line> {
  words = vocabulary.words().list()
  var rng = random.new(1), lines = List<Line>()
  for index in 0..line_count {
    var text = ""
    for _ in 0..=rng.below(24) { text.add("{words[rng.below(words.size)]} ") }
    turn = index % 60
    start = if turn < 54 { index * 2s } else { (index - turn + 56) * 2s + (turn - 54) * 400ms }
    delay = rng.below(400) * 1ms
    end = start + delay + 1s + rng.below(7001) * 1ms
    lines.push(Line { start: start + delay, end, text, color: speakers[rng.below(speakers.size)] })
  }

  lines
}

fn pictures(size: Size) -> List<List<u8>> {
  List.filled_by(
    buffer_count,
    buffer => List.filled_by(size, at => u8.wrap(at * 7 + (at >> 9) * 13 + buffer * 31)),
  )
}

fn checksum(buffers: [List<u8>]) -> u64 {
  var sum: u64 = 0
  for buffer in buffers {
    for at in 0..buffer.size - 7 by 8 { sum = sum.rotate_left(5) *% 31 +% buffer.load_le64(at) }
  }

  sum
}

fn time_painting(name: Str, paint: fn(Size, Size) fails captions.BadFrame) {
  start = Clock.monotonic()
  for number in 0..frame_count { paint(number, number % buffer_count) }
  elapsed = Clock.monotonic() - start
  Log.line(
    "{name}: {frame_count} frames in {elapsed}, {elapsed.micros() * 1000 / frame_count} ns each"
  )
}

fn paint_packed(edit track: Track) {
  var frames = pictures(track.frame_size())
  time_painting("I420", (number, buffer) => track.paint_i420(number, edit frames[buffer]))
  Console.print("I420 checksum: {checksum(frames)}")
}

fn paint_padded(edit track: Track) {
  strides = Strides { brightness: padded_stride, color: padded_stride }
  var y = pictures(padded_stride * video.height), uv = pictures(padded_stride * video.height / 2)
  time_painting(
    "NV12",
    (number, buffer) => track.paint_semiplanar(number, edit y[buffer], edit uv[buffer], strides),
  )
  Console.print("NV12 checksums: {checksum(y)}, {checksum(uv)}")
}

fn main() {
  lines = script()
  start = Clock.monotonic()
  (planned, omissions) = captions.plan_lossy(lines, captions.read_bdf(font_file), video, style)
  Log.line("read the font and planned {lines.size} lines in {Clock.monotonic() - start}")
  Console.print("{omissions.size} lines had no room")

  var track = planned
  paint_packed(edit track)
  paint_padded(edit track)
}
