// Captions a made-up rehearsal, and writes it to standard output as a Y4M video, which most players
// can open. For a real recording, get the frames from its decoder in place of `empty_stage`.

import captions { Color, FrameRate, Line, Video }

const font_file: [u8] = embed "rehearsal-32.bdf"
const video = Video { width: 960, height: 540, rate: FrameRate { frames: 25 } }
const frame_count = 150

const nora = Color { red: 255, green: 225, blue: 60 }
const ivan = Color { red: 110, green: 230, blue: 255 }

fn script() -> List<Line> {
  [
    Line {
      start: 200ms,
      end: 3s,
      text: "NORA: You said you’d be at the café by eight.",
      color: nora,
    },
    Line {
      start: 1.2s,
      end: 4.5s,
      text: "IVAN: I said I would try, which, if you think about it, is a different promise altogether—",
      color: ivan,
    },
    Line { start: 2s, end: 5.5s, text: "[A door slams offstage]" },
    Line { start: 3.2s, end: 5.8s, text: "NORA: Don’t. Just… don’t.", color: nora },
  ]
}

fn main() {
  (lines, font) = (script(), captions.read_bdf(font_file))
  var track = captions.plan(lines, font, video)

  rate = "{video.rate.frames}:{video.rate.seconds}"
  Stdout.write("YUV4MPEG2 W{video.width} H{video.height} F{rate} Ip A1:1 C420jpeg\n")
  stage = empty_stage()
  for number in 0..frame_count {
    var frame = copy stage
    track.paint_i420(number, edit frame)
    Stdout.write("FRAME\n")
    Stdout.write(frame)
  }
}

// A red curtain above a spotlit floor, as an I420 frame.
fn empty_stage() -> List<u8> {
  var frame = List<u8>()
  for plane, step in [1, 2, 2] {
    for y in 0..video.height by step {
      for x in 0..video.width by step { frame.push(u8(stage_color(x, y)[plane])) }
    }
  }

  frame
}

// Returns Y, U and V.
fn stage_color(x: Int, y: Int) -> [Int; 3] {
  if y < 420 { return [45 + (x % 80 - 40).abs(), 112, 190] }
  light = max(0, 130 - ((x - 480).pow(2) + 25 * (y - 485).pow(2)) / 1000)
  [95 + light, 100 + light / 6, 150 - light / 8]
}
