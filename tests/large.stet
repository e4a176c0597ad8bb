// Reads and plans subtitle files that are far larger than a play's, and exits with 1 if a line is
// lost. test/large.sh builds and runs this. Any step that took quadratic time would take hours.

import captions { Color, FrameRate, Video, read_subtitles }

const font_file: [u8] = embed "../demo/rehearsal-32.bdf"
const video = Video { width: 1280, height: 720, rate: FrameRate { frames: 25 } }
const count = 300_000

fn clock(seconds: Int) -> Text {
  "{seconds / 3600}:{(seconds / 60 % 60).zero_pad(2)}:{(seconds % 60).zero_pad(2)},000"
}

// Returns how many lines are shown, and how many are reported.
fn outcome(name: Str, file: Str) -> (Int, Int) {
  start = Clock.monotonic()
  lines = read_subtitles(file, Map.of_pairs([("NORA", Color { red: 255, green: 0, blue: 0 })]))
  (track, omissions) = captions.plan_lossy(lines, captions.read_bdf(font_file), video)
  Log.line("{name}: {file.size} bytes in {Clock.monotonic() - start}")
  places = List.filled_by(lines.size, index => track.position(index))
  (places.count(place => place is not none), omissions.size)
}

fn main() -> u8 {
  var play = ""
  for index in 0..count {
    play.add("{clock(index)} --> {clock(index + 2)}\r\n<v {index}>Yes.<v Nora><i>No.</i>\r\n\r\n")
  }

  times = "00:01,000 --> 00:02,000\n"
  spaces = " &nbsp;".repeat(count)
  crowd = outcome("a crowd", times + "NORA: Yes.\n".repeat(count))
  strangers = outcome(
    "a crowd in four colors",
    times + List.filled_by(count, index => "<v {index}>Yes.").join(""),
  )
  is_right = crowd.0 > 0
    and crowd.0 + crowd.1 == count
    and strangers.0 > 0
    and strangers.0 + strangers.1 == count
    and outcome("a crowd at the top", times + "\{\\an8}NORA: Yes.\n".repeat(count)) == crowd
    and outcome("many speakers", play) == (2 * count, 0)
    and outcome("unclosed tags", times + "<font &:".repeat(count)) == (0, 1)
    and outcome("unclosed marks", times + `{\an8`.repeat(count)) == (0, 1)
    and outcome("long spaces", times + "{spaces}-{spaces}NORA{spaces}: Yes.") == (1, 0)
    and outcome("a long name", times + "<v " + "Nora ".repeat(count) + ">Yes.") == (0, 1)
  if is_right { 0 } else { 1 }
}
