// Checks that a cue's lines read downward, and which lines count as one cue's.

import captions { Line, Video, read_subtitles }
import random
import ./helpers { at, cyan, hd, shown, timed, with_colon, yellow }
import ../src/font { small_font }

// When the last cue starts, the first has left a hole between the second and the margin.
fn after_hole(cue: Str, mark: Str = "") -> List<Line> {
  read_subtitles(
    timed(1, 3, "{mark}[A door slams]") + timed(2, 6, "{mark}[Rain]") + timed(4, 6, mark + cue)
  )
}

test "a question goes above its answer, and only takes a hole below if there's no room there" {
  lines = after_hole("<v Nora>Are you coming?\n<v Ivan>No.\nGo alone.")
  expect shown(lines)[2..] == [
    ("Ivan: No.\nGo alone.", cyan, at(560, 532, 160, 76)),
    ("Nora: Are you coming?", yellow, at(452, 484, 376, 40)),
  ]

  expect shown(lines, Video { ..hd, width: 426, height: 240 })[2..].map(line => line.2)
    == [at(132, 52, 160, 76), at(24, 184, 376, 40)]
}

test "at the top, an answer goes below its question, and not into a hole above" {
  expect shown(after_hole("<v Nora>It's late.\nAre you coming?\n<v Ivan>No.", `{\an8}`))[2..] == [
    ("Nora: It's late.\nAre you coming?", yellow, at(502, 112, 276, 76)),
    ("Ivan: No.", cyan, at(564, 196, 152, 40)),
  ]
}

test "lines are only one cue's if they have the same line number, first frame and kind" {
  var lines = after_hole("<v Nora>Are you coming?\n<v Ivan>No.\nGo alone.")
  match each(0..4) {
    0 => lines[2].file_line = 99
    1 => lines[2].start = 3.96s
    2 => lines[2].is_top = true
    else => for edit line in lines { line.file_line = none }
  }

  expect shown(lines)[3].2 == at(452, 664, 376, 40)
}

test "a cue's lines needn't be next to each other in the list, or have the very same times" {
  var lines = after_hole("<v Nora>Are you coming?\n<v Ivan>No.\nGo alone.")
  lines[3] = Line { ..lines[3], start: 3.97s, end: 5s }
  lines.insert(3, Line { start: 4s, end: 6s, text: "[Thunder]", is_top: true })
  expect shown(lines)[4].2 == at(452, 484, 376, 40)
}

test "with room to spare, every cue reads downward, whatever has come and gone" (seed: u32) {
  var rng = random.new(seed), file = ""
  font = with_colon(small_font(), 'g')
  for _ in 0..10 {
    // Each cue's speakers are written in alphabetical order.
    var cue: Text = ["", `{\an8}`][rng.below(2)]
    for name in ["a", "b", "f"][..1 + rng.below(3)] {
      cue.add("<v {name}>" + "ab\n".repeat(1 + rng.below(3)))
    }

    start = rng.below(6)
    file.add(timed(start, start + 1 + rng.below(4), cue))
  }

  lines = read_subtitles(file)
  track = captions.plan(lines, font, Video { ..hd, height: 2160 })
  for i, line in lines {
    for j, later in lines {
      if line.file_line == later.file_line and (try line.speaker) < (try later.speaker) {
        place = try track.position(i)
        expect place.top + place.height <= (try track.position(j)).top
      }
    }
  }
}
