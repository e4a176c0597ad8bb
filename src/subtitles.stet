// Turns a subtitle file into lines, with a color for each speaker.

import ./color { Color, white }
import ./cues { BadSubtitles, lines_of, read_cues }
import ./layout { Line }
import ./speeches { Cast, speeches_in }

pub fn read_subtitles(file: [u8], cast: Cast) -> List<Line> fails BadSubtitles {
  var lines = List<Line>(), palette = Palette(cast)
  for cue in read_cues(lines_of(file)) {
    spoken = speeches_in(cue.rows, cast).map(speech => Line {
      start: cue.start,
      end: cue.end,
      text: speech.text,
      color: if speech.speaker is some(name) { palette.color_for(name) } else { white },
      speaker: speech.speaker,
      file_line: cue.line_number,
    })

    // Captions stack upward, so the last has to be placed first for a cue to read downward.
    lines.append(spoken.reversed())
  }

  lines
}

// Yellow, cyan, green and pink, for speakers outside the cast.
const stock_colors = [
  Color { red: 255, green: 255, blue: 0 },
  Color { red: 0, green: 255, blue: 255 },
  Color { red: 0, green: 255, blue: 0 },
  Color { red: 255, green: 160, blue: 255 },
]

// `counts` says how many of the speakers have each stock color.
type Palette { colors: Cast, counts: List<Int> }

fn Palette.new(cast: Cast) -> Palette {
  Palette {
    colors: cast,
    counts: stock_colors.map(stock => cast.count((_, color) => color == stock)),
  }
}

fn Palette.color_for(edit self, name: Str) -> Color {
  if @colors.get(name) is some(color) { return color }
  rarest = @counts.find_min_by(count => count) else panic("there are four counts")
  @counts[rarest] += 1
  @colors[name] = stock_colors[rarest]
  stock_colors[rarest]
}
