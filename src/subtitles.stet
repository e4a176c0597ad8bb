// Turns a subtitle file into lines, with a color for each speaker.

import ./color { Color, white }
import ./cues { BadSubtitles, Cue, lines_of, read_cues }
import ./line { Line }
import ./speeches { Cast, Speech, content_of }

pub fn read_subtitles(file: [u8], cast: Cast) -> List<Line> fails BadSubtitles {
  claim terminates
  claim never panics
  claim succeeds == (read_cues(lines_of(file)) returns _)

  // Each line is something that one of the cues says, at that cue's times, and nothing that a cue
  // says is left out.
  claim if read_cues(lines_of(file)) returns found {
    succeeds
      and (every line in result {
        any cue in found { is_from(line, cue, cast) }
      })
      and result.size == found.sum(cue => content_of(cue.rows, cast).speeches.size)
      and every cue in found { is_said_in_full(cue, result, cast) }
  }

  var lines = List<Line>(), palette = Palette(cast)
  script = read_cues(lines_of(file))
  for index, cue in script {
    invariant every earlier in script[..index] { is_said_in_full(earlier, lines, cast) }

    var spoken = List<Line>()
    content = content_of(cue.rows, cast)
    for done, speech in content.speeches {
      invariant spoken.size == done
      invariant every i, line in spoken { says(line, content.speeches[i], cue, content.is_top) }

      spoken.push(Line {
        start: cue.start,
        end: cue.end,
        text: speech.text,
        color: if speech.speaker is some(name) { palette.color_for(name) } else { white },
        speaker: speech.speaker,
        file_line: cue.line_number,
        is_top: content.is_top,
      })
    }

    // A cue has to read downward. Top lines stack that way, but others stack upward, so the last of
    // those has to be placed first.
    lines.append(if content.is_top { spoken } else { spoken.reversed() })
  }

  lines
}

spec fn says(line: Line, speech: Speech, cue: Cue, is_top: Bool) -> Bool {
  line.text == speech.text
    and line.speaker == speech.speaker
    and line.is_top == is_top
    and line.start == cue.start
    and line.end == cue.end
    and line.file_line == cue.line_number
}

// This and the next have to say that `content_of` returns, since a spec function can't assume that.
spec fn is_from(line: Line, cue: Cue, cast: Cast) -> Bool {
  if content_of(cue.rows, cast) returns content {
    return any speech in content.speeches { says(line, speech, cue, content.is_top) }
  }

  false
}

spec fn is_said_in_full(cue: Cue, lines: [Line], cast: Cast) -> Bool {
  if content_of(cue.rows, cast) returns content {
    return every speech in content.speeches {
      any line in lines { says(line, speech, cue, content.is_top) }
    }
  }

  false
}

// Yellow, cyan, green and pink, for speakers outside the cast.
const stock_colors = [
  Color { red: 255, green: 255, blue: 0 },
  Color { red: 0, green: 255, blue: 255 },
  Color { red: 0, green: 255, blue: 0 },
  Color { red: 255, green: 160, blue: 255 },
]

// `counts` says how many of the speakers have each stock color.
type Palette { colors: Cast, counts: List<Int> }
  claim @counts.size == 4, every count in @counts { count <= @colors.size }

fn Palette.new(cast: Cast) -> Palette {
  Palette {
    colors: cast,
    counts: stock_colors.map(stock => cast.count((_, color) => color == stock)),
  }
}

fn Palette.color_for(edit self, name: Str) -> Color {
  if @colors.get(name) is some(color) { return color }
  rarest = @counts.find_min_by(count => count) else panic("there are four counts")
  @counts[rarest] += 1
  @colors[name] = stock_colors[rarest]
  stock_colors[rarest]
}
