// Decides which lines need their speaker's name. Naming every caption wastes room, but a color
// means nothing until it has been introduced.

part of layout

// A line with no speaker is left as it is.
pub fn with_name(line: Line) -> Line {
  claim result == Line { ..line, text: result.text }
  claim if line.speaker is some(name) {
    result.text == "{name}: {line.text}"
  } else {
    result == line
  }

  name = line.speaker else return line
  Line { ..line, text: "{name}: {line.text}" }
}

pub spec fn worded(line: Line, is_named: Bool) -> Line {
  if is_named and with_name(line) returns named { return named }
  line
}

// What a viewer can go by: the last caption placed in each color, and those that may still show.
data Legend { latest: Map<Color, Caption> = Map(), showing: List<Caption> = [] }

fn Legend.add(edit self, caption: Caption, lines: [Line]) {
  @latest[lines[caption.line].color] = caption
  @showing.retain(earlier => earlier.frames.end > caption.frames.first)
  @showing.push(caption)
}

// `first` is the line's first frame.
fn Legend.needs_name(self, index: Size, first: Int, lines: [Line]) -> Bool {
  Line { speaker, color, .. } = lines[index]
  if speaker is none { return false }
  latest = @latest.get(color) else return true
  lines[latest.line].speaker != speaker
    or @showing.any(
      other => other.frames.has(first)
        and lines[other.line].color == color
        and lines[other.line].speaker != speaker
    )
}
