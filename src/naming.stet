// Decides which lines need their speaker's name. Naming every caption wastes room, but a color
// means nothing until it has been introduced.

part of layout

// A line with no speaker is left as it is.
pub fn with_name(line: Line) -> Line {
  claim result == Line { ..line, text: result.text }
  claim if line.speaker is some(name) {
    result.text == "{name}: {line.text}"
  } else {
    result == line
  }

  name = line.speaker else return line
  Line { ..line, text: "{name}: {line.text}" }
}

pub spec fn worded(line: Line, is_named: Bool) -> Line {
  if is_named and with_name(line) returns named { return named }
  line
}

spec fn color_of(index: Int, lines: [Line]) -> Color? { lines.get(index)?.color }

spec fn speaker_of(index: Int, lines: [Line]) -> Text? { (try lines.get(index)).speaker }

// Captions are placed in this order.
spec fn Caption.turn(self) -> (Int, Int) { (@frames.first, @line) }

// It has this color, and began on a frame before `first`.
spec fn Caption.leads_up_to(self, color: Color?, first: Int, lines: [Line]) -> Bool {
  @frames.first < first and color_of(@line, lines) == color
}

spec fn Caption.is_last_before(
  self,
  color: Color?,
  first: Int,
  captions: [Caption],
  lines: [Line],
) -> Bool {
  @leads_up_to(color, first, lines) and every other in captions {
    if other.leads_up_to(color, first, lines) { other.turn() <= @turn() }
  }
}

// A name is left off just when the last caption placed in the line's color, of those that began on
// an earlier frame, is its speaker's, and neither line shares its color.
spec fn is_name_due(
  index: Int,
  first: Int,
  captions: [Caption],
  sharing: Set<Int>,
  lines: [Line],
) -> Bool {
  opaque

  speaker = speaker_of(index, lines)
  speaker is not none and not any last in captions {
    last.is_last_before(color_of(index, lines), first, captions, lines)
      and speaker_of(last.line, lines) == speaker
      and not sharing.has(last.line)
      and not sharing.has(index)
  }
}

// A speaker's caption has their name, or the last named caption placed before it in its color is
// theirs.
pub spec fn can_tell_who_speaks(
  at: Int,
  captions: [Caption],
  named: Set<Int>,
  lines: [Line],
) -> Bool {
  require 0 <= at < captions.size

  line = captions[at].line
  if speaker_of(line, lines) is none or named.has(line) { return true }
  last_named = captions[..at].last_where(
    each => named.has(each.line) and color_of(each.line, lines) == color_of(line, lines)
  )
  last_named is some(last) and speaker_of(last.line, lines) == speaker_of(line, lines)
}

// A speaker's caption has their name, unless one of theirs in its color began on an earlier frame,
// and that color is theirs alone on all its frames. The order of placing has no part in this.
pub spec fn cannot_be_mistaken(
  caption: Caption,
  captions: [Caption],
  named: Set<Int>,
  lines: [Line],
) -> Bool {
  opaque

  (speaker, color) = (speaker_of(caption.line, lines), color_of(caption.line, lines))
  if speaker is none or named.has(caption.line) { return true }
  (any own in captions {
    own.frames.first < caption.frames.first
      and color_of(own.line, lines) == color
      and speaker_of(own.line, lines) == speaker
  })
    and every other in captions, frame: Int {
      if caption.frames.has(frame) and other.frames.has(frame) {
        color_of(other.line, lines) != color or speaker_of(other.line, lines) == speaker
      }
    }
}

// The last caption placed in a color, and the last of those that began on an earlier frame.
data Recent { latest: Caption, earlier: Caption? }

// What a viewer can go by.
data Legend { by_color: Map<Color, Recent> = Map() }

// No caption so far may begin after `first`.
fn Legend.last_before(self, color: Color, first: Int) -> Caption? {
  recent = try @by_color.get(color)
  if recent.latest.frames.first < first { recent.latest } else { recent.earlier }
}

fn Legend.add(edit self, caption: Caption, lines: [Line]) {
  color = lines[caption.line].color
  @by_color[color] = Recent { latest: caption, earlier: @last_before(color, caption.frames.first) }
}

// `first` is the line's first frame.
fn Screen.needs_name(self, index: Size, first: Int, sharing: Set<Int>, lines: [Line]) -> Bool {
  proved require index < lines.size, @is_consistent(lines), @is_before(first, index)
  claim result == is_name_due(index, first, @captions, sharing, lines)

  Line { speaker, color, .. } = lines[index]
  if speaker is none { return false }
  last = @legend.last_before(color, first) else return true
  lines[last.line].speaker != speaker or sharing.has(last.line) or sharing.has(index)
}
