// Why a legend is enough to go by, and why a caption without a name has been introduced.

part of layout

// The captions are in the order that they were placed, and none starts after `now`.
spec fn Legend.sums_up(self, captions: [Caption], lines: [Line], now: Int) -> Bool {
  opaque

  (every caption in captions {
    color_of(caption.line, lines) is some(color)
      and @latest.get(color) is some(latest)
      and (caption == latest or caption.turn() < latest.turn())
  })
    and (every color, latest in @latest {
      captions.has(latest) and color_of(latest.line, lines) == color
    })
    and (every caption in captions { caption.frames.end <= now or @showing.has(caption) })
    and every caption in @showing { captions.has(caption) }
}

// The caption before this one in its color is the same speaker's, and so on back to a named one.
proof fn was_introduced(at: Int, captions: [Caption], named: Set<Int>, lines: [Line]) {
  require 0 <= at < captions.size
  require every i in 0..captions.size, j in 0..i { captions[j].turn() < captions[i].turn() }
  require every caption in captions {
    named.has(caption.line) == is_name_due(caption.line, caption.frames.first, captions, lines)
  }

  decreases at
  claim can_tell_who_speaks(at, captions, named, lines)

  spec color = color_of(captions[at].line, lines)
  if captions[..at].find_last_where(each => color_of(each.line, lines) == color) is some(before) {
    was_introduced(before, captions, named, lines)
  }
}
