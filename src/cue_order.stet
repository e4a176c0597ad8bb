// Keeps a cue's lines in reading order. They come in the order that they stack, so each has to go
// farther from its margin than the ones before, even if there's a hole that's nearer.

part of layout

// The line, which starts on the frame `first`, is part of this caption's cue.
spec fn Caption.is_in_cue_of(self, line: Line, first: Int, lines: [Line]) -> Bool {
  lines.get(@line) is some(own)
    and own.file_line is not none
    and (own.file_line, @frames.first, own.is_top) == (line.file_line, first, line.is_top)
}

// The spot is in the middle column, and above all the earlier captions of the line's cue, or for a
// top line below them all.
spec fn is_in_order(
  spot: Rect,
  line: Line,
  first: Int,
  earlier: [Caption],
  lines: [Line],
  area: Rect,
) -> Bool {
  spot.is_centered_in(area) and every other in earlier {
    if other.is_in_cue_of(line, first, lines) {
      if line.is_top { spot.top >= other.blocks.bottom } else { spot.bottom <= other.blocks.top }
    }
  }
}

// Each caption is in order, unless no free place would be.
spec fn cues_read_downward(captions: [Caption], lines: [Line], area: Rect, gap: Int) -> Bool {
  opaque

  every at, caption in captions {
    lines.get(caption.line) is some(line) and every spot: Rect {
      if caption.could_take(spot, captions[..at], area, gap)
          and is_in_order(spot, line, caption.frames.first, captions[..at], lines, area) {
        is_in_order(caption.blocks, line, caption.frames.first, captions[..at], lines, area)
      }
    }
  }
}

// Returns the highest top of the captions so far in the line's cue, or for a top line the lowest
// bottom. Returns none if there aren't any. `first` is the line's first frame.
fn cue_edge(line: Line, first: Int, captions: [Caption], lines: [Line]) -> Int? {
  proved require captions.is_sorted_by(caption => caption.frames.first)
  proved require every caption in captions {
    caption.line < lines.size and caption.frames.first <= first
  }

  claim is_cue_edge(result, line, first, captions, lines)

  if line.file_line is none { return none }
  var edge: Int? = none
  for at, caption in reverse captions {
    invariant is_cue_edge(edge, line, first, captions[at..], lines)

    if caption.frames.first < first { break }
    other = lines[caption.line]
    if other.file_line != line.file_line or other.is_top != line.is_top { continue }
    Rect { top, bottom, .. } = caption.blocks
    edge = if line.is_top { max(bottom, edge else bottom) } else { min(top, edge else top) }
  }

  edge
}

spec fn is_cue_edge(
  edge: Int?,
  line: Line,
  first: Int,
  captions: [Caption],
  lines: [Line],
) -> Bool {
  y = edge else return captions.all(caption => not caption.is_in_cue_of(line, first, lines))
  (any caption in captions {
    caption.is_in_cue_of(line, first, lines)
      and y == if line.is_top { caption.blocks.bottom } else { caption.blocks.top }
  })
    and every caption in captions {
      if caption.is_in_cue_of(line, first, lines) {
        if line.is_top { caption.blocks.bottom <= y } else { y <= caption.blocks.top }
      }
    }
}
