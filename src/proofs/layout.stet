// Why what's true of the drafts is true of the lines.

part of layout

spec fn Draft.has_frames(self) -> Bool {
  not @request.frames.is_empty()
    and if @named is :fits(request) { request.frames == @request.frames }
}

spec fn Draft.has_side_of(self, line: Line) -> Bool {
  @request.is_top == line.is_top and if @named is :fits(request) { request.is_top == line.is_top }
}

spec fn Draft.is_for(self, line: Line, setup: Setup) -> Bool {
  @has_frames()
    and @request.frames == setup.video.rate.frames_between(line.start, line.end)
    and Fit.fits(@request).is_for(line, setup)
    and @named.is_for(worded(line, true), setup)
}

spec fn Draft.is_drawn_by(self, characters: Set<Char>, line: Line, setup: Setup) -> Bool {
  draws_only(line.text, characters, setup)
    and if @named is :fits(_) { draws_only(worded(line, true).text, characters, setup) }
}

// With nothing in the way, the place in the middle of the margin is free, and none is better.
proof fn best_is_at_margin(at: Int, captions: [Caption], lines: [Line], setup: Setup) {
  spec area = setup.area()

  require 0 <= at < captions.size, captions[at].blocks.is_inside(area)
  require captions[at].blocks.left <= captions[at].blocks.right
  require captions[at].blocks.top <= captions[at].blocks.bottom
  require every caption in captions { not caption.frames.is_empty() }
  require have_best_places(captions, lines, area, (setup.style.gap + 1) / 2)

  claim is_at_margin_if_alone(at, captions, lines, setup)

  spec blocks = captions[at].blocks
  spec (width, height) = (blocks.right - blocks.left, blocks.bottom - blocks.top)
  spec left = (area.left + area.right - width) / 2
  spec top = if lines.get(captions[at].line)?.is_top == true {
    area.top
  } else {
    area.bottom - height
  }

  spec spot = Rect { left, top, right: left + width, bottom: top + height }
  prove has_best_place(captions[at], captions[..at], lines, area, (setup.style.gap + 1) / 2)
  prove spot.is_inside(area)
}

proof fn counted_once(captions: [Caption], line_count: Int) {
  require every caption in captions { caption.line < line_count }
  require every line in 0..line_count { captions.count(caption => caption.line == line) <= 1 }
  claim have_different_lines(captions)

  if captions.last() is some(last) {
    spec others = captions[..captions.size - 1]

    prove every line in 0..line_count {
      if last.line == line {
        every other in others { other.line != line }
      }
    }

    counted_once(others, line_count)
  }
}

proof fn drafted_once(drafts: [Draft], line_count: Int) {
  require every draft in drafts { draft.line < line_count }
  require every line in 0..line_count { drafts.count(draft => draft.line == line) <= 1 }
  claim every i in 0..drafts.size, j in 0..i { drafts[i].line != drafts[j].line }

  if drafts.last() is some(last) {
    spec others = drafts[..drafts.size - 1]

    prove every line in 0..line_count {
      if last.line == line {
        every other in others { other.line != line }
      }
    }

    drafted_once(others, line_count)
  }
}
