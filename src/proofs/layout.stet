// What a draft becomes, what holds while the drafts are placed, and why no line has two captions.

part of layout

spec fn Draft.has_frames(self) -> Bool {
  not @request.frames.is_empty()
    and if @named is :fits(request) { request.frames == @request.frames }
}

spec fn Draft.has_side_of(self, line: Line) -> Bool {
  @request.is_top == line.is_top and if @named is :fits(request) { request.is_top == line.is_top }
}

spec fn Draft.is_for(self, line: Line, setup: Setup) -> Bool {
  @has_frames()
    and @request.frames == setup.video.rate.frames_between(line.start, line.end)
    and Fit.fits(@request).is_for(line, setup)
    and @named.is_for(worded(line, true), setup)
}

spec fn Draft.is_drawn_by(self, characters: Set<Char>, line: Line, setup: Setup) -> Bool {
  draws_only(line.text, characters, setup)
    and if @named is :fits(_) { draws_only(worded(line, true).text, characters, setup) }
}

spec fn are_booked(captions: [Caption], bookings: [Booking]) -> Bool {
  bookings.size == captions.size and every index, caption in captions {
    bookings[index] == Booking { frames: caption.frames, spot: caption.blocks }
  }
}

spec fn Screen.is_consistent(self, lines: [Line]) -> Bool {
  opaque

  are_booked(@captions, @stage.bookings)
    and (every caption in @captions { caption.line < lines.size })
    and @legend.sums_up(@captions, lines, @stage.now)
    and keep_gap(@captions, @stage.gap)
    and have_best_places(@captions, lines, @stage.area, @stage.gap)
    and every i in 0..@captions.size, j in 0..i { @captions[j].turn() < @captions[i].turn() }
}

// Everything so far comes before the line with this first frame and index.
spec fn Screen.is_before(self, first: Int, index: Int) -> Bool {
  @stage.now <= first and every caption in @captions { caption.turn() < (first, index) }
}

proof fn gap_keeps_apart(captions: [Caption], gap: Int) {
  require gap >= 0, keep_gap(captions, gap)
  claim are_apart(captions)
}

proof fn one_more_best_place(
  captions: [Caption],
  added: Caption,
  lines: [Line],
  area: Rect,
  gap: Int,
) {
  require have_best_places(captions, lines, area, gap),
    has_best_place(added, captions, lines, area, gap)
  claim have_best_places(captions + [added], lines, area, gap)
}

proof fn best_is_in_order(captions: [Caption], lines: [Line], area: Rect, gap: Int) {
  require have_best_places(captions, lines, area, gap)
  claim cues_read_downward(captions, lines, area, gap)
}

// With nothing in the way, the place in the middle of the margin is free, and none is better.
proof fn best_is_at_margin(at: Int, captions: [Caption], lines: [Line], setup: Setup) {
  spec area = setup.area()

  require 0 <= at < captions.size, captions[at].blocks.is_inside(area)
  require captions[at].blocks.left <= captions[at].blocks.right
  require captions[at].blocks.top <= captions[at].blocks.bottom
  require every caption in captions { not caption.frames.is_empty() }
  require have_best_places(captions, lines, area, (setup.style.gap + 1) / 2)

  claim is_at_margin_if_alone(at, captions, lines, setup)

  spec blocks = captions[at].blocks
  spec (width, height) = (blocks.right - blocks.left, blocks.bottom - blocks.top)
  spec left = (area.left + area.right - width) / 2
  spec top = if lines.get(captions[at].line)?.is_top == true {
    area.top
  } else {
    area.bottom - height
  }

  spec spot = Rect { left, top, right: left + width, bottom: top + height }
  prove has_best_place(captions[at], captions[..at], lines, area, (setup.style.gap + 1) / 2)
  prove spot.is_inside(area)
}

spec fn Draft.became(self, caption: Caption, is_named: Bool, area: Rect) -> Bool {
  caption.line == @line
    and @fit(is_named) is :fits(request)
    and caption.frames == request.frames
    and suits(caption.blocks, request, area)
}

spec fn Draft.was_refused(
  self,
  omission: Omission,
  is_named: Bool,
  captions: [Caption],
  area: Rect,
  gap: Int,
) -> Bool {
  omission.line == @line and match @fit(is_named) {
    :blank => false
    :unfit(reason) => omission.reason == reason
    :fits(request) =>
      omission.reason is :no_room and is_crowded_out(@line, request, captions, area, gap)
  }
}

spec fn Draft.is_due(self, captions: [Caption], sharing: Set<Int>, lines: [Line]) -> Bool {
  is_name_due(@line, @request.frames.first, captions, sharing, lines)
}

// `longer` has the same captions, and perhaps one that was placed after all these drafts.
proof fn changes_no_earlier_answer(
  drafts: [Draft],
  captions: [Caption],
  longer: [Caption],
  sharing: Set<Int>,
  lines: [Line],
  area: Rect,
  gap: Int,
) {
  require longer == captions
    or (longer.last() is some(later)
      and longer == captions + [later]
      and drafts.all(draft => (draft.request.frames.first, draft.line) <= later.turn()))
  claim every draft in drafts {
    draft.is_due(longer, sharing, lines) == draft.is_due(captions, sharing, lines)
  }

  claim every line: Int, request: Request {
    if is_crowded_out(line, request, captions, area, gap) {
      is_crowded_out(line, request, longer, area, gap)
    }
  }
}

proof fn counted_once(captions: [Caption], line_count: Int) {
  require every caption in captions { caption.line < line_count }
  require every line in 0..line_count { captions.count(caption => caption.line == line) <= 1 }
  claim have_different_lines(captions)

  if captions.last() is some(last) {
    spec others = captions[..captions.size - 1]

    prove every line in 0..line_count {
      if last.line == line {
        every other in others { other.line != line }
      }
    }

    counted_once(others, line_count)
  }
}

proof fn drafted_once(drafts: [Draft], line_count: Int) {
  require every draft in drafts { draft.line < line_count }
  require every line in 0..line_count { drafts.count(draft => draft.line == line) <= 1 }
  claim every i in 0..drafts.size, j in 0..i { drafts[i].line != drafts[j].line }

  if drafts.last() is some(last) {
    spec others = drafts[..drafts.size - 1]

    prove every line in 0..line_count {
      if last.line == line {
        every other in others { other.line != line }
      }
    }

    drafted_once(others, line_count)
  }
}
