// What a draft becomes, and what holds while the drafts are placed.

part of layout

// Each draft is named by the rule, and is then shown or reported once, unless its name makes it
// blank. Nothing else is named, shown or reported.
spec fn Arrangement.settles(
  self,
  drafts: [Draft],
  sharing: Set<Int>,
  lines: [Line],
  area: Rect,
  gap: Int,
) -> Bool {
  (every line in @named { drafts.any(draft => draft.line == line) })
    and (every draft in drafts {
      @named.has(draft.line) == draft.is_due(@captions, sharing, lines)
    })
    and (every caption in @captions {
      any draft in drafts { draft.became(caption, @named.has(caption.line), area) }
    })
    and (every omission in @omissions {
      cites_its_line(omission, lines) and any draft in drafts {
        draft.was_refused(omission, @named.has(omission.line), @captions, area, gap)
      }
    })
    and every line: Int {
      is_wanted =
        drafts.any(draft => draft.line == line and draft.fit(@named.has(line)) is not :blank)
      @captions.count(caption => caption.line == line)
          + @omissions.count(omission => omission.line == line)
        == if is_wanted { 1 } else { 0 }
    }
}

spec fn Draft.became(self, caption: Caption, is_named: Bool, area: Rect) -> Bool {
  caption.line == @line
    and @fit(is_named) is :fits(footprint)
    and caption.frames == footprint.frames
    and suits(caption.blocks, footprint, area)
}

spec fn Draft.was_refused(
  self,
  omission: Omission,
  is_named: Bool,
  captions: [Caption],
  area: Rect,
  gap: Int,
) -> Bool {
  omission.line == @line and match @fit(is_named) {
    :blank => false
    :unfit(reason) => omission.reason == reason
    :fits(footprint) =>
      omission.reason is :no_room and is_crowded_out(@line, footprint, captions, area, gap)
  }
}

spec fn Draft.is_due(self, captions: [Caption], sharing: Set<Int>, lines: [Line]) -> Bool {
  is_name_due(@line, @footprint.frames.first, captions, sharing, lines)
}

// `longer` has the same captions, and perhaps one that was placed after all these drafts.
proof fn changes_no_earlier_answer(
  drafts: [Draft],
  captions: [Caption],
  longer: [Caption],
  sharing: Set<Int>,
  lines: [Line],
  area: Rect,
  gap: Int,
) {
  require longer == captions
    or (longer.last() is some(later)
      and longer == captions + [later]
      and drafts.all(draft => (draft.footprint.frames.first, draft.line) <= later.turn()))
  claim every draft in drafts {
    draft.is_due(longer, sharing, lines) == draft.is_due(captions, sharing, lines)
  }

  claim every line: Int, footprint: Footprint {
    if is_crowded_out(line, footprint, captions, area, gap) {
      is_crowded_out(line, footprint, longer, area, gap)
    }
  }
}

spec fn are_booked(captions: [Caption], bookings: [Booking]) -> Bool {
  bookings.size == captions.size and every index, caption in captions {
    bookings[index] == Booking { frames: caption.frames, spot: caption.blocks }
  }
}

spec fn Screen.is_consistent(self, lines: [Line]) -> Bool {
  opaque

  are_booked(@captions, @stage.bookings)
    and (every caption in @captions { caption.line < lines.size })
    and @legend.sums_up(@captions, lines, @stage.now)
    and keep_gap(@captions, @stage.gap)
    and have_best_places(@captions, lines, @stage.area, @stage.gap)
    and every i in 0..@captions.size, j in 0..i { @captions[j].turn() < @captions[i].turn() }
}

// Everything so far comes before the line with this first frame and index.
spec fn Screen.is_before(self, first: Int, index: Int) -> Bool {
  @stage.now <= first and every caption in @captions { caption.turn() < (first, index) }
}

proof fn gap_keeps_apart(captions: [Caption], gap: Int) {
  require gap >= 0, keep_gap(captions, gap)
  claim are_apart(captions)
}

proof fn best_is_in_order(captions: [Caption], lines: [Line], area: Rect, gap: Int) {
  require have_best_places(captions, lines, area, gap)
  claim cues_read_downward(captions, lines, area, gap)
}
