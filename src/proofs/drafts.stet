// What holds while the lines are drafted.

part of layout

// Each of the first `count` lines is blank, or has a true draft, or has a true report, and just one
// of those. The other lines have nothing yet.
spec fn Drafted.covers(self, count: Int, lines: [Line], setup: Setup) -> Bool {
  count <= lines.size
    and (every draft in @drafts {
      draft.line < count and draft.is_for(lines[draft.line], setup)
    })
    and (every omission in @omissions {
      omission.line < count
        and cites_its_line(omission, lines)
        and is_unfit(omission.reason, lines[omission.line], setup)
        and not fits_alone(lines[omission.line], setup)
    })
    and every i in 0..lines.size {
      @drafts.count(draft => draft.line == i) + @omissions.count(omission => omission.line == i)
        == if i >= count or is_blank(lines[i], setup) { 0 } else { 1 }
    }
}

spec fn are_those_that_fit(drafts: [Draft], lines: [Line], setup: Setup) -> Bool {
  every index, line in lines {
    fits_alone(line, setup) == drafts.any(draft => draft.line == index)
  }
}

spec fn Draft.is_for(self, line: Line, setup: Setup) -> Bool {
  @is_timed()
    and @footprint.frames == setup.video.rate.frames_between(line.start, line.end)
    and Fit.fits(@footprint).is_for(line, setup)
    and @named.is_for(worded(line, true), setup)
}

// It has at least one frame, and the same ones with its name as without.
spec fn Draft.is_timed(self) -> Bool {
  not @footprint.frames.is_empty()
    and if @named is :fits(footprint) { footprint.frames == @footprint.frames }
}

spec fn Draft.is_drawn_by(self, characters: Set<Char>, line: Line, setup: Setup) -> Bool {
  draws_only(line.text, characters, setup)
    and if @named is :fits(_) { draws_only(worded(line, true).text, characters, setup) }
}
