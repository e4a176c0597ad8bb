// Finds the lines that share their color. Any number of lines may overlap, so it takes one pass in
// each direction, and doesn't try every pair.

part of layout

// They have the same color, and not the same speaker. Nobody counts as a speaker here.
spec fn are_rivals(index: Int, other: Int, lines: [Line]) -> Bool {
  color_of(index, lines) == color_of(other, lines)
    and speaker_of(index, lines) != speaker_of(other, lines)
}

// A rival is on one of the line's frames, and each would be shown alone and without a name.
spec fn shares_color(index: Int, lines: [Line], setup: Setup) -> Bool {
  opaque

  lines.get(index) is some(line) and fits_alone(line, setup) and any at, other in lines {
    are_rivals(index, at, lines) and fits_alone(other, setup) and any frame: Int {
      line.is_on(frame, setup.video.rate) and other.is_on(frame, setup.video.rate)
    }
  }
}

// A line's frames, or their mirror image in time.
data Period { line: Size, first: Int, end: Int }

fn lines_sharing_color(drafts: [Draft], lines: [Line]) -> Set<Int> {
  proved require drafts.is_sorted_by(draft => (draft.footprint.frames.first, draft.line))
  proved require every draft in drafts { draft.line < lines.size and draft.is_timed() }
  claim are_all_that_share(result, drafts, lines)

  forward = drafts.map(draft => Period {
    line: draft.line,
    first: draft.footprint.frames.first,
    end: draft.footprint.frames.end,
  })

  // When time runs backward, a line that was interrupted is the one that interrupts.
  backward =
    forward.reversed().map(period => Period { ..period, first: -period.end, end: -period.first })
  interruptions(forward, lines).union(interruptions(backward, lines))
}

// Of the periods so far in one color, the one that ends last, and when the last of its rivals ends.
data LastToEnd { period: Period, rivals_end: Int = Int.min_value() }

// Returns the lines that start before the end of a rival that's earlier in the list.
fn interruptions(periods: [Period], lines: [Line]) -> Set<Int> {
  proved require every period in periods { period.line < lines.size }
  claim every line: Int {
    result.has(line) == any at, period in periods {
      period.line == line and period.interrupts(periods[..at], lines)
    }
  }

  var found = Set<Int>(), by_color = Map<Color, LastToEnd>()
  for index, period in periods {
    invariant are_last_to_end(by_color, periods[..index], lines)

    // Each period that's done has had its answer.
    invariant every line: Int {
      found.has(line) == any at in 0..index {
        periods[at].line == line and periods[at].interrupts(periods[..at], lines)
      }
    }

    edit last = by_color.get_or_insert(lines[period.line].color, LastToEnd { period })
    is_rival = lines[period.line].speaker != lines[last.period.line].speaker
    rivals_end = if is_rival { last.period.end } else { last.rivals_end }
    if period.first < rivals_end { found.add(period.line) }
    if period.end > last.period.end {
      last = LastToEnd { period, rivals_end }
    } else if is_rival {
      last.rivals_end = max(last.rivals_end, period.end)
    }
  }

  found
}
