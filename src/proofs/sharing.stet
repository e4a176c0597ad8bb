// Why two passes find all the lines that share their color.

part of layout

spec fn Period.interrupts(self, earlier: [Period], lines: [Line]) -> Bool {
  any other in earlier { are_rivals(@line, other.line, lines) and @first < other.end }
}

spec fn are_last_to_end(by_color: Map<Color, LastToEnd>, periods: [Period], lines: [Line]) -> Bool {
  (every period in periods {
    color_of(period.line, lines) is some(color)
      and by_color.get(color) is some(last)
      and period.end <= last.period.end
      and if are_rivals(period.line, last.period.line, lines) { period.end <= last.rivals_end }
  })
    and every color, last in by_color {
      periods.has(last.period)
        and color_of(last.period.line, lines) == color
        and (last.rivals_end == Int.min_value() or any period in periods {
          are_rivals(period.line, last.period.line, lines) and period.end == last.rivals_end
        })
    }
}

spec fn overlap(a: Frames, b: Frames) -> Bool { a.first < b.end and b.first < a.end }

spec fn are_all_that_share(sharing: Set<Int>, drafts: [Draft], lines: [Line]) -> Bool {
  opaque

  every line: Int {
    sharing.has(line) == any draft in drafts, other in drafts {
      draft.line == line
        and are_rivals(line, other.line, lines)
        and overlap(draft.footprint.frames, other.footprint.frames)
    }
  }
}

// The drafts are just the lines that would be shown alone, and have those lines' frames.
proof fn drafts_show_sharing(sharing: Set<Int>, drafts: [Draft], lines: [Line], setup: Setup) {
  require are_all_that_share(sharing, drafts, lines), are_those_that_fit(drafts, lines, setup)
  require every draft in drafts {
    draft.line < lines.size
      and are_frames_of(draft.footprint.frames, lines[draft.line], setup.video.rate)
  }

  claim every index in 0..lines.size { sharing.has(index) == shares_color(index, lines, setup) }

  prove every draft in drafts, other in drafts {
    frame = max(draft.footprint.frames.first, other.footprint.frames.first)
    overlap(draft.footprint.frames, other.footprint.frames)
      == (lines[draft.line].is_on(frame, setup.video.rate)
        and lines[other.line].is_on(frame, setup.video.rate))
  }
}
