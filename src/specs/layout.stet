// Says, for claims, where captions have to be, and when a report is true. The rules for names, for
// sharing a color and for a cue's order are in those subjects' own files.

part of layout

// The line with this index, with its name if that was due.
pub spec fn Layout.worded(self, index: Int, lines: [Line]) -> Line {
  require 0 <= index < lines.size

  worded(lines[index], @named.has(index))
}

// `sharing` has just the lines that share their color, and `named` those whose names are due.
spec fn Layout.names_by_rule(self, lines: [Line], setup: Setup) -> Bool {
  (every index in 0..lines.size { @sharing.has(index) == shares_color(index, lines, setup) })
    and every index, line in lines {
      first = setup.video.rate.frames_between(line.start, line.end).first
      @named.has(index)
        == (fits_alone(line, setup) and is_name_due(index, first, @captions, @sharing, lines))
    }
}

// A blank line is neither shown nor reported. Any other is one or the other, once.
spec fn Layout.accounts_for(self, lines: [Line], setup: Setup) -> Bool {
  every index in 0..lines.size {
    @captions.count(caption => caption.line == index)
        + @omissions.count(omission => omission.line == index)
      == if is_blank(@worded(index, lines), setup) { 0 } else { 1 }
  }
}

spec fn Caption.is_inside_margins(self, setup: Setup) -> Bool {
  Setup { video, style, .. } = setup
  style.margin <= 2 * @blocks.left
    and 2 * @blocks.right <= video.width - style.margin
    and style.margin <= 2 * @blocks.top
    and 2 * @blocks.bottom <= video.height - style.margin
}

pub spec fn Caption.is_for(self, line: Line, setup: Setup) -> Bool {
  is_left_to_right(line.text)
    and are_frames_of(@frames, line, setup.video.rate)
    and has_size(line.text, @blocks.right - @blocks.left, @blocks.bottom - @blocks.top, setup)
}

// The report is about one of these lines, and gives that line's number in the file.
spec fn cites_its_line(omission: Omission, lines: [Line]) -> Bool {
  omission.line < lines.size and omission.file_line == lines[omission.line].file_line
}

spec fn is_true_of(omission: Omission, line: Line, captions: [Caption], setup: Setup) -> Bool {
  if omission.reason is not :no_room { return is_unfit(omission.reason, line, setup) }
  area = setup.area()
  any footprint: Footprint {
    is_footprint_for(footprint, line, setup)
      and is_crowded_out(omission.line, footprint, captions, area, (setup.style.gap + 1) / 2)
  }
}

// Every place of the right size in the area is too close to a caption that has the right of way:
// one that starts sooner, or starts on the same frame and was given first.
spec fn is_crowded_out(
  line: Int,
  footprint: Footprint,
  captions: [Caption],
  area: Rect,
  gap: Int,
) -> Bool {
  opaque

  every spot: Rect {
    if suits(spot, footprint, area) {
      any caption in captions {
        not stay_apart(footprint.frames, spot, caption.frames, caption.blocks, gap)
          and (caption.frames.first, caption.line) <= (footprint.frames.first, line)
      }
    }
  }
}

// No block belongs to two captions on the same frame.
pub spec fn are_apart(captions: [Caption]) -> Bool {
  every i in 0..captions.size, j in 0..i {
    never_meet(captions[i].frames, captions[i].blocks, captions[j].frames, captions[j].blocks)
  }
}

// Captions on the same frame are at least `gap` blocks from one another.
spec fn keep_gap(captions: [Caption], gap: Int) -> Bool {
  every i in 0..captions.size, j in 0..i {
    stay_apart(captions[i].frames, captions[i].blocks, captions[j].frames, captions[j].blocks, gap)
  }
}

// Each caption has the best place for its kind of line, of those that the earlier ones leave free.
// A place that keeps its cue in order beats any that doesn't.
spec fn have_best_places(captions: [Caption], lines: [Line], area: Rect, gap: Int) -> Bool {
  opaque

  every at, caption in captions { has_best_place(caption, captions[..at], lines, area, gap) }
}

spec fn has_best_place(
  caption: Caption,
  earlier: [Caption],
  lines: [Line],
  area: Rect,
  gap: Int,
) -> Bool {
  opaque

  lines.get(caption.line) is some(line) and every spot: Rect {
    if caption.could_take(spot, earlier, area, gap) {
      keeps_order = is_in_order(caption.blocks, line, caption.frames.first, earlier, lines, area)
      if keeps_order == is_in_order(spot, line, caption.frames.first, earlier, lines, area) {
        is_as_good(caption.blocks, spot, area, line.is_top)
      } else {
        keeps_order
      }
    }
  }
}

// The spot has the caption's size, and the earlier captions leave it free.
spec fn Caption.could_take(self, spot: Rect, earlier: [Caption], area: Rect, gap: Int) -> Bool {
  spot.right - spot.left == @blocks.right - @blocks.left
    and spot.bottom - spot.top == @blocks.bottom - @blocks.top
    and spot.is_inside(area)
    and every other in earlier { stay_apart(@frames, spot, other.frames, other.blocks, gap) }
}

// If the earlier captions have gone when this one appears, it's centered and at its own margin, as
// nearly as whole blocks allow.
spec fn is_at_margin_if_alone(at: Int, captions: [Caption], lines: [Line], setup: Setup) -> Bool {
  opaque

  require 0 <= at < captions.size

  Caption { line, frames, blocks } = captions[at]
  if captions[..at].any(earlier => earlier.frames.end > frames.first) { return true }
  distance = if lines.get(line)?.is_top == true {
    2 * blocks.top
  } else {
    setup.video.height - 2 * blocks.bottom
  }

  distance - setup.style.margin is 0 | 1
    and (setup.video.width - 2 * blocks.right) - 2 * blocks.left is -1..=3
}
