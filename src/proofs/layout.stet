// Why what's true of the drafts is true of the lines.

part of layout

// A line either has a draft, which has been settled, or else is blank or was reported at the start.
proof fn every_line_is_settled(
  drafted: Drafted,
  placed: Arrangement,
  sharing: Set<Int>,
  lines: [Line],
  setup: Setup,
) {
  spec drafts = drafted.drafts
  spec (captions, named) = (placed.captions, placed.named)

  require drafted.covers(lines.size, lines, setup)
  require placed.settles(drafts, sharing, lines, setup.area(), (setup.style.gap + 1) / 2)

  claim every omission in drafted.omissions + placed.omissions {
    cites_its_line(omission, lines)
      and is_true_of(
        omission,
        worded(lines[omission.line], named.has(omission.line)),
        captions,
        setup,
      )
  }

  claim every i in 0..lines.size {
    captions.count(caption => caption.line == i)
        + (drafted.omissions + placed.omissions).count(omission => omission.line == i)
      == if is_blank(worded(lines[i], named.has(i)), setup) { 0 } else { 1 }
  }

  prove every omission in drafted.omissions, draft in drafts { draft.line != omission.line }
  prove every omission in drafted.omissions { not named.has(omission.line) }
  prove every i in 0..lines.size {
    if drafts.any(draft => draft.line == i) {
      drafted.omissions.count(omission => omission.line == i) == 0
        and drafts.any(each => each.line == i and each.fit(named.has(i)) is not :blank)
          == not is_blank(worded(lines[i], named.has(i)), setup)
    }
  }

  prove every i in 0..lines.size {
    if drafts.all(draft => draft.line != i) {
      not named.has(i)
        and drafts.count(draft => draft.line == i) == 0
        and drafted.omissions.count(omission => omission.line == i)
          == if is_blank(lines[i], setup) { 0 } else { 1 }
    }
  }
}

// With nothing in the way, the place in the middle of the margin is free, and none is better.
proof fn best_is_at_margin(at: Int, captions: [Caption], lines: [Line], setup: Setup) {
  spec area = setup.area()

  require 0 <= at < captions.size, captions[at].blocks.is_inside(area)
  require captions[at].blocks.left <= captions[at].blocks.right
  require captions[at].blocks.top <= captions[at].blocks.bottom
  require every caption in captions { not caption.frames.is_empty() }
  require have_best_places(captions, lines, area, (setup.style.gap + 1) / 2)

  claim is_at_margin_if_alone(at, captions, lines, setup)

  spec blocks = captions[at].blocks
  spec (width, height) = (blocks.right - blocks.left, blocks.bottom - blocks.top)
  spec left = (area.left + area.right - width) / 2
  spec top = if lines.get(captions[at].line)?.is_top == true {
    area.top
  } else {
    area.bottom - height
  }

  spec spot = Rect { left, top, right: left + width, bottom: top + height }
  prove has_best_place(captions[at], captions[..at], lines, area, (setup.style.gap + 1) / 2)
  prove spot.is_inside(area)
}

// If no line is counted twice, no two items have the same line.
proof fn counted_once<T: Exact>(items: [T], line_of: fn(T) -> Size, line_count: Int) {
  require every item in items { line_of(item) < line_count }
  require every line in 0..line_count { items.count(item => line_of(item) == line) <= 1 }
  claim items.all_distinct(line_of)

  if items.last() is some(last) {
    spec others = items[..items.size - 1]

    prove every line in 0..line_count {
      if line_of(last) == line {
        every other in others { line_of(other) != line }
      }
    }

    counted_once(others, line_of, line_count)
  }
}
