// Why a legend is enough to go by, and why a caption without a name has been introduced.

part of layout

// The captions are in the order that they were placed, and none starts after `now`.
spec fn Legend.sums_up(self, captions: [Caption], lines: [Line], now: Int) -> Bool {
  opaque

  (every caption in captions { caption.frames.first <= now }) and every color: Color, first: Int {
    if first >= now {
      is_last_in_color(@last_before(color, first), color, first, captions, lines)
    }
  }
}

// `found` is the last caption in this color to begin before `first`, or none if there isn't one.
spec fn is_last_in_color(
  found: Caption?,
  color: Color,
  first: Int,
  captions: [Caption],
  lines: [Line],
) -> Bool {
  if found is some(last) {
    captions.has(last) and last.is_last_before(color, first, captions, lines)
  } else {
    every caption in captions { not caption.leads_up_to(color, first, lines) }
  }
}

spec fn are_named_by_rule(
  captions: [Caption],
  named: Set<Int>,
  sharing: Set<Int>,
  lines: [Line],
) -> Bool {
  opaque

  (every i in 0..captions.size, j in 0..i { captions[j].turn() < captions[i].turn() })
    and (every caption in captions {
      not caption.frames.is_empty()
        and named.has(caption.line)
          == is_name_due(caption.line, caption.frames.first, captions, sharing, lines)
    })
    and every caption in captions, other in captions {
      if are_rivals(caption.line, other.line, lines) and overlap(caption.frames, other.frames) {
        sharing.has(caption.line)
      }
    }
}

proof fn names_tell_who_speaks(
  captions: [Caption],
  named: Set<Int>,
  sharing: Set<Int>,
  lines: [Line],
) {
  require are_named_by_rule(captions, named, sharing, lines)
  claim every caption in captions { cannot_be_mistaken(caption, captions, named, lines) }
  claim every at in 0..captions.size { can_tell_who_speaks(at, captions, named, lines) } by {
    was_introduced(at, captions, named, sharing, lines)
  }
}

// The caption before this one in its color is the same speaker's, and so on back to a named one.
proof fn was_introduced(
  at: Int,
  captions: [Caption],
  named: Set<Int>,
  sharing: Set<Int>,
  lines: [Line],
) {
  require 0 <= at < captions.size, are_named_by_rule(captions, named, sharing, lines)
  decreases at
  claim can_tell_who_speaks(at, captions, named, lines)

  spec color = color_of(captions[at].line, lines)
  if captions[..at].find_last_where(each => color_of(each.line, lines) == color) is some(before) {
    was_introduced(before, captions, named, sharing, lines)
  }
}
