// Says, for claims, which places are free, and which of those is best.

part of placement

pub spec fn Rect.has(self, x: Int, y: Int) -> Bool { @left <= x < @right and @top <= y < @bottom }

pub spec fn Rect.is_centered_in(self, area: Rect) -> Bool {
  @left == (area.left + area.right - (@right - @left)) / 2
}

pub spec fn suits(spot: Rect, footprint: Footprint, area: Rect) -> Bool {
  spot.right - spot.left == footprint.width
    and spot.bottom - spot.top == footprint.height
    and area.left <= spot.left
    and spot.right <= area.right
    and area.top <= spot.top
    and spot.bottom <= area.bottom
}

// On any frame that they share, there are at least `gap` rows or `gap` columns between each block
// of one place and each block of the other. So even with no gap, no block is in both.
pub spec fn stay_apart(
  frames: Frames,
  spot: Rect,
  other_frames: Frames,
  other: Rect,
  gap: Int,
) -> Bool {
  max(frames.first, other_frames.first) >= min(frames.end, other_frames.end)
    or max(other.left - spot.right, spot.left - other.right) >= gap
    or max(other.top - spot.bottom, spot.top - other.bottom) >= gap
}

// No block is in both places on the same frame.
pub spec fn never_meet(frames: Frames, spot: Rect, other_frames: Frames, other_spot: Rect) -> Bool {
  every frame: Int, x: Int, y: Int {
    not (frames.has(frame) and spot.has(x, y) and other_frames.has(frame) and other_spot.has(x, y))
  }
}

// The spot suits the footprint, and is out of the way of the places so far.
pub spec fn Stage.is_available(self, spot: Rect, footprint: Footprint) -> Bool {
  suits(spot, footprint, @area) and every booking in @bookings {
    stay_apart(footprint.frames, spot, booking.frames, booking.spot, @gap)
  }
}

// Compares two places of the same size. The middle column is best, then the lowest place (or for a
// top line the highest), then the nearest to the middle, and then the left one.
pub spec fn is_as_good(chosen: Rect, other: Rect, area: Rect, is_top: Bool) -> Bool {
  middle = (area.left + area.right - (chosen.right - chosen.left)) / 2
  distance = max(chosen.left - middle, middle - chosen.left)
  other_distance = max(other.left - middle, middle - other.left)
  if (distance == 0) != (other_distance == 0) { return distance == 0 }
  if chosen.bottom != other.bottom {
    return if is_top { chosen.bottom < other.bottom } else { chosen.bottom > other.bottom }
  }

  if distance != other_distance { return distance < other_distance }
  chosen.left <= other.left
}

// The spot is in the middle column. If the cue has an edge, the spot is also wholly above it, or
// for a top line below it.
pub spec fn Request.keeps_cue_order(self, spot: Rect, area: Rect) -> Bool {
  spot.is_centered_in(area)
    and if @cue_edge is some(y) {
      if @is_top { spot.top >= y } else { spot.bottom <= y }
    }
}

// Like `is_as_good`, but a place that keeps the cue in order beats any that doesn't.
pub spec fn Request.prefers(self, chosen: Rect, other: Rect, area: Rect) -> Bool {
  keeps_order = @keeps_cue_order(chosen, area)
  if keeps_order != @keeps_cue_order(other, area) { return keeps_order }
  is_as_good(chosen, other, area, @is_top)
}
