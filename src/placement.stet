// Finds each caption a place that's free for as long as it shows. Everything here is measured in
// blocks of four pixels, so two captions can't even share a color sample.

part search, specs/placement, proofs/search

import ./mask { Length }
import ./schedule { Frames }

// The right and bottom edges are just outside the rectangle.
pub data Rect { left: Int, top: Int, right: Int, bottom: Int }

// The time and the room that a caption takes.
pub data Footprint { frames: Frames, width: Length, height: Length }

// What a caption asks for. `cue_edge` is how far its cue's earlier captions reach from their
// margin: their highest top, or for a top line their lowest bottom. To be read in order, this
// caption has to go past that.
pub data Request { footprint: Footprint, is_top: Bool = false, cue_edge: Int? = none }

pub fn Rect.is_inside(self, area: Rect) -> Bool {
  area.left <= @left and @right <= area.right and area.top <= @top and @bottom <= area.bottom
}

fn Rect.is_clear_of(self, other: Rect, gap: Length) -> Bool {
  claim if result {
    every x: Int, y: Int { not (@has(x, y) and other.has(x, y)) }
  }

  @right + gap <= other.left or other.right + gap <= @left or @is_above_or_below(other, gap)
}

fn Rect.is_above_or_below(self, other: Rect, gap: Length) -> Bool {
  @bottom + gap <= other.top or other.bottom + gap <= @top
}

// A place that has been given out.
pub data Booking { frames: Frames, spot: Rect }

// A place that's taken until the frame `end`.
data Occupant { spot: Rect, end: Int }

// Gives out places one at a time. The requests have to come in order of their first frames. Then
// whatever is in a caption's way is already showing when it starts.
pub type Stage {
  pub readonly area: Rect,
  pub readonly gap: Length,
  pub readonly bookings: ProofOnly<List<Booking>> = proof_only([]),
  pub readonly now: Int = Int.min_value(),
  showing: List<Occupant> = [],
}
  claim every booking in @bookings { booking.frames.first <= @now }
  // The occupants are the bookings that haven't ended, and perhaps some that have.
  claim every booking in @bookings {
    booking.frames.end <= @now
      or @showing.has(Occupant { spot: booking.spot, end: booking.frames.end })
  }
  claim every occupant in @showing {
    any booking in @bookings {
      booking.spot == occupant.spot and booking.frames.end == occupant.end
    }
  }

pub fn Stage.new(area: Rect, gap: Length) -> Stage { Stage { area, gap } }

// Gives out the best free place, or returns none if there's no room.
pub fn Stage.place(edit self, request: Request) -> Rect? {
  spec footprint = request.footprint

  proved require @now <= footprint.frames.first, not footprint.frames.is_empty()
  claim @area == old @area, @gap == old @gap, @now == footprint.frames.first
  claim if result is some(spot) {
    (old self).is_available(spot, footprint)
      and @bookings == old @bookings + [Booking { frames: footprint.frames, spot }]
  } else {
    @bookings == old @bookings
  }

  // If any place is out of the way of the earlier captions, the request gets one that's as good.
  claim every spot: Rect {
    if (old self).is_available(spot, footprint) {
      result is some(chosen) and request.prefers(chosen, spot, @area)
    }
  }

  frames = request.footprint.frames
  @now = frames.first
  @showing.retain(occupant => occupant.end > frames.first)
  search = Search { request, occupants: @showing, area: @area, gap: @gap }
  found = try search.find_best()
  @showing.push(Occupant { spot: found, end: frames.end })
  @bookings = proof_only(@bookings + [Booking { frames, spot: found }])
  found
}
