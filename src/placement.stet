// Finds each caption a place that's free for as long as it shows. Everything here is measured in
// blocks of four pixels, so two captions can't even share a color sample.

part proofs/placement

import ./mask { Length }
import ./schedule { Frames }

// The right and bottom edges are just outside the rectangle.
pub data Rect { left: Int, top: Int, right: Int, bottom: Int }

pub data Request { frames: Frames, width: Length, height: Length, is_top: Bool = false }

pub spec fn Rect.has(self, x: Int, y: Int) -> Bool { @left <= x < @right and @top <= y < @bottom }

pub spec fn Rect.is_centered_in(self, area: Rect) -> Bool {
  @left == (area.left + area.right - (@right - @left)) / 2
}

pub fn Rect.is_inside(self, area: Rect) -> Bool {
  area.left <= @left and @right <= area.right and area.top <= @top and @bottom <= area.bottom
}

fn Rect.is_clear_of(self, other: Rect, gap: Length) -> Bool {
  claim if result {
    every x: Int, y: Int { not (@has(x, y) and other.has(x, y)) }
  }

  @right + gap <= other.left or other.right + gap <= @left or @is_above_or_below(other, gap)
}

fn Rect.is_above_or_below(self, other: Rect, gap: Length) -> Bool {
  @bottom + gap <= other.top or other.bottom + gap <= @top
}

fn Rect.upside_down(self) -> Rect { Rect { ..self, top: -@bottom, bottom: -@top } }

fn Request.at(self, left: Int, bottom: Int) -> Rect {
  Rect { left, top: bottom - @height, right: left + @width, bottom }
}

pub spec fn suits(spot: Rect, request: Request, area: Rect) -> Bool {
  spot.right - spot.left == request.width
    and spot.bottom - spot.top == request.height
    and area.left <= spot.left
    and spot.right <= area.right
    and area.top <= spot.top
    and spot.bottom <= area.bottom
}

// On any frame that they share, there are at least `gap` rows or `gap` columns between each block
// of one place and each block of the other. So even with no gap, no block is in both.
pub spec fn stay_apart(
  frames: Frames,
  spot: Rect,
  other_frames: Frames,
  other: Rect,
  gap: Int,
) -> Bool {
  max(frames.first, other_frames.first) >= min(frames.end, other_frames.end)
    or max(other.left - spot.right, spot.left - other.right) >= gap
    or max(other.top - spot.bottom, spot.top - other.bottom) >= gap
}

// No block is in both places on the same frame.
pub spec fn never_meet(frames: Frames, spot: Rect, other_frames: Frames, other_spot: Rect) -> Bool {
  every frame: Int, x: Int, y: Int {
    not (frames.has(frame) and spot.has(x, y) and other_frames.has(frame) and other_spot.has(x, y))
  }
}

// A place that has been given out.
pub data Booking { frames: Frames, spot: Rect }

// Compares a place with another of its size, whose bottom left corner is given. The middle column
// is best, then the lowest place (or for a top line the highest), then the nearest to the middle,
// and then the left one.
pub spec fn is_as_good(chosen: Rect, left: Int, bottom: Int, area: Rect, is_top: Bool) -> Bool {
  middle = (area.left + area.right - (chosen.right - chosen.left)) / 2
  (distance, other_distance) =
    (max(chosen.left - middle, middle - chosen.left), max(left - middle, middle - left))
  if (distance == 0) != (other_distance == 0) { return distance == 0 }
  if chosen.bottom != bottom {
    return if is_top { chosen.bottom < bottom } else { chosen.bottom > bottom }
  }

  if distance != other_distance { return distance < other_distance }
  chosen.left <= left
}

// The place with this bottom left corner is in the middle column. If there's an edge, the place is
// also wholly above it, or for a top line below it.
pub spec fn Request.is_past(self, edge: Int?, left: Int, bottom: Int, area: Rect) -> Bool {
  left == (area.left + area.right - @width) / 2
    and if edge is some(y) {
      if @is_top { bottom - @height >= y } else { bottom <= y }
    }
}

// Like `is_as_good`, but a place that's past the edge beats any that isn't.
pub spec fn Request.prefers(
  self,
  chosen: Rect,
  left: Int,
  bottom: Int,
  edge: Int?,
  area: Rect,
) -> Bool {
  is_past = @is_past(edge, chosen.left, chosen.bottom, area)
  if is_past != @is_past(edge, left, bottom, area) { return is_past }
  is_as_good(chosen, left, bottom, area, @is_top)
}

// Gives out places one at a time. The requests have to come in order of their first frames. Then
// whatever is in a caption's way is already showing when it starts.
pub type Stage {
  pub readonly area: Rect,
  pub readonly gap: Length,
  pub readonly bookings: ProofOnly<List<Booking>> = proof_only([]),
  pub readonly now: Int = Int.min_value(),
  showing: List<Occupant> = [],
}
  claim every booking in @bookings { booking.frames.first <= @now }
  // The occupants are the bookings that haven't ended, and perhaps some that have.
  claim every booking in @bookings {
    booking.frames.end <= @now
      or @showing.has(Occupant { spot: booking.spot, end: booking.frames.end })
  }
  claim every occupant in @showing {
    any booking in @bookings {
      booking.spot == occupant.spot and booking.frames.end == occupant.end
    }
  }

pub fn Stage.new(area: Rect, gap: Length) -> Stage { Stage { area, gap } }

// The spot suits the request, and is out of the way of the places so far.
pub spec fn Stage.is_available(self, spot: Rect, request: Request) -> Bool {
  suits(spot, request, @area) and every booking in @bookings {
    stay_apart(request.frames, spot, booking.frames, booking.spot, @gap)
  }
}

// Tries for a place past the edge first, if there's an edge. Returns none if there's no room at
// all.
pub fn Stage.place(edit self, request: Request, edge: Int? = none) -> Rect? {
  proved require @now <= request.frames.first, not request.frames.is_empty()
  claim @area == old @area, @gap == old @gap, @now == request.frames.first
  claim if result is some(spot) {
    (old self).is_available(spot, request)
      and @bookings == old @bookings + [Booking { frames: request.frames, spot }]
  } else {
    @bookings == old @bookings
  }

  // If any place is out of the way of the earlier captions, the request gets one that's as good.
  claim every spot: Rect {
    if (old self).is_available(spot, request) {
      result is some(chosen) and request.prefers(chosen, spot.left, spot.bottom, edge, @area)
    }
  }

  @now = request.frames.first
  @showing.retain(occupant => occupant.end > request.frames.first)
  spec search = Search {
    width: request.width,
    height: request.height,
    occupants: @showing,
    area: @area,
    gap: @gap,
  }

  prove every spot: Rect {
    if (old self).is_available(spot, request) { search.is_open(spot.left, spot.bottom) }
  }

  found = try if request.is_top {
    find_high_spot(request, edge, @showing, @area, @gap)
  } else {
    find_spot(request, edge, @showing, @area, @gap)
  }

  @showing.push(Occupant { spot: found, end: request.frames.end })
  @bookings = proof_only(@bookings + [Booking { frames: request.frames, spot: found }])
  found
}

data Occupant { spot: Rect, end: Int }

// Takes the lowest free place in the middle column that's above the edge, or else the lowest in
// that column, or else one beside it.
fn find_spot(
  request: Request,
  edge: Int?,
  occupants: [Occupant],
  area: Rect,
  gap: Length,
) -> Rect? {
  spec search = Search { width: request.width, height: request.height, occupants, area, gap }

  proved require not request.is_top
  claim if result is some(spot) {
    suits(spot, request, area) and search.is_open(spot.left, spot.bottom)
  }

  claim every left: Int, bottom: Int {
    if search.is_open(left, bottom) {
      result is some(spot) and request.prefers(spot, left, bottom, edge, area)
    }
  }

  if edge is some(y) {
    above = Rect { ..area, bottom: min(y, area.bottom) }
    if find_centered(request, occupants, above, gap) is some(spot) { return spot }
  }

  find_centered(request, occupants, area, gap) else find_off_center(request, occupants, area, gap)
}

// Any free place can slide down and then inward until something stops it. So it's enough to try
// the places that rest on one of these floors, and are centered or beside an occupant.
fn floors_of(occupants: [Occupant], area: Rect, gap: Length) -> List<Int> {
  var floors = occupants.map(occupant => occupant.spot.top - gap)
  floors.push(area.bottom)
  floors.sort()
  floors.dedup()
  floors
}

// Takes the lowest free place in the middle column.
fn find_centered(request: Request, occupants: [Occupant], area: Rect, gap: Length) -> Rect? {
  spec search = Search { width: request.width, height: request.height, occupants, area, gap }

  claim if result is some(spot) {
    suits(spot, request, area)
      and spot.is_centered_in(area)
      and search.is_open(spot.left, spot.bottom)
  }

  claim every bottom: Int {
    if search.is_open(search.middle(), bottom) { result is some(spot) and spot.bottom >= bottom }
  }

  middle = (area.left + area.right - request.width) / 2
  floors = floors_of(occupants, area, gap)
  proof lands_on_floor(search, floors)
  for index, floor in reverse floors {
    invariant every k in index..floors.size { not search.is_open(middle, floors[k]) }

    // Nothing is free below this floor.
    prove every bottom: Int { bottom <= floor or not search.is_open(middle, bottom) }

    spot = request.at(middle, floor)
    if is_free(spot, occupants, area, gap) { return spot }
  }

  none
}

// The middle column is full. Takes the lowest free place anywhere, as near to the middle as it can.
fn find_off_center(request: Request, occupants: [Occupant], area: Rect, gap: Length) -> Rect? {
  spec search = Search { width: request.width, height: request.height, occupants, area, gap }

  proved require every bottom: Int { not search.is_open(search.middle(), bottom) }
  claim if result is some(spot) {
    suits(spot, request, area) and search.is_open(spot.left, spot.bottom)
  }

  claim every left: Int, bottom: Int {
    if search.is_open(left, bottom) {
      result is some(spot) and is_as_good(spot, left, bottom, area, is_top: false)
    }
  }

  middle = (area.left + area.right - request.width) / 2
  floors = floors_of(occupants, area, gap)
  proof lands_on_floor(search, floors)
  for index, floor in reverse floors {
    invariant every k in index..floors.size {
      every left: Int { not search.is_open(left, floors[k]) }
    }

    // Nothing is free below this floor.
    prove every left: Int, bottom: Int { bottom <= floor or not search.is_open(left, bottom) }

    if find_beside(request, middle, floor, occupants, area, gap) is some(spot) { return spot }
  }

  none
}

// Like `find_spot`, but takes the highest place, which is the lowest if the picture is upside down.
fn find_high_spot(
  request: Request,
  edge: Int?,
  occupants: [Occupant],
  area: Rect,
  gap: Length,
) -> Rect? {
  spec search = Search { width: request.width, height: request.height, occupants, area, gap }

  proved require request.is_top
  claim if result is some(spot) {
    suits(spot, request, area) and search.is_open(spot.left, spot.bottom)
  }

  claim every left: Int, bottom: Int {
    if search.is_open(left, bottom) {
      result is some(spot) and request.prefers(spot, left, bottom, edge, area)
    }
  }

  turned = occupants.map(occupant => Occupant { ..occupant, spot: occupant.spot.upside_down() })
  prove every left: Int, bottom: Int {
    if search.is_open(left, bottom) {
      Search { ..search, occupants: turned, area: area.upside_down() }.is_open(
        left,
        request.height - bottom,
      )
    }
  }

  find_spot(
    Request { ..request, is_top: false },
    edge.map(y => -y),
    turned,
    area.upside_down(),
    gap,
  ).map(spot => spot.upside_down())
}

// Returns the free place on this floor that's nearest to the middle, which is itself taken.
fn find_beside(
  request: Request,
  middle: Int,
  floor: Int,
  occupants: [Occupant],
  area: Rect,
  gap: Length,
) -> Rect? {
  spec search = Search { width: request.width, height: request.height, occupants, area, gap }

  proved require middle == (area.left + area.right - request.width) / 2,
    not search.is_open(middle, floor)
  claim if result is some(spot) {
    spot.bottom == floor and suits(spot, request, area) and search.is_open(spot.left, floor)
  }

  claim every left: Int {
    if search.is_open(left, floor) {
      result is some(spot) and is_as_good(spot, left, floor, area, is_top: false)
    }
  }

  centered = request.at(middle, floor)
  neighbors = occupants.filter(occupant => not centered.is_above_or_below(occupant.spot, gap))
  var lefts =
    neighbors.flat_map(each => [each.spot.left - gap - request.width, each.spot.right + gap])
  lefts.sort_by(left => ((left - middle).abs(), left))
  prove every left: Int {
    if search.is_beside(left, floor) { lefts.has(left) }
  }

  prove every left: Int {
    if search.is_open(left, floor) {
      any k in 0..lefts.size {
        min(left, middle) <= lefts[k] <= max(left, middle) and search.is_open(lefts[k], floor)
      }
    }
  } by {
    prove lefts.has(search.slid(left, floor, middle))
  }

  for index, left in lefts {
    invariant every k in 0..index { not search.is_open(lefts[k], floor) }

    spot = request.at(left, floor)
    if is_free(spot, neighbors, area, gap) { return spot }
  }

  none
}

fn is_free(spot: Rect, occupants: [Occupant], area: Rect, gap: Length) -> Bool {
  spot.is_inside(area) and occupants.all(occupant => spot.is_clear_of(occupant.spot, gap))
}
