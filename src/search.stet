// Finds the best free place for one request.
//
// A place's depth is how far it is from the request's own margin, which is the area's bottom, or
// its top for a top line. By going in order of depth, one search serves both kinds of line.

part of placement

data Search { request: Request, occupants: [Occupant], area: Rect, gap: Length }

fn Search.find_best(self) -> Rect? {
  claim if result is some(found) { @is_open(found) }
  claim every spot: Rect {
    if @is_open(spot) {
      result is some(found) and @request.prefers(found, spot, @area)
    }
  }

  if @request.cue_edge is some(y) {
    past_cue = Search { ..self, area: @area_past(y) }
    if past_cue.find_centered(past_cue.depths()) is some(found) { return found }
  }

  depths = @depths()
  @find_centered(depths) else @find_off_center(depths)
}

// Returns the free place in the middle column that has the least depth.
fn Search.find_centered(self, depths: [Int]) -> Rect? {
  proved require @is_covered_by(depths)
  claim if result is some(found) { @is_open(found) and found.is_centered_in(@area) }
  claim every spot: Rect {
    if @is_open(spot) and spot.is_centered_in(@area) {
      result is some(found) and @depth_of(found) <= @depth_of(spot)
    }
  }

  middle = @middle()
  for index, depth in depths {
    // Whatever is free in the middle column comes to rest at a depth that's still to be tried.
    invariant every spot: Rect {
      if @is_open(spot) and spot.left == middle { @rests_among(spot, depths[index..]) }
    }

    place = @place_at(middle, depth)
    if @is_free(place, @occupants) { return place }
  }

  none
}

// The middle column is full. Returns a free place of the least depth, as near to the middle as any.
fn Search.find_off_center(self, depths: [Int]) -> Rect? {
  proved require @is_covered_by(depths)
  proved require every spot: Rect { not (@is_open(spot) and spot.is_centered_in(@area)) }
  claim if result is some(found) { @is_open(found) }
  claim every spot: Rect {
    if @is_open(spot) {
      result is some(found) and is_as_good(found, spot, @area, @request.is_top)
    }
  }

  middle = @middle()
  for index, depth in depths {
    invariant every spot: Rect {
      if @is_open(spot) { @rests_among(spot, depths[index..]) }
    }

    if @find_beside(@place_at(middle, depth)) is some(found) { return found }
  }

  none
}

// Returns the nearest free place that's level with this centered one, which is itself taken.
fn Search.find_beside(self, centered: Rect) -> Rect? {
  proved require centered.right - centered.left == @request.footprint.width
  proved require centered.bottom - centered.top == @request.footprint.height
  proved require centered.is_centered_in(@area), not @is_open(centered)
  claim if result is some(found) { @is_open(found) and found.top == centered.top }
  claim every spot: Rect {
    if @is_open(spot) and spot.top == centered.top {
      result is some(found) and is_as_good(found, spot, @area, @request.is_top)
    }
  }

  // Any free place can slide toward the middle until a neighbor stops it.
  width = @request.footprint.width
  neighbors = @occupants.filter(each => not centered.is_above_or_below(each.spot, @gap))
  var lefts = neighbors.flat_map(each => [each.spot.left - @gap - width, each.spot.right + @gap])
  lefts.sort_by(left => ((left - centered.left).abs(), left))
  proof stops_beside(self, centered, lefts)
  for index, left in lefts {
    invariant every spot: Rect {
      if @is_open(spot) and spot.top == centered.top { not lefts[..index].has(spot.left) }
    }

    place = Rect { ..centered, left, right: left + width }
    if @is_free(place, neighbors) { return place }
  }

  none
}

// Any free place can slide toward its margin until that or an occupant stops it. So it's enough to
// try these depths, which are in order.
fn Search.depths(self) -> List<Int> {
  claim @is_covered_by(result)

  var depths = @occupants.map(each => @depth_past(each.spot) + @gap)
  depths.push(0)
  depths.sort()
  depths.dedup()
  proof comes_to_rest(self, depths)
  depths
}

// The depth of the rectangle's far side.
fn Search.depth_past(self, other: Rect) -> Int {
  if @request.is_top { other.bottom - @area.top } else { @area.bottom - other.top }
}

// The part of the area that's farther from the margin than `y`.
fn Search.area_past(self, y: Int) -> Rect {
  if @request.is_top {
    Rect { ..@area, top: max(y, @area.top) }
  } else {
    Rect { ..@area, bottom: min(y, @area.bottom) }
  }
}

// The left side of any place in the middle column.
fn Search.middle(self) -> Int { (@area.left + @area.right - @request.footprint.width) / 2 }

fn Search.place_at(self, left: Int, depth: Int) -> Rect {
  Footprint { width, height, .. } = @request.footprint
  top = if @request.is_top { @area.top + depth } else { @area.bottom - depth - height }
  Rect { left, top, right: left + width, bottom: top + height }
}

// `nearby` has all the occupants that could be in the way.
fn Search.is_free(self, place: Rect, nearby: [Occupant]) -> Bool {
  place.is_inside(@area) and nearby.all(each => place.is_clear_of(each.spot, @gap))
}
