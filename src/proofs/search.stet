// Why a search tries enough places.

part of placement

// The spot suits the request, and no occupant is too close to it.
spec fn Search.is_open(self, spot: Rect) -> Bool {
  suits(spot, @request.footprint, @area) and every each in @occupants {
    not (@are_level(spot, each.spot)
      and each.spot.left - @gap < spot.right
      and spot.left < each.spot.right + @gap)
  }
}

spec fn Search.are_level(self, spot: Rect, other: Rect) -> Bool {
  other.top - @gap < spot.bottom and spot.top < other.bottom + @gap
}

spec fn Search.depth_of(self, spot: Rect) -> Int {
  if @request.is_top { spot.top - @area.top } else { @area.bottom - spot.bottom }
}

// The spot is at its margin, or just past an occupant.
spec fn Search.is_at_rest(self, spot: Rect) -> Bool {
  @depth_of(spot) == 0 or any each in @occupants {
    if @request.is_top {
      spot.top == each.spot.bottom + @gap
    } else {
      spot.bottom == each.spot.top - @gap
    }
  }
}

spec fn Search.is_beside_occupant(self, spot: Rect) -> Bool {
  any each in @occupants {
    @are_level(spot, each.spot)
      and (spot.right == each.spot.left - @gap or spot.left == each.spot.right + @gap)
  }
}

// Slides a free place toward its margin until something stops it.
spec fn Search.landing(self, spot: Rect) -> Rect {
  require @is_open(spot)
  decreases @depth_of(spot)
  claim @is_open(result), @is_at_rest(result)
  claim result.left == spot.left, @depth_of(result) <= @depth_of(spot)

  if @depth_of(spot) == 0 { return spot }
  step = if @request.is_top { -1 } else { 1 }
  next = Rect { ..spot, top: spot.top + step, bottom: spot.bottom + step }
  if @is_open(next) { @landing(next) } else { spot }
}

// The spot's column has a free place that's no deeper, at one of these depths.
spec fn Search.rests_among(self, spot: Rect, depths: [Int]) -> Bool {
  any landed: Rect {
    @is_open(landed)
      and landed.left == spot.left
      and @depth_of(landed) <= @depth_of(spot)
      and depths.has(@depth_of(landed))
  }
}

// The depths are in order, and every free place can come to rest at one of them.
spec fn Search.is_covered_by(self, depths: [Int]) -> Bool {
  depths.is_sorted() and every spot: Rect {
    if @is_open(spot) { @rests_among(spot, depths) }
  }
}

proof fn comes_to_rest(search: Search, depths: [Int]) {
  require every spot: Rect {
    if search.is_at_rest(spot) { depths.has(search.depth_of(spot)) }
  }

  claim every spot: Rect {
    if search.is_open(spot) { search.rests_among(spot, depths) }
  } by {
    prove depths.has(search.depth_of(search.landing(spot)))
  }
}

// Slides a free place toward a centered one that's taken, until an occupant stops it.
spec fn Search.slid(self, spot: Rect, centered: Rect) -> Rect {
  require @is_open(spot), spot.top == centered.top
  require suits(centered, @request.footprint, @area), not @is_open(centered)
  decreases max(spot.left - centered.left, centered.left - spot.left)
  claim @is_open(result), @is_beside_occupant(result), result.top == spot.top
  claim min(spot.left, centered.left) <= result.left <= max(spot.left, centered.left)

  step = if spot.left < centered.left { 1 } else { -1 }
  next = Rect { ..spot, left: spot.left + step, right: spot.right + step }
  if @is_open(next) { @slid(next, centered) } else { spot }
}

// Between any free place on this level and the middle, there's a free one at one of these lefts.
proof fn stops_beside(search: Search, centered: Rect, lefts: [Int]) {
  require centered.right - centered.left == search.request.footprint.width
  require centered.bottom - centered.top == search.request.footprint.height
  require centered.is_centered_in(search.area), not search.is_open(centered)
  require every spot: Rect {
    if search.is_open(spot) and spot.top == centered.top and search.is_beside_occupant(spot) {
      lefts.has(spot.left)
    }
  }

  claim every spot: Rect {
    if search.is_open(spot) and spot.top == centered.top {
      any nearer: Rect {
        search.is_open(nearer)
          and nearer.top == spot.top
          and min(spot.left, centered.left) <= nearer.left <= max(spot.left, centered.left)
          and lefts.has(nearer.left)
      }
    }
  } by {
    prove lefts.has(search.slid(spot, centered).left)
  }
}
