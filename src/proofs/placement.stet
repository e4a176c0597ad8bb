// Why `find_spot` tries enough places.

part of placement

// What `find_spot` is looking for.
spec data Search { width: Int, height: Int, occupants: List<Occupant>, area: Rect, gap: Int }

spec fn Search.middle(self) -> Int { (@area.left + @area.right - @width) / 2 }

// The place with this bottom left corner is free.
spec fn Search.is_open(self, left: Int, bottom: Int) -> Bool {
  @area.left <= left <= @area.right - @width
    and @area.top + @height <= bottom <= @area.bottom
    and every each in @occupants {
      not (@is_level_with(each.spot, bottom)
        and each.spot.left - @gap - @width < left < each.spot.right + @gap)
    }
}

spec fn Search.is_level_with(self, other: Rect, bottom: Int) -> Bool {
  other.top - @gap < bottom < other.bottom + @gap + @height
}

spec fn Search.is_floor(self, bottom: Int) -> Bool {
  bottom == @area.bottom or any each in @occupants { bottom == each.spot.top - @gap }
}

spec fn Search.is_beside(self, left: Int, bottom: Int) -> Bool {
  any each in @occupants {
    @is_level_with(each.spot, bottom)
      and (left == each.spot.left - @gap - @width or left == each.spot.right + @gap)
  }
}

// Lets a free place fall until something stops it.
spec fn Search.landing(self, left: Int, bottom: Int) -> Int {
  require @is_open(left, bottom)
  decreases @area.bottom - bottom
  claim result >= bottom, @is_open(left, result), @is_floor(result)

  if @is_open(left, bottom + 1) { @landing(left, bottom + 1) } else { bottom }
}

// Whatever is free has a free place under it, on one of these floors.
proof fn lands_on_floor(search: Search, floors: [Int]) {
  require every bottom: Int {
    if search.is_floor(bottom) { floors.has(bottom) }
  }

  claim every left: Int, bottom: Int {
    if search.is_open(left, bottom) {
      any k in 0..floors.size { floors[k] >= bottom and search.is_open(left, floors[k]) }
    }
  } by {
    prove floors.has(search.landing(left, bottom))
  }
}

// Slides a free place toward a middle that's taken, until an occupant stops it.
spec fn Search.slid(self, left: Int, bottom: Int, middle: Int) -> Int {
  require @is_open(left, bottom),
    not @is_open(middle, bottom),
    @area.left <= middle <= @area.right - @width
  decreases max(left - middle, middle - left)
  claim min(left, middle) <= result <= max(left, middle),
    @is_open(result, bottom),
    @is_beside(result, bottom)

  next = if left < middle { left + 1 } else { left - 1 }
  if @is_open(next, bottom) { @slid(next, bottom, middle) } else { left }
}
