import random

const stage = Rect { left: 1, top: 1, right: 13, bottom: 9 }

fn request(first: Int, end: Int, width: Length, height: Length) -> Request {
  Request { footprint: Footprint { frames: Frames { first, end }, width, height } }
}

fn top_request(first: Int, end: Int, width: Length, height: Length) -> Request {
  Request { ..request(first, end, width, height), is_top: true }
}

fn arrange(requests: [Request], area: Rect, gap: Length) -> List<Rect?> {
  var picture = Stage(area, gap)
  requests.map(wanted => picture.place(wanted))
}

fn corners(requests: [Request]) -> List<(Int, Int)?> {
  arrange(requests, stage, 1).map(place => place.map(spot => (spot.left, spot.top)))
}

test "later captions stack upward, and take over places that come free" {
  requests = [request(0, 5, 8, 2), request(1, 9, 6, 2), request(4, 9, 4, 2), request(5, 9, 12, 2)]
  expect corners(requests) == [(3, 7), (4, 4), (5, 1), (1, 7)]
}

test "when the middle is full, captions go beside it" {
  requests = [request(0, 9, 4, 8), request(0, 9, 3, 8), request(0, 9, 2, 2), request(0, 9, 4, 1)]
  expect corners(requests) == [(5, 1), (1, 1), (10, 7), none]
}

test "a caption that was refused holds no place" {
  expect corners([request(0, 2, 12, 8), request(1, 9, 12, 8), request(2, 9, 12, 8)])
    == [(1, 1), none, (1, 1)]
}

test "top captions stack downward, and take over places that come free" {
  requests = [
    top_request(0, 5, 8, 2),
    top_request(1, 9, 6, 2),
    top_request(4, 9, 4, 2),
    top_request(5, 9, 12, 2),
  ]
  expect corners(requests) == [(3, 1), (4, 4), (5, 7), (1, 1)]
}

test "a top caption keeps clear of an ordinary one, and the other way around" {
  expect corners([request(0, 9, 4, 8), top_request(0, 9, 2, 2)]) == [(5, 1), (2, 1)]
  expect corners([top_request(0, 9, 4, 8), request(0, 9, 2, 2)]) == [(5, 1), (2, 7)]
  expect corners([top_request(0, 9, 12, 4), request(0, 9, 12, 4)]) == [(1, 1), none]
}

// Goes by distances between middles, so that it shares nothing with the code's tests of edges.
fn is_too_close(a: Rect, b: Rect, gap: Int) -> Bool {
  (a.left + a.right - b.left - b.right).abs() < a.right - a.left + b.right - b.left + 2 * gap
    and (a.top + a.bottom - b.top - b.bottom).abs() < a.bottom - a.top + b.bottom - b.top + 2 * gap
}

// The order in NOTES.md: the middle column, then the lowest or highest, the nearest to the middle,
// and the left.
fn rank(spot: Rect, area: Rect, is_top: Bool) -> (Bool, Int, Int, Int) {
  spare = (area.right - area.left) - (spot.right - spot.left)
  off_center = (spot.left - area.left - spare / 2).abs()
  (off_center > 0, if is_top { spot.top } else { -spot.bottom }, off_center, spot.left)
}

test "beside the middle, lower beats nearer, and left wins a tie" {
  pillar = request(0, 9, 2, 8)
  expect corners([pillar, request(0, 9, 1, 1), request(0, 9, 1, 1), request(0, 9, 1, 1)])
    == [(6, 1), (4, 8), (9, 8), (2, 8)]
}

test "a caption takes the best of all the free places, and is refused if there's none" (seed: u32) {
  var rng = random.new(seed), requests = List<Request>(), first = 0
  gap = rng.below(3)
  tops_in_three = each(0..=3)
  for _ in 0..30 {
    first += rng.below(2)
    wanted = request(first, first + 1 + rng.below(9), 1 + rng.below(7), 1 + rng.below(5))
    requests.push(Request { ..wanted, is_top: rng.below(3) < tops_in_three })
  }

  area = Rect {
    left: rng.below(3),
    top: rng.below(3),
    right: 6 + rng.below(16),
    bottom: 5 + rng.below(8),
  }

  has_edges = each(false, true)
  var picture = Stage(area, gap), places = List<Rect?>()
  for i, wanted in requests {
    edge: Int? = if has_edges and rng.below(3) > 0 { rng.below(14) } else { none }
    places.push(picture.place(Request { ..wanted, cue_edge: edge }))

    Footprint { frames, width, height } = wanted.footprint
    var free = List<Rect>()
    for top in area.top..=area.bottom - height {
      for left in area.left..=area.right - width {
        free.push(Rect { left, top, right: left + width, bottom: top + height })
      }
    }

    for j in 0..i {
      if places[j] is some(taken) and requests[j].footprint.frames.end > frames.first {
        free.retain(spot => not is_too_close(spot, taken, gap))
      }
    }

    past_edge = free.filter(
      spot => edge is some(y)
        and not rank(spot, area, wanted.is_top).0
        and if wanted.is_top { spot.top >= y } else { spot.bottom <= y }
    )
    choices = if past_edge.is_empty() { free } else { past_edge }
    expect places[i] == choices.min_by(spot => rank(spot, area, wanted.is_top))
  }
}
