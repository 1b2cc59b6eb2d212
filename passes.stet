// Finds when a track's history came closest to a place.

part proofs/passes

import ./estimate { Estimate }
import ./history { HistoryPoint }

// When an object passed a place, where it was then, and how far that is from the place.
pub data Pass {
  time: F64,
  x: F64,
  y: F64,
  distance: F64,
  // The times of the history's first and last points. Nothing outside them was searched.
  since: F64,
  until: F64,
  // How many breaks the history has. The route that led to each restart wasn't searched either.
  restarts: Size,
}

// Two passes are equally near if their distances differ by no more than this. It's about a thousand
// times the rounding at coordinates in the millions.
const tie_margin = 1e-6

// A moment that may be the closest pass.
data Candidate { time: F64, x: F64, y: F64, distance: F64 }

// The earliest of the nearest passes, at these points or on the legs between them. One search finds
// how near a pass has to be, and a second finds the first that is.
pub fn closest(points: [HistoryPoint], x: F64, y: F64) -> Pass? {
  claim (result is none) == points.is_empty()
  claim if result is some(pass) { is_closest(pass, points, x, y) }
  claim if result is some(pass) {
    identical(pass.distance, (pass.x - x).hypot(pass.y - y))
      and every point in points { not point.estimate.distance_to(x, y) < pass.distance }
  }

  first = (try points.first()).estimate
  Bounds { limit, search_from } = bounds_of(points, x, y)

  // The nearest moment is within the limit, unless the first point's distance is NaN.
  chosen = first_within(limit, search_from, points, x, y) else at_point(first, x, y)
  Pass {
    time: chosen.time,
    x: chosen.x,
    y: chosen.y,
    distance: chosen.distance,
    since: first.time,
    until: points[points.size - 1].estimate.time,
    restarts: points[1..].count(point => point.is_start),
  }
}

// The closest pass is no farther than `limit`, and no earlier than the leg to point `search_from`.
data Bounds { limit: F64, search_from: Size }

// The limit takes in whatever ties with the nearest moment, and is no farther than any point.
inline fn bounds_of(points: [HistoryPoint], x: F64, y: F64) -> Bounds {
  require not points.is_empty()

  first = at_point(points[0].estimate, x, y)
  var least = first.distance, nearest_point = first.distance, search_from: Size = 0
  spec var best = first
  spec var found = 1
  spec var point_found = 0
  for i in 1..points.size {
    invariant 0 <= found < 2 * i and is_first_nearest(best, found, 2 * i, points, x, y)
    invariant identical(least, best.distance)
    invariant 0 <= point_found < i
      and identical(nearest_point, points[point_found].estimate.distance_to(x, y))
      and every point in points[..i] { not point.estimate.distance_to(x, y) < nearest_point }
    invariant if best.distance.is_nan() {
      found == 1 and nearest_point.is_nan()
    } else {
      best.distance <= nearest_point
    }

    // Nothing before the leg to `search_from` can tie with the best, or with anything nearer.
    invariant 2 * search_from <= found and every number in 0..2 * search_from {
      if candidate(number, points, x, y) is some(other) {
        other.distance.is_nan()
          or best.distance + tie_margin < other.distance
          or nearest_point < other.distance
      }
    }

    if on_the_way_to(i, points, x, y) is some(pass) and pass.distance < least {
      // A nearer pass leaves the earlier ones just as far outside the margin.
      proof margin_keeps_order(pass.distance, least)
      if pass.distance + tie_margin < least { search_from = i }
      least = pass.distance
      spec best = pass
      spec found = 2 * i
    }

    arrival = at_point(points[i].estimate, x, y)
    if arrival.distance < nearest_point {
      nearest_point = arrival.distance
      spec point_found = i
    }

    if arrival.distance < least {
      least = arrival.distance
      search_from = i
      spec best = arrival
      spec found = 2 * i + 1
    }
  }

  limit = min(least + tie_margin, nearest_point)
  proof limit_finds_ties(limit, best, found, point_found, points, x, y)
  Bounds { limit, search_from }
}

// The first pass that's no farther than the limit, looking from the leg to point `from` on.
inline fn first_within(
  limit: F64,
  from: Size,
  points: [HistoryPoint],
  x: F64,
  y: F64,
) -> Candidate? {
  claim if result is some(pass) {
    any found in 2 * from..2 * points.size {
      identical(candidate(found, points, x, y), some(pass))
        and is_within(limit, found, points, x, y)
        and every earlier in 2 * from..found { not is_within(limit, earlier, points, x, y) }
    }
  } else {
    every number in 2 * from..2 * points.size { not is_within(limit, number, points, x, y) }
  }

  for i in from..points.size {
    invariant every number in 2 * from..2 * i { not is_within(limit, number, points, x, y) }

    prove identical(on_the_way_to(i, points, x, y), candidate(2 * i, points, x, y))
    prove identical(some(at_point(points[i].estimate, x, y)), candidate(2 * i + 1, points, x, y))
    if on_the_way_to(i, points, x, y) is some(pass) and pass.distance <= limit { return pass }
    arrival = at_point(points[i].estimate, x, y)
    if not arrival.distance <= limit { continue }

    // If the object gets nearer as it leaves, the pass is still to come.
    if on_the_way_to(i + 1, points, x, y) is some(pass) and pass.distance < arrival.distance {
      continue
    }

    return arrival
  }

  none
}

// Nobody knows how the object got to a restart, so no leg leads there.
inline fn on_the_way_to(i: Int, points: [HistoryPoint], x: F64, y: F64) -> Candidate? {
  if not 0 < i < points.size or points[i].is_start { return none }
  within_leg(points[i - 1].estimate, points[i].estimate, x, y)
}

inline fn at_point(point: Estimate, x: F64, y: F64) -> Candidate {
  Candidate { time: point.time, x: point.x, y: point.y, distance: point.distance_to(x, y) }
}

// The nearest moment of a straight, steady move. It's none if that's at either end.
inline fn within_leg(from: Estimate, to: Estimate, x: F64, y: F64) -> Candidate? {
  (dx, dy) = (to.x - from.x, to.y - from.y)
  progress = (x - from.x) * dx + (y - from.y) * dy
  whole = dx * dx + dy * dy
  if not 0.0 < progress < whole { return none }

  // The position comes from the leg's line, and not from how far along the leg it is. So on a leg
  // that's parallel to an axis, it's exactly opposite the place, and the distance is exactly the
  // place's offset, even at coordinates too large for the margin to cover rounding. A shorter
  // formula would change the last bits of callers' answers.
  extent = max(dx.abs(), dy.abs())
  (ux, uy) = (dx / extent, dy / extent)
  norm = ux * ux + uy * uy
  along = (ux * x + uy * y) / norm
  across = (ux * from.y - uy * from.x) / norm
  (near_x, near_y) = (along * ux - across * uy, along * uy + across * ux)

  Candidate {
    time: from.time + progress / whole * (to.time - from.time),
    x: near_x,
    y: near_y,
    distance: (near_x - x).hypot(near_y - y),
  }
}

// The moments that can be nearest, in order. Number 2i is on the way to point i, and 2i + 1 is at
// it.
spec fn candidate(number: Int, points: [HistoryPoint], x: F64, y: F64) -> Candidate? {
  i = number / 2
  if not 0 < number < 2 * points.size { return none }
  to = points[i].estimate
  if number % 2 == 1 {
    return Candidate { time: to.time, x: to.x, y: to.y, distance: to.distance_to(x, y) }
  }

  if points[i].is_start { none } else { within_leg(points[i - 1].estimate, to, x, y) }
}

// No point is nearer than this candidate, and no other candidate is by more than 1e-6. A point
// doesn't count if the object gets nearer as it leaves, since that's all one pass.
spec fn is_as_near_as_any(number: Int, points: [HistoryPoint], x: F64, y: F64) -> Bool {
  own = candidate(number, points, x, y) else return false
  (every point in points { not point.estimate.distance_to(x, y) < own.distance })
    and every other in 0..2 * points.size {
      if candidate(other, points, x, y) is some(moment) {
        not moment.distance + 1e-6 < own.distance
          and not (number % 2 == 1 and other == number + 1 and moment.distance < own.distance)
      }
    }
}

// The pass is the first such candidate. That no distance is NaN is only tested.
pub spec fn is_closest(pass: Pass, points: [HistoryPoint], x: F64, y: F64) -> Bool {
  chosen = Candidate { time: pass.time, x: pass.x, y: pass.y, distance: pass.distance }
  any found in 0..2 * points.size {
    identical(candidate(found, points, x, y), some(chosen))
      and is_as_near_as_any(found, points, x, y)
      and every earlier in 0..found {
        if candidate(earlier, points, x, y) is some(other) {
          other.distance.is_nan() or not is_as_near_as_any(earlier, points, x, y)
        }
      }
  }
}
