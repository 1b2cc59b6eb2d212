// Finds when a track's history came closest to a place.

import ./estimate { Estimate }
import ./history { HistoryPoint }

// When an object passed a place, where it was then, and how far that is from the place.
pub data Pass {
  time: F64,
  x: F64,
  y: F64,
  distance: F64,
  // The times of the history's first and last points. Nothing outside them was searched.
  since: F64,
  until: F64,
  // How many breaks the history has. The route that led to each restart wasn't searched either.
  restarts: Size,
}

// A moment that may be the closest pass.
data Candidate { time: F64, x: F64, y: F64, distance: F64 }

// The earliest of the nearest moments, at these points or on the legs between them.
pub fn closest(points: [HistoryPoint], x: F64, y: F64) -> Pass? {
  claim (result is none) == points.is_empty()
  claim if result is some(pass) { is_closest(pass, points, x, y) }
  claim if result is some(pass) {
    identical(pass.distance, (pass.x - x).hypot(pass.y - y))
      and every point in points { not point.estimate.distance_to(x, y) < pass.distance }
  }

  var best = at_point((try points.first()).estimate, x, y), restarts = 0
  spec var found = 1
  for i in 1..points.size {
    invariant 0 <= found < 2 * i and is_first_nearest(best, found, 2 * i, points, x, y)

    // Nobody knows how the object got to a restart, so no leg leads there.
    if points[i].is_start {
      restarts += 1
    } else if within_leg(points[i - 1].estimate, points[i].estimate, x, y) is some(pass)
        and pass.distance < best.distance {
      best = pass
      spec found = 2 * i
    }

    arrival = at_point(points[i].estimate, x, y)
    if arrival.distance < best.distance {
      best = arrival
      spec found = 2 * i + 1
    }
  }

  (since, until) = (points[0].estimate.time, points[points.size - 1].estimate.time)
  Pass { time: best.time, x: best.x, y: best.y, distance: best.distance, since, until, restarts }
}

inline fn at_point(point: Estimate, x: F64, y: F64) -> Candidate {
  Candidate { time: point.time, x: point.x, y: point.y, distance: point.distance_to(x, y) }
}

// The nearest moment of a straight, steady move. It's none if that's at either end.
inline fn within_leg(from: Estimate, to: Estimate, x: F64, y: F64) -> Candidate? {
  (dx, dy) = (to.x - from.x, to.y - from.y)
  progress = (x - from.x) * dx + (y - from.y) * dy
  whole = dx * dx + dy * dy
  if not 0.0 < progress < whole { return none }

  // The position comes from the leg's line, and not from how far along the leg it is. Then two
  // passes along a line that's parallel to an axis round alike, and the earlier wins their tie.
  extent = max(dx.abs(), dy.abs())
  (ux, uy) = (dx / extent, dy / extent)
  norm = ux * ux + uy * uy
  along = (ux * x + uy * y) / norm
  across = (ux * from.y - uy * from.x) / norm
  (near_x, near_y) = (along * ux - across * uy, along * uy + across * ux)

  Candidate {
    time: from.time + progress / whole * (to.time - from.time),
    x: near_x,
    y: near_y,
    distance: (near_x - x).hypot(near_y - y),
  }
}

// The moments that can be nearest, in order. Number 2i is on the way to point i, and 2i + 1 is at
// it.
spec fn candidate(number: Int, points: [HistoryPoint], x: F64, y: F64) -> Candidate? {
  i = number / 2
  if not 0 < number < 2 * points.size { return none }
  to = points[i].estimate
  if number % 2 == 1 {
    return Candidate { time: to.time, x: to.x, y: to.y, distance: to.distance_to(x, y) }
  }

  if points[i].is_start { none } else { within_leg(points[i - 1].estimate, to, x, y) }
}

// The pass is the candidate numbered `found`. Of the first `count`, none is nearer, and none before
// it is as near.
spec fn is_first_nearest(
  pass: Candidate,
  found: Int,
  count: Int,
  points: [HistoryPoint],
  x: F64,
  y: F64,
) -> Bool {
  identical(candidate(found, points, x, y), some(pass)) and every number in 0..count {
    if candidate(number, points, x, y) is some(other) {
      not other.distance < pass.distance and (number >= found or other.distance != pass.distance)
    }
  }
}

// No point is nearer than this candidate, and no other candidate is by more than 1e-6. A point
// doesn't count if the object gets nearer as it leaves, since that's all one pass.
spec fn is_as_near_as_any(number: Int, points: [HistoryPoint], x: F64, y: F64) -> Bool {
  own = candidate(number, points, x, y) else return false
  (every point in points { not point.estimate.distance_to(x, y) < own.distance })
    and every other in 0..2 * points.size {
      if candidate(other, points, x, y) is some(rival) {
        not rival.distance + 1e-6 < own.distance
          and not (number % 2 == 1 and other == number + 1 and rival.distance < own.distance)
      }
    }
}

// The pass is the first such candidate. That no distance is NaN is only tested.
pub spec fn is_closest(pass: Pass, points: [HistoryPoint], x: F64, y: F64) -> Bool {
  chosen = Candidate { time: pass.time, x: pass.x, y: pass.y, distance: pass.distance }
  any found in 0..2 * points.size {
    identical(candidate(found, points, x, y), some(chosen))
      and is_as_near_as_any(found, points, x, y)
      and every earlier in 0..found {
        if candidate(earlier, points, x, y) is some(other) {
          other.distance.is_nan() or not is_as_near_as_any(earlier, points, x, y)
        }
      }
  }
}
