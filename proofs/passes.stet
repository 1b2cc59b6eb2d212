// Why looking back from the nearest moment finds the earliest pass that ties with it.

part of passes

// The pass is the candidate numbered `found`. Of the first `count`, none is nearer, and none before
// it is as near.
spec fn is_first_nearest(
  pass: Candidate,
  found: Int,
  count: Int,
  points: [HistoryPoint],
  x: F64,
  y: F64,
) -> Bool {
  identical(candidate(found, points, x, y), some(pass)) and every number in 0..count {
    if candidate(number, points, x, y) is some(other) {
      not other.distance < pass.distance and (number >= found or other.distance != pass.distance)
    }
  }
}

// The candidate is no farther than the limit, and isn't a point that the object gets nearer from.
spec fn is_within(limit: F64, number: Int, points: [HistoryPoint], x: F64, y: F64) -> Bool {
  own = candidate(number, points, x, y) else return false
  own.distance <= limit
    and not (number % 2 == 1
      and candidate(number + 1, points, x, y) is some(next)
      and next.distance < own.distance)
}

// Comparing a candidate with the limit is as good as comparing it with all the others.
proof fn limit_finds_ties(
  limit: F64,
  best: Candidate,
  found: Int,
  point_found: Int,
  points: [HistoryPoint],
  x: F64,
  y: F64,
) {
  require 0 <= point_found < points.size

  spec nearest_point = points[point_found].estimate.distance_to(x, y)

  require is_first_nearest(best, found, 2 * points.size, points, x, y)
  require every point in points { not point.estimate.distance_to(x, y) < nearest_point }
  require identical(limit, min(best.distance + tie_margin, nearest_point))

  claim if best.distance <= nearest_point {
    is_within(limit, found, points, x, y) and every number in 0..2 * points.size {
      if candidate(number, points, x, y) is some(own) {
        is_within(limit, number, points, x, y)
          == (not own.distance.is_nan() and is_as_near_as_any(number, points, x, y))
      }
    }
  }

  if not best.distance <= nearest_point { return }
  prove limit <= best.distance + tie_margin and limit <= nearest_point and best.distance <= limit
  prove every other in 0..2 * points.size {
    if candidate(other, points, x, y) is some(moment) { not moment.distance + 1e-6 < limit }
  } by {
    if candidate(other, points, x, y) is some(moment) {
      margin_keeps_order(best.distance, moment.distance)
    }
  }
}

proof fn margin_keeps_order(near: F64, far: F64) {
  claim if not far < near { not far + tie_margin < near + tie_margin }
}
