// Finds when a track's history came closest to a place.

import ./estimate { Estimate }
import ./history { HistoryPoint }

// When an object passed a place, where it was then, and how far that is from the place.
pub data Pass { time: F64, x: F64, y: F64, distance: F64 }

// The earliest of the nearest moments, at these points or on the legs between them.
pub fn closest(points: [HistoryPoint], x: F64, y: F64) -> Pass? {
  var best = at_point((try points.first()).estimate, x, y)
  for i in 1..points.size {
    // Nobody knows how the object got to a restart, so no leg leads there.
    if not points[i].is_start
        and within_leg(points[i - 1].estimate, points[i].estimate, x, y) is some(pass)
        and pass.distance < best.distance {
      best = pass
    }

    arrival = at_point(points[i].estimate, x, y)
    if arrival.distance < best.distance { best = arrival }
  }

  best
}

inline fn at_point(point: Estimate, x: F64, y: F64) -> Pass {
  Pass { time: point.time, x: point.x, y: point.y, distance: point.distance_to(x, y) }
}

// The nearest moment of a straight, steady move. It's none if that's at either end.
inline fn within_leg(from: Estimate, to: Estimate, x: F64, y: F64) -> Pass? {
  (dx, dy) = (to.x - from.x, to.y - from.y)
  progress = (x - from.x) * dx + (y - from.y) * dy
  whole = dx * dx + dy * dy
  if not 0.0 < progress < whole { return none }

  // The position comes from the leg's line, and not from how far along the leg it is. Then two
  // passes along a line that's parallel to an axis round alike, and the earlier wins their tie.
  extent = max(dx.abs(), dy.abs())
  (ux, uy) = (dx / extent, dy / extent)
  norm = ux * ux + uy * uy
  along = (ux * x + uy * y) / norm
  across = (ux * from.y - uy * from.x) / norm
  (near_x, near_y) = (along * ux - across * uy, along * uy + across * ux)

  Pass {
    time: from.time + progress / whole * (to.time - from.time),
    x: near_x,
    y: near_y,
    distance: (near_x - x).hypot(near_y - y),
  }
}
