// How far a walk back through a trail has got.

part of history

// It's what comes after the point that's this many before the newest.
spec fn is_next(next: Next, later: State, trail: Trail, back: Int, settings: Settings) -> Bool {
  match next {
    :nothing => back == 0
    :restart => back > 0 and trail.is_start(back - 1)
    :linked => back > 0
      and not trail.is_start(back - 1)
      and identical(later, smoothed(trail, back - 1, settings))
  }
}

// The newest `count` points are in their places.
spec fn has_newest(found: [HistoryPoint], count: Int, trail: Trail, settings: Settings) -> Bool {
  count <= found.size and every back in 0..count {
    identical(found[found.size - 1 - back], history_point(trail, back, settings))
  }
}
