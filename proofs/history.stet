// What a Stretch holds at each stage of a replay, and how far a walk back through a trail has got.

part of history

spec fn Stretch.has_point(self, step: Step, lane: Lane, settings: Settings) -> Bool {
  point = @segment(lane).point(step, settings)
  identical(@states[step].get(lane), point.state) and (@signs[step][lane] < 0.0) == point.is_start
}

// Every lane has its first `count` points.
spec fn Stretch.has_points(self, count: Int, settings: Settings) -> Bool {
  require count <= points_per_segment

  every step in 0..count {
    every lane in 0..lanes { @has_point(step, lane, settings) }
  }
}

// The same for a lane's first point, which doesn't depend on the settings.
spec fn Stretch.has_checkpoint(self, lane: Lane) -> Bool { @has_point(0, lane, Settings {}) }

// The point is linked to one at a later time.
spec fn Stretch.has_link(self, step: Step, lane: Lane, later: F64, settings: Settings) -> Bool {
  state = @segment(lane).point(step, settings).state
  identical(@link(step, lane), smoother.link(state, state.predicted(later, settings), settings))
}

// Every lane has the links to its first `count` notes.
spec fn Stretch.has_links(self, count: Int, settings: Settings) -> Bool {
  require count <= notes_per_segment

  every step in 0..count {
    every lane in 0..lanes {
      @has_link(step, lane, @segment(lane).notes[step].time, settings)
    }
  }
}

spec fn Stretch.has_last_links(self, end: F64, settings: Settings) -> Bool {
  every lane in 0..lanes {
    @has_link(notes_per_segment, lane, @time_after(lane, end), settings)
  }
}

// What `size_of` gives. A caller's release can't prove that the ordinary function's result fits.
spec fn points_in(trail: Trail, age: Int) -> Int {
  if age == 0 { trail.newest_size() } else { points_per_segment }
}

// How many points before the newest this step of a segment is.
spec fn back_of(trail: Trail, age: Int, step: Int) -> Int {
  points_per_segment * age + trail.newest_size() - 1 - step
}

// This step of a lane has one of the trail's points, and its link to the next, unless there's none
// or it's a start.
spec fn Stretch.stands_for(
  self,
  step: Step,
  lane: Lane,
  trail: Trail,
  back: Int,
  settings: Settings,
) -> Bool {
  point = trail.point(back, settings)
  prediction = point.state.predicted(trail.point(back - 1, settings).state.time, settings)
  identical(@states[step].get(lane), point.state)
    and (@signs[step][lane] < 0.0) == point.is_start
    and (back == 0
      or trail.is_start(back - 1)
      or identical(@link(step, lane), smoother.link(point.state, prediction, settings)))
}

// A lane has all the points of the segment that's `age` before the newest.
spec fn Stretch.stands_for_segment(
  self,
  lane: Lane,
  trail: Trail,
  age: Int,
  settings: Settings,
) -> Bool {
  every step in 0..points_in(trail, age) {
    @stands_for(step, lane, trail, back_of(trail, age, step), settings)
  }
}

// A lane has been replayed as if none of the segment's starts was kept.
spec fn Stretch.has_replayed(
  self,
  lane: Lane,
  trail: Trail,
  age: Int,
  end: F64,
  settings: Settings,
) -> Bool {
  next = back_of(trail, age, points_per_segment)
  identical(@segment(lane), trail.segment(age))
    and (every step in 0..points_per_segment { @has_point(step, lane, settings) })
    and (every step in 0..notes_per_segment {
      @has_link(step, lane, @segment(lane).notes[step].time, settings)
    })
    and @has_link(notes_per_segment, lane, @time_after(lane, end), settings)
    and (next < 0
      or trail.is_start(next)
      or identical(@time_after(lane, end), trail.point(next, settings).state.time))
}

// A lane's points and links are as they were.
spec fn Stretch.has_same_lane(self, lane: Lane, earlier: Stretch) -> Bool {
  every step in 0..points_per_segment {
    identical(@states[step].get(lane), earlier.states[step].get(lane))
      and identical(@link(step, lane), earlier.link(step, lane))
  }
}

proof fn Stretch.lanes_are_replayed(
  self,
  trail: Trail,
  age: Size,
  count: Size,
  end: F64,
  settings: Settings,
) {
  require count <= lanes
    and every lane in 0..count { identical(@segment(lane), trail.segment(age + lane)) }
  require @has_points(points_per_segment, settings) and @has_links(notes_per_segment, settings)
  require @has_last_links(end, settings)
  require age == 0 or identical(end, trail.point(back_of(trail, age - 1, 0), settings).state.time)
  claim every lane in 0..count { @has_replayed(lane, trail, age + lane, end, settings) }

  prove every lane in 0..count { @has_replayed(lane, trail, age + lane, end, settings) } by {
    point_is_in_segment(trail, age + lane - 1, 0, settings)
  }
}

// One of a trail's points, in terms of its segment.
proof fn point_is_in_segment(trail: Trail, age: Int, step: Step, settings: Settings) {
  spec back = back_of(trail, age, step)
  spec (point, replayed) = (trail.point(back, settings), trail.segment(age).point(step, settings))

  claim trail.is_start(back) == replayed.is_start
  claim identical(
    point.state,
    if replayed.is_start {
      trail.kept_start(trail.starts_among(back)) else replayed.state
    } else if step == 0 {
      replayed.state
    } else {
      note = trail.segment(age).notes[step - 1]
      trail.point(back + 1, settings).state.predicted(note.time, settings).corrected(note.reading())
    },
  )
}

// A replay is right as it stands, as far as this step, if the segment has no start that was kept.
proof fn replay_gives_points(trail: Trail, age: Int, step: Step, settings: Settings) {
  require not trail.keeps_starts()
    or every earlier in 0..=step { not trail.segment(age).point(earlier, settings).is_start }
  decreases step
  claim every earlier in 0..=step {
    identical(
      trail.point(back_of(trail, age, earlier), settings),
      trail.segment(age).point(earlier, settings),
    )
  }

  if step > 0 { replay_gives_points(trail, age, step - 1, settings) }
}

proof fn Stretch.replay_gives_segment(
  self,
  lane: Lane,
  trail: Trail,
  age: Int,
  end: F64,
  settings: Settings,
) {
  require age >= 0 and @has_replayed(lane, trail, age, end, settings)
  require not trail.keeps_starts()
    or every step in 0..points_in(trail, age) { not @signs[step][lane] < 0.0 }
  claim @stands_for_segment(lane, trail, age, settings)

  replay_gives_points(trail, age, points_in(trail, age) - 1, settings)
}

// The walk is about to enter this segment, which has `size` points, and has `left` to go in all.
spec fn is_before(trail: Trail, age: Int, left: Int, size: Int) -> Bool {
  size == points_in(trail, age) and left == max(0, trail.count() - back_of(trail, age, size - 1))
}

// The newest `count` points are all after `until`, or else are in their places in `found`.
spec fn has_passed(
  trail: Trail,
  count: Int,
  until: F64?,
  found: [HistoryPoint],
  settings: Settings,
) -> Bool {
  if until is some(time) {
    return every back in 0..count { not trail.point(back, settings).state.time <= time }
  }

  count <= found.size and every back in 0..count {
    identical(found[found.size - 1 - back], history_point(trail, back, settings))
  }
}

// What the walk knows of the last of those points.
spec fn carries(
  trail: Trail,
  count: Int,
  later: State,
  is_linked: Bool,
  settings: Settings,
) -> Bool {
  if count == 0 { return not is_linked }
  identical(later, smoothed(trail, count - 1, settings))
    and is_linked == not trail.point(count - 1, settings).is_start
}

// This is the newest point that isn't after `until`.
spec fn stops_at(trail: Trail, back: Int, until: F64?, settings: Settings) -> Bool {
  until is some(time)
    and trail.point(back, settings).state.time <= time
    and every newer in 0..back { not trail.point(newer, settings).state.time <= time }
}

proof fn estimate_is_at_stop(trail: Trail, time: F64, from: Int, settings: Settings) {
  require 0 <= from <= trail.count()
  decreases trail.count() - from
  claim every back in from..=trail.count() {
    if every newer in from..back { not trail.point(newer, settings).state.time <= time } {
      identical(estimate_at(trail, time, from, settings), estimate_at(trail, time, back, settings))
    }
  }

  if from < trail.count() { estimate_is_at_stop(trail, time, from + 1, settings) }
}

spec fn stop_at(trail: Trail, back: Int, settings: Settings) -> Stop {
  is_linked = back > 0 and not trail.point(back - 1, settings).is_start
  Stop {
    state: trail.point(back, settings).state,
    later: if is_linked { smoothed(trail, back - 1, settings) } else { none },
    is_before_restart: back > 0 and not is_linked,
  }
}
