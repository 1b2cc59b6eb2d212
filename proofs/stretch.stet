// What a Stretch holds at each stage of a replay.

part of rewind

// The segment that was loaded into a lane.
spec fn Stretch.segment(self, lane: Lane) -> Segment {
  [time, x, y, vx, vy, position_variance, slope, residual_variance] = @loaded[0][lane]
  [first, second] = [@loaded[1][lane], @loaded[2][lane]]
  Segment {
    checkpoint: State { time, x, y, vx, vy, position_variance, slope, residual_variance },
    notes: [note_from(first, 0), note_from(first, 4), note_from(second, 0), note_from(second, 4)],
  }
}

spec fn note_from(row: Row, at: Int) -> Note {
  require 0 <= at <= 4

  Note { time: row[at], x: row[at + 1], y: row[at + 2], accuracy: row[at + 3] }
}

// The time of the point that follows a lane's segment.
spec fn Stretch.time_after(self, lane: Lane, end: F64) -> F64 {
  if lane == 0 { end } else { @segment(lane - 1).checkpoint.time }
}

spec fn has_segments(trail: Trail, count: Int) -> Bool {
  trail.is_well_formed() and trail.count() > 0 and count <= trail.segment_count()
}

// If the trail keeps its starts, this is how many its newest `segments` have.
spec fn counts_starts(trail: Trail, segments: Int, starts: Int) -> Bool {
  if trail.keeps_starts() {
    starts == trail.starts_among(back_of(trail, segments, points_per_segment - 1))
  }
}

// The state that a trail has kept for one of its points.
spec fn kept_at(trail: Trail, back: Int) -> State? {
  if trail.is_start(back) { trail.kept_start(trail.starts_among(back)) } else { none }
}

// It has kept none for the segment that's `age` before the newest.
spec fn has_none_kept(trail: Trail, age: Int) -> Bool {
  every step in 0..points_in(trail, age) { kept_at(trail, back_of(trail, age, step)) is none }
}

spec fn Stretch.kept(self, step: Step, lane: Lane) -> State? {
  if has_bit(@kept_masks[step], lane) { @states[step].get(lane) } else { none }
}

// A lane has the kept states of the segment that's `age` before the newest.
spec fn Stretch.has_kept_starts(self, lane: Lane, trail: Trail, age: Int) -> Bool {
  every step in 0..points_in(trail, age) {
    identical(@kept(step, lane), kept_at(trail, back_of(trail, age, step)))
  }
}

// It has none among its first `count` points.
spec fn Stretch.keeps_none(self, count: Int, lane: Lane) -> Bool {
  require count <= points_per_segment

  every step in 0..count { @kept(step, lane) is none }
}

spec fn Stretch.keeps_the_same(self, lane: Lane, earlier: Stretch) -> Bool {
  every step in 0..points_per_segment { identical(@kept(step, lane), earlier.kept(step, lane)) }
}

spec fn Stretch.has_same_kept_starts(self, earlier: Stretch) -> Bool {
  every lane in 0..lanes { @keeps_the_same(lane, earlier) }
}

// What a point's checkpoint makes it, or its note and the point before it.
spec fn Stretch.ring_point(self, step: Step, lane: Lane, settings: Settings) -> Point {
  if step == 0 { return @segment(lane).first_point() }
  @segment(lane).notes[step - 1].point(@states[step - 1].get(lane), settings)
}

// A step's first `count` lanes have their states, and their bits in `starts`.
spec fn Stretch.has_worked_out(
  self,
  step: Step,
  count: Int,
  starts: u8,
  settings: Settings,
) -> Bool {
  every lane in 0..lanes {
    point = @ring_point(step, lane, settings)
    has_bit(starts, lane) == (lane < count and point.is_start)
      and (lane >= count or identical(@states[step].get(lane), @kept(step, lane) else point.state))
  }
}

spec fn Stretch.has_point(self, step: Step, lane: Lane, settings: Settings) -> Bool {
  point = @ring_point(step, lane, settings)
  identical(@states[step].get(lane), @kept(step, lane) else point.state)
    and has_bit(@start_masks[step], lane) == point.is_start
}

// Every lane has its first `count` points.
spec fn Stretch.has_points(self, count: Int, settings: Settings) -> Bool {
  require count <= points_per_segment

  every step in 0..count {
    every lane in 0..lanes { @has_point(step, lane, settings) }
  }
}

// The same for a lane's first point, which doesn't depend on the settings.
spec fn Stretch.has_checkpoint(self, lane: Lane) -> Bool { @has_point(0, lane, Settings {}) }

// The point is linked to one at a later time.
spec fn Stretch.has_link(self, step: Step, lane: Lane, later: F64, settings: Settings) -> Bool {
  state = @states[step].get(lane)
  identical(@link(step, lane), smoother.link(state, state.predicted(later, settings), settings))
}

// Every lane has the links to its first `count` notes.
spec fn Stretch.has_links(self, count: Int, settings: Settings) -> Bool {
  require count <= notes_per_segment

  every step in 0..count {
    every lane in 0..lanes {
      @has_link(step, lane, @segment(lane).notes[step].time, settings)
    }
  }
}

// Every lane has all its points and links.
spec fn Stretch.has_replayed(self, end: F64, settings: Settings) -> Bool {
  @has_points(points_per_segment, settings)
    and @has_links(notes_per_segment, settings)
    and every lane in 0..lanes {
      @has_link(notes_per_segment, lane, @time_after(lane, end), settings)
    }
}

// What `size_of` gives. A caller's release can't prove that the ordinary function's result fits.
spec fn points_in(trail: Trail, age: Int) -> Int {
  if age == 0 { trail.newest_size() } else { points_per_segment }
}

// How many points before the newest this step of a segment is.
spec fn back_of(trail: Trail, age: Int, step: Int) -> Int {
  points_per_segment * age + trail.newest_size() - 1 - step
}

// This step of a lane has one of the trail's points, and its link to the next, unless there's none
// or it's a start.
spec fn Stretch.stands_for(
  self,
  step: Step,
  lane: Lane,
  trail: Trail,
  back: Int,
  settings: Settings,
) -> Bool {
  point = trail.point(back, settings)
  prediction = point.state.predicted(trail.point(back - 1, settings).state.time, settings)
  identical(@states[step].get(lane), point.state)
    and has_bit(@start_masks[step], lane) == point.is_start
    and (back == 0
      or trail.is_start(back - 1)
      or identical(@link(step, lane), smoother.link(point.state, prediction, settings)))
}

// A lane has all the points of the segment that's `age` before the newest.
spec fn Stretch.stands_for_segment(
  self,
  lane: Lane,
  trail: Trail,
  age: Int,
  settings: Settings,
) -> Bool {
  every step in 0..points_in(trail, age) {
    @stands_for(step, lane, trail, back_of(trail, age, step), settings)
  }
}

// How many lanes have a segment of the history, in a stretch that begins `age` before the newest.
spec fn lanes_from(trail: Trail, age: Int) -> Int {
  min(lanes, trail.age_of(trail.count() - 1) + 1 - age)
}

// The stretch has all of those segments, and `starts` has been counted through them.
spec fn Stretch.is_replay_of(
  self,
  trail: Trail,
  age: Int,
  starts: Int,
  settings: Settings,
) -> Bool {
  count = lanes_from(trail, age)
  counts_starts(trail, age + count, starts)
    and every lane in 0..count { @stands_for_segment(lane, trail, age + lane, settings) }
}

// One of a trail's points, in terms of its segment.
proof fn point_is_in_segment(trail: Trail, age: Int, step: Step, settings: Settings) {
  spec back = back_of(trail, age, step)
  spec in_ring = if step == 0 {
    trail.segment(age).first_point()
  } else {
    trail.segment(age).notes[step - 1].point(trail.point(back + 1, settings).state, settings)
  }

  claim trail.is_start(back) == in_ring.is_start
  claim identical(trail.point(back, settings).state, kept_at(trail, back) else in_ring.state)
}

// With its kept starts in place, a replay gives a segment's points, as far as this step.
proof fn Stretch.replay_gives_points(
  self,
  step: Step,
  lane: Lane,
  trail: Trail,
  age: Int,
  settings: Settings,
) {
  require step < points_in(trail, age) and identical(@segment(lane), trail.segment(age))
  require @has_kept_starts(lane, trail, age) and @has_points(points_per_segment, settings)
  decreases step
  claim every s in 0..=step {
    point = trail.point(back_of(trail, age, s), settings)
    identical(@states[s].get(lane), point.state)
      and has_bit(@start_masks[s], lane) == point.is_start
  }

  point_is_in_segment(trail, age, step, settings)
  if step > 0 { @replay_gives_points(step - 1, lane, trail, age, settings) }
}

proof fn Stretch.replay_gives_segment(
  self,
  lane: Lane,
  trail: Trail,
  age: Int,
  end: F64,
  settings: Settings,
) {
  spec next = back_of(trail, age, points_per_segment)

  require age >= 0 and identical(@segment(lane), trail.segment(age))
  require @has_kept_starts(lane, trail, age) and @has_replayed(end, settings)
  require next < 0
    or trail.is_start(next)
    or identical(@time_after(lane, end), trail.point(next, settings).state.time)

  claim @stands_for_segment(lane, trail, age, settings)

  @replay_gives_points(points_in(trail, age) - 1, lane, trail, age, settings)
}
