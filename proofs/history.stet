// What a Stretch holds at each stage of a replay.

part of history

// The segment that was loaded into a lane.
spec fn Stretch.segment(self, lane: Lane) -> Segment {
  [time, x, y, vx, vy, position_variance, slope, residual_variance] = @loaded[0][lane]
  [first, second] = [@loaded[1][lane], @loaded[2][lane]]
  Segment {
    checkpoint: State { time, x, y, vx, vy, position_variance, slope, residual_variance },
    notes: [note_from(first, 0), note_from(first, 4), note_from(second, 0), note_from(second, 4)],
  }
}

spec fn note_from(row: Row, at: Int) -> Note {
  require 0 <= at <= 4

  Note { time: row[at], x: row[at + 1], y: row[at + 2], accuracy: row[at + 3] }
}

spec fn Stretch.has_point(self, step: Step, lane: Lane, settings: Settings) -> Bool {
  point = @segment(lane).point(step, settings)
  identical(@states[step].get(lane), point.state) and (@signs[step][lane] < 0.0) == point.is_start
}

// Every lane has its first `count` points.
spec fn Stretch.has_points(self, count: Int, settings: Settings) -> Bool {
  require count <= points_per_segment

  every step in 0..count {
    every lane in 0..lanes { @has_point(step, lane, settings) }
  }
}

// The same for a lane's first point, which doesn't depend on the settings.
spec fn Stretch.has_checkpoint(self, lane: Lane) -> Bool { @has_point(0, lane, Settings {}) }

// The point is linked to one at a later time.
spec fn Stretch.has_link(self, step: Step, lane: Lane, later: F64, settings: Settings) -> Bool {
  state = @segment(lane).point(step, settings).state
  identical(@link(step, lane), smoother.link(state, state.predicted(later, settings), settings))
}

// Every lane has the links to its first `count` notes.
spec fn Stretch.has_links(self, count: Int, settings: Settings) -> Bool {
  require count <= notes_per_segment

  every step in 0..count {
    every lane in 0..lanes {
      @has_link(step, lane, @segment(lane).notes[step].time, settings)
    }
  }
}

// The time of the point that follows a lane's segment.
spec fn Stretch.time_after(self, lane: Lane, end: F64) -> F64 {
  if lane == 0 { end } else { @segment(lane - 1).checkpoint.time }
}

spec fn Stretch.has_last_links(self, end: F64, settings: Settings) -> Bool {
  every lane in 0..lanes {
    @has_link(notes_per_segment, lane, @time_after(lane, end), settings)
  }
}
