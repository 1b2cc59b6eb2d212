// Works out the points of eight segments at once.
//
// Running the filter again from a checkpoint gives exactly the states that it had, and each SIMD
// lane does that for one segment. A kept start can't be worked out, so it's put in place
// beforehand.

part of rewind

// Lane 0 has the newest segment, and each step is one point later.
type Stretch {
  // The segments as they were stored: the checkpoints, and then the notes in pairs.
  loaded: [[Row; lanes]; 3] = [[[0.0; 8]; lanes]; 3],
  // With `StateRows.new()`, these zeros would be copied from a constant, which is slower.
  states: [StateRows; points_per_segment] =
    [StateRows { fields: [[0.0; lanes]; 8] }; points_per_segment],
  // Each point's link to the next.
  links: [[Row; 8]; points_per_segment] = [[[0.0; lanes]; 8]; points_per_segment],
  // For each step, a bit for each lane whose point is a start, and for each whose state was kept.
  start_masks: [u8; points_per_segment] = [0; points_per_segment],
  kept_masks: [u8; points_per_segment] = [0; points_per_segment],
}

type Step = Int where 0 <= it < points_per_segment

inline fn Stretch.state(self, step: Step, lane: Lane) -> State { @states[step].get(lane) }

inline fn Stretch.is_start(self, step: Step, lane: Lane) -> Bool {
  has_lane(@start_masks[step], lane)
}

inline fn Stretch.link(self, step: Step, lane: Lane) -> Link {
  Link {
    position_by_position: @links[step][0][lane],
    position_by_velocity: @links[step][1][lane],
    velocity_by_position: @links[step][2][lane],
    velocity_by_velocity: @links[step][3][lane],
    own_position: @links[step][4][lane],
    own_velocity: @links[step][5][lane],
    drift_in_both: @links[step][6][lane],
    drift_in_velocity: @links[step][7][lane],
  }
}

inline fn Stretch.put_link(edit self, step: Step, lane: Lane, link: Link) {
  claim every s in 0..points_per_segment {
    every k in 0..lanes {
      identical(@link(s, k), if (s, k) == (step, lane) { link } else { (old self).link(s, k) })
    }
  }

  @links[step][0][lane] = link.position_by_position
  @links[step][1][lane] = link.position_by_velocity
  @links[step][2][lane] = link.velocity_by_position
  @links[step][3][lane] = link.velocity_by_velocity
  @links[step][4][lane] = link.own_position
  @links[step][5][lane] = link.own_velocity
  @links[step][6][lane] = link.drift_in_both
  @links[step][7][lane] = link.drift_in_velocity
}

inline fn two_notes(a: Note, b: Note) -> Row {
  [a.time, a.x, a.y, a.accuracy, b.time, b.x, b.y, b.accuracy]
}

// Works out up to eight segments, starting with the one that's `age` before the newest. Unless
// that's 0, the stretch has to hold the eight newer ones. `starts` carries on from one call to the
// next.
inline fn Stretch.replay(edit self, trail: Trail, age: Size, edit starts: Int, settings: Settings) {
  proved require trail.is_well_formed()
    and back_of(trail, age, points_in(trail, age) - 1) < trail.count()
  proved require if age == 0 {
    starts == 0
  } else {
    age >= lanes and @is_replay_of(trail, age - lanes, starts, settings)
  }

  claim @is_replay_of(trail, age, starts, settings)

  count = min(lanes, oldest_age(trail) + 1 - age)
  end = @state(0, lanes - 1).time
  prove age == 0 or @stands_for(0, lanes - 1, trail, back_of(trail, age - 1, 0), settings)
  has_kept = trail.keeps_starts() and @place_kept_starts(trail, age, count, edit starts)
  @run_lanes(trail, age, count, has_kept, end, settings)
  prove every lane in 0..count { @stands_for_segment(lane, trail, age + lane, settings) } by {
    @replay_gives_segment(lane, trail, age + lane, end, settings)
  }
}

// Puts in the states that the lanes can't work out for these segments, and returns whether there
// were any. `starts` counts those in newer segments, and these are added to it.
fn Stretch.place_kept_starts(
  edit self,
  trail: Trail,
  age: Size,
  count: Size,
  edit starts: Int,
) -> Bool {
  require count <= lanes
  proved require trail.keeps_starts() and has_segments(trail, age + count)
  proved require counts_starts(trail, age, starts)
  claim counts_starts(trail, age + count, starts)
  claim every lane in 0..count { @has_kept_starts(lane, trail, age + lane) }
  claim result or every lane in 0..count { has_none_kept(trail, age + lane) }

  @kept_masks = [0; points_per_segment]
  for lane in 0..count {
    // The newer lanes are done, and `starts` says where to find the next start's state.
    invariant counts_starts(trail, age + lane, starts)
      and every k in 0..lane { @has_kept_starts(k, trail, age + k) }
    invariant every k in lane..lanes { @keeps_none(points_per_segment, k) }

    @place_in_lane(lane, trail, age + lane, edit starts)
  }

  @kept_masks.any(mask => mask != 0)
}

inline fn Stretch.place_in_lane(edit self, lane: Lane, trail: Trail, age: Size, edit starts: Int) {
  proved require trail.keeps_starts() and has_segments(trail, age + 1)
  proved require counts_starts(trail, age, starts) and @keeps_none(points_per_segment, lane)
  claim counts_starts(trail, age + 1, starts) and @has_kept_starts(lane, trail, age)
  claim every other in 0..lanes { other == lane or @keeps_the_same(other, old self) }

  (size, is_start) = (size_of(trail, age), trail.starts_in(age))
  for step in reverse 0..size {
    invariant starts == trail.starts_among(back_of(trail, age, step - 1))
      and @keeps_none(step, lane)
    invariant every later in step..size {
      identical(@kept(later, lane), kept_at(trail, back_of(trail, age, later)))
    }

    if is_start[step] and trail.kept_start(starts) is some(state) {
      @states[step].set(lane, state)
      @kept_masks[step] = with_lane(@kept_masks[step], lane, true)
    }

    starts += Int(is_start[step])
  }
}

// Works out `count` segments, starting with the one that's `age` before the newest. `end` is the
// time of the point that follows them. Lanes and steps that have no point get numbers that mean
// nothing.
simd fn Stretch.run_lanes(
  edit self,
  trail: Trail,
  age: Size,
  count: Size,
  has_kept: Bool,
  end: F64,
  settings: Settings,
) {
  require count <= lanes
  proved require has_segments(trail, age + count)
  proved require every lane in 0..count {
    if has_kept {
      @has_kept_starts(lane, trail, age + lane)
    } else {
      has_none_kept(trail, age + lane)
    }
  }

  claim @has_replayed(end, settings) and every lane in 0..count {
    identical(@segment(lane), trail.segment(age + lane))
      and @has_kept_starts(lane, trail, age + lane)
  }

  simd512.enable()
  for lane in 0..count {
    trail.with_segment(age + lane, segment => {
      prove identical(segment, trail.segment(age + lane))
      @load(lane, segment)
    })
  }

  // Few stretches have a kept start. Clearing the masks here gives the rest their own copy of the
  // code, which is faster for not testing them.
  if has_kept {
    @work_out(end, settings)
  } else {
    @kept_masks = [0; points_per_segment]
    @work_out(end, settings)
  }
}

inline fn Stretch.work_out(edit self, end: F64, settings: Settings) {
  claim @has_replayed(end, settings) and @has_same_kept_starts(old self)

  ends = @begin(end)
  notes = [rows.transposed(@loaded[1]), rows.transposed(@loaded[2])]
  for step in 0..notes_per_segment {
    invariant @has_points(step + 1, settings) and @has_links(step, settings)
    invariant @has_same_kept_starts(old self)

    @advance(step, notes, settings)
  }

  @finish(ends, settings)
}

inline fn Stretch.load(edit self, lane: Lane, segment: Segment) {
  claim every k in 0..lanes {
    identical(@segment(k), if k == lane { segment } else { (old self).segment(k) })
  }

  @loaded[0][lane] = rows.row_of(segment.checkpoint)
  @loaded[1][lane] = two_notes(segment.notes[0], segment.notes[1])
  @loaded[2][lane] = two_notes(segment.notes[2], segment.notes[3])
}

// Sets a point's state, unless it has one that was kept.
inline fn Stretch.put_state(edit self, step: Step, lane: Lane, state: State) {
  claim @has_same_kept_starts(old self)
  claim every s in 0..points_per_segment {
    every k in 0..lanes {
      identical(
        @states[s].get(k),
        if (s, k) == (step, lane) { @kept(s, k) else state } else { (old self).states[s].get(k) },
      )
    }
  }

  is_kept = has_lane(@kept_masks[step], lane)
  @states[step].set(lane, rows.choose(is_kept, @states[step].get(lane), state))
}

// Sets each lane's first point, and returns the time of the point that follows its last.
inline fn Stretch.begin(edit self, end: F64) -> Row {
  claim every lane in 0..lanes { @has_checkpoint(lane) }
  claim @has_same_kept_starts(old self)
  claim every lane in 0..lanes { identical(result[lane], @time_after(lane, end)) }

  checkpoints = StateRows { fields: rows.transposed(@loaded[0]) }
  var starts: u8 = 0
  for lane in 0..lanes {
    invariant @has_worked_out(0, lane, starts, Settings {}) and @has_same_kept_starts(old self)

    point = trails.read_checkpoint(checkpoints.get(lane))
    @put_state(0, lane, point.state)
    starts = with_lane(starts, lane, point.is_start)
  }

  @start_masks[0] = starts

  // A segment's last point is followed by the checkpoint in the lane before.
  var ends = [0.0; lanes]
  for lane in 0..lanes {
    invariant every k in 1..lane { identical(ends[k], checkpoints.get(k - 1).time) }

    ends[lane] = checkpoints.get((lane + lanes - 1) % lanes).time
  }

  for lane in 0..lanes {
    invariant every k in 1..lanes { identical(ends[k], checkpoints.get(k - 1).time) }

    ends[lane] = if lane == 0 { end } else { ends[lane] }
  }

  ends
}

// Follows one note in each lane, which gives a point and the link to it.
inline fn Stretch.advance(edit self, step: Step, notes: [[Row; lanes]; 2], settings: Settings) {
  require step < notes_per_segment
  proved require every lane in 0..lanes {
    identical(note_in(notes, step, lane), @segment(lane).notes[step])
  }

  proved require @has_points(step + 1, settings) and @has_links(step, settings)
  claim @has_points(step + 2, settings) and @has_links(step + 1, settings)
  claim @has_same_kept_starts(old self)

  var starts: u8 = 0
  for lane in 0..lanes {
    invariant @has_points(step + 1, settings) and @has_links(step, settings)
    invariant @has_worked_out(step + 1, lane, starts, settings) and @has_same_kept_starts(old self)
    invariant every k in 0..lane { @has_link(step, k, @segment(k).notes[step].time, settings) }

    note = note_in(notes, step, lane)
    state = @states[step].get(lane)
    prediction = state.predicted(note.time, settings)
    fresh = kalman.start(note.reading(), settings)
    next = rows.choose(note.is_start(), fresh, prediction.corrected(note.reading()))
    prove identical(
      Point { state: next, is_start: note.is_start() },
      @ring_point(step + 1, lane, settings),
    )

    @put_state(step + 1, lane, next)
    starts = with_lane(starts, lane, note.is_start())
    @put_link(step, lane, smoother.link(state, prediction, settings))
  }

  @start_masks[step + 1] = starts
}

// `notes` has a row for each field of each note.
inline fn note_in(notes: [[Row; lanes]; 2], step: Step, lane: Lane) -> Note {
  require step < notes_per_segment

  Note {
    time: notes[step / 2][step % 2 * 4][lane],
    x: notes[step / 2][step % 2 * 4 + 1][lane],
    y: notes[step / 2][step % 2 * 4 + 2][lane],
    accuracy: notes[step / 2][step % 2 * 4 + 3][lane],
  }
}

// Links each lane's last point to the one that follows its segment.
inline fn Stretch.finish(edit self, ends: Row, settings: Settings) {
  proved require @has_points(points_per_segment, settings)
    and @has_links(notes_per_segment, settings)
  claim @has_links(notes_per_segment, settings)
  claim every lane in 0..lanes { @has_link(notes_per_segment, lane, ends[lane], settings) }

  for lane in 0..lanes {
    state = @states[notes_per_segment].get(lane)
    prediction = state.predicted(ends[lane], settings)
    @put_link(notes_per_segment, lane, smoother.link(state, prediction, settings))
  }
}

// How many points the segment has that's this many before the newest.
inline fn size_of(trail: Trail, age: Int) -> Int {
  if age == 0 { trail.newest_size() } else { points_per_segment }
}
