// Works out a track's smoothed history from its trail.
//
// Running the filter again from a checkpoint gives exactly the states that it had. Each SIMD lane
// does that for one segment, and the smoother then walks back through the results.

part proofs/history

import cpu/simd512
import ./cursors { notes_per_segment, points_per_segment }
import ./estimate { Estimate }
import ./inputs { Settings }
import ./kalman { State }
import ./rows { Lane, Row, StateRows, lanes }
import ./smoother { Link }
import ./trails { Note, Segment, Trail }

pub data HistoryPoint {
  estimate: Estimate,
  // The track started or restarted here, so don't join this point to the one before it.
  is_start: Bool,
}

// The smoothed state at the point that's this many before a trail's newest. Nothing is blended in
// from the far side of a start.
pub spec fn smoothed(trail: Trail, back: Int, settings: Settings) -> State {
  decreases back
  claim identical(result.time, trail.point(back, settings).state.time)

  state = trail.point(back, settings).state
  if back <= 0 or trail.point(back - 1, settings).is_start { return state }
  smoother.smoothed(state, smoothed(trail, back - 1, settings), settings)
}

pub spec fn history_point(trail: Trail, back: Int, settings: Settings) -> HistoryPoint {
  HistoryPoint {
    estimate: estimate.of_state(smoothed(trail, back, settings)),
    is_start: trail.point(back, settings).is_start,
  }
}

// The estimate for a time, from the newest point that isn't after it, looking from `back` on. If
// there's no next point, it's just a forecast. If the next is a start, there's none but at the
// point's own time.
pub spec fn estimate_at(trail: Trail, time: F64, back: Int, settings: Settings) -> Estimate? {
  decreases trail.count() - back

  if back >= trail.count() { return none }
  point = trail.point(back, settings)
  if not point.state.time <= time { return estimate_at(trail, time, back + 1, settings) }

  if back > 0 and trail.point(back - 1, settings).is_start and point.state.time < time {
    return none
  }

  state = point.state.predicted(time, settings)
  if back <= 0 or trail.point(back - 1, settings).is_start { return estimate.of_state(state) }
  estimate.of_state(smoother.smoothed(state, smoothed(trail, back - 1, settings), settings))
}

// The points of eight segments. Lane 0 has the newest segment, and each step is one point later.
type Stretch {
  // The segments as they were stored: the checkpoints, and then the notes in pairs.
  loaded: [[Row; lanes]; 3] = [[[0.0; 8]; lanes]; 3],
  states: [StateRows; points_per_segment] = [StateRows.new(); points_per_segment],
  // Each point's link to the next.
  links: [[Row; 8]; points_per_segment] = [[[0.0; lanes]; 8]; points_per_segment],
  // A number is negative for a point that's a start.
  signs: [Row; points_per_segment] = [[0.0; lanes]; points_per_segment],
}

type Step = Int where 0 <= it < points_per_segment

inline fn Stretch.link(self, step: Step, lane: Lane) -> Link {
  Link {
    position_by_position: @links[step][0][lane],
    position_by_velocity: @links[step][1][lane],
    velocity_by_position: @links[step][2][lane],
    velocity_by_velocity: @links[step][3][lane],
    own_position: @links[step][4][lane],
    own_velocity: @links[step][5][lane],
    drift_in_both: @links[step][6][lane],
    drift_in_velocity: @links[step][7][lane],
  }
}

inline fn Stretch.put_link(edit self, step: Step, lane: Lane, link: Link) {
  claim every s in 0..points_per_segment {
    every k in 0..lanes {
      identical(@link(s, k), if (s, k) == (step, lane) { link } else { (old self).link(s, k) })
    }
  }

  @links[step][0][lane] = link.position_by_position
  @links[step][1][lane] = link.position_by_velocity
  @links[step][2][lane] = link.velocity_by_position
  @links[step][3][lane] = link.velocity_by_velocity
  @links[step][4][lane] = link.own_position
  @links[step][5][lane] = link.own_velocity
  @links[step][6][lane] = link.drift_in_both
  @links[step][7][lane] = link.drift_in_velocity
}

inline fn two_notes(a: Note, b: Note) -> Row {
  [a.time, a.x, a.y, a.accuracy, b.time, b.x, b.y, b.accuracy]
}

// The segment that was loaded into a lane.
fn Stretch.segment(self, lane: Lane) -> Segment {
  [time, x, y, vx, vy, position_variance, slope, residual_variance] = @loaded[0][lane]
  [first, second] = [@loaded[1][lane], @loaded[2][lane]]
  Segment {
    checkpoint: State { time, x, y, vx, vy, position_variance, slope, residual_variance },
    notes: [note_from(first, 0), note_from(first, 4), note_from(second, 0), note_from(second, 4)],
  }
}

fn note_from(row: Row, at: Int) -> Note {
  require 0 <= at <= 4

  Note { time: row[at], x: row[at + 1], y: row[at + 2], accuracy: row[at + 3] }
}

// The time of the point that follows a lane's segment.
fn Stretch.time_after(self, lane: Lane, end: F64) -> F64 {
  if lane == 0 { end } else { @segment(lane - 1).checkpoint.time }
}

// Works out `count` segments, starting with the one that's `age` before the newest. `end` is the
// time of the point that follows them. Lanes and steps that have no point get numbers that mean
// nothing.
simd fn Stretch.replay(
  edit self,
  trail: Trail,
  age: Size,
  count: Size,
  end: F64,
  settings: Settings,
) {
  require count <= lanes
  proved require trail.is_well_formed()
    and trail.count() > 0
    and age + count <= trail.segment_count()
  claim every lane in 0..count { identical(@segment(lane), trail.segment(age + lane)) }
  claim @has_points(points_per_segment, settings)
    and @has_links(notes_per_segment, settings)
    and @has_last_links(end, settings)

  simd512.enable()
  for lane in 0..count {
    trail.with_segment(age + lane, segment => {
      prove identical(segment, trail.segment(age + lane))
      @load(lane, segment)
    })
  }

  ends = @begin(end)
  notes = [rows.transposed(@loaded[1]), rows.transposed(@loaded[2])]
  for step in 0..notes_per_segment { @advance(step, notes, settings) }

  @finish(ends, settings)
}

inline fn Stretch.load(edit self, lane: Lane, segment: Segment) {
  claim every k in 0..lanes {
    identical(@segment(k), if k == lane { segment } else { (old self).segment(k) })
  }

  @loaded[0][lane] = rows.row_of(segment.checkpoint)
  @loaded[1][lane] = two_notes(segment.notes[0], segment.notes[1])
  @loaded[2][lane] = two_notes(segment.notes[2], segment.notes[3])
}

// Sets each lane's first point, and returns the time of the point that follows its last.
inline fn Stretch.begin(edit self, end: F64) -> Row {
  claim every lane in 0..lanes { @has_checkpoint(lane) }
  claim every lane in 0..lanes { identical(result[lane], @time_after(lane, end)) }

  checkpoints = StateRows { fields: rows.transposed(@loaded[0]) }
  for lane in 0..lanes {
    invariant every k in 0..lane { @has_checkpoint(k) }

    checkpoint = checkpoints.get(lane)
    @signs[0][lane] = checkpoint.position_variance
    @states[0].set(lane, State {
      ..checkpoint,
      position_variance: checkpoint.position_variance.abs(),
    })
  }

  // A segment's last point is followed by the checkpoint in the lane before.
  var ends = [0.0; lanes]
  for lane in 0..lanes {
    invariant every k in 1..lane { identical(ends[k], checkpoints.get(k - 1).time) }

    ends[lane] = checkpoints.get((lane + lanes - 1) % lanes).time
  }

  for lane in 0..lanes {
    invariant every k in 1..lanes { identical(ends[k], checkpoints.get(k - 1).time) }
    invariant lane == 0 or identical(ends[0], end)

    ends[lane] = if lane == 0 { end } else { ends[lane] }
  }

  ends
}

// Follows one note in each lane, which gives a point and the link to it.
inline fn Stretch.advance(edit self, step: Step, notes: [[Row; lanes]; 2], settings: Settings) {
  require step < notes_per_segment
  proved require every lane in 0..lanes {
    identical(note_in(notes, step, lane), @segment(lane).notes[step])
  }

  proved require @has_points(step + 1, settings) and @has_links(step, settings)
  claim @has_points(step + 2, settings) and @has_links(step + 1, settings)

  for lane in 0..lanes {
    invariant @has_points(step + 1, settings) and @has_links(step, settings)
    invariant every k in 0..lane {
      @has_point(step + 1, k, settings)
        and @has_link(step, k, @segment(k).notes[step].time, settings)
    }

    reading = note_in(notes, step, lane).reading()
    state = @states[step].get(lane)
    prediction = state.predicted(reading.time, settings)
    fresh = kalman.start(reading, settings)
    next = rows.choose(reading.accuracy < 0.0, fresh, prediction.corrected(reading))
    prove identical(
      trails.Point { state: next, is_start: reading.accuracy < 0.0 },
      @segment(lane).point(step + 1, settings),
    )

    @states[step + 1].set(lane, next)
    @put_link(step, lane, smoother.link(state, prediction, settings))
    @signs[step + 1][lane] = reading.accuracy
  }
}

// `notes` has a row for each field of each note.
inline fn note_in(notes: [[Row; lanes]; 2], step: Step, lane: Lane) -> Note {
  require step < notes_per_segment

  Note {
    time: notes[step / 2][step % 2 * 4][lane],
    x: notes[step / 2][step % 2 * 4 + 1][lane],
    y: notes[step / 2][step % 2 * 4 + 2][lane],
    accuracy: notes[step / 2][step % 2 * 4 + 3][lane],
  }
}

// Links each lane's last point to the one that follows its segment.
inline fn Stretch.finish(edit self, ends: Row, settings: Settings) {
  proved require @has_points(points_per_segment, settings)
    and @has_links(notes_per_segment, settings)
  claim @has_links(notes_per_segment, settings)
  claim every lane in 0..lanes { @has_link(notes_per_segment, lane, ends[lane], settings) }

  for lane in 0..lanes {
    invariant every k in 0..lane { @has_link(notes_per_segment, k, ends[k], settings) }

    state = @states[notes_per_segment].get(lane)
    prediction = state.predicted(ends[lane], settings)
    @put_link(notes_per_segment, lane, smoother.link(state, prediction, settings))
  }
}

// How many points the segment has that's this many before the newest.
inline fn size_of(trail: Trail, age: Int) -> Int {
  if age == 0 { trail.newest_size() } else { points_per_segment }
}

// A replay begins each start at its own reading. This puts right the segments that have a start, in
// a trail that keeps their states. It takes and returns the count of starts in newer segments.
fn Stretch.use_kept_starts(
  edit self,
  trail: Trail,
  age: Size,
  count: Size,
  newer: Int,
  end: F64,
  settings: Settings,
) -> Int {
  require count <= lanes
  proved require newer == trail.starts_among(back_of(trail, age, points_per_segment - 1))
  proved require every lane in 0..count { @has_replayed(lane, trail, age + lane, end, settings) }
  claim result == trail.starts_among(back_of(trail, age + count, points_per_segment - 1))
  claim every lane in 0..count { @stands_for_segment(lane, trail, age + lane, settings) }

  var starts = newer
  for lane in 0..count {
    invariant starts == trail.starts_among(back_of(trail, age + lane, points_per_segment - 1))
    invariant every k in 0..lane { @stands_for_segment(k, trail, age + k, settings) }
    invariant every k in lane..count { @has_replayed(k, trail, age + k, end, settings) }

    size = size_of(trail, age + lane)
    earlier = starts
    for step in reverse 0..size {
      invariant starts == trail.starts_among(back_of(trail, age + lane, step - 1))
      invariant starts > earlier
        or (starts == earlier and every later in step..size { not @signs[later][lane] < 0.0 })

      proof point_is_in_segment(trail, age + lane, step, settings)
      starts += Int(@signs[step][lane] < 0.0)
    }

    proof if starts == earlier {
      @replay_gives_segment(lane, trail, age + lane, end, settings)
    }

    if starts > earlier { @replay_lane(lane, trail, age + lane, starts, end, settings) }
  }

  starts
}

// Works out one lane's segment again. `starts` counts those in it and in newer segments.
fn Stretch.replay_lane(
  edit self,
  lane: Lane,
  trail: Trail,
  age: Int,
  starts: Int,
  end: F64,
  settings: Settings,
) {
  require starts > 0
  proved require age >= 0 and @has_replayed(lane, trail, age, end, settings)
  proved require starts == trail.starts_among(back_of(trail, age, -1))
  claim @stands_for_segment(lane, trail, age, settings)
  claim identical((@loaded, @signs), (old @loaded, old @signs))
  claim every other in 0..lanes { other == lane or @has_same_lane(other, old self) }

  notes = @segment(lane).notes
  var newer = starts, prediction = State {}
  for step in 0..size_of(trail, age) {
    invariant newer == trail.starts_among(back_of(trail, age, step - 1))
    invariant every earlier in 0..step {
      @stands_for(earlier, lane, trail, back_of(trail, age, earlier), settings)
    }

    invariant if 0 < step <= notes_per_segment {
      before = trail.point(back_of(trail, age, step - 1), settings).state
      identical(prediction, before.predicted(notes[step - 1].time, settings))
    }

    proof point_is_in_segment(trail, age, step, settings)
    proof if step < notes_per_segment { point_is_in_segment(trail, age, step + 1, settings) }
    var state = @states[step].get(lane)
    if @signs[step][lane] < 0.0 {
      newer -= 1
      state = trail.kept_start(newer) else state
    } else if step > 0 {
      state = prediction.corrected(notes[step - 1].reading())
    }

    time = if step < notes_per_segment { notes[step].time } else { @time_after(lane, end) }
    prediction = state.predicted(time, settings)
    @states[step].set(lane, state)
    @put_link(step, lane, smoother.link(state, prediction, settings))
  }
}

// Where a walk back through a trail stopped.
data Stop {
  // The filter's state at the point that wasn't visited.
  state: State,
  // The next point's smoothed state, unless there's none or it's a start.
  later: State?,
  is_before_restart: Bool,
}

// Smooths each point that's after `until`, from the newest back. With no `until`, it smooths them
// all, and puts each in its place in `found`.
inline fn walk_back(
  trail: Trail,
  until: F64?,
  settings: Settings,
  edit found: [HistoryPoint],
) -> Stop? {
  proved require trail.is_well_formed() and (until is not none or found.size == trail.count())
  claim if result is some(stop) {
    any back in 0..trail.count() {
      stops_at(trail, back, until, settings) and identical(stop, stop_at(trail, back, settings))
    }
  } else {
    has_passed(trail, trail.count(), until, found, settings)
  }

  if trail.size() == 0 { return none }
  var stretch = Stretch {}, left = trail.size(), size = trail.newest_size()
  var later = State {}, is_linked = false
  segments = 1 + max(left - size, 0).ceil_div(points_per_segment)
  var age: Size = 0, starts = 0
  while age < segments {
    invariant age <= segments and is_before(trail, age, left, size)

    // `starts` counts those in newer segments, which says where to find the next one's state.
    invariant if trail.keeps_starts() {
      starts == trail.starts_among(back_of(trail, age, points_per_segment - 1))
    }

    // The newer points are done, and `later` is the last of them.
    invariant has_passed(trail, trail.count() - left, until, found, settings)
    invariant carries(trail, trail.count() - left, later, is_linked, settings)

    count = min(lanes, segments - age)
    stretch.replay(trail, age, count, later.time, settings)
    proof stretch.lanes_are_replayed(trail, age, count, later.time, settings)
    prove if not trail.keeps_starts() {
      every lane in 0..count {
        stretch.stands_for_segment(lane, trail, age + lane, settings)
      }
    } by {
      prove every lane in 0..count {
        stretch.stands_for_segment(lane, trail, age + lane, settings)
      } by {
        stretch.replay_gives_segment(lane, trail, age + lane, later.time, settings)
      }
    }

    if trail.keeps_starts() {
      starts = stretch.use_kept_starts(trail, age, count, starts, later.time, settings)
    }

    for lane in 0..count {
      invariant is_before(trail, age + lane, left, size)
      invariant has_passed(trail, trail.count() - left, until, found, settings)
      invariant carries(trail, trail.count() - left, later, is_linked, settings)

      for step in reverse max(size - left, 0)..size {
        invariant left >= 0 and trail.count() - left == back_of(trail, age + lane, step - 1)

        // Each step smooths its point with `later`, which is the one that the step before left.
        invariant carries(trail, trail.count() - left, later, is_linked, settings)

        spec back = trail.count() - left
        prove stretch.stands_for(step, lane, trail, back, settings)
        if until is some(time) and stretch.states[step].get(lane).time <= time {
          return Stop {
            state: stretch.states[step].get(lane),
            later: if is_linked { later } else { none },
            is_before_restart: not is_linked and left < trail.size(),
          }
        }

        if is_linked {
          later = stretch.link(step, lane).follow(stretch.states[step].get(lane), later)
        } else {
          later = stretch.states[step].get(lane)
        }

        prove identical(later, smoothed(trail, back, settings))
        is_linked = not stretch.signs[step][lane] < 0.0
        left -= 1
        if until is none {
          found[left] = HistoryPoint { estimate: estimate.of_state(later), is_start: not is_linked }
        }
      }

      size = points_per_segment
    }

    age += count
  }

  none
}

internal simd fn points(trail: Trail, settings: Settings) -> List<HistoryPoint> {
  proved require trail.is_well_formed()
  claim result.size == trail.count()
  claim every back in 0..result.size {
    identical(result[result.size - 1 - back], history_point(trail, back, settings))
  }

  simd512.enable()
  trail.prefetch()
  var found = List.filled(trail.size(), HistoryPoint {
    estimate: estimate.of_state(State {}),
    is_start: false,
  })

  _ = walk_back(trail, none, settings, edit found)
  found
}

internal simd fn smoothed_at(trail: Trail, time: F64, settings: Settings) -> Estimate? {
  proved require trail.is_well_formed()
  claim identical(result, estimate_at(trail, time, 0, settings))

  proof estimate_is_at_stop(trail, time, 0, settings)
  simd512.enable()
  trail.prefetch()
  var unused: [HistoryPoint; 0] = []
  stop = try walk_back(trail, time, settings, edit unused)

  // Nobody knows how the object got to a restart.
  if stop.is_before_restart and stop.state.time < time { return none }

  // Treat that time as one more point, which had no reading.
  state = stop.state.predicted(time, settings)
  estimate.of_state(
    if stop.later is some(later) { smoother.smoothed(state, later, settings) } else { state }
  )
}
