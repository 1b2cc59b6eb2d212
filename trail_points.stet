// What a trail stands for: a point for each of its track's last accepted readings. Claims about
// histories are in these terms, and say nothing of rings, cursors or archives.

part of trails

// The filter's state after an accepted reading, and whether the track began there.
pub data Point { state: State, is_start: Bool }

// The trail is `earlier` with these points added, less the oldest that don't fit in a history. If
// none were added, it hasn't changed at all.
pub spec fn Trail.extends(self, earlier: Trail, added: [Point], settings: Settings) -> Bool {
  opaque

  claim if added.is_empty() { result == identical(self, earlier) }

  if added.is_empty() { return identical(self, earlier) }
  @history_size == earlier.history_size
    and @count() == min(earlier.count() + added.size, @history_size)
    and every back in 0..@count() {
      identical(
        @point(back, settings),
        if back < added.size {
          added[added.size - 1 - back]
        } else {
          earlier.point(back - added.size, settings)
        },
      )
    }
}

// How many points the history has.
pub spec fn Trail.count(self) -> Int {
  claim 0 <= result <= @history_size

  max(0, min(points_per_segment * (@segment_count() - 1) + @newest_size(), @history_size))
}

// The point that's this many before the newest.
pub spec fn Trail.point(self, back: Int, settings: Settings) -> Point {
  opaque

  decreases @step_of(back)
  claim result.is_start == @is_start(back)

  if @is_start(back) and @kept_start(@starts_among(back)) is some(state) {
    return Point { state, is_start: true }
  }

  (segment, step) = (@segment(@age_of(back)), @step_of(back))
  if step == 0 { return segment.first_point() }
  segment.notes[step - 1].point(@point(back + 1, settings).state, settings)
}

// Which segment that point is in, and how many of the segment's notes lead to it.
pub spec fn Trail.age_of(self, back: Int) -> Int {
  (back + points_per_segment - @newest_size()).floor_div(points_per_segment)
}

pub spec fn Trail.step_of(self, back: Int) -> Int {
  notes_per_segment - (back + points_per_segment - @newest_size()).floor_mod(points_per_segment)
}

pub spec fn Trail.is_start(self, back: Int) -> Bool {
  opaque

  (segment, step) = (@segment(@age_of(back)), @step_of(back))
  (if step == 0 { segment.checkpoint.position_variance } else { segment.notes[step - 1].accuracy })
    < 0.0
}

// How many of the newest `count` points are starts.
pub spec fn Trail.starts_among(self, count: Int) -> Int {
  decreases count
  claim 0 <= result <= max(count, 0)

  if count <= 0 { 0 } else { @starts_among(count - 1) + Int(@is_start(count - 1)) }
}

// The point that a segment's checkpoint stands for, if it isn't a start that was kept.
pub spec fn Segment.first_point(self) -> Point {
  variance = @checkpoint.position_variance
  Point {
    state: State { ..@checkpoint, position_variance: variance.abs() },
    is_start: variance < 0.0,
  }
}

// The point that a note leads to from the state before it.
pub spec fn Note.point(self, before: State, settings: Settings) -> Point {
  opaque

  claim identical(result.state.time, @time) and result.is_start == (@accuracy < 0.0)

  if @accuracy < 0.0 {
    return Point { state: kalman.start(@reading(), settings), is_start: true }
  }

  Point { state: before.predicted(@time, settings).corrected(@reading()), is_start: false }
}

pub spec fn note_of(reading: Reading, is_start: Bool) -> Note {
  Reading { time, x, y, accuracy, .. } = reading
  Note { time, x, y, accuracy: if is_start { -accuracy } else { accuracy } }
}

spec fn checkpoint_of(state: State, is_start: Bool) -> State {
  if is_start {
    State { ..state, position_variance: marked_variance(state.position_variance) }
  } else {
    state
  }
}

// The segment that's this many before the newest.
pub spec fn Trail.segment(self, age: Int) -> Segment {
  opaque

  back = age - Int(needs_checkpoint(@cursor))
  if back < 0 {
    return Segment { checkpoint: checkpoint_of(@latest, (@cursor & at_start) != 0) }
  }

  if back >= @ring.size {
    return @archived().get(@archived().size - 1 - (back - @ring.size)) else Segment {}
  }

  turn = @turns_begun() - 1 - back
  @ring.get(if turn < 0 { turn + @ring.size } else { turn }) else Segment {}
}

// How many segments have a point, counting one whose checkpoint is still to be written.
pub spec fn Trail.segment_count(self) -> Int {
  in_ring = if (@cursor & wrapped) == 0 { @turns_begun() } else { @ring.size }
  @archived().size + in_ring + Int(needs_checkpoint(@cursor))
}

// How many of the ring's segments have been written since the cursor was last at its start.
spec fn Trail.turns_begun(self) -> Int { (@cursor & note_bits).ceil_div(notes_per_segment) }

spec fn Trail.archived(self) -> [Segment] {
  if @archive is some(archive) { archive.items() } else { [] }
}

// The trail is well formed, and ends at the filter's own state.
pub spec fn Trail.is_sound(self, settings: Settings) -> Bool {
  @is_well_formed()
    and @latest.has_no_negative_variance()
    and (@count() == 0 or identical(@point(0, settings).state, @latest))
}

// The ring and the archive suit the history's size, and the cursor is one that can be reached.
pub spec fn Trail.is_well_formed(self) -> Bool {
  needed = segments_needed(@history_size)
  @ring.size == min(needed, max_ring_size)
    and (@archive is not none) == (needed > @ring.size)
    and @archived().size <= needed - @ring.size
    and ((@cursor & wrapped) != 0 or @archived().is_empty())
    and (@ring.is_empty() or is_in_ring(@cursor, @ring.size))
}
