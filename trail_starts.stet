// How a trail records that its track started or restarted at a point.
//
// A segment has no room for flags, so each start has one mark, in whatever stands for its point:
//
//   The point is                               Its mark is
//   a note                                     a negative accuracy
//   a checkpoint that's still to be written    the cursor's `at_start` bit
//   a checkpoint that has been written         a negative position_variance
//
// That's enough for a start at a reading, whose state is in its checkpoint or follows from its
// note. A start from a rival is made from several readings, so as well as being marked, it has its
// state kept beside the ring. A kept state is always used in place of what the ring would give.

part of trails

// Where a point's state came from: the point before it, its reading alone, or a rival. The last two
// make it a start.
pub type Origin = correction | reading | rival

inline fn Note.new(reading: Reading, is_start: Bool) -> Note {
  Reading { time, x, y, accuracy, .. } = reading
  Note { time, x, y, accuracy: if is_start { -accuracy } else { accuracy } }
}

pub inline fn Note.is_start(self) -> Bool { @accuracy < 0.0 }

// For a cursor that has just reached a checkpoint.
inline fn marked_cursor(cursor: Cursor, is_start: Bool) -> Cursor {
  if is_start { cursor | at_start } else { cursor }
}

// This passes the cursor's mark on to the checkpoint.
pub inline fn Segment.set_checkpoint(edit self, state: State, cursor: Cursor) {
  @checkpoint = state
  if (cursor & at_start) != 0 {
    @checkpoint.position_variance = marked_variance(state.position_variance)
  }
}

// Only a kept start's variance isn't known to be positive, and its checkpoint is just a mark.
inline fn marked_variance(variance: F64) -> F64 {
  if variance > 0.0 { -variance } else { -1.0 }
}

// Takes a checkpoint apart into its state and its mark.
pub inline fn read_checkpoint(checkpoint: State) -> Point {
  variance = checkpoint.position_variance
  Point {
    state: State { ..checkpoint, position_variance: variance.abs() },
    is_start: variance < 0.0,
  }
}

// Which points are starts, in the segment that's this many before the newest. If this is `inline`,
// a caller's `stet add` can't prove the guards in `with_segment`.
internal fn Trail.starts_in(self, age: Size) -> [Bool; points_per_segment] {
  spec stored = @segment(age)

  proved require @is_well_formed() and @count() > 0 and age < @segment_count()
  claim result[0] == stored.first_point().is_start
  claim every i, note in stored.notes { result[i + 1] == (note.accuracy < 0.0) }

  var is_start = [false; points_per_segment]
  @with_segment(age, segment => {
    prove identical(segment, stored)
    is_start[0] = read_checkpoint(segment.checkpoint).is_start
    for i in 0..notes_per_segment { is_start[i + 1] = segment.notes[i].is_start() }
  })

  is_start
}

// Whether a start's state has to be kept. A start is matched to its state by counting back from the
// newest, so once a slot has kept one, it has to keep each later one too.
inline fn Trails.must_keep(self, slot: Size, origin: Origin) -> Bool {
  origin == :rival or @starts_of(slot) is not none
}

// Keeps the state of the start that was just recorded.
fn Trails.keep_start(edit self, slot: Size, state: State) {
  require @history_size > 0
  claim identical(self, Trails { ..old self, starts: @starts })
  claim @at(slot, empty, State {}).has_kept((old self).at(slot, empty, State {}), state)
  claim every other: Size { other == slot or @is_unchanged(other, old self) }

  @starts.grow_to(slot + 1, Deque())
  if @starts[slot].size >= @history_size { _ = @starts[slot].pop_back() }
  @starts[slot].push_front(state)
}

inline fn Trails.starts_of(self, slot: Size) -> read Deque<State>? {
  if slot < @starts.size and not @starts[slot].is_empty() { @starts[slot] } else { none }
}

pub inline fn Trail.keeps_starts(self) -> Bool { @starts is not none }

// The state of the start that has this many newer ones, if it was kept.
pub inline fn Trail.kept_start(self, newer: Int) -> State? { (try @starts).get(newer) }
