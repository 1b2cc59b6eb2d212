// Why the writes for one reading add just one point to a trail, wherever its cursor is.

part of trails

pub spec fn cursor_after(cursor: Cursor, ring_size: RingSize, is_start: Bool) -> Cursor {
  opaque

  claim is_start or result == successor(cursor, ring_size)

  successor(cursor, ring_size) | if is_start and not needs_note(cursor) { at_start } else { 0 }
}

// What a segment becomes when a reading is recorded at this cursor.
pub spec fn Segment.after(self, cursor: Cursor, before: State, note: Note) -> Segment {
  if not needs_note(cursor) { return self }
  noted = @with_note(note, cursor)
  if needs_checkpoint(cursor) { noted.with_checkpoint(before, cursor) } else { noted }
}

pub spec fn Segment.with_note(self, note: Note, cursor: Cursor) -> Segment {
  var segment = self
  segment.notes[note_at(cursor)] = note
  segment
}

pub spec fn Segment.with_checkpoint(self, state: State, cursor: Cursor) -> Segment {
  Segment { ..self, checkpoint: checkpoint_of(state, (cursor & at_start) != 0) }
}

// What an archive holds once the ring has made room at this cursor.
spec fn Trail.archived_after(self) -> [Segment] {
  if @archive is none or (@cursor & wrapped) == 0 or not needs_checkpoint(@cursor) {
    return @archived()
  }

  is_full = @archived().size == segments_needed(@history_size) - @ring.size
  overwritten = @ring.get((@cursor & note_bits) / notes_per_segment) else Segment {}
  @archived()[min(Int(is_full), @archived().size)..] + [overwritten]
}

spec fn Trail.has_written(self, earlier: Trail, note: Note) -> Bool {
  own = (earlier.cursor & note_bits) / notes_per_segment
  @history_size == earlier.history_size
    and @ring.size == earlier.ring.size
    and (every turn, segment in earlier.ring {
      identical(
        @ring[turn],
        if turn == own { segment.after(earlier.cursor, earlier.latest, note) } else { segment },
      )
    })
    and (@archive is none) == (earlier.archive is none)
    and identical(@archived(), earlier.archived_after())
}

// The trail has kept one more state, and as many of the earlier ones as a history can need.
pub spec fn Trail.has_kept(self, earlier: Trail, state: State) -> Bool {
  identical(@kept_start(0), some(state)) and every newer in 1..@history_size {
    identical(@kept_start(newer), earlier.kept_start(newer - 1))
  }
}

// The trail has had those writes, and its cursor has moved on. If it keeps its starts' states, it
// has one for each new start.
pub spec fn Trail.has_recorded(self, earlier: Trail, note: Note, is_start: Bool) -> Bool {
  earlier.ring.size <= max_ring_size
    and @has_written(earlier, note)
    and (earlier.ring.is_empty()
      or (@cursor == cursor_after(earlier.cursor, earlier.ring.size, is_start)
        and @has_starts_of(earlier, is_start)))
}

spec fn Trail.has_starts_of(self, earlier: Trail, is_start: Bool) -> Bool {
  if is_start and @keeps_starts() {
    @has_kept(earlier, @latest)
  } else {
    identical(@starts, earlier.starts)
  }
}

pub spec fn Trail.has_no_history(self) -> Bool { @history_size == 0 }

// The trail's latest state is where the note leads, unless it's a start's and has been kept.
pub spec fn Trail.is_explained_by(self, earlier: Trail, note: Note, settings: Settings) -> Bool {
  point = note.point(earlier.latest, settings)
  (point.is_start and (@keeps_starts() or @has_no_history()))
    or (identical(@latest, point.state) and (not point.is_start or @latest.position_variance > 0.0))
}

// That adds a point with the latest state.
pub proof fn Trail.point_is_added(self, earlier: Trail, note: Note, settings: Settings) {
  spec point = Point { state: @latest, is_start: note.accuracy < 0.0 }

  require earlier.is_sound(settings) and @has_recorded(earlier, note, point.is_start)
  require @is_explained_by(earlier, note, settings) and @latest.has_no_negative_variance()

  claim @is_sound(settings) and @extends(earlier, [point], settings)

  if earlier.ring.is_empty() { return }

  @count_goes_up(earlier, note, point.is_start)
  if needs_note(earlier.cursor) {
    @note_is_added(earlier, note, point.is_start)
    @points_after_note(earlier, note)
  } else {
    @segment_is_begun(earlier, note, point.is_start)
    @points_after_checkpoint(earlier, point.is_start)
  }

  prove every back in 1..@count() {
    identical(@point(back, settings), earlier.point(back - 1, settings))
  } by {
    @point_moves_back(earlier, back, settings)
  }

  prove identical(@point(0, settings), point)
}

spec fn Trail.follows(self, earlier: Trail, note: Note, is_start: Bool) -> Bool {
  earlier.is_well_formed()
    and not earlier.ring.is_empty()
    and @has_recorded(earlier, note, is_start)
}

proof fn Trail.count_goes_up(self, earlier: Trail, note: Note, is_start: Bool) {
  require @follows(earlier, note, is_start)
  claim @is_well_formed() and @count() == min(earlier.count() + 1, @history_size)
  claim @newest_size() == earlier.newest_size() % points_per_segment + 1
  claim if needs_note(earlier.cursor) { earlier.count() > 0 }

  cursor_moves_on(earlier.cursor, earlier.ring.size, is_start)
}

// The newest segment has one more note, and the others that still count are as they were.
spec fn Trail.has_added_note(self, earlier: Trail, note: Note) -> Bool {
  notes = earlier.newest_size() - 1
  notes < notes_per_segment
    and @newest_size() == notes + 2
    and @segment(0).begins_like(earlier.segment(0), notes)
    and identical(@segment(0).notes[notes], note)
    and every age in 1..@segment_count() { identical(@segment(age), earlier.segment(age)) }
}

proof fn Trail.note_is_added(self, earlier: Trail, note: Note, is_start: Bool) {
  require @follows(earlier, note, is_start) and needs_note(earlier.cursor)
  claim @has_added_note(earlier, note)

  cursor_moves_on(earlier.cursor, earlier.ring.size, is_start)
  own = (earlier.cursor & note_bits) / notes_per_segment
  prove not needs_checkpoint(@cursor)
  prove @turns_begun() == own + 1 or (@turns_begun() == 0 and own + 1 == @ring.size)
  prove identical(@segment(0), @ring[own]) by { unfold @segment(0) }
  prove needs_checkpoint(earlier.cursor) or identical(earlier.segment(0), earlier.ring[own]) by {
    unfold earlier.segment(0)
  }

  prove @segment(0).begins_like(earlier.segment(0), note_at(earlier.cursor)) by {
    unfold earlier.segment(0)
  }

  prove every age in 1..@segment_count() { identical(@segment(age), earlier.segment(age)) } by {
    unfold @segment(age)
    unfold earlier.segment(age)
  }
}

proof fn Trail.points_after_note(self, earlier: Trail, note: Note) {
  require @has_added_note(earlier, note)
  claim @has_moved_back(earlier) and @is_start(0) == (note.accuracy < 0.0)
}

// There's a new segment, which only has its checkpoint, and the others are each one older.
spec fn Trail.has_begun_segment(self, earlier: Trail, is_start: Bool) -> Bool {
  @newest_size() == 1
    and earlier.newest_size() == points_per_segment
    and identical(@segment(0).checkpoint, checkpoint_of(@latest, is_start))
    and every age in 1..@segment_count() { identical(@segment(age), earlier.segment(age - 1)) }
}

proof fn Trail.segment_is_begun(self, earlier: Trail, note: Note, is_start: Bool) {
  require @follows(earlier, note, is_start) and not needs_note(earlier.cursor)
  claim @has_begun_segment(earlier, is_start)

  cursor_moves_on(earlier.cursor, earlier.ring.size, is_start)
  prove every age in 1..@segment_count() { identical(@segment(age), earlier.segment(age - 1)) } by {
    unfold earlier.segment(age - 1)
  }
}

proof fn Trail.points_after_checkpoint(self, earlier: Trail, is_start: Bool) {
  require @has_begun_segment(earlier, is_start) and @latest.has_no_negative_variance()
  claim @has_moved_back(earlier) and @is_start(0) == is_start
}

// How many points the segments have, which may be more than a history shows.
spec fn Trail.stored(self) -> Int { points_per_segment * (@segment_count() - 1) + @newest_size() }

// Each checkpoint and note that was there before is now one point further back.
spec fn Trail.has_moved_back(self, earlier: Trail) -> Bool {
  every back in 1..@stored() {
    (segment, step) = (@segment(@age_of(back)), @step_of(back))
    @is_start(back) == earlier.is_start(back - 1)
      and step == earlier.step_of(back - 1)
      and segment.begins_like(earlier.segment(earlier.age_of(back - 1)), step)
  }
}

proof fn Trail.starts_move_back(self, earlier: Trail, count: Int) {
  require @has_moved_back(earlier) and 1 <= count <= @stored()
  decreases count
  claim @starts_among(count) == earlier.starts_among(count - 1) + Int(@is_start(0))

  if count > 1 { @starts_move_back(earlier, count - 1) }
}

// A point rests on no start but the last one before it, so a history of any size needs no more
// states than it has points.
proof fn Trail.point_moves_back(self, earlier: Trail, back: Int, settings: Settings) {
  require @has_moved_back(earlier) and @has_starts_of(earlier, @is_start(0))
  require 1 <= back < @stored() and @starts_among(back) < @history_size
  decreases @step_of(back)
  claim identical(@point(back, settings), earlier.point(back - 1, settings))

  @starts_move_back(earlier, back)
  unfold @point(back, settings)
  unfold earlier.point(back - 1, settings)
  if @step_of(back) > 0 and not @is_start(back) { @point_moves_back(earlier, back + 1, settings) }
}

spec fn Segment.begins_like(self, other: Segment, notes: Int) -> Bool {
  require 0 <= notes <= notes_per_segment

  identical(@checkpoint, other.checkpoint)
    and every i in 0..notes { identical(@notes[i], other.notes[i]) }
}

proof fn cursor_moves_on(cursor: Cursor, ring_size: RingSize, is_start: Bool) {
  spec next = cursor_after(cursor, ring_size, is_start)
  spec note = (cursor & note_bits) + Int(needs_note(cursor))
  spec wraps = note == ring_size * notes_per_segment

  require is_in_ring(cursor, ring_size)

  claim (next & note_bits) == if wraps { 0 } else { note }
  claim ((next & wrapped) != 0) == (wraps or (cursor & wrapped) != 0)
  claim needs_note(next) == (not needs_note(cursor) or note_at(cursor) != notes_per_segment - 1)
  claim ((next & at_start) != 0) == (is_start and not needs_note(cursor))
}
