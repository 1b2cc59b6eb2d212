// Why the writes for one reading add just one point to a trail, wherever its cursor is.

part of trails

pub spec fn cursor_after(cursor: Cursor, ring_size: RingSize, is_start: Bool) -> Cursor {
  opaque

  claim is_start or result == successor(cursor, ring_size)

  successor(cursor, ring_size) | if is_start and not needs_note(cursor) { at_start } else { 0 }
}

// What a segment becomes when a reading is recorded at this cursor.
pub spec fn Segment.after(self, cursor: Cursor, before: State, note: Note) -> Segment {
  if not needs_note(cursor) { return self }
  noted = @with_note(note, cursor)
  if needs_checkpoint(cursor) { noted.with_checkpoint(before, cursor) } else { noted }
}

pub spec fn Segment.with_note(self, note: Note, cursor: Cursor) -> Segment {
  var segment = self
  segment.notes[note_at(cursor)] = note
  segment
}

pub spec fn Segment.with_checkpoint(self, state: State, cursor: Cursor) -> Segment {
  Segment { ..self, checkpoint: checkpoint_of(state, (cursor & at_start) != 0) }
}

// What an archive holds once the ring has made room at this cursor.
spec fn Trail.archived_after(self) -> [Segment] {
  if @archive is none or (@cursor & wrapped) == 0 or not needs_checkpoint(@cursor) {
    return @archived()
  }

  is_full = @archived().size == segments_needed(@history_size) - @ring.size
  overwritten = @ring.get((@cursor & note_bits) / notes_per_segment) else Segment {}
  @archived()[min(Int(is_full), @archived().size)..] + [overwritten]
}

spec fn Trail.has_written(self, earlier: Trail, note: Note) -> Bool {
  own = (earlier.cursor & note_bits) / notes_per_segment
  @history_size == earlier.history_size
    and @ring.size == earlier.ring.size
    and (every turn, segment in earlier.ring {
      identical(
        @ring[turn],
        if turn == own { segment.after(earlier.cursor, earlier.latest, note) } else { segment },
      )
    })
    and (@archive is none) == (earlier.archive is none)
    and identical(@archived(), earlier.archived_after())
}

// The trail has had those writes, and its cursor has moved on.
pub spec fn Trail.has_recorded(self, earlier: Trail, note: Note, is_start: Bool) -> Bool {
  earlier.ring.size <= max_ring_size
    and @has_written(earlier, note)
    and (earlier.ring.is_empty()
      or @cursor == cursor_after(earlier.cursor, earlier.ring.size, is_start))
}

// That adds the note's point.
pub proof fn Trail.point_is_added(self, earlier: Trail, note: Note, settings: Settings) {
  spec point = note.point(earlier.latest, settings)

  require earlier.is_sound(settings) and @has_recorded(earlier, note, point.is_start)
  require identical(@latest, point.state) and @latest.has_no_negative_variance()
  require not point.is_start or @latest.position_variance > 0.0

  claim @is_sound(settings) and @extends(earlier, [point], settings)

  if earlier.ring.is_empty() { return }

  @count_goes_up(earlier, note, point.is_start)
  if needs_note(earlier.cursor) {
    @note_is_added(earlier, note, point.is_start)
    @points_after_note(earlier, note, settings)
  } else {
    @segment_is_begun(earlier, note, point.is_start)
    @points_after_checkpoint(earlier, point, settings)
  }
}

spec fn Trail.follows(self, earlier: Trail, note: Note, is_start: Bool) -> Bool {
  earlier.is_well_formed()
    and not earlier.ring.is_empty()
    and @has_recorded(earlier, note, is_start)
}

proof fn Trail.count_goes_up(self, earlier: Trail, note: Note, is_start: Bool) {
  require @follows(earlier, note, is_start)
  claim @is_well_formed() and @count() == min(earlier.count() + 1, @history_size)
  claim @newest_size() == earlier.newest_size() % points_per_segment + 1
  claim if needs_note(earlier.cursor) { earlier.count() > 0 }

  cursor_moves_on(earlier.cursor, earlier.ring.size, is_start)
}

// The newest segment has one more note, and the others that still count are as they were.
spec fn Trail.has_added_note(self, earlier: Trail, note: Note) -> Bool {
  notes = earlier.newest_size() - 1
  notes < notes_per_segment
    and @newest_size() == notes + 2
    and @segment(0).begins_like(earlier.segment(0), notes)
    and identical(@segment(0).notes[notes], note)
    and every age in 1..@segment_count() { identical(@segment(age), earlier.segment(age)) }
}

proof fn Trail.note_is_added(self, earlier: Trail, note: Note, is_start: Bool) {
  require @follows(earlier, note, is_start) and needs_note(earlier.cursor)
  claim @has_added_note(earlier, note)

  cursor_moves_on(earlier.cursor, earlier.ring.size, is_start)
  own = (earlier.cursor & note_bits) / notes_per_segment
  prove not needs_checkpoint(@cursor)
  prove @turns_begun() == own + 1 or (@turns_begun() == 0 and own + 1 == @ring.size)
  prove identical(@segment(0), @ring[own]) by { unfold @segment(0) }
  prove needs_checkpoint(earlier.cursor) or identical(earlier.segment(0), earlier.ring[own]) by {
    unfold earlier.segment(0)
  }

  prove @segment(0).begins_like(earlier.segment(0), note_at(earlier.cursor)) by {
    unfold earlier.segment(0)
  }

  prove every age in 1..@segment_count() { identical(@segment(age), earlier.segment(age)) } by {
    unfold @segment(age)
    unfold earlier.segment(age)
  }
}

proof fn Trail.points_after_note(self, earlier: Trail, note: Note, settings: Settings) {
  require @has_added_note(earlier, note)
  claim identical(@point(0, settings), note.point(earlier.point(0, settings).state, settings))
  claim every back in 1..@count() {
    identical(@point(back, settings), earlier.point(back - 1, settings))
  }

  @segment(0).same_points(earlier.segment(0), earlier.newest_size() - 1, settings)
}

// There's a new segment, which only has its checkpoint, and the others are each one older.
spec fn Trail.has_begun_segment(self, earlier: Trail, is_start: Bool) -> Bool {
  @newest_size() == 1
    and earlier.newest_size() == points_per_segment
    and identical(@segment(0).checkpoint, checkpoint_of(@latest, is_start))
    and every age in 1..@segment_count() { identical(@segment(age), earlier.segment(age - 1)) }
}

proof fn Trail.segment_is_begun(self, earlier: Trail, note: Note, is_start: Bool) {
  require @follows(earlier, note, is_start) and not needs_note(earlier.cursor)
  claim @has_begun_segment(earlier, is_start)

  cursor_moves_on(earlier.cursor, earlier.ring.size, is_start)
  unfold @segment(0)
  prove every age in 1..@segment_count() { identical(@segment(age), earlier.segment(age - 1)) } by {
    unfold earlier.segment(age - 1)
  }
}

proof fn Trail.points_after_checkpoint(self, earlier: Trail, point: Point, settings: Settings) {
  require @has_begun_segment(earlier, point.is_start) and identical(@latest, point.state)
  require @latest.has_no_negative_variance()
    and (not point.is_start or @latest.position_variance > 0.0)
  claim identical(@point(0, settings), point)
  claim every back in 1..@count() {
    identical(@point(back, settings), earlier.point(back - 1, settings))
  }
}

spec fn Segment.begins_like(self, other: Segment, notes: Int) -> Bool {
  require 0 <= notes <= notes_per_segment

  identical(@checkpoint, other.checkpoint)
    and every i in 0..notes { identical(@notes[i], other.notes[i]) }
}

proof fn Segment.same_points(self, other: Segment, notes: Int, settings: Settings) {
  require 0 <= notes <= notes_per_segment and @begins_like(other, notes)
  decreases notes
  claim every step in 0..=notes {
    identical(@point(step, settings), other.point(step, settings))
  }

  if notes > 0 { @same_points(other, notes - 1, settings) }
}

proof fn cursor_moves_on(cursor: Cursor, ring_size: RingSize, is_start: Bool) {
  spec next = cursor_after(cursor, ring_size, is_start)
  spec note = (cursor & note_bits) + Int(needs_note(cursor))
  spec wraps = note == ring_size * notes_per_segment

  require is_in_ring(cursor, ring_size)

  claim (next & note_bits) == if wraps { 0 } else { note }
  claim ((next & wrapped) != 0) == (wraps or (cursor & wrapped) != 0)
  claim needs_note(next) == (not needs_note(cursor) or note_at(cursor) != 3)
  claim ((next & at_start) != 0) == (is_start and not needs_note(cursor))
}
