// What each track remembers of its accepted readings, from which its history is worked out.
//
// A state takes 64 bytes and a reading 32, and writing them is most of an update's cost. So a trail
// is made of segments, each of which stands for five points. It has the first point's state, as a
// checkpoint, and a note of the reading that led to each of the other four.
//
// A checkpoint isn't written until the reading after it, since until then it's the filter's own
// state. That's what lets a ring of seven segments always cover the last 32 points.

part trail_points, trail_starts, proofs/trails

import ./cursors {
  Cursor, RingSize, at_start, empty, has_wrapped, is_in_ring, max_ring_size, needs_checkpoint,
  needs_note, note_at, note_bits, notes_per_segment, points_per_segment, segment_at, successor,
  successors, turn_at, wrapped,
}
import ./inputs { Reading, Settings, TrackId }
import ./kalman { State }

// A reading's numbers. The accuracy's sign may mark a start, as trail_starts.stet describes.
pub data Note { time: F64 = 0.0, x: F64 = 0.0, y: F64 = 0.0, accuracy: F64 = 0.0 }

// The arithmetic takes a Reading, but doesn't look at its track, and squares its accuracy's sign
// away.
pub inline fn Note.reading(self) -> Reading {
  Reading { track: TrackId { slot: 0, serial: 1 }, time: @time, x: @x, y: @y, accuracy: @accuracy }
}

// A checkpoint may be marked too, so use `set_checkpoint` and `read_checkpoint`.
pub data Segment {
  checkpoint: State = State {},
  notes: [Note; notes_per_segment] = [Note {}; notes_per_segment],
}

// All the rings are in one big list, which the runtime can then put in huge pages.
pub type Trails {
  pub readonly history_size: Size,
  // How many segments each slot has. It's 0 if there's no history.
  pub readonly ring_size: RingSize,
  // How many an archive may have. If it's 0, there are no archives.
  archive_size: Size,
  pub segments: List<Segment> = [],
  archives: List<Deque<Segment>> = [],
  // The states of each slot's latest starts, newest first. It only grows once a slot has one.
  starts: List<Deque<State>> = [],
}
  claim @ring_size == min(segments_needed(@history_size), max_ring_size)
  claim @archive_size == segments_needed(@history_size) - @ring_size
  claim @archive_size > 0 or @archives.is_empty()

pub fn Trails.new(history_size: Size) -> Trails {
  claim result.history_size == history_size and result.has_slots(0)

  needed = segments_needed(history_size)
  ring_size = min(needed, max_ring_size)
  Trails { history_size, ring_size, archive_size: needed - ring_size }
}

// The worst time is when a segment has just been overwritten, and has only two points.
fn segments_needed(history_size: Size) -> Size {
  if history_size == 0 { 0 } else { 1 + (history_size + 2) / points_per_segment }
}

pub inline fn Trails.has_archives(self) -> Bool { @archive_size > 0 }

pub fn Trails.add_slot(edit self) {
  claim every count: Size {
    if (old self).has_slots(count) {
      @has_slots(count + 1)
        and @is_vacant(count)
        and every slot in 0..count { @is_unchanged(slot, old self) }
    }
  }

  @segments.grow_by(@ring_size, Segment {})
  if @has_archives() { @archives.push(Deque()) }
}

// The ring needn't be cleared, since the next track's cursor will say that it's empty.
internal fn Trails.vacate(edit self, slot: Size) {
  proved require @has_ring(slot)
  claim @has_same_shape(old self) and @is_vacant(slot)
  claim every other: Size { other == slot or @is_unchanged(other, old self) }

  if @has_archives() { @archives[slot] = Deque() }
  if slot < @starts.size { @starts[slot] = Deque() }
}

// Saves the segment that a checkpoint and its notes are about to overwrite.
internal fn Trails.make_room(edit self, slot: Size, cursor: Cursor) {
  require @has_archives()
  proved require @has_ring(slot) and is_in_ring(cursor, @ring_size) and needs_checkpoint(cursor)
  claim @has_same_shape(old self) and identical(@segments, old @segments)
  claim @has_same_starts(old self)
  claim @has_made_room(slot, cursor, old self)
  claim every other: Size { other == slot or @has_same_archive(other, old self) }

  if not has_wrapped(cursor) { return }
  if @archives[slot].size == @archive_size { _ = @archives[slot].pop_front() }
  @archives[slot].push_back(@segments[segment_at(slot, cursor, @ring_size)])
}

// The checkpoint is just before the notes. Loading the whole segment instead is slower.
pub inline fn Segment.prefetch_checkpoint(self) { @notes.prefetch(-1) }

// Adds a point for an accepted reading, which took its filter from `before` to `after`. Returns the
// new cursor.
internal inline fn Trails.record(
  edit self,
  slot: Size,
  cursor: Cursor,
  before: State,
  reading: Reading,
  after: State,
  origin: Origin,
) -> Cursor {
  proved require @has_ring(slot) and is_in_ring(cursor, @ring_size)

  if origin == :correction { return @write_to_ring(slot, cursor, before, reading, false) }

  next = @write_to_ring(slot, cursor, before, reading, true)
  if @must_keep(slot, origin) { @keep_start(slot, after) }
  next
}

inline fn Trails.write_to_ring(
  edit self,
  slot: Size,
  cursor: Cursor,
  before: State,
  reading: Reading,
  is_start: Bool,
) -> Cursor {
  proved require @has_ring(slot) and is_in_ring(cursor, @ring_size)
  claim @has_same_shape(old self) and @has_same_starts(old self)
  claim result == cursor_after(cursor, @ring_size, is_start)
  claim @has_written(slot, cursor, before, note_of(reading, is_start), old self)
  claim every other: Size { other == slot or @is_unchanged(other, old self) }

  next = Int(successors[@ring_size][cursor])
  if not needs_note(cursor) { return marked_cursor(next, is_start) }

  if needs_checkpoint(cursor) and @has_archives() { @make_room(slot, cursor) }
  edit segment = @segments[segment_at(slot, cursor, @ring_size)]
  if needs_checkpoint(cursor) { segment.set_checkpoint(before, cursor) }
  segment.notes[note_at(cursor)] = Note(reading, is_start)
  next
}

// One track's trail, for reading. It borrows nothing of any other track's.
pub type Trail {
  history_size: Size,
  ring: [Segment],
  archive: read Deque<Segment>?,
  starts: read Deque<State>?,
  cursor: Cursor,
  // The filter's own state, which is the last point's.
  pub readonly latest: State,
}

internal inline fn Trails.of(self, slot: Size, cursor: Cursor, latest: State) -> Trail {
  proved require @has_ring(slot)
  claim identical(result, @at(slot, cursor, latest))

  ring = @segments[slot * @ring_size..(slot + 1) * @ring_size]
  Trail {
    history_size: @history_size,
    ring,
    archive: @archives.get(slot),
    starts: @starts_of(slot),
    cursor,
    latest,
  }
}

// The same for claims, which may ask about a slot that isn't there.
pub spec fn Trails.at(self, slot: Size, cursor: Cursor, latest: State) -> Trail {
  Trail {
    history_size: @history_size,
    ring: @ring_of(slot),
    archive: @archives.get(slot),
    starts: @starts_of(slot),
    cursor,
    latest,
  }
}

pub spec fn Trails.ring_of(self, slot: Size) -> [Segment] {
  end = (slot + 1) * @ring_size
  if end <= @segments.size { @segments[slot * @ring_size..end] } else { [] }
}

// The trail of a slot that no track can have.
pub spec fn no_trail() -> Trail {
  Trail { history_size: 0, ring: [], archive: none, starts: none, cursor: empty, latest: State {} }
}

// How many points the newest segment has.
pub inline fn Trail.newest_size(self) -> Int {
  if needs_note(@cursor) { 1 + note_at(@cursor) } else { points_per_segment }
}

// How many points the history has.
internal inline fn Trail.size(self) -> Size {
  proved require @is_well_formed()
  claim result == @count()

  if @history_size == 0 { return 0 }
  archived = @archive?.size else 0
  complete = if has_wrapped(@cursor) {
    @ring.size - Int(note_at(@cursor) != 0)
  } else {
    turn_at(@cursor)
  }

  partial = if needs_note(@cursor) { @newest_size() } else { 0 }
  min((archived + complete) * points_per_segment + partial, @history_size)
}

// Starts to load the whole ring.
pub inline fn Trail.prefetch(self) {
  for turn in 0..@ring.size { @ring.prefetch(turn) }
}

// Lends the segment that's this many before the newest. Notes past the last point mean nothing.
internal inline fn Trail.with_segment(self, age: Size, visit: fn(Segment)) {
  proved require @is_well_formed() and @count() > 0 and age < @segment_count()

  back = age - Int(needs_checkpoint(@cursor))
  if back < 0 {
    var unwritten = Segment {}
    unwritten.set_checkpoint(@latest, @cursor)
    visit(unwritten)
  } else if back < @ring.size {
    last_written = turn_at(@cursor) - Int(note_at(@cursor) == 0)
    turn = last_written - back
    visit(@ring[if turn < 0 { turn + @ring.size } else { turn }])
  } else {
    archive = @archive else never
    visit(archive[archive.size - 1 - (back - @ring.size)])
  }
}

// There's a ring for each of this many slots, and an archive if the history needs one.
pub spec fn Trails.has_slots(self, count: Int) -> Bool {
  @segments.size == count * @ring_size
    and @archives.size == if @archive_size > 0 { count } else { 0 }
}

// The slot's ring, archive and kept starts are as they were.
pub spec fn Trails.is_unchanged(self, slot: Size, earlier: Trails) -> Bool {
  identical((@history_size, @ring_of(slot)), (earlier.history_size, earlier.ring_of(slot)))
    and @has_same_archive(slot, earlier)
    and identical(@starts_of(slot), earlier.starts_of(slot))
}

pub spec fn Trails.has_same_starts(self, earlier: Trails) -> Bool {
  identical(@starts, earlier.starts)
}

pub spec fn Trails.has_same_archive(self, slot: Size, earlier: Trails) -> Bool {
  identical(@archives.get(slot), earlier.archives.get(slot))
}

pub spec fn Trails.has_ring(self, slot: Size) -> Bool {
  (slot + 1) * @ring_size <= @segments.size and (slot < @archives.size) == (@archive_size > 0)
}

pub spec fn Trails.has_same_shape(self, earlier: Trails) -> Bool {
  (@history_size, @segments.size, @archives.size)
    == (earlier.history_size, earlier.segments.size, earlier.archives.size)
}

// The slot's archive has the segment that a checkpoint at this cursor will overwrite.
pub spec fn Trails.has_made_room(self, slot: Size, cursor: Cursor, earlier: Trails) -> Bool {
  identical(
    @at(slot, cursor, State {}).archived(),
    earlier.at(slot, cursor, State {}).archived_after(),
  )
}

// The slot's ring and archive have had the writes for one reading.
pub spec fn Trails.has_written(
  self,
  slot: Size,
  cursor: Cursor,
  before: State,
  note: Note,
  earlier: Trails,
) -> Bool {
  @at(slot, cursor, before).has_written(earlier.at(slot, cursor, before), note)
}

// The slot has nothing in an archive, so a new track can have it.
pub spec fn Trails.is_vacant(self, slot: Size) -> Bool {
  @at(slot, empty, State {}).archived().is_empty()
}
