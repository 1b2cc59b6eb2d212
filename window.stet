// Takes up to 64 readings, and applies the usual kind in SIMD lanes: one that's its track's first
// in the window, and corrects it. Every other reading's track is left as it was.
//
// Most of the time goes to waiting for memory, so each stage prefetches for a later one. The
// prefetches are spread among the stages, since a burst of them stalls the processor.

part proofs/window

import masks { Lane64 }
import cpu/simd512
import ./cursors { Cursor, note_at }
import ./filter { Filter }
import ./filters { Filters, Tag, spare }
import ./inputs { Reading, Settings, Time }
import ./kalman { State }
import ./marks { Mark, cursor_of }
import ./models/plain
import ./rows { Lane, StateRows, lanes, with_lane }
import ./snapshot { Snapshot }
import ./trails { Note, Segment, Trails }

// One u64 has a bit for each reading of a window.
pub const window_size = 64

// A Mark that's as wide as a lane.
type WideMark = Int where 0 <= it < 1 << 32

// A window's readings, with a column for each field.
pub type Window {
  // How many groups of lanes are in use.
  groups: Int where 0 <= it <= window_size / lanes = 0,
  // A masked lane has the spare slot.
  slot: [Size; window_size] = [0; window_size],
  time: [F64; window_size] = [0.0; window_size],
  x: [F64; window_size] = [0.0; window_size],
  y: [F64; window_size] = [0.0; window_size],
  accuracy: [F64; window_size] = [0.0; window_size],
  // The track's mark and state from before the reading.
  mark: [WideMark; window_size] = [0; window_size],
  state: [State; window_size] = [State {}; window_size],
  // Which segment the reading's note goes in, and which readings need a note or a checkpoint if
  // accepted.
  segment: [Int; window_size] = [0; window_size],
  needs_note: u64 = 0,
  needs_checkpoint: u64 = 0,
}

pub inline fn Window.new() -> Window {
  claim every ring_size: cursors.RingSize { result.has_cursors_in(ring_size) }

  Window {}
}

// Applies the readings that lanes can deal with, and returns a bit for each one that's left.
// `upcoming` is only for prefetching.
internal inline fn Window.run_lanes(
  edit self,
  readings: [Reading],
  upcoming: [Reading],
  edit filters: Filters,
  edit trails: Trails,
  now: Time,
  settings: Settings,
) -> u64 {
  spec before = Snapshot.of(old filters, old trails)

  require 1 <= readings.size <= window_size
  proved require before.is_sound(settings) and @has_cursors_in(trails.ring_size)
  claim @has_cursors_in(trails.ring_size)
  claim Snapshot.of(filters, trails).is_sound(settings) and filters.has_same_tracks(old filters)
  claim every i in readings.size..window_size { not has_bit(result, i) }
  claim has_run_lanes(readings, now, settings, result, Snapshot.of(filters, trails), before)

  @fill(readings, edit filters, cursors.successors[trails.ring_size], settings)
  prove @has_cursors_in(trails.ring_size)
  if trails.ring_size > 0 { @plan_notes(trails.ring_size) }
  corrected = @step(edit filters.states, trails.segments, now, settings)
  prove every i in 0..window_size {
    if has_bit(corrected, i) {
      i < readings.size and @slot[i] != spare and before.at(@slot[i]).trail.is_sound(settings)
    }
  }

  left = others(corrected, readings.size)
  if settings.surprises_must_agree { @prefetch_rivals(left, filters) }
  if trails.ring_size > 0 { @record(corrected, edit trails, upcoming, filters.tags) }
  @undo_marks(left, edit filters.tags)

  spec after = Snapshot.of(filters, trails)
  prove after.has_same_shape(before)
  prove every i, reading in readings {
    if has_bit(corrected, i) {
      after.at(@slot[i]).trail.is_sound(settings)
        and after.at(@slot[i]).has_taken(before.at(@slot[i]), reading, :corrected, now, settings)
    }
  } by {
    @lane_is_one_step(i, reading, after, before, now, settings)
  }

  prove every slot: Size {
    if not (any i in 0..readings.size { has_bit(corrected, i) and @slot[i] == slot }) {
      identical(after.at(slot), before.at(slot))
    }
  } by {
    if spare < slot < filters.tags.size {
      prove identical(filters.states[slot], (old filters).states[slot])
    }
  }

  left
}

// Each reading that isn't `left` was its track's first, and has corrected it as the plain filter
// would. No other track has changed.
pub spec fn has_run_lanes(
  readings: [Reading],
  now: Time,
  settings: Settings,
  left: u64,
  after: Snapshot,
  before: Snapshot,
) -> Bool {
  (every i, reading in readings {
    slot = reading.track.slot
    has_bit(left, i)
      or (is_first(readings, i)
        and after.at(slot).has_taken(before.at(slot), reading, :corrected, now, settings))
  })
    and every slot: Size {
      (any i, reading in readings { not has_bit(left, i) and reading.track.slot == slot })
        or identical(after.at(slot), before.at(slot))
    }
}

// Has a bit for each of the first `count` readings that wasn't corrected.
inline fn others(corrected: u64, count: Size) -> u64 {
  require 1 <= count <= window_size
  claim every i in 0..window_size {
    has_bit(result, i) == (i < count and not has_bit(corrected, i))
  }

  ~corrected & (u64.max_value() >> (window_size - count))
}

// No earlier reading is for the same track.
pub spec fn is_first(readings: [Reading], i: Int) -> Bool {
  require 0 <= i < readings.size

  every j in 0..i { readings[j].track != readings[i].track }
}

// Most of the readings that lanes leave are surprises, which will each write a rival.
inline fn Window.prefetch_rivals(self, mask: u64, filters: Filters) {
  var left = mask
  while left != 0 {
    slot = @slot[masks.first_set_bit(left)]
    left = masks.clear_first_set_bit(left)
    filters.surprises.prefetch(slot)
    filters.rivals.prefetch(slot)
  }
}

// Gives these lanes' tracks the marks that they had before `fill`.
inline fn Window.undo_marks(self, mask: u64, edit tags: [Tag]) {
  proved require every i in 0..window_size {
    if has_bit(mask, i) { i < @groups * lanes }
  }

  proved require @has_own_slots(tags.size)
  claim every slot, tag in tags { tag.serial == (old tags)[slot].serial }
  claim every i in 0..@groups * lanes {
    @slot[i] == spare
      or tags[@slot[i]].mark == if has_bit(mask, i) { @mark[i] } else { (old tags)[@slot[i]].mark }
  }

  claim every slot, tag in tags {
    @has_slot(0, @groups * lanes, slot) or tag == (old tags)[slot]
  }

  var left = mask
  spec var from = 0
  while left != 0 {
    invariant is_rest_of(left, mask, from)
    invariant every i in 0..@groups * lanes {
      @slot[i] == spare
        or tags[@slot[i]].mark
          == if i < from and has_bit(mask, i) { @mark[i] } else { (old tags)[@slot[i]].mark }
    }

    i = masks.first_set_bit(left)
    left = masks.clear_first_set_bit(left)
    tags[@slot[i]].mark = Mark(@mark[i])
    spec from = i + 1
  }
}

// `left` has the bits of `mask` from this one on.
pub spec fn is_rest_of(left: u64, mask: u64, from: Int) -> Bool {
  0 <= from <= window_size
    and every i in 0..window_size { has_bit(left, i) == (i >= from and has_bit(mask, i)) }
}

// Gives a lane to each reading that's the window's first for a started track, and masks the rest.
// Such a track gets the mark that it will have if it's corrected, which has to be undone if not.
fn Window.fill(
  edit self,
  readings: [Reading],
  edit filters: Filters,
  successors: [u8; 256],
  settings: Settings,
) {
  require readings.size <= window_size
  proved require filters.is_sound()
  claim filters.is_sound()
    and identical(filters, Filters { ..old filters, tags: filters.tags, stamp: filters.stamp })
  claim every i in 0..window_size {
    @mark[i] == (old self).mark[i] or (i < readings.size and @slot[i] != spare)
  }

  claim @groups == readings.size.ceil_div(lanes) and @has_own_slots(filters.tags.size)
  claim every i in readings.size..@groups * lanes { @slot[i] == spare }
  claim @is_filled(
    readings.size,
    readings,
    filters.tags,
    old filters,
    filters.stamp,
    successors,
    settings,
  )

  stamp = marks.next_stamp(filters.stamp)
  filters.stamp = stamp
  states = filters.states[..]
  surprises = filters.surprises[..]
  edit tags = filters.tags[..]
  for i, reading in readings {
    invariant @is_filled(i, readings, tags, old filters, stamp, successors, settings)

    invariant every j in 0..i {
      earlier = readings[j].track
      if (old filters).has_started(earlier) { marks.has_stamp(tags[earlier.slot].mark, stamp) }
    }

    slot = reading.track.slot
    states.prefetch(slot)
    is_started = slot < tags.size and tags[slot].serial == reading.track.serial
    if is_started and not marks.has_stamp(tags[slot].mark, stamp) {
      mark = tags[slot].mark
      tags[slot].mark = marks.stamped(stamp, successors[cursor_of(mark)])

      // Few tracks have surprises, so a branch is faster than looking up every track's miss.
      if (mark & marks.surprised) != 0
          and not filter.refutes(reading.accuracy, surprises[slot].miss, settings) {
        tags[slot].mark = marks.with_surprises(tags[slot].mark)
      }

      @slot[i] = slot
      @mark[i] = mark
    } else {
      @slot[i] = spare
    }

    @time[i] = reading.time
    @x[i] = reading.x
    @y[i] = reading.y
    @accuracy[i] = reading.accuracy
  }

  @groups = readings.size.ceil_div(lanes)
  @slot[readings.size..@groups * lanes].fill(spare)
}

simd fn Window.plan_notes(edit self, ring_size: cursors.RingSize) {
  claim @is_planned(@groups * lanes, @needs_note, @needs_checkpoint, ring_size)

  simd512.enable()
  var needs_note: u64 = 0, needs_checkpoint: u64 = 0
  for group in 0..@groups {
    // The groups so far are planned, and the others have no bits yet.
    invariant @is_planned(group * lanes, needs_note, needs_checkpoint, ring_size)

    at = group * lanes
    var segments = [0; lanes], notes: u8 = 0, checkpoints: u8 = 0
    for lane in 0..lanes {
      invariant every k in 0..lanes {
        has_bit(notes, k) == (k < lane and cursors.needs_note(@cursor(at + k)))
      }

      cursor = @cursor(at + lane)
      segment = cursors.segment_at(@slot[at + lane], cursor, ring_size)

      // The others all prefetch the same segment, which then stays in the cache.
      segments[lane] = if cursors.needs_note(cursor) { segment } else { 0 }
      notes = with_lane(notes, lane, cursors.needs_note(cursor))
    }

    for lane in 0..lanes {
      invariant every k in 0..lanes {
        has_bit(checkpoints, k) == (k < lane and cursors.needs_checkpoint(@cursor(at + k)))
      }

      checkpoints = with_lane(checkpoints, lane, cursors.needs_checkpoint(@cursor(at + lane)))
    }

    for lane in 0..lanes { @segment[at + lane] = segments[lane] }

    needs_note = with_group(needs_note, at, notes)
    needs_checkpoint = with_group(needs_checkpoint, at, checkpoints)
  }

  @needs_note = needs_note
  @needs_checkpoint = needs_checkpoint
}

// Sets a group's bits in the window's mask.
inline fn with_group(mask: u64, at: GroupStart, bits: u8) -> u64 {
  claim every i in 0..window_size {
    has_bit(result, i) == (has_bit(mask, i) or (at <= i < at + lanes and has_bit(bits, i - at)))
  }

  mask | (u64(bits) << at)
}

// Predicts and corrects eight tracks at a time. Returns a bit for each reading that it used.
simd fn Window.step(
  edit self,
  edit states: [State],
  segments: [Segment],
  now: Time,
  settings: Settings,
) -> u64 {
  proved require @has_own_slots(states.size)
    and states.size > spare
    and states[spare].time == F64.infinity()
  proved require segments.is_empty() or @can_prefetch(segments.size)
  claim identical(self, Window { ..old self, state: @state })
  claim @has_stepped(@groups * lanes, result, states, old states, now, settings)

  simd512.enable()
  var corrected: u64 = 0
  for group in 0..@groups {
    invariant @has_stepped(group * lanes, corrected, states, old states, now, settings)

    at = group * lanes
    if not segments.is_empty() { @prefetch_trails(at, segments) }
    prove every i in at..at + lanes { identical(states[@slot[i]], (old states)[@slot[i]]) }
    before = @get_group(at, states)
    for lane in 0..lanes {
      invariant every i in 0..at + lane { identical(@state[i], (old states)[@slot[i]]) }

      @state[at + lane] = states[@slot[at + lane]]
    }

    (after, mask) = @try_group(at, before, now, settings)
    @put_group(at, after, edit states)
    corrected = with_group(corrected, at, mask)
  }

  corrected
}

// Where a group of lanes begins.
type GroupStart = Int where 0 <= it <= window_size - lanes

inline fn Window.get_group(self, at: GroupStart, states: [State]) -> StateRows {
  proved require every i in at..at + lanes { @slot[i] < states.size }
  claim every i in at..at + lanes { identical(result.get(i - at), states[@slot[i]]) }

  StateRows.load(lane => states[@slot[at + lane]])
}

// Returns each lane's next state, and a bit for each that was corrected.
inline fn Window.try_group(
  self,
  at: GroupStart,
  before: StateRows,
  now: Time,
  settings: Settings,
) -> (StateRows, u8) {
  claim every i in at..at + lanes {
    identical(
      (result.0.get(i - at), has_bit(result.1, i - at)),
      @outcome(i, before.get(i - at), now, settings),
    )
  }

  var after = StateRows.new(), mask: u8 = 0
  for lane in 0..lanes {
    invariant every k in lane..lanes { not has_bit(mask, k) }
    invariant every i in at..at + lane {
      identical(
        (after.get(i - at), has_bit(mask, i - at)),
        @outcome(i, before.get(i - at), now, settings),
      )
    }

    reading = @note(at + lane).reading()
    (next, is_corrected) = filter.try_to_correct(before.get(lane), reading, now, settings)
    after.set(lane, next)
    mask = with_lane(mask, lane, is_corrected)
  }

  (after, mask)
}

inline fn Window.put_group(self, at: GroupStart, after: StateRows, edit states: [State]) {
  proved require every i in at..at + lanes { @slot[i] < states.size }
  proved require every i in at..at + lanes {
    every j in at..i {
      @slot[i] != @slot[j] or identical(after.get(i - at), after.get(j - at))
    }
  }

  claim every i in at..at + lanes { identical(states[@slot[i]], after.get(i - at)) }
  claim every slot in 0..states.size {
    @has_slot(at, at + lanes, slot) or identical(states[slot], (old states)[slot])
  }

  after.store((lane, state) => { states[@slot[at + lane]] = state })
}

// For the group of lanes that begins at `at`.
inline fn Window.prefetch_trails(self, at: GroupStart, segments: [Segment]) {
  proved require at + lanes <= @groups * lanes and @can_prefetch(segments.size)

  var left = @needs_checkpoint & (u64(0xff) << at)
  while left != 0 {
    segments[@segment[masks.first_set_bit(left)]].prefetch_checkpoint()
    left = masks.clear_first_set_bit(left)
  }

  for i in at..at + lanes { segments[@segment[i]].notes.prefetch(note_at(@cursor(i))) }
}

inline fn Window.note(self, i: Lane64) -> Note {
  Note { time: @time[i], x: @x[i], y: @y[i], accuracy: @accuracy[i] }
}

// Where the lane's trail had got to before its reading.
inline fn Window.cursor(self, i: Lane64) -> Cursor { cursor_of(@mark[i]) }

// Adds the corrected readings to their trails. `upcoming` and `tags` are only for prefetching.
simd fn Window.record(self, corrected: u64, edit trails: Trails, upcoming: [Reading], tags: [Tag]) {
  proved require @is_planned(@groups * lanes, @needs_note, @needs_checkpoint, trails.ring_size)
  proved require @has_own_rings(corrected, trails)
  claim trails.has_same_shape(old trails) and @has_recorded(corrected, trails, old trails)

  simd512.enable()
  notes = corrected & @needs_note
  checkpoints = corrected & @needs_checkpoint
  prove every i in 0..window_size {
    has_bit(notes, i) == (has_bit(corrected, i) and cursors.needs_note(@cursor(i)))
      and has_bit(checkpoints, i)
        == (has_bit(corrected, i) and cursors.needs_checkpoint(@cursor(i)))
  }

  proof @segments_are_apart(corrected, notes, trails)
  if trails.has_archives() { @make_room(checkpoints, edit trails) }
  @write_notes(notes, edit trails.segments, upcoming, tags)
  spec noted = trails.segments
  @write_checkpoints(checkpoints, edit trails.segments)
  proof @passes_combine(notes, checkpoints, trails.segments, noted, (old trails).segments)
  proof @writes_are_recorded(corrected, notes, trails, old trails)
}

inline fn Window.make_room(self, mask: u64, edit trails: Trails) {
  require trails.has_archives()
  proved require @has_own_rings(mask, trails)
  proved require every i in 0..window_size {
    if has_bit(mask, i) { cursors.needs_checkpoint(@cursor(i)) }
  }

  claim @has_made_room(mask, window_size, trails, old trails)

  var left = mask
  spec var from = 0
  while left != 0 {
    invariant is_rest_of(left, mask, from) and @has_made_room(mask, from, trails, old trails)

    i = masks.first_set_bit(left)
    left = masks.clear_first_set_bit(left)
    prove trails.has_same_archive(@slot[i], old trails)
    trails.make_room(@slot[i], @cursor(i))
    spec from = i + 1
  }
}

inline fn Window.write_notes(
  self,
  mask: u64,
  edit segments: [Segment],
  upcoming: [Reading],
  tags: [Tag],
) {
  proved require @has_own_segments(mask, segments.size)
  claim @has_written(mask, window_size, :notes, segments, old segments)

  var left = mask
  spec var from = 0
  while left != 0 {
    invariant is_rest_of(left, mask, from)
      and @has_written(mask, from, :notes, segments, old segments)

    i = masks.first_set_bit(left)
    left = masks.clear_first_set_bit(left)
    if i < upcoming.size { tags.prefetch(upcoming[i].track.slot) }
    segments[@segment[i]].notes[note_at(@cursor(i))] = @note(i)
    spec from = i + 1
  }
}

inline fn Window.write_checkpoints(self, mask: u64, edit segments: [Segment]) {
  proved require @has_own_segments(mask, segments.size)
  claim @has_written(mask, window_size, :checkpoints, segments, old segments)

  var left = mask
  spec var from = 0
  while left != 0 {
    invariant is_rest_of(left, mask, from)
      and @has_written(mask, from, :checkpoints, segments, old segments)

    i = masks.first_set_bit(left)
    left = masks.clear_first_set_bit(left)
    segments[@segment[i]].set_checkpoint(@state[i], @cursor(i))
    spec from = i + 1
  }
}
