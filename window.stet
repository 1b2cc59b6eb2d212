// Takes up to 64 readings, and applies the usual kind in SIMD lanes: one that's its track's first
// in the window, and corrects it. Every other reading's track is left as it was.
//
// Most of the time goes to waiting for memory, so each stage prefetches for a later one. The
// prefetches are spread among the stages, since a burst of them stalls the processor.

part proofs/window

import masks { Lane64 }
import cpu/simd512
import ./filter { Filter }
import ./filters { Filters, Tag, spare }
import ./inputs { Reading, Settings, Time }
import ./kalman { State }
import ./marks { Mark, cursor_of }
import ./plain
import ./rows { StateRows, lanes }
import ./trails { Note, Segment, Trails, note_at }

// One u64 has a bit for each reading of a window.
pub const window_size = 64

// A window's readings, with a column for each field.
pub type Window {
  // How many groups of lanes are in use.
  groups: Int where 0 <= it <= window_size / lanes = 0,
  // A masked lane has the spare slot.
  slot: [Size; window_size] = [0; window_size],
  time: [F64; window_size] = [0.0; window_size],
  x: [F64; window_size] = [0.0; window_size],
  y: [F64; window_size] = [0.0; window_size],
  accuracy: [F64; window_size] = [0.0; window_size],
  // The track's mark and state from before the reading.
  mark: [Int; window_size] = [0; window_size],
  state: [State; window_size] = [State {}; window_size],
  // Which segment the reading's note goes in, and which readings need a note or a checkpoint if
  // accepted.
  segment: [Int; window_size] = [0; window_size],
  needs_note: u64 = 0,
  needs_checkpoint: u64 = 0,
}

pub inline fn Window.new() -> Window { Window {} }

// Applies the readings that lanes can deal with, and returns a bit for each one that's left.
// `upcoming` is only for prefetching.
pub inline fn Window.run_lanes(
  edit self,
  readings: [Reading],
  upcoming: [Reading],
  edit store: Filters,
  edit log: Trails,
  now: Time,
  settings: Settings,
) -> u64 {
  require 1 <= readings.size <= window_size
  proved require store.is_sound()
  claim store.is_sound() and store.has_same_tracks(old store)
  claim every i in readings.size..window_size { not has_bit(result, i) }
  claim has_run_lanes(readings, now, settings, result, store, old store)

  @fill(readings, edit store, trails.successors[log.ring_size])
  if log.ring_size > 0 { @plan_notes(log.ring_size) }
  corrected = @step(edit store.states, log.segments, now, settings)
  if log.ring_size > 0 { @record(corrected, edit log, upcoming, store.tags) }
  prove every i in 0..@groups * lanes {
    if has_bit(corrected, i) { @slot[i] != spare }
  }

  left = others(corrected, readings.size)
  @undo_marks(left, edit store.tags)

  prove every i, reading in readings {
    if @slot[i] != spare {
      if has_bit(corrected, i) {
        identical(
          plain.step((old store).at(@slot[i]), reading, now, settings),
          (store.at(@slot[i]), :corrected),
        )
      } else {
        identical(store.at(@slot[i]), (old store).at(@slot[i]))
      }
    }
  } by {
    @outcome_is_plain(i, (old store).at(@slot[i]), reading, now, settings)
  }

  left
}

// Each reading that isn't `left` was its track's first, and has corrected it as the plain filter
// would. No other track has changed.
pub spec fn has_run_lanes(
  readings: [Reading],
  now: Time,
  settings: Settings,
  left: u64,
  store: Filters,
  before: Filters,
) -> Bool {
  (every i, reading in readings {
    slot = reading.track.slot
    has_bit(left, i)
      or (is_first(readings, i)
        and identical(
          (store.at(slot), :corrected),
          plain.step(before.at(slot), reading, now, settings),
        ))
  })
    and every slot: Size {
      (any i, reading in readings { not has_bit(left, i) and reading.track.slot == slot })
        or identical(store.at(slot), before.at(slot))
    }
}

// Has a bit for each of the first `count` readings that wasn't corrected.
inline fn others(corrected: u64, count: Size) -> u64 {
  require 1 <= count <= window_size
  claim every i in 0..window_size {
    has_bit(result, i) == (i < count and not has_bit(corrected, i))
  }

  ~corrected & (u64.max_value() >> (window_size - count))
}

// No earlier reading is for the same track.
pub spec fn is_first(readings: [Reading], i: Int) -> Bool {
  require 0 <= i < readings.size

  every j in 0..i { readings[j].track != readings[i].track }
}

// Gives these lanes' tracks the marks that they had before `fill`.
inline fn Window.undo_marks(self, mask: u64, edit tags: [Tag]) {
  proved require every i in 0..window_size {
    if has_bit(mask, i) { i < @groups * lanes }
  }

  proved require @has_own_slots(tags.size)
  claim every slot, tag in tags { tag.serial == (old tags)[slot].serial }
  claim every i in 0..@groups * lanes {
    @slot[i] == spare
      or tags[@slot[i]].mark == if has_bit(mask, i) { @mark[i] } else { (old tags)[@slot[i]].mark }
  }

  claim every slot, tag in tags {
    @has_slot(0, @groups * lanes, slot) or tag == (old tags)[slot]
  }

  var left = mask
  spec var from = 0
  while left != 0 {
    invariant 0 <= from <= window_size and is_rest_of(left, mask, from)
    invariant every slot, tag in tags { tag.serial == (old tags)[slot].serial }
    invariant every i in 0..@groups * lanes {
      @slot[i] == spare
        or tags[@slot[i]].mark
          == if i < from and has_bit(mask, i) { @mark[i] } else { (old tags)[@slot[i]].mark }
    }

    invariant every slot, tag in tags {
      @has_slot(0, @groups * lanes, slot) or tag == (old tags)[slot]
    }

    i = masks.first_set_bit(left)
    left = masks.clear_first_set_bit(left)
    tags[@slot[i]].mark = Mark(@mark[i])
    spec from = i + 1
  }
}

// `left` has the bits of `mask` from this one on.
pub spec fn is_rest_of(left: u64, mask: u64, from: Int) -> Bool {
  every i in 0..window_size { has_bit(left, i) == (i >= from and has_bit(mask, i)) }
}

// Gives a lane to each reading that's the window's first for a started track, and masks the rest.
// Such a track gets the mark that it will have if it's corrected, which has to be undone if not.
fn Window.fill(edit self, readings: [Reading], edit store: Filters, successors: [u8; 256]) {
  require readings.size <= window_size
  proved require store.is_sound()
  claim store.is_sound()
    and identical(store, Filters { ..old store, tags: store.tags, stamp: store.stamp })
  claim @groups == readings.size.ceil_div(lanes) and @has_own_slots(store.tags.size)
  claim every i in readings.size..@groups * lanes { @slot[i] == spare }
  claim @is_filled(readings.size, readings, store.tags, (old store).tags, store.stamp, successors)

  stamp = marks.next_stamp(store.stamp)
  store.stamp = stamp
  states = store.states[..]
  edit tags = store.tags[..]
  for i, reading in readings {
    invariant @is_filled(i, readings, tags, (old store).tags, stamp, successors)
    invariant every j in 0..i {
      earlier = readings[j].track
      if (old store).has_started(earlier) { marks.has_stamp(tags[earlier.slot].mark, stamp) }
    }

    slot = reading.track.slot
    states.prefetch(slot)
    is_started = slot < tags.size and tags[slot].serial == reading.track.serial
    if is_started and not marks.has_stamp(tags[slot].mark, stamp) {
      mark = tags[slot].mark
      tags[slot].mark = marks.stamped(stamp, successors[cursor_of(mark)])
      @slot[i] = slot
      @mark[i] = mark
    } else {
      @slot[i] = spare
    }

    @time[i] = reading.time
    @x[i] = reading.x
    @y[i] = reading.y
    @accuracy[i] = reading.accuracy
  }

  @groups = readings.size.ceil_div(lanes)
  @slot[readings.size..@groups * lanes].fill(spare)
}

simd fn Window.plan_notes(edit self, ring_size: trails.RingSize) {
  simd512.enable()
  var needs_note: u64 = 0, needs_checkpoint: u64 = 0
  for group in 0..@groups {
    at = group * lanes
    var segments = [0; lanes], notes: u8 = 0, checkpoints: u8 = 0
    for lane in 0..lanes {
      cursor = cursor_of(@mark[at + lane])
      segment = trails.segment_at(@slot[at + lane], cursor, ring_size)

      // The others all prefetch the same segment, which then stays in the cache.
      segments[lane] = if trails.needs_note(cursor) { segment } else { 0 }
      notes |= if trails.needs_note(cursor) { u8(1) << lane } else { 0 }
    }

    for lane in 0..lanes {
      checkpoints |= if trails.needs_checkpoint(cursor_of(@mark[at + lane])) {
        u8(1) << lane
      } else {
        0
      }
    }

    for lane in 0..lanes { @segment[at + lane] = segments[lane] }
    needs_note |= u64(notes) << at
    needs_checkpoint |= u64(checkpoints) << at
  }

  @needs_note = needs_note
  @needs_checkpoint = needs_checkpoint
}

// Predicts and corrects eight tracks at a time. Returns a bit for each reading that it used.
simd fn Window.step(
  edit self,
  edit states: [State],
  segments: [Segment],
  now: Time,
  settings: Settings,
) -> u64 {
  proved require @has_own_slots(states.size)
    and states.size > spare
    and states[spare].time == F64.infinity()
  claim identical(self, Window { ..old self, state: @state })
  claim @has_stepped(@groups * lanes, result, states, old states, now, settings)

  simd512.enable()
  var corrected: u64 = 0
  for group in 0..@groups {
    invariant identical(self, Window { ..old self, state: @state })
    invariant @has_stepped(group * lanes, corrected, states, old states, now, settings)

    at = group * lanes
    if not segments.is_empty() { @prefetch_trails(at, segments) }
    prove every i in at..at + lanes { identical(states[@slot[i]], (old states)[@slot[i]]) }
    before = StateRows.load(lane => states[@slot[at + lane]])
    for lane in 0..lanes {
      invariant identical(self, Window { ..old self, state: @state })
      invariant every i in 0..at + lane { identical(@state[i], (old states)[@slot[i]]) }

      @state[at + lane] = states[@slot[at + lane]]
    }

    (after, mask) = @try_group(at, before, now, settings)
    @put_group(at, after, edit states)
    prove every i in 0..64 {
      has_bit(corrected | (u64(mask) << at), i) == (has_bit(corrected, i) or has_bit(mask, i - at))
    }

    corrected |= u64(mask) << at
  }

  corrected
}

// Where a group of lanes begins.
type GroupStart = Int where 0 <= it <= window_size - lanes

// Returns each lane's next state, and a bit for each that was corrected.
inline fn Window.try_group(
  self,
  at: GroupStart,
  before: StateRows,
  now: Time,
  settings: Settings,
) -> (StateRows, u8) {
  claim every i in at..at + lanes {
    identical(
      (result.0.get(i - at), has_bit(result.1, i - at)),
      @outcome(i, before.get(i - at), now, settings),
    )
  }

  var after = StateRows.new(), mask: u8 = 0
  for lane in 0..lanes {
    invariant every k in lane..lanes { not has_bit(mask, k) }
    invariant every i in at..at + lane {
      identical(
        (after.get(i - at), has_bit(mask, i - at)),
        @outcome(i, before.get(i - at), now, settings),
      )
    }

    reading = @note(at + lane).reading()
    (next, is_corrected) = filter.try_to_correct(before.get(lane), reading, now, settings)
    after.set(lane, next)
    prove every k in 0..lanes {
      has_bit(mask | if is_corrected { u8(1) << lane } else { 0 }, k)
        == (has_bit(mask, k) or (is_corrected and k == lane))
    }

    mask |= if is_corrected { u8(1) << lane } else { 0 }
  }

  (after, mask)
}

inline fn Window.put_group(self, at: GroupStart, after: StateRows, edit states: [State]) {
  proved require every i in at..at + lanes { @slot[i] < states.size }
  proved require every i in at..at + lanes {
    every j in at..i {
      @slot[i] != @slot[j] or identical(after.get(i - at), after.get(j - at))
    }
  }

  claim every i in at..at + lanes { identical(states[@slot[i]], after.get(i - at)) }
  claim every slot in 0..states.size {
    @has_slot(at, at + lanes, slot) or identical(states[slot], (old states)[slot])
  }

  after.store((lane, state) => { states[@slot[at + lane]] = state })
}

// For the group of lanes that begins at `at`.
inline fn Window.prefetch_trails(self, at: Lane64, segments: [Segment]) {
  checkpoints = @needs_checkpoint & (u64(0xff) << at)
  each_bit(checkpoints, i => segments[@segment[i]].prefetch_checkpoint())
  for i in at..at + lanes {
    segments[@segment[i]].notes.prefetch(note_at(cursor_of(@mark[i])))
  }
}

inline fn Window.note(self, i: Lane64) -> Note {
  Note { time: @time[i], x: @x[i], y: @y[i], accuracy: @accuracy[i] }
}

// Adds the corrected readings to their trails. `upcoming` and `tags` are only for prefetching.
simd fn Window.record(self, corrected: u64, edit log: Trails, upcoming: [Reading], tags: [Tag]) {
  simd512.enable()
  checkpoints = corrected & @needs_checkpoint
  if log.has_archives() {
    each_bit(checkpoints, i => log.make_room(@slot[i], cursor_of(@mark[i])))
  }

  edit segments = log.segments[..]
  each_bit(corrected & @needs_note, i => {
    if i < upcoming.size { tags.prefetch(upcoming[i].track.slot) }
    segments[@segment[i]].notes[note_at(cursor_of(@mark[i]))] = @note(i)
  })

  each_bit(checkpoints, i => segments[@segment[i]].set_checkpoint(@state[i], cursor_of(@mark[i])))
}

inline fn each_bit(mask: u64, visit: fn(Lane64)) {
  var left = mask
  while left != 0 {
    visit(masks.first_set_bit(left))
    left = masks.clear_first_set_bit(left)
  }
}
