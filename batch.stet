// Runs a batch of readings through the filters, with the result of taking them one at a time.
//
// It takes the readings in windows of 64. SIMD lanes deal with the usual kind, which is a track's
// first in the window, and corrects it. They leave every other reading's track as it was, and those
// readings are then applied singly, in order.
//
// Most of the time goes to waiting for memory, so each stage prefetches for a later one. The
// prefetches are spread among the stages, since a burst of them stalls the processor.

import masks { Lane64 }
import cpu/simd512
import ./filter
import ./filters { Filters, Tag, spare }
import ./inputs { Reading, Settings, Time }
import ./kalman { State }
import ./marks { Mark, cursor_of }
import ./report { Verdict }
import ./rows { StateRows, lanes }
import ./trails { Note, Segment, Trails, note_at }

// One u64 has a bit for each reading of a window.
const window_size = 64

// A window's readings, with a column for each field.
type Window {
  // How many groups of lanes are in use.
  groups: Int where 0 <= it <= window_size / lanes = 0,
  // A masked lane has the spare slot.
  slot: [Size; window_size] = [0; window_size],
  time: [F64; window_size] = [0.0; window_size],
  x: [F64; window_size] = [0.0; window_size],
  y: [F64; window_size] = [0.0; window_size],
  accuracy: [F64; window_size] = [0.0; window_size],
  // The track's mark and state from before the reading.
  mark: [Int; window_size] = [0; window_size],
  state: [State; window_size] = [State {}; window_size],
  // Which segment the reading's note goes in, and which readings need a note or a checkpoint if
  // accepted.
  segment: [Int; window_size] = [0; window_size],
  needs_note: u64 = 0,
  needs_checkpoint: u64 = 0,
}

pub fn run(
  edit store: Filters,
  edit log: Trails,
  readings: [Reading],
  now: Time,
  settings: Settings,
) -> List<Verdict> {
  claim result.size == readings.size
  claim store.has_same_tracks(old store)

  // So few readings aren't worth setting up a window for.
  if readings.size < lanes {
    var verdicts = List<Verdict>()
    for reading in readings {
      verdicts.push(apply(edit store, edit log, reading, now, settings))
    }

    return verdicts
  }

  run_in_windows(edit store, edit log, readings, now, settings)
}

fn run_in_windows(
  edit store: Filters,
  edit log: Trails,
  readings: [Reading],
  now: Time,
  settings: Settings,
) -> List<Verdict> {
  claim result.size == readings.size
  claim store.has_same_tracks(old store)

  var verdicts = List.filled(readings.size, Verdict.corrected), window = Window {}
  for start in 0..readings.size by window_size {
    piece = readings[start..].first_items(window_size)
    window.fill(piece, edit store, trails.successors[log.ring_size])
    if log.ring_size > 0 { window.plan_notes(log.ring_size) }
    corrected = window.step(edit store.states, log.segments, now, settings)
    if log.ring_size > 0 {
      window.record(corrected, edit log, readings[start + piece.size..], store.tags)
    }

    var left = ~corrected & (u64.max_value() >> (window_size - piece.size))
    while left != 0 {
      i = masks.first_set_bit(left)
      left = masks.clear_first_set_bit(left)

      // Undo the mark that `fill` gave its track in advance.
      store.tags[window.slot[i]].mark = Mark(window.mark[i])
      verdicts[start + i] = apply(edit store, edit log, piece[i], now, settings)
    }
  }

  verdicts
}

// Applies any one reading.
inline fn apply(
  edit store: Filters,
  edit log: Trails,
  reading: Reading,
  now: Time,
  settings: Settings,
) -> Verdict {
  claim store.has_same_tracks(old store)

  if not store.has(reading.track) { return :unknown_track }
  slot = reading.track.slot
  before = store.get(slot)
  (next, verdict) = filter.step(before, reading, now, settings)
  var cursor = store.cursor(slot)
  if log.ring_size > 0 and verdict.is_accepted {
    cursor = log.record(slot, cursor, before.state, reading, verdict != :corrected)
  }

  store.set(slot, next, cursor)
  verdict
}

// Gives a lane to each reading that's the window's first for a started track, and masks the rest.
// Such a track gets the mark that it will have if it's corrected, which has to be undone if not.
fn Window.fill(edit self, readings: [Reading], edit store: Filters, successors: [u8; 256]) {
  require readings.size <= window_size
  claim store.has_same_tracks(old store)

  stamp = marks.next_stamp(store.stamp)
  store.stamp = stamp
  states = store.states[..]
  edit tags = store.tags[..]
  for i, reading in readings {
    slot = reading.track.slot
    states.prefetch(slot)
    is_started = slot < tags.size and tags[slot].serial == reading.track.serial
    if is_started and not marks.has_stamp(tags[slot].mark, stamp) {
      mark = tags[slot].mark
      tags[slot].mark = stamp | Mark(successors[cursor_of(mark)])
      @slot[i] = slot
      @mark[i] = mark
    } else {
      @slot[i] = spare
    }

    @time[i] = reading.time
    @x[i] = reading.x
    @y[i] = reading.y
    @accuracy[i] = reading.accuracy
  }

  @groups = readings.size.ceil_div(lanes)
  @slot[readings.size..@groups * lanes].fill(spare)
}

simd fn Window.plan_notes(edit self, ring_size: trails.RingSize) {
  simd512.enable()
  var needs_note: u64 = 0, needs_checkpoint: u64 = 0
  for group in 0..@groups {
    at = group * lanes
    var segments = [0; lanes], notes: u8 = 0, checkpoints: u8 = 0
    for lane in 0..lanes {
      cursor = cursor_of(@mark[at + lane])
      segment = trails.segment_at(@slot[at + lane], cursor, ring_size)

      // The others all prefetch the same segment, which then stays in the cache.
      segments[lane] = if trails.needs_note(cursor) { segment } else { 0 }
      notes |= if trails.needs_note(cursor) { u8(1) << lane } else { 0 }
    }

    for lane in 0..lanes {
      checkpoints |= if trails.needs_checkpoint(cursor_of(@mark[at + lane])) {
        u8(1) << lane
      } else {
        0
      }
    }

    for lane in 0..lanes { @segment[at + lane] = segments[lane] }
    needs_note |= u64(notes) << at
    needs_checkpoint |= u64(checkpoints) << at
  }

  @needs_note = needs_note
  @needs_checkpoint = needs_checkpoint
}

// Predicts and corrects eight tracks at a time. Returns a bit for each reading that it used.
simd fn Window.step(
  edit self,
  edit states: [State],
  segments: [Segment],
  now: Time,
  settings: Settings,
) -> u64 {
  simd512.enable()
  var corrected: u64 = 0
  for group in 0..@groups {
    at = group * lanes
    if not segments.is_empty() { @prefetch_trails(at, segments) }
    before = StateRows.load(lane => states[@slot[at + lane]])
    for lane in 0..lanes { @state[at + lane] = states[@slot[at + lane]] }

    var after = StateRows.new(), mask: u8 = 0
    for lane in 0..lanes {
      reading = @note(at + lane).reading()
      (next, is_corrected) = filter.try_to_correct(before.get(lane), reading, now, settings)
      after.set(lane, next)
      mask |= if is_corrected { u8(1) << lane } else { 0 }
    }

    after.store((lane, state) => { states[@slot[at + lane]] = state })
    corrected |= u64(mask) << at
  }

  corrected
}

// For the group of lanes that begins at `at`.
inline fn Window.prefetch_trails(self, at: Lane64, segments: [Segment]) {
  checkpoints = @needs_checkpoint & (u64(0xff) << at)
  each_bit(checkpoints, i => segments[@segment[i]].prefetch_checkpoint())
  for i in at..at + lanes {
    segments[@segment[i]].notes.prefetch(note_at(cursor_of(@mark[i])))
  }
}

inline fn Window.note(self, i: Lane64) -> Note {
  Note { time: @time[i], x: @x[i], y: @y[i], accuracy: @accuracy[i] }
}

// Adds the corrected readings to their trails. `upcoming` and `tags` are only for prefetching.
simd fn Window.record(self, corrected: u64, edit log: Trails, upcoming: [Reading], tags: [Tag]) {
  simd512.enable()
  checkpoints = corrected & @needs_checkpoint
  if log.has_archives() {
    each_bit(checkpoints, i => log.make_room(@slot[i], cursor_of(@mark[i])))
  }

  edit segments = log.segments[..]
  each_bit(corrected & @needs_note, i => {
    if i < upcoming.size { tags.prefetch(upcoming[i].track.slot) }
    segments[@segment[i]].notes[note_at(cursor_of(@mark[i]))] = @note(i)
  })

  each_bit(checkpoints, i => segments[@segment[i]].set_checkpoint(@state[i], cursor_of(@mark[i])))
}

inline fn each_bit(mask: u64, visit: fn(Lane64)) {
  var left = mask
  while left != 0 {
    visit(masks.first_set_bit(left))
    left = masks.clear_first_set_bit(left)
  }
}
