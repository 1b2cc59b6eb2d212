// Runs a batch of readings through the filters, with the result of taking them one at a time.
//
// It takes the readings in windows of 64. SIMD lanes deal with most of each window, and the
// readings that they leave are then applied singly, in order.

part proofs/batch

import masks
import ./filter { Filter }
import ./filters { Filters }
import ./inputs { Reading, Settings, Time }
import ./plain { Replay }
import ./report { Verdict }
import ./rows { lanes }
import ./trails { Trails }
import ./window { Window, is_first, is_rest_of, window_size }

pub fn run(
  edit store: Filters,
  edit log: Trails,
  readings: [Reading],
  now: Time,
  settings: Settings,
) -> List<Verdict> {
  spec replay = Replay { readings, now, settings }

  proved require store.is_sound()
  claim result.size == readings.size
    and has_applied(replay, readings.size, result, store, old store)

  // So few readings aren't worth setting up a window for.
  if readings.size < lanes {
    var verdicts = List<Verdict>()
    for done, reading in readings {
      invariant verdicts.size == done and has_applied(replay, done, verdicts, store, old store)

      verdicts.push(apply(edit store, edit log, reading, now, settings))
    }

    return verdicts
  }

  run_in_windows(edit store, edit log, readings, now, settings)
}

fn run_in_windows(
  edit store: Filters,
  edit log: Trails,
  readings: [Reading],
  now: Time,
  settings: Settings,
) -> List<Verdict> {
  spec replay = Replay { readings, now, settings }

  proved require store.is_sound()
  claim result.size == readings.size
    and has_applied(replay, readings.size, result, store, old store)

  var verdicts = List.filled(readings.size, Verdict.corrected), window = Window.new()
  var start: Size = 0
  while start < readings.size {
    invariant start <= readings.size and verdicts.size == readings.size
    invariant has_applied(replay, start, verdicts, store, old store)
    invariant every position in start..readings.size { verdicts[position] == :corrected }

    end = min(start + window_size, readings.size)
    spec (before, earlier) = (store, verdicts)
    run_window(
      edit window,
      readings[start..end],
      readings[end..],
      edit verdicts[start..end],
      edit store,
      edit log,
      now,
      settings,
    )
    proof windows_join(replay, start, end, earlier, verdicts, old store, before, store)
    start = end
  }

  verdicts
}

// The verdicts begin as `corrected`, which is right for each reading that the lanes deal with.
inline fn run_window(
  edit window: Window,
  readings: [Reading],
  upcoming: [Reading],
  edit verdicts: [Verdict],
  edit store: Filters,
  edit log: Trails,
  now: Time,
  settings: Settings,
) {
  spec replay = Replay { readings, now, settings }

  require 1 <= readings.size <= window_size and verdicts.size == readings.size
  proved require store.is_sound() and every verdict in verdicts { verdict == :corrected }
  claim has_applied(replay, readings.size, verdicts, store, old store)

  var left = window.run_lanes(readings, upcoming, edit store, edit log, now, settings)
  spec singles = left
  spec var from = 0
  proof lanes_go_first(replay, singles, store, old store)
  while left != 0 {
    invariant 0 <= from <= readings.size and is_rest_of(left, singles, from)
    invariant store.is_sound() and store.has_same_tracks(old store)
    invariant is_under_way(replay, singles, from, store, old store)
    invariant every i, verdict in verdicts {
      verdict == if has_bit(left, i) { :corrected } else { verdict_on(replay, i, old store) }
    }

    i = masks.first_set_bit(left)
    left = masks.clear_first_set_bit(left)
    proof skip_lanes(replay, singles, from, i, store, old store)
    spec before = store
    verdicts[i] = apply(edit store, edit log, readings[i], now, settings)
    proof apply_single(replay, singles, i, verdicts[i], store, before, old store)
    spec from = i + 1
  }

  proof skip_lanes(replay, singles, from, readings.size, store, old store)
}

// Applies any one reading.
inline fn apply(
  edit store: Filters,
  edit log: Trails,
  reading: Reading,
  now: Time,
  settings: Settings,
) -> Verdict {
  proved require store.is_sound()
  claim store.is_sound() and store.has_same_tracks(old store)
  claim is_one_step(reading, now, settings, result, store, old store)

  if not store.has(reading.track) { return :unknown_track }
  slot = reading.track.slot
  before = store.get(slot)
  (next, verdict) = filter.step(before, reading, now, settings)
  var cursor = store.cursor(slot)
  if log.ring_size > 0 and verdict.is_accepted {
    cursor = log.record(slot, cursor, before.state, reading, verdict != :corrected)
  }

  store.set(slot, next, cursor)
  verdict
}

// The first `count` readings have got the plain filter's verdicts, and every slot has the filter
// that they lead to from its first.
pub spec fn has_applied(
  replay: Replay,
  count: Int,
  verdicts: [Verdict],
  store: Filters,
  first: Filters,
) -> Bool {
  require 0 <= count <= replay.readings.size and count <= verdicts.size

  store.is_sound()
    and store.has_same_tracks(first)
    and (every position in 0..count { verdicts[position] == verdict_on(replay, position, first) })
    and every slot: Size {
      identical(store.at(slot), replay.filter_after(count, slot, first.at(slot)))
    }
}

spec fn verdict_on(replay: Replay, position: Int, first: Filters) -> Verdict {
  require 0 <= position < replay.readings.size

  replay.verdict(position, first.at(replay.readings[position].track.slot))
}
