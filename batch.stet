// Runs a batch of readings through the filters, with the result of taking them one at a time.
//
// It takes the readings in windows of 64. SIMD lanes deal with most of each window, and the
// readings that they leave are then applied singly, in order.

part proofs/batch

import masks
import ./filter { Filter }
import ./filters { Filters }
import ./inputs { Reading, Settings, Time }
import ./models/plain { Replay }
import ./report { Verdict }
import ./rows { lanes }
import ./snapshot { Snapshot, Track, points_after }
import ./trails { Trails }
import ./window { Window, is_first, is_rest_of, window_size }

internal fn run(
  edit store: Filters,
  edit log: Trails,
  readings: [Reading],
  now: Time,
  settings: Settings,
) -> List<Verdict> {
  spec replay = Replay { readings, now, settings }
  spec first = Snapshot.of(old store, old log)

  proved require first.is_sound(settings)
  claim result.size == readings.size
    and has_applied(replay, readings.size, result, Snapshot.of(store, log), first)

  // So few readings aren't worth setting up a window for.
  if readings.size < lanes {
    var verdicts = List<Verdict>()
    for done, reading in readings {
      invariant verdicts.size == done
        and has_applied(replay, done, verdicts, Snapshot.of(store, log), first)

      spec before = Snapshot.of(store, log)
      verdicts.push(apply(edit store, edit log, reading, now, settings))
      proof apply_next(replay, done, verdicts[done], Snapshot.of(store, log), before, first)
    }

    return verdicts
  }

  run_in_windows(edit store, edit log, readings, now, settings)
}

fn run_in_windows(
  edit store: Filters,
  edit log: Trails,
  readings: [Reading],
  now: Time,
  settings: Settings,
) -> List<Verdict> {
  spec replay = Replay { readings, now, settings }
  spec first = Snapshot.of(old store, old log)

  proved require first.is_sound(settings)
  claim result.size == readings.size
    and has_applied(replay, readings.size, result, Snapshot.of(store, log), first)

  var verdicts = List.filled(readings.size, Verdict.corrected), window = Window.new()
  var start: Size = 0
  while start < readings.size {
    invariant has_applied(replay, start, verdicts, Snapshot.of(store, log), first)
    invariant every position in start..readings.size { verdicts[position] == :corrected }

    end = min(start + window_size, readings.size)
    spec (before, earlier) = (Snapshot.of(store, log), verdicts)
    run_window(
      edit window,
      readings[start..end],
      readings[end..],
      edit verdicts[start..end],
      edit store,
      edit log,
      now,
      settings,
    )
    proof windows_join(
      replay,
      start,
      end,
      earlier,
      verdicts,
      first,
      before,
      Snapshot.of(store, log),
    )
    start = end
  }

  verdicts
}

// The verdicts begin as `corrected`, which is right for each reading that the lanes deal with.
inline fn run_window(
  edit window: Window,
  readings: [Reading],
  upcoming: [Reading],
  edit verdicts: [Verdict],
  edit store: Filters,
  edit log: Trails,
  now: Time,
  settings: Settings,
) {
  spec replay = Replay { readings, now, settings }
  spec first = Snapshot.of(old store, old log)

  require 1 <= readings.size <= window_size and verdicts.size == readings.size
  proved require first.is_sound(settings) and every verdict in verdicts { verdict == :corrected }
  proved require window.has_cursors_in(log.ring_size)
  claim window.has_cursors_in(log.ring_size)
  claim has_applied(replay, readings.size, verdicts, Snapshot.of(store, log), first)

  var left = window.run_lanes(readings, upcoming, edit store, edit log, now, settings)
  spec singles = left
  spec var from = 0
  proof lanes_go_first(replay, singles, Snapshot.of(store, log), first)
  while left != 0 {
    invariant 0 <= from <= readings.size and is_rest_of(left, singles, from)
    invariant Snapshot.of(store, log).is_sound(settings) and store.has_same_tracks(old store)

    // Each slot has taken the readings before `from`, and its lane's if that comes later.
    invariant is_under_way(replay, singles, from, Snapshot.of(store, log), first)
    invariant every i, verdict in verdicts {
      verdict == if has_bit(left, i) { :corrected } else { verdict_on(replay, i, first) }
    }

    i = masks.first_set_bit(left)
    left = masks.clear_first_set_bit(left)
    proof skip_lanes(replay, singles, from, i, Snapshot.of(store, log), first)
    spec before = Snapshot.of(store, log)
    verdicts[i] = apply(edit store, edit log, readings[i], now, settings)
    proof apply_single(replay, singles, i, verdicts[i], Snapshot.of(store, log), before, first)
    spec from = i + 1
  }

  proof skip_lanes(replay, singles, from, readings.size, Snapshot.of(store, log), first)
}

// Applies any one reading.
inline fn apply(
  edit store: Filters,
  edit log: Trails,
  reading: Reading,
  now: Time,
  settings: Settings,
) -> Verdict {
  spec earlier = Snapshot.of(old store, old log)

  proved require earlier.is_sound(settings)
  claim Snapshot.of(store, log).is_sound(settings) and store.has_same_tracks(old store)
  claim is_one_step(reading, now, settings, result, Snapshot.of(store, log), earlier)

  if not store.has(reading.track) { return :unknown_track }
  slot = reading.track.slot
  before = store.get(slot)
  (next, verdict) = filter.step(before, reading, now, settings)
  var cursor = store.cursor(slot)
  if log.ring_size > 0 and verdict.is_accepted {
    cursor = log.record(slot, cursor, before.state, reading, verdict != :corrected)
    is_from_rival = verdict == :restarted and settings.surprises_must_agree
    if is_from_rival or (verdict != :corrected and log.keeps_starts(slot)) {
      log.keep_start(slot, next.state)
    }
  }

  store.set(slot, next, cursor)
  spec after = Snapshot.of(store, log)
  prove identical(store.at(slot), next)
  prove every other: Size {
    other == slot or identical(after.at(other), earlier.at(other))
  }

  prove verdict.is_accepted or identical(after.at(slot).trail, earlier.at(slot).trail)
  proof if verdict.is_accepted {
    after.at(slot).reading_is_recorded(earlier.at(slot), reading, verdict, now, settings)
  }

  verdict
}

// The first `count` readings have got the plain filter's verdicts, and every slot has the filter
// and the trail that they lead to from its first.
pub spec fn has_applied(
  replay: Replay,
  count: Int,
  verdicts: [Verdict],
  after: Snapshot,
  first: Snapshot,
) -> Bool {
  require 0 <= count <= replay.readings.size and count <= verdicts.size

  after.is_sound(replay.settings)
    and after.filters.has_same_tracks(first.filters)
    and (every position in 0..count { verdicts[position] == verdict_on(replay, position, first) })
    and every slot: Size {
      after.at(slot).has_reached(replay, count, slot, first.at(slot))
    }
}

spec fn verdict_on(replay: Replay, position: Int, first: Snapshot) -> Verdict {
  require 0 <= position < replay.readings.size

  replay.verdict(position, first.filters.at(replay.readings[position].track.slot))
}
