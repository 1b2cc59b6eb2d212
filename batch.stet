// Runs a batch of readings through the filters, with the result of taking them one at a time.
//
// It takes the readings in windows of 64. SIMD lanes deal with most of each window, and the
// readings that they leave are then applied singly, in order.

part proofs/batch

import masks
import ./filter { Filter }
import ./filters { Filters }
import ./inputs { Reading, Settings, Time }
import ./models/plain { Replay }
import ./report { Verdict }
import ./rows { lanes }
import ./snapshot { Snapshot, Track, points_after }
import ./trails { Origin, Trails }
import ./window { Window, is_first, is_rest_of, window_size }

internal fn run(
  edit filters: Filters,
  edit trails: Trails,
  readings: [Reading],
  now: Time,
  settings: Settings,
) -> List<Verdict> {
  spec replay = Replay { readings, now, settings }
  spec first = Snapshot.of(old filters, old trails)

  proved require first.is_sound(settings)
  claim result.size == readings.size
    and has_applied(replay, readings.size, result, Snapshot.of(filters, trails), first)

  // So few readings aren't worth setting up a window for.
  if readings.size < lanes {
    var verdicts = List<Verdict>()
    for done, reading in readings {
      invariant verdicts.size == done
        and has_applied(replay, done, verdicts, Snapshot.of(filters, trails), first)

      spec before = Snapshot.of(filters, trails)
      verdicts.push(apply(edit filters, edit trails, reading, now, settings))
      proof apply_next(replay, done, verdicts[done], Snapshot.of(filters, trails), before, first)
    }

    return verdicts
  }

  run_in_windows(edit filters, edit trails, readings, now, settings)
}

fn run_in_windows(
  edit filters: Filters,
  edit trails: Trails,
  readings: [Reading],
  now: Time,
  settings: Settings,
) -> List<Verdict> {
  spec replay = Replay { readings, now, settings }
  spec first = Snapshot.of(old filters, old trails)

  proved require first.is_sound(settings)
  claim result.size == readings.size
    and has_applied(replay, readings.size, result, Snapshot.of(filters, trails), first)

  var verdicts = List.filled(readings.size, Verdict.corrected), window = Window.new()
  var start: Size = 0
  while start < readings.size {
    invariant has_applied(replay, start, verdicts, Snapshot.of(filters, trails), first)
    invariant every position in start..readings.size { verdicts[position] == :corrected }

    end = min(start + window_size, readings.size)
    spec (before, earlier) = (Snapshot.of(filters, trails), verdicts)
    run_window(
      edit window,
      readings[start..end],
      readings[end..],
      edit verdicts[start..end],
      edit filters,
      edit trails,
      now,
      settings,
    )
    proof windows_join(
      replay,
      start,
      end,
      earlier,
      verdicts,
      first,
      before,
      Snapshot.of(filters, trails),
    )
    start = end
  }

  verdicts
}

// The verdicts begin as `corrected`, which is right for each reading that the lanes deal with.
inline fn run_window(
  edit window: Window,
  readings: [Reading],
  upcoming: [Reading],
  edit verdicts: [Verdict],
  edit filters: Filters,
  edit trails: Trails,
  now: Time,
  settings: Settings,
) {
  spec replay = Replay { readings, now, settings }
  spec first = Snapshot.of(old filters, old trails)

  require 1 <= readings.size <= window_size and verdicts.size == readings.size
  proved require first.is_sound(settings) and every verdict in verdicts { verdict == :corrected }
  proved require window.has_cursors_in(trails.ring_size)
  claim window.has_cursors_in(trails.ring_size)
  claim has_applied(replay, readings.size, verdicts, Snapshot.of(filters, trails), first)

  var left = window.run_lanes(readings, upcoming, edit filters, edit trails, now, settings)
  spec singles = left
  spec var from = 0
  proof lanes_go_first(replay, singles, Snapshot.of(filters, trails), first)
  while left != 0 {
    invariant 0 <= from <= readings.size and is_rest_of(left, singles, from)
    invariant Snapshot.of(filters, trails).is_sound(settings)
      and filters.has_same_tracks(old filters)

    // Each slot has taken the readings before `from`, and its lane's if that comes later.
    invariant is_under_way(replay, singles, from, Snapshot.of(filters, trails), first)
    invariant every i, verdict in verdicts {
      verdict == if has_bit(left, i) { :corrected } else { verdict_on(replay, i, first) }
    }

    i = masks.first_set_bit(left)
    left = masks.clear_first_set_bit(left)
    proof skip_lanes(replay, singles, from, i, Snapshot.of(filters, trails), first)
    spec before = Snapshot.of(filters, trails)
    verdicts[i] = apply(edit filters, edit trails, readings[i], now, settings)
    proof apply_single(replay, singles, i, verdicts[i], Snapshot.of(filters, trails), before, first)
    spec from = i + 1
  }

  proof skip_lanes(replay, singles, from, readings.size, Snapshot.of(filters, trails), first)
}

// Applies any one reading.
inline fn apply(
  edit filters: Filters,
  edit trails: Trails,
  reading: Reading,
  now: Time,
  settings: Settings,
) -> Verdict {
  spec earlier = Snapshot.of(old filters, old trails)

  proved require earlier.is_sound(settings)
  claim Snapshot.of(filters, trails).is_sound(settings) and filters.has_same_tracks(old filters)
  claim is_one_step(reading, now, settings, result, Snapshot.of(filters, trails), earlier)

  if not filters.has(reading.track) { return :unknown_track }
  slot = reading.track.slot
  before = filters.get(slot)
  (next, verdict) = filter.step(before, reading, now, settings)
  var cursor = filters.cursor(slot)
  if trails.ring_size > 0 and verdict.is_accepted {
    origin = origin_of(verdict, settings)
    cursor = trails.record(slot, cursor, before.state, reading, next.state, origin)
  }

  filters.set(slot, next, cursor)
  spec after = Snapshot.of(filters, trails)
  prove identical(filters.at(slot), next)
  prove every other: Size {
    other == slot or identical(after.at(other), earlier.at(other))
  }

  prove verdict.is_accepted or identical(after.at(slot).trail, earlier.at(slot).trail)
  proof if verdict.is_accepted {
    after.at(slot).reading_is_recorded(earlier.at(slot), reading, verdict, now, settings)
  }

  verdict
}

// For a reading that was accepted.
inline fn origin_of(verdict: Verdict, settings: Settings) -> Origin {
  if verdict == :corrected { return :correction }
  if verdict == :restarted and settings.surprises_must_agree { :rival } else { :reading }
}

// The first `count` readings have got the plain filter's verdicts, and every slot has the filter
// and the trail that they lead to from its first.
pub spec fn has_applied(
  replay: Replay,
  count: Int,
  verdicts: [Verdict],
  after: Snapshot,
  first: Snapshot,
) -> Bool {
  require 0 <= count <= replay.readings.size and count <= verdicts.size

  after.is_sound(replay.settings)
    and after.filters.has_same_tracks(first.filters)
    and (every position in 0..count { verdicts[position] == verdict_on(replay, position, first) })
    and every slot: Size {
      after.at(slot).has_reached(replay, count, slot, first.at(slot))
    }
}

spec fn verdict_on(replay: Replay, position: Int, first: Snapshot) -> Verdict {
  require 0 <= position < replay.readings.size

  replay.verdict(position, first.filters.at(replay.readings[position].track.slot))
}
