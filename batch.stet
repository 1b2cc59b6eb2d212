// Runs a batch of readings through the filters, with the result of taking them one at a time.
//
// It takes the readings in windows of 64. SIMD lanes deal with most of each window, and the
// readings that they leave are then applied singly, in order.

import masks
import ./filter
import ./filters { Filters }
import ./inputs { Reading, Settings, Time }
import ./plain
import ./report { Verdict }
import ./rows { lanes }
import ./trails { Trails }
import ./window { Window, window_size }

pub fn run(
  edit store: Filters,
  edit log: Trails,
  readings: [Reading],
  now: Time,
  settings: Settings,
) -> List<Verdict> {
  proved require store.is_sound()
  claim result.size == readings.size
  claim store.is_sound() and store.has_same_tracks(old store)

  // So few readings aren't worth setting up a window for.
  if readings.size < lanes {
    var verdicts = List<Verdict>()
    for reading in readings {
      verdicts.push(apply(edit store, edit log, reading, now, settings))
    }

    return verdicts
  }

  run_in_windows(edit store, edit log, readings, now, settings)
}

fn run_in_windows(
  edit store: Filters,
  edit log: Trails,
  readings: [Reading],
  now: Time,
  settings: Settings,
) -> List<Verdict> {
  proved require store.is_sound()
  claim result.size == readings.size
  claim store.is_sound() and store.has_same_tracks(old store)

  var verdicts = List.filled(readings.size, Verdict.corrected), window = Window.new()
  for start in 0..readings.size by window_size {
    invariant store.is_sound() and store.has_same_tracks(old store)

    piece = readings[start..].first_items(window_size)
    upcoming = readings[start + piece.size..]
    var left = window.run_lanes(piece, upcoming, edit store, edit log, now, settings)
    while left != 0 {
      invariant store.is_sound() and store.has_same_tracks(old store)

      i = masks.first_set_bit(left)
      left = masks.clear_first_set_bit(left)
      verdicts[start + i] = apply(edit store, edit log, piece[i], now, settings)
    }
  }

  verdicts
}

// Applies any one reading.
inline fn apply(
  edit store: Filters,
  edit log: Trails,
  reading: Reading,
  now: Time,
  settings: Settings,
) -> Verdict {
  proved require store.is_sound()
  claim store.is_sound() and store.has_same_tracks(old store)
  claim identical(
    (store.at(reading.track.slot), result),
    plain.step((old store).at(reading.track.slot), reading, now, settings),
  )
  claim every slot in 0..store.tags.size {
    slot == reading.track.slot or identical(store.at(slot), (old store).at(slot))
  }

  if not store.has(reading.track) { return :unknown_track }
  slot = reading.track.slot
  before = store.get(slot)
  (next, verdict) = filter.step(before, reading, now, settings)
  var cursor = store.cursor(slot)
  if log.ring_size > 0 and verdict.is_accepted {
    cursor = log.record(slot, cursor, before.state, reading, verdict != :corrected)
  }

  store.set(slot, next, cursor)
  verdict
}
