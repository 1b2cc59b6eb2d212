// Runs a batch of readings through the filters, with the result of taking them one at a time.
//
// It takes the readings in windows of 64. SIMD lanes deal with the usual kind, which is a track's
// first in the window, and corrects it. They leave every other reading's track as it was, and those
// readings are then applied singly, in order.

import hint
import masks
import cpu/simd512
import ./filter
import ./filters { Filters, busy, spare }
import ./inputs { Reading, Settings, Time, TrackId }
import ./kalman { State }
import ./report { Verdict }
import ./rows { StateRows, lanes }
import ./trail { Trail }

// One u64 has a bit for each reading of a window.
const window_size = 64

// A window's readings, with a column for each field. A masked lane has the spare slot.
type Window {
  slot: [Size; window_size] = [0; window_size],
  time: [F64; window_size] = [0.0; window_size],
  x: [F64; window_size] = [0.0; window_size],
  y: [F64; window_size] = [0.0; window_size],
  accuracy: [F64; window_size] = [0.0; window_size],
}

pub fn run(
  edit store: Filters,
  edit trails: [Trail],
  readings: [Reading],
  now: Time,
  settings: Settings,
) -> List<Verdict> {
  var verdicts = List.filled(readings.size, Verdict.corrected), window = Window {}
  for start in 0..readings.size by window_size {
    piece = readings[start..].first_items(window_size)
    window.fill(piece, store.states, store.serials, edit store.marks)
    if settings.history_size > 0 {
      for slot in window.slot { trails[slot].prefetch() }
    }

    corrected = window.step(piece.size, edit store.states, now, settings)
    window.finish(piece.size, corrected, edit store.marks)
    if settings.history_size > 0 {
      for i in 0..piece.size {
        if ((corrected >> i) & 1) == 0 { continue }
        trails[window.slot[i]].record(store.states[window.slot[i]], false, settings.history_size)
      }
    }

    var left = ~corrected & (u64.max_value() >> (window_size - piece.size))
    while left != 0 {
      at = start + masks.first_set_bit(left)
      left = masks.clear_first_set_bit(left)
      verdicts[at] = apply(edit store, edit trails, readings[at], now, settings)
    }
  }

  verdicts
}

// Applies any one reading.
inline fn apply(
  edit store: Filters,
  edit trails: [Trail],
  reading: Reading,
  now: Time,
  settings: Settings,
) -> Verdict {
  if not store.has(reading.track) { return :unknown_track }
  slot = reading.track.slot
  (next, verdict) = filter.step(store.get(slot), reading, now, settings)
  store.set(slot, next)
  if settings.history_size > 0 and verdict.is_accepted {
    trails[slot].record(next.state, verdict != :corrected, settings.history_size)
  }

  verdict
}

// Gives a lane to each reading that's the window's first for a started track, and masks the rest.
fn Window.fill(edit self, readings: [Reading], states: [State], serials: [Int], edit marks: [u16]) {
  require readings.size <= window_size, marks.size == serials.size

  hint.no_inline()

  for i, reading in readings {
    TrackId { slot, serial } = reading.track
    states.prefetch(slot)
    if slot < serials.size and serials[slot] == serial and (marks[slot] & busy) == 0 {
      marks[slot] |= busy
      @slot[i] = slot
    } else {
      @slot[i] = spare
    }

    @time[i] = reading.time
    @x[i] = reading.x
    @y[i] = reading.y
    @accuracy[i] = reading.accuracy
  }

  for i in readings.size..readings.size.round_up(lanes) { @slot[i] = spare }
}

// Predicts and corrects eight tracks at a time. Returns a bit for each reading that it used.
simd fn Window.step(self, count: Size, edit states: [State], now: Time, settings: Settings) -> u64 {
  require count <= window_size

  simd512.enable()
  var corrected: u64 = 0
  for group in 0..(count + lanes - 1) / lanes {
    at = group * lanes
    before = StateRows.load(lane => states[@slot[at + lane]])
    var after = StateRows.new(), mask: u8 = 0
    for lane in 0..lanes {
      reading = Reading {
        track: TrackId { slot: 0, serial: 1 },
        time: @time[at + lane],
        x: @x[at + lane],
        y: @y[at + lane],
        accuracy: @accuracy[at + lane],
      }

      (next, is_corrected) = filter.try_to_correct(before.get(lane), reading, now, settings)
      after.set(lane, next)
      mask |= if is_corrected { u8(1) << lane } else { 0 }
    }

    after.store((lane, state) => { states[@slot[at + lane]] = state })
    corrected |= u64(mask) << at
  }

  corrected
}

// A corrected track is no longer busy, and has no surprises.
fn Window.finish(self, count: Size, corrected: u64, edit marks: [u16]) {
  require count <= window_size

  for i in 0..count {
    marks[if ((corrected >> i) & 1) == 1 { @slot[i] } else { spare }] = 0
  }
}
