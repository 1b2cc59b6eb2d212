// Decides what one reading does to one track.
//
// This is the code that runs in each SIMD lane. It works out every outcome and then chooses among
// them, since an early return, an `and` or an `or` could keep it from being vectorized.

import ./inputs { Reading, Settings, Time, max_magnitude, min_scale }
import ./kalman { State }
import ./plain
import ./report { Verdict }

pub data Filter {
  // Matches the serial of the track's id. It's 0, which no id has, where there's no track.
  serial: Int = 0,
  is_started: Bool = false,
  // Readings outside the gate since the last accepted one.
  surprises: Int = 0,
  // As of the last accepted reading.
  state: State = State {},
}

inline fn is_valid(reading: Reading) -> Bool {
  (reading.time.abs() <= max_magnitude)
    & (reading.x.abs() <= max_magnitude)
    & (reading.y.abs() <= max_magnitude)
    & (reading.accuracy >= min_scale)
    & (reading.accuracy <= max_magnitude)
}

pub inline fn step(
  filter: Filter,
  reading: Reading,
  now: Time,
  settings: Settings,
) -> (Filter, Verdict) {
  tested claim same as plain.step

  prediction = filter.state.predicted(reading.time, settings)
  is_in_gate = prediction.is_in_gate(reading, settings)
  is_last_straw = filter.surprises >= settings.surprises_to_restart - 1

  // Each line overrules those above it.
  var verdict: Verdict = if is_last_straw { :restarted } else { :outlier }
  if is_in_gate { verdict = :corrected }
  if reading.time < filter.state.time { verdict = :late }
  if not filter.is_started { verdict = :started }
  if reading.time > now { verdict = :early }
  if not is_valid(reading) { verdict = :invalid }
  if reading.track.serial != filter.serial { verdict = :unknown_track }

  corrected = prediction.corrected(reading)
  fresh = kalman.start(reading, settings)
  corrects = verdict == :corrected
  starts = (verdict == :started) | (verdict == :restarted)
  next = Filter {
    serial: filter.serial,
    is_started: filter.is_started | starts,
    surprises: if corrects | starts { 0 } else { filter.surprises + Int(verdict == :outlier) },
    state: if corrects { corrected } else if starts { fresh } else { filter.state },
  }

  (next, verdict)
}
