// Decides what one reading does to one track.
//
// This is the code that runs in each SIMD lane. It works out every outcome and then chooses among
// them, since an early return, an `and` or an `or` could keep it from being vectorized.

import ./inputs { Reading, Settings, Time, max_magnitude, min_scale }
import ./kalman { State }
import ./plain
import ./report { Verdict }

pub data Filter {
  // Matches the serial of the track's id. It's 0, which no id has, where there's no track.
  serial: Int = 0,
  is_started: Bool = false,
  // Readings outside the gate since the last accepted one.
  surprises: Int = 0,
  // As of the last accepted reading.
  state: State = State {},
}

inline fn is_valid(reading: Reading) -> Bool {
  (reading.time.abs() <= max_magnitude)
    & (reading.x.abs() <= max_magnitude)
    & (reading.y.abs() <= max_magnitude)
    & (reading.accuracy >= min_scale)
    & (reading.accuracy <= max_magnitude)
}

// A verdict's position in Verdict.all. A Verdict itself is one byte, and a loop that mixes those
// with F64s isn't vectorized.
pub type Code = Int where 0 <= it < 8

pub inline fn code_of(verdict: Verdict) -> Code { Int(verdict) }

pub inline fn verdict_of(code: Code) -> Verdict { Verdict.all[code] }

// Without `has_reading`, it ignores the reading and returns the filter as it was.
pub inline fn step(
  filter: Filter,
  has_reading: Bool,
  reading: Reading,
  now: Time,
  settings: Settings,
) -> (Filter, Code) {
  claim if has_reading {
    identical((result.0, verdict_of(result.1)), plain.step(filter, reading, now, settings))
  } else {
    identical(result.0, filter)
  }

  prediction = filter.state.predicted(reading.time, settings)
  is_known = has_reading & (reading.track.serial == filter.serial)
  is_early = reading.time > now
  is_late = reading.time < filter.state.time
  is_in_gate = prediction.is_in_gate(reading, settings)
  is_last_surprise = filter.surprises >= settings.surprises_to_restart - 1

  is_usable = is_known & is_valid(reading) & (not is_early)
  is_gated = is_usable & filter.is_started & (not is_late)
  corrects = is_gated & is_in_gate
  is_surprise = is_gated & (not is_in_gate)
  starts = (is_usable & (not filter.is_started)) | (is_surprise & is_last_surprise)

  uncorrected = choose(starts, kalman.start(reading, settings), filter.state)
  next = Filter {
    serial: filter.serial,
    is_started: filter.is_started | starts,
    surprises: if corrects | starts {
      0
    } else {
      filter.surprises + Int(is_surprise & (not is_last_surprise))
    },
    state: choose(corrects, prediction.corrected(reading), uncorrected),
  }

  // Each line overrules those above it.
  var code = if is_last_surprise { code_of(:restarted) } else { code_of(:outlier) }
  if is_in_gate { code = code_of(:corrected) }
  if is_late { code = code_of(:late) }
  if not filter.is_started { code = code_of(:started) }
  if is_early { code = code_of(:early) }
  if not is_valid(reading) { code = code_of(:invalid) }
  if not is_known { code = code_of(:unknown_track) }
  (next, code)
}

// An `if` between whole records is a branch, but one between numbers is a vector blend.
inline fn choose(condition: Bool, yes: State, no: State) -> State {
  State {
    time: if condition { yes.time } else { no.time },
    x: if condition { yes.x } else { no.x },
    y: if condition { yes.y } else { no.y },
    vx: if condition { yes.vx } else { no.vx },
    vy: if condition { yes.vy } else { no.vy },
    position_variance: if condition { yes.position_variance } else { no.position_variance },
    slope: if condition { yes.slope } else { no.slope },
    residual_variance: if condition { yes.residual_variance } else { no.residual_variance },
  }
}
