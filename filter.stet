// Decides what one reading does to one track.

import ./inputs { Count, Reading, Settings, Time, max_magnitude, min_scale }
import ./kalman { State }
import ./models/plain
import ./report { Verdict }
import ./rows

pub data Filter {
  // Matches the serial of the track's id. It's 0, which no id has, where there's no track.
  serial: Size = 0,
  is_started: Bool = false,
  // Readings outside the gate since the count was last cleared.
  surprises: Int where it >= 0 = 0,
  // How far the latest of them was from its prediction. It's 0 while there are none.
  miss: F64 = 0.0,
  // As of the last accepted reading.
  state: State = State {},
  // There's one just while there are surprises, and only if they must agree.
  rival: RivalFilter? = none,
}

// A second filter, which has been given only the latest surprises that agree with each other.
pub data RivalFilter { state: State, readings: Count }

pub spec fn Filter.has_no_negative_variance(self) -> Bool {
  @state.has_no_negative_variance()
    and if @rival is some(rival) { rival.state.has_no_negative_variance() }
}

inline fn is_valid(reading: Reading) -> Bool {
  (reading.time.abs() <= max_magnitude)
    & (reading.x.abs() <= max_magnitude)
    & (reading.y.abs() <= max_magnitude)
    & (reading.accuracy >= min_scale)
    & (reading.accuracy <= max_magnitude)
}

// Whether a correction this accurate shows that a surprise with this miss was wrong.
pub inline fn refutes(accuracy: F64, miss: F64, settings: Settings) -> Bool {
  settings.gate * accuracy < miss
}

pub inline fn step(
  filter: Filter,
  reading: Reading,
  now: Time,
  settings: Settings,
) -> (Filter, Verdict) {
  claim identical(result, plain.step(filter, reading, now, settings))

  if reading.track.serial != filter.serial { return (filter, :unknown_track) }
  if not is_valid(reading) { return (filter, :invalid) }
  if reading.time > now + settings.clock_slack { return (filter, :early) }

  if filter.is_started {
    if reading.time < filter.state.time { return (filter, :late) }
    prediction = filter.state.predicted(reading.time, settings)
    if prediction.is_in_gate(reading, settings) {
      state = prediction.corrected(reading)
      if filter.surprises > 0 and not refutes(reading.accuracy, filter.miss, settings) {
        return (Filter { ..filter, state }, :corrected)
      }

      return (Filter { ..filter, surprises: 0, miss: 0.0, state, rival: none }, :corrected)
    }

    if settings.surprises_must_agree {
      return give_to_rival(filter, reading, prediction.miss(reading), settings)
    }

    if filter.surprises < settings.surprises_to_restart - 1 {
      miss = prediction.miss(reading)
      return (Filter { ..filter, surprises: filter.surprises + 1, miss }, :outlier)
    }
  }

  fresh = Filter { serial: filter.serial, is_started: true, state: kalman.start(reading, settings) }
  (fresh, if filter.is_started { :restarted } else { :started })
}

// The rest of `step` for a reading that's outside the track's gate, when surprises must agree.
inline fn give_to_rival(
  filter: Filter,
  reading: Reading,
  miss: F64,
  settings: Settings,
) -> (Filter, Verdict) {
  // How many earlier surprises this one agrees with, and the state that they all lead to.
  var agreeing = 0, state = kalman.start(reading, settings)
  if filter.rival is some(rival) {
    if reading.time <= rival.state.time { return (filter, :outlier) }
    prediction = rival.state.predicted(reading.time, settings)
    if prediction.is_in_gate(reading, settings) {
      (agreeing, state) = (rival.readings, prediction.corrected(reading))
    }
  }

  patience = max(settings.surprises_to_give_up, settings.surprises_to_restart)
  if agreeing < settings.surprises_to_restart - 1 and filter.surprises < patience - 1 {
    rival = RivalFilter { state, readings: agreeing + 1 }
    return (Filter { ..filter, surprises: filter.surprises + 1, miss, rival }, :outlier)
  }

  (Filter { serial: filter.serial, is_started: true, state }, :restarted)
}

// The usual case of `step`, for a track that has started. It says whether the reading corrects the
// state, and otherwise returns the state as it was. The count of surprises is left to the caller.
//
// This is the code that runs in each SIMD lane. An early return, an `and` or an `or` could keep it
// from being vectorized.
pub inline fn try_to_correct(
  state: State,
  reading: Reading,
  now: Time,
  settings: Settings,
) -> (State, Bool) {
  spec filter = Filter { serial: reading.track.serial, is_started: true, state }
  spec expected = plain.step(filter, reading, now, settings)

  claim result.1 == (expected.1 == :corrected)
  claim identical(result.0, if result.1 { expected.0.state } else { state })

  prediction = state.predicted(reading.time, settings)
  corrects = is_valid(reading)
    & (reading.time <= now + settings.clock_slack)
    & (reading.time >= state.time)
    & prediction.is_in_gate(reading, settings)
  (rows.choose(corrects, prediction.corrected(reading), state), corrects)
}
