// The plain filter that the bank has to match: one reading at a time, with ordinary branches.
//
// Only claims, tests and the benchmark use it. It shares the package's types but none of its
// functions, so that one slip can't change both.

import ../filter { Filter, RivalFilter }
import ../inputs { Reading, Settings, Time }
import ../kalman { State }
import ../report { Verdict }

pub fn step(filter: Filter, reading: Reading, now: Time, settings: Settings) -> (Filter, Verdict) {
  spec next = result.0
  spec verdict = result.1
  spec is_surprise = counts_as_surprise(filter, reading, now, settings)
  spec agreeing = agreeing_with(filter, reading, settings)
  spec clears = verdict is :started | :restarted
    or (verdict == :corrected and settings.gate * reading.accuracy < filter.miss)

  // A rejected reading doesn't move the estimate.
  claim if not verdict.is_accepted {
    identical(next, Filter {
      ..filter,
      surprises: next.surprises,
      miss: next.miss,
      rival: next.rival,
    })
  }

  // Nor does a reading outside the gate, unless it's reported as a restart.
  claim if filter.is_started and is_outside_gate(filter.state, reading, settings) {
    verdict == :restarted or identical(next.state, filter.state)
  }

  // The count is of surprises since it was last cleared, and the limit's surprise restarts. If
  // they must agree, there's one limit for those that do, and another for giving up.
  claim next.surprises == if clears { 0 } else { filter.surprises + Int(is_surprise) }
  claim (verdict == :restarted)
    == (is_surprise
      and if settings.surprises_must_agree {
        agreeing + 1 >= settings.surprises_to_restart
          or filter.surprises + 1
            >= max(settings.surprises_to_give_up, settings.surprises_to_restart)
      } else {
        filter.surprises + 1 >= settings.surprises_to_restart
      })

  // Only a surprise changes the rival, and it ends with the count.
  claim if clears or (verdict == :corrected and filter.surprises == 0) {
    next.rival is none
  } else if is_surprise and settings.surprises_must_agree {
    next.rival?.readings == agreeing + 1
  } else {
    identical(next.rival, filter.rival)
  }

  // The miss is the latest surprise's.
  claim if next.surprises > 0 {
    identical(
      next.miss,
      if is_surprise { miss_of(filter.state, reading, settings) } else { filter.miss },
    )
  }

  claim if verdict == :restarted and (not settings.surprises_must_agree or agreeing == 0) {
    identical((next.state.x, next.state.y), (reading.x, reading.y))
  }

  // However extreme the reading, rounding never makes a variance negative.
  claim if filter.has_no_negative_variance() { next.has_no_negative_variance() }

  claim next.serial == filter.serial
  claim never panics

  if reading.track.serial != filter.serial { return (filter, :unknown_track) }
  if not is_valid(reading) { return (filter, :invalid) }
  if reading.time > now + settings.clock_slack { return (filter, :early) }
  if not filter.is_started { return (started(filter, reading, settings), :started) }
  if reading.time < filter.state.time { return (filter, :late) }

  if not is_outside_gate(filter.state, reading, settings) {
    state = corrected(predicted(filter.state, reading.time, settings), reading)
    if filter.surprises == 0 or settings.gate * reading.accuracy < filter.miss {
      return (Filter { ..filter, surprises: 0, miss: 0.0, state, rival: none }, :corrected)
    }

    return (Filter { ..filter, state }, :corrected)
  }

  if settings.surprises_must_agree { return challenged(filter, reading, settings) }

  if filter.surprises < settings.surprises_to_restart - 1 {
    miss = miss_of(filter.state, reading, settings)
    return (Filter { ..filter, surprises: filter.surprises + 1, miss }, :outlier)
  }

  (started(filter, reading, settings), :restarted)
}

// What a reading outside the track's gate does, when surprises must agree.
fn challenged(filter: Filter, reading: Reading, settings: Settings) -> (Filter, Verdict) {
  claim if filter.has_no_negative_variance() { result.0.has_no_negative_variance() }

  if filter.rival is some(last) and reading.time <= last.state.time { return (filter, :outlier) }

  (state, earlier) = match filter.rival {
    some(last) if not is_outside_gate(last.state, reading, settings) =>
      (corrected(predicted(last.state, reading.time, settings), reading), Int(last.readings))
    else => (started(filter, reading, settings).state, 0)
  }

  is_convinced = earlier >= settings.surprises_to_restart - 1
  gives_up = filter.surprises >= settings.surprises_to_give_up - 1
    and filter.surprises >= settings.surprises_to_restart - 1
  if is_convinced or gives_up {
    return (Filter { ..filter, surprises: 0, miss: 0.0, state, rival: none }, :restarted)
  }

  miss = miss_of(filter.state, reading, settings)
  rival = RivalFilter { state, readings: earlier + 1 }
  (Filter { ..filter, surprises: filter.surprises + 1, miss, rival }, :outlier)
}

// The reading is usable but outside its track's gate, and is newer than any rival's last.
pub spec fn counts_as_surprise(
  filter: Filter,
  reading: Reading,
  now: Time,
  settings: Settings,
) -> Bool {
  reading.track.serial == filter.serial
    and filter.is_started
    and is_valid(reading)
    and not (reading.time < filter.state.time or reading.time > now + settings.clock_slack)
    and is_outside_gate(filter.state, reading, settings)
    and not (settings.surprises_must_agree
      and filter.rival is some(rival)
      and reading.time <= rival.state.time)
}

// How many earlier surprises a reading agrees with, which is all of the rival's or none.
pub spec fn agreeing_with(filter: Filter, reading: Reading, settings: Settings) -> Int {
  if filter.rival is some(rival) and not is_outside_gate(rival.state, reading, settings) {
    rival.readings
  } else {
    0
  }
}

// A batch, as plain filters take it: one reading at a time, in order.
pub spec data Replay { readings: [Reading], now: Time, settings: Settings }

// The filter in a slot that began as `first`, after this many of the batch's readings. Readings for
// other slots play no part.
pub spec fn Replay.filter_after(self, count: Int, slot: Int, first: Filter) -> Filter {
  require 0 <= count <= @readings.size
  decreases count
  claim result.serial == first.serial

  if count == 0 { return first }
  before = @filter_after(count - 1, slot, first)
  reading = @readings[count - 1]
  if reading.track.slot == slot { step(before, reading, @now, @settings).0 } else { before }
}

// The verdict on one of the readings, whose slot began as `first`.
pub spec fn Replay.verdict(self, position: Int, first: Filter) -> Verdict {
  require 0 <= position < @readings.size

  reading = @readings[position]
  step(@filter_after(position, reading.track.slot, first), reading, @now, @settings).1
}

fn is_valid(reading: Reading) -> Bool {
  reading.time.abs() <= 1e15
    and reading.x.abs() <= 1e15
    and reading.y.abs() <= 1e15
    and 1e-15 <= reading.accuracy <= 1e15
}

fn started(filter: Filter, reading: Reading, settings: Settings) -> Filter {
  state = State {
    time: reading.time,
    x: reading.x,
    y: reading.y,
    vx: 0.0,
    vy: 0.0,
    position_variance: reading.accuracy * reading.accuracy,
    slope: 0.0,
    residual_variance: settings.start_speed * settings.start_speed,
  }

  Filter { serial: filter.serial, is_started: true, surprises: 0, miss: 0.0, state }
}

pub fn is_outside_gate(state: State, reading: Reading, settings: Settings) -> Bool {
  expected = predicted(state, reading.time, settings)
  miss_x = reading.x - expected.x
  miss_y = reading.y - expected.y
  variance = expected.position_variance + reading.accuracy * reading.accuracy
  not miss_x * miss_x + miss_y * miss_y <= settings.gate * settings.gate * variance
}

// How far a reading is from the position that was predicted for its time.
pub fn miss_of(state: State, reading: Reading, settings: Settings) -> F64 {
  expected = predicted(state, reading.time, settings)
  miss_x = reading.x - expected.x
  miss_y = reading.y - expected.y
  (miss_x * miss_x + miss_y * miss_y).sqrt()
}

pub fn predicted(state: State, time: F64, settings: Settings) -> State {
  claim if state.has_no_negative_variance() and not time < state.time {
    result.has_no_negative_variance()
  }

  dt = time - state.time
  noise = settings.velocity_drift * settings.velocity_drift * dt
  position = state.position_variance
  cross = state.slope * position
  velocity = state.residual_variance + state.slope * cross

  variance = position + dt * (2.0 * cross + dt * (velocity + noise * (1.0 / 3.0)))
  determinant = position * state.residual_variance
    + noise * (position + dt * (cross + dt * (velocity * (1.0 / 3.0) + noise * (1.0 / 12.0))))

  State {
    time,
    x: state.x + state.vx * dt,
    y: state.y + state.vy * dt,
    vx: state.vx,
    vy: state.vy,
    position_variance: variance,
    slope: (cross + dt * (velocity + noise * 0.5)) * (1.0 / variance),
    residual_variance: determinant * (1.0 / variance),
  }
}

fn corrected(prediction: State, reading: Reading) -> State {
  claim if prediction.has_no_negative_variance() { result.has_no_negative_variance() }

  noise = reading.accuracy * reading.accuracy
  gain = prediction.position_variance / (prediction.position_variance + noise)

  var state = prediction
  state.x += gain * (reading.x - prediction.x)
  state.y += gain * (reading.y - prediction.y)
  state.vx += prediction.slope * (gain * (reading.x - prediction.x))
  state.vy += prediction.slope * (gain * (reading.y - prediction.y))
  state.position_variance = gain * noise
  state
}
