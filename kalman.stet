// The arithmetic of one Kalman filter, for an object whose velocity drifts at random.
//
// models/plain.stet rounds in the same order, so that the two agree even on the edge of the gate.
// If you regroup a formula here, regroup it there.

import ./inputs { Reading, Settings }

// Both axes get the same readings and noise, so they share one 2x2 covariance. It's kept in its
// factors (L D Lᵀ), whose updates never subtract. The usual form does, and after a long gap it can
// cancel to a negative variance.
pub data State {
  time: F64 = 0.0,
  x: F64 = 0.0,
  y: F64 = 0.0,
  vx: F64 = 0.0,
  vy: F64 = 0.0,
  position_variance: F64 = 0.0,
  // How much of an error in velocity goes with each unit of error in position.
  slope: F64 = 0.0,
  // The variance that velocity would still have if the position were known exactly.
  residual_variance: F64 = 0.0,
}

// No part of the covariance is negative, and the position's variance isn't even -0. A trail relies
// on that when it uses the sign to mark a start.
pub spec fn State.has_no_negative_variance(self) -> Bool {
  identical(@position_variance.abs(), @position_variance)
    and not @slope < 0.0
    and not @residual_variance < 0.0
}

// The state of a track that begins at this reading.
pub inline fn start(reading: Reading, settings: Settings) -> State {
  State {
    time: reading.time,
    x: reading.x,
    y: reading.y,
    position_variance: reading.accuracy * reading.accuracy,
    residual_variance: settings.start_speed * settings.start_speed,
  }
}

pub inline fn State.velocity_variance(self) -> F64 {
  @residual_variance + @slope * (@slope * @position_variance)
}

// Moves the state forward to a later time. One long step equals many short ones, so a gap needs no
// work until the reading that ends it.
pub inline fn State.predicted(self, time: F64, settings: Settings) -> State {
  dt = time - @time
  drift = settings.velocity_drift * settings.velocity_drift * dt

  // The covariance's entries, where p is position and v is velocity.
  pp = @position_variance
  pv = @slope * pp
  vv = @velocity_variance()

  next_pp = pp + dt * (2.0 * pv + dt * (vv + drift * (1.0 / 3.0)))
  next_pv = pv + dt * (vv + drift * 0.5)
  next_determinant = pp * @residual_variance
    + drift * (pp + dt * (pv + dt * (vv * (1.0 / 3.0) + drift * (1.0 / 12.0))))
  inverse = 1.0 / next_pp

  State {
    ..self,
    time,
    x: @x + @vx * dt,
    y: @y + @vy * dt,
    position_variance: next_pp,
    slope: next_pv * inverse,
    residual_variance: next_determinant * inverse,
  }
}

// Whether a reading is close enough to this prediction, given how uncertain each of them is.
pub inline fn State.is_in_gate(self, reading: Reading, settings: Settings) -> Bool {
  dx = reading.x - @x
  dy = reading.y - @y
  variance = @position_variance + reading.accuracy * reading.accuracy
  dx * dx + dy * dy <= settings.gate * settings.gate * variance
}

// How far a reading is from this prediction.
pub inline fn State.miss(self, reading: Reading) -> F64 {
  dx = reading.x - @x
  dy = reading.y - @y
  (dx * dx + dy * dy).sqrt()
}

// Blends a reading into this prediction.
pub inline fn State.corrected(self, reading: Reading) -> State {
  reading_variance = reading.accuracy * reading.accuracy
  gain = @position_variance / (@position_variance + reading_variance)
  pull_x = gain * (reading.x - @x)
  pull_y = gain * (reading.y - @y)

  State {
    ..self,
    x: @x + pull_x,
    y: @y + pull_y,
    vx: @vx + @slope * pull_x,
    vy: @vy + @slope * pull_y,
    position_variance: gain * reading_variance,
  }
}
