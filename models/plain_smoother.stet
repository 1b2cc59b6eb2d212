// The plain Rauch-Tung-Striebel smoother that the bank has to match, to the last bit.
//
// Only tests and the benchmark use it. Like plain.stet, it shares none of the package's functions.

import ../inputs { Settings }
import ../kalman { State }
import ./plain

// A vector over one axis's position and velocity.
data Pair { position: F64, velocity: F64 }

// How a surprise in a later position, and one in a later velocity, each move an earlier state.
data Gain { by_position: Pair, by_velocity: Pair }

fn Gain.apply(self, position: F64, velocity: F64) -> Pair {
  Pair {
    position: @by_position.position * position + @by_velocity.position * velocity,
    velocity: @by_position.velocity * position + @by_velocity.velocity * velocity,
  }
}

// `state` is what the filter knew at the time, and `later` is the next state, already smoothed.
pub fn smoothed(state: State, later: State, settings: Settings) -> State {
  prediction = plain.predicted(state, later.time, settings)
  dt = later.time - state.time
  drift = settings.velocity_drift * settings.velocity_drift * dt

  // The textbook's gain is P Fᵀ (F P Fᵀ + Q)⁻¹. It's multiplied out here, so that the terms which
  // cancel are never computed. `kept` and `lost` are over the predicted covariance's determinant.
  pp = state.position_variance
  pv = state.slope * pp
  vv = state.residual_variance + state.slope * pv
  determinant = prediction.position_variance * prediction.residual_variance
  kept = pp * state.residual_variance / determinant
  lost = drift / determinant
  gain = Gain {
    by_position: Pair {
      position: kept + lost * (pp + pv * dt / 2.0),
      velocity: lost * (pv + vv * dt / 2.0),
    },
    by_velocity: Pair {
      position: -dt * (kept + lost * (pp / 2.0 + pv * dt / 6.0)),
      velocity: kept - lost * dt * (pv / 2.0 + vv * dt / 6.0),
    },
  }

  along_x = gain.apply(later.x - prediction.x, later.vx - prediction.vx)
  along_y = gain.apply(later.y - prediction.y, later.vy - prediction.vy)
  moved = State {
    time: state.time,
    x: state.x + along_x.position,
    y: state.y + along_y.position,
    vx: state.vx + along_x.velocity,
    vy: state.vy + along_y.velocity,
  }

  // The error that's left comes from the later state, from this one and from the drift in between.
  own_share = lost * drift * dt * dt / 12.0
  with_errors(moved, [
    (later.position_variance, gain.apply(1.0, later.slope)),
    (later.residual_variance, gain.apply(0.0, 1.0)),
    (own_share * pp, Pair { position: 1.0, velocity: state.slope }),
    (own_share * state.residual_variance, Pair { position: 0.0, velocity: 1.0 }),
    (kept * drift / 3.0, Pair { position: dt, velocity: -1.5 }),
    (kept * drift / 4.0, Pair { position: 0.0, velocity: 1.0 }),
  ])
}

// Gives a state the covariance of some independent errors, each a variance along a direction.
// Both of the resulting variances are sums of squares, so rounding can't make them negative.
fn with_errors(state: State, errors: [(F64, Pair)]) -> State {
  var position_variance = 0.0, covariance = 0.0, residual_variance = 0.0
  for (variance, direction) in errors {
    position_variance += variance * direction.position * direction.position
    covariance += variance * direction.position * direction.velocity
  }

  slope = covariance / position_variance
  for (variance, direction) in errors {
    residual_variance += variance * (direction.velocity - slope * direction.position).powi(2)
  }

  State { ..state, position_variance, slope, residual_variance }
}
