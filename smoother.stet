// Improves a past state with what was learned afterward, by the Rauch-Tung-Striebel method.
//
// A step has two halves. A Link depends only on what the filter knew, so eight can be worked out at
// once. Following it needs the later state to be smoothed already, so that has to go in order.
//
// models/plain_smoother.stet rounds in the same order. If you regroup a formula here, regroup it
// there.

import ./inputs { Settings }
import ./kalman { State }

// How a state depends on a later one.
pub data Link {
  // The gain: how much a surprise in the later position or velocity moves this one's.
  position_by_position: F64,
  position_by_velocity: F64,
  velocity_by_position: F64,
  velocity_by_velocity: F64,
  // The variances that would be left if the later state were known exactly. The first two come from
  // this state's own errors, and the others from the drift in between.
  own_position: F64,
  own_velocity: F64,
  drift_in_both: F64,
  drift_in_velocity: F64,
}

// `state` is what the filter knew at the time, and `prediction` is that moved to the later time.
pub inline fn link(state: State, prediction: State, settings: Settings) -> Link {
  dt = prediction.time - state.time
  drift = settings.velocity_drift * settings.velocity_drift * dt

  // The textbook's gain is P Fᵀ (F P Fᵀ + Q)⁻¹. It's multiplied out here, so that the terms which
  // cancel are never computed. `kept` and `lost` are over the predicted covariance's determinant.
  pp = state.position_variance
  pv = state.slope * pp
  vv = state.velocity_variance()
  determinant = prediction.position_variance * prediction.residual_variance
  kept = pp * state.residual_variance / determinant
  lost = drift / determinant
  own_share = third(lost * drift * dt * dt) * 0.25

  Link {
    position_by_position: kept + lost * (pp + pv * dt * 0.5),
    position_by_velocity: -dt * (kept + lost * (pp * 0.5 + third(pv * dt) * 0.5)),
    velocity_by_position: lost * (pv + vv * dt * 0.5),
    velocity_by_velocity: kept - lost * dt * (pv * 0.5 + third(vv * dt) * 0.5),
    own_position: own_share * pp,
    own_velocity: own_share * state.residual_variance,
    drift_in_both: third(kept * drift),
    drift_in_velocity: kept * drift * 0.25,
  }
}

// Smooths the state that this link was made for. `later` is the next state, already smoothed.
pub inline fn Link.follow(self, state: State, later: State) -> State {
  dt = later.time - state.time

  // What's left is a sum of independent errors, each a variance along a direction of position and
  // velocity. The later state gives two, and the link's lie along (1, slope), (0, 1), (dt, -1.5)
  // and (0, 1). The results are sums of squares, so rounding can't make them negative.
  position = @position_by_position + @position_by_velocity * later.slope
  velocity = @velocity_by_position + @velocity_by_velocity * later.slope
  first = later.position_variance * position
  second = later.residual_variance * @position_by_velocity
  drifted = @drift_in_both * dt
  position_variance =
    first * position + second * @position_by_velocity + @own_position + drifted * dt
  covariance =
    first * velocity + second * @velocity_by_velocity + @own_position * state.slope + drifted * -1.5
  slope = covariance / position_variance

  residual_variance = later.position_variance * square(velocity - slope * position)
    + later.residual_variance * square(@velocity_by_velocity - slope * @position_by_velocity)
    + @own_position * square(state.slope - slope)
    + @own_velocity
    + @drift_in_both * square(-1.5 - slope * dt)
    + @drift_in_velocity

  // The errors come first because each step waits for them, and this keeps them in registers.
  (x, vx) = @move(state.x, state.vx, later.x, later.vx, dt)
  (y, vy) = @move(state.y, state.vy, later.y, later.vy, dt)
  State { time: state.time, x, y, vx, vy, position_variance, slope, residual_variance }
}

// The smoothed position and velocity along one axis.
inline fn Link.move(self, x: F64, vx: F64, later_x: F64, later_vx: F64, dt: F64) -> (F64, F64) {
  miss = later_x - (x + vx * dt)
  change = later_vx - vx
  (
    x + (@position_by_position * miss + @position_by_velocity * change),
    vx + (@velocity_by_position * miss + @velocity_by_velocity * change),
  )
}

// x / 3, rounded just as a division would, in a fifth of a vector division's time. The remainder is
// exact, and a third is never near halfway between two floats. The last bit can differ under
// 1e-306, which is far too small to show in the sums that these go into.
inline fn third(x: F64) -> F64 {
  guess = x * (1.0 / 3.0)
  guess + (x - 2.0 * guess - guess) * (1.0 / 3.0)
}

inline fn square(x: F64) -> F64 { x * x }

// Both halves of a step.
pub inline fn smoothed(state: State, later: State, settings: Settings) -> State {
  link(state, state.predicted(later.time, settings), settings).follow(state, later)
}
