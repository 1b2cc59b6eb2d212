// Turns eight states into rows and back, so that one vector holds a field of all of them. Call
// these functions from a `simd fn`.

import ./kalman { State }

pub const lanes = 8

pub type Lane = Int where 0 <= it < lanes

pub type Row = [F64; lanes]

// Eight states side by side, with a row for each field.
pub data StateRows { fields: [Row; 8] }

pub inline fn StateRows.new() -> StateRows { StateRows { fields: [[0.0; lanes]; 8] } }

pub inline fn transposed(rows: [Row; lanes]) -> [Row; lanes] {
  claim every i in 0..lanes {
    every k in 0..lanes { identical(result[i][k], rows[k][i]) }
  }

  var columns = [[0.0; lanes]; lanes]
  for i in 0..lanes {
    for k in 0..lanes { columns[i][k] = rows[k][i] }
  }

  columns
}

pub inline fn row_of(state: State) -> Row {
  State { time, x, y, vx, vy, position_variance, slope, residual_variance } = state
  [time, x, y, vx, vy, position_variance, slope, residual_variance]
}

// A State is one vector, so this takes eight loads and some shuffles. Gathers are far slower.
pub inline fn StateRows.load(state_for: fn(Lane) -> State) -> StateRows {
  var states = [[0.0; 8]; lanes]
  for lane in 0..lanes { states[lane] = row_of(state_for(lane)) }
  StateRows { fields: transposed(states) }
}

pub inline fn StateRows.store(self, put: fn(Lane, State)) {
  states = transposed(@fields)
  for lane in 0..lanes { put(lane, state_from(field => states[lane][field])) }
}

inline fn state_from(number: fn(Lane) -> F64) -> State {
  State {
    time: number(0),
    x: number(1),
    y: number(2),
    vx: number(3),
    vy: number(4),
    position_variance: number(5),
    slope: number(6),
    residual_variance: number(7),
  }
}

pub inline fn StateRows.get(self, lane: Lane) -> State { state_from(field => @fields[field][lane]) }

pub inline fn StateRows.set(edit self, lane: Lane, state: State) {
  claim identical(@get(lane), state)
  claim every other in 0..lanes {
    other == lane or identical(@get(other), (old self).get(other))
  }

  @fields[0][lane] = state.time
  @fields[1][lane] = state.x
  @fields[2][lane] = state.y
  @fields[3][lane] = state.vx
  @fields[4][lane] = state.vy
  @fields[5][lane] = state.position_variance
  @fields[6][lane] = state.slope
  @fields[7][lane] = state.residual_variance
}

// An `if` between whole records is a branch, but one between numbers is a vector blend.
pub inline fn choose(condition: Bool, yes: State, no: State) -> State {
  State {
    time: if condition { yes.time } else { no.time },
    x: if condition { yes.x } else { no.x },
    y: if condition { yes.y } else { no.y },
    vx: if condition { yes.vx } else { no.vx },
    vy: if condition { yes.vy } else { no.vy },
    position_variance: if condition { yes.position_variance } else { no.position_variance },
    slope: if condition { yes.slope } else { no.slope },
    residual_variance: if condition { yes.residual_variance } else { no.residual_variance },
  }
}

// Sets a lane's bit in a mask, if the condition holds.
pub inline fn with_lane(mask: u8, lane: Lane, condition: Bool) -> u8 {
  claim every k in 0..lanes {
    has_bit(result, k) == (has_bit(mask, k) or (condition and k == lane))
  }

  mask | if condition { u8(1) << lane } else { 0 }
}

pub inline fn has_lane(mask: u8, lane: Lane) -> Bool {
  claim result == has_bit(mask, lane)

  (mask & (u8(1) << lane)) != 0
}
