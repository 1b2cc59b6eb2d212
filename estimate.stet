// What callers learn about an object.

import ./inputs { Count }
import ./kalman { State }

// Each error is a standard deviation, along either axis.
pub data Estimate {
  time: F64,
  x: F64,
  y: F64,
  vx: F64,
  vy: F64,
  position_error: F64,
  velocity_error: F64,
}

// Where a track's latest surprises say that its object is, and how many of them agree on that.
pub data Rival { estimate: Estimate, readings: Count }

pub fn Estimate.distance_to(self, x: F64, y: F64) -> F64 {
  claim never panics
  claim terminates

  (@x - x).hypot(@y - y)
}

pub fn of_state(state: State) -> Estimate {
  Estimate {
    time: state.time,
    x: state.x,
    y: state.y,
    vx: state.vx,
    vy: state.vy,
    position_error: state.position_variance.sqrt(),
    velocity_error: state.velocity_variance().sqrt(),
  }
}
