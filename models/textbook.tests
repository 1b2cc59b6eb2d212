// A Kalman filter as textbooks write it, with full matrices over (x, y, vx, vy). It shares no
// algebra with the package, and so rounds differently.

import ../inputs { Reading, Settings }

pub data Matrix { rows: List<List<F64>> }

fn matrix(height: Size, width: Size, entry: fn(Int, Int) -> F64) -> Matrix {
  Matrix { rows: List.filled_by(height, i => List.filled_by(width, j => entry(i, j))) }
}

fn diagonal(entries: [F64]) -> Matrix {
  matrix(entries.size, entries.size, (i, j) => if i == j { entries[i] } else { 0.0 })
}

fn column(entries: [F64]) -> Matrix { matrix(entries.size, 1, (i, _) => entries[i]) }

fn Matrix.plus(self, other: Matrix, factor: F64 = 1.0) -> Matrix {
  matrix(@rows.size, @rows[0].size, (i, j) => @rows[i][j] + factor * other.rows[i][j])
}

fn Matrix.minus(self, other: Matrix) -> Matrix { @plus(other, -1.0) }

fn Matrix.times(self, other: Matrix) -> Matrix {
  matrix(@rows.size, other.rows[0].size, (i, j) => {
    var sum = 0.0
    for k, entry in @rows[i] { sum += entry * other.rows[k][j] }
    sum
  })
}

fn Matrix.transposed(self) -> Matrix { matrix(@rows[0].size, @rows.size, (i, j) => @rows[j][i]) }

// Gauss-Jordan elimination, which needs no pivoting on a covariance.
fn Matrix.inverse(self) -> Matrix {
  n = @rows.size
  var rows = matrix(n, 2 * n, (i, j) => if j < n { @rows[i][j] } else { F64(Int(j == n + i)) }).rows
  for pivot in 0..n {
    unit_row = rows[pivot].map(entry => entry / rows[pivot][pivot])
    for i in 0..n {
      rows[i] = List.filled_by(2 * n, j => rows[i][j] - rows[i][pivot] * unit_row[j])
    }

    rows[pivot] = unit_row
  }

  matrix(n, n, (i, j) => rows[i][n + j])
}

pub data Belief { time: F64, mean: Matrix, covariance: Matrix }

fn motion_over(dt: F64) -> Matrix {
  matrix(4, 4, (i, j) => if i == j { 1.0 } else if j == i + 2 { dt } else { 0.0 })
}

fn observation() -> Matrix { matrix(2, 4, (i, j) => F64(Int(i == j))) }

pub fn first_belief(reading: Reading, settings: Settings) -> Belief {
  position = reading.accuracy.powi(2)
  velocity = settings.start_speed.powi(2)
  Belief {
    time: reading.time,
    mean: column([reading.x, reading.y, 0.0, 0.0]),
    covariance: diagonal([position, position, velocity, velocity]),
  }
}

pub fn Belief.predicted(self, time: F64, settings: Settings) -> Belief {
  dt = time - @time
  motion = motion_over(dt)
  one_axis = [[dt.powi(3) / 3.0, dt.powi(2) / 2.0], [dt.powi(2) / 2.0, dt]]
  noise = matrix(4, 4, (i, j) => if i % 2 == j % 2 { one_axis[i / 2][j / 2] } else { 0.0 })
  spread = motion.times(@covariance).times(motion.transposed())
  covariance = spread.plus(noise, settings.velocity_drift.powi(2))
  Belief { time, mean: motion.times(@mean), covariance }
}

// Returns the innovation, and the inverse of its covariance.
fn Belief.innovation(self, reading: Reading) -> (Matrix, Matrix) {
  noise = diagonal([reading.accuracy.powi(2), reading.accuracy.powi(2)])
  covariance = observation().times(@covariance).times(observation().transposed()).plus(noise)
  (column([reading.x, reading.y]).minus(observation().times(@mean)), covariance.inverse())
}

// The Mahalanobis distance.
pub fn Belief.distance_to(self, reading: Reading) -> F64 {
  (innovation, weight) = @innovation(reading)
  innovation.transposed().times(weight).times(innovation).rows[0][0].sqrt()
}

pub fn Belief.corrected(self, reading: Reading) -> Belief {
  (innovation, weight) = @innovation(reading)
  gain = @covariance.times(observation().transposed()).times(weight)
  covariance = @covariance.minus(gain.times(observation()).times(@covariance))
  Belief { time: @time, mean: @mean.plus(gain.times(innovation)), covariance }
}

// One backward step of the Rauch-Tung-Striebel smoother.
pub fn Belief.smoothed(self, later: Belief, settings: Settings) -> Belief {
  prediction = @predicted(later.time, settings)
  motion = motion_over(later.time - @time)
  gain = @covariance.times(motion.transposed()).times(prediction.covariance.inverse())
  change = gain.times(later.covariance.minus(prediction.covariance)).times(gain.transposed())
  mean = @mean.plus(gain.times(later.mean.minus(prediction.mean)))
  Belief { time: @time, mean, covariance: @covariance.plus(change) }
}

// Whether these are its x, y, vx and vy, and then its variances of position and of velocity.
pub fn Belief.matches(self, numbers: [F64; 6]) -> Bool {
  expected = @mean.rows.map(row => row[0]) + [@covariance.rows[0][0], @covariance.rows[3][3]]
  for i, number in expected {
    if not (numbers[i] - number).abs() <= 1e-7 * (1.0 + number.abs()) { return false }
  }

  true
}
