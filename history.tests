import random
import ./cursors
import ./models/plain_smoother
import ./trails { Note, Origin, Point, Trails }
import ./tests/helpers { Fix, Trip, parked, sharp_turn, x_and_error }

// Moves at 10 a second with a little jitter, and has a reading each second.
fn drive(from: Int, count: Size, offset: F64 = 0.0) -> List<Fix> {
  List.filled_by(count, i => {
    time = F64(from + i)
    Fix(time, offset + 10.0 * time + F64(i * i % 3 - 1) / 2.0, accuracy: 1.0)
  })
}

test "a short history is the end of a long one" {
  size = each(0, 1, 2, 5)
  count = each(0..12)
  whole = Trip(drive(0, count), Settings { history_size: 1 << 40 }).history()
  expect whole.size == count
  expect Trip(drive(0, count), Settings { history_size: size }).history() == whole.last_items(size)
}

test "a history ends at the current estimate, and its start has learned the velocity" {
  trip = Trip(drive(0, 10))
  points = trip.history()
  expect points.map(point => point.is_start) == List.filled_by(10, i => i == 0)
  expect points[9].estimate.distance_to(trip.at(9.0).x, 0.0) < 1e-9
  expect points[9].estimate.x == trip.bank.estimate(trip.track)?.x
  expect (points[0].estimate.vx - 10.0).abs() < 1.0
}

test "a rejected reading leaves no mark on the history" {
  with_leap = drive(0, 5) + [Fix(4.5, 1e6, accuracy: 1.0)] + drive(5, 5)
  expect Trip(with_leap).history() == Trip(drive(0, 5) + drive(5, 5)).history()
}

test "the two sides of a restart are smoothed as if they were separate tracks" {
  before = drive(0, 8)
  after = drive(10, 8, offset: 1e5)
  trip = Trip(before + drive(8, 2, offset: 1e5) + after)
  expect trip.history() == Trip(before).history() + Trip(after).history()
  expect trip.at(7.0) == Trip(before).at(7.0) and trip.at(10.0) == Trip(after).at(10.0)
  expect trip.bank.smoothed_at(trip.track, 9.9) is none
}

// The smoothed x, y and error, to three places.
fn Trip.rounded(self, time: F64) -> (F64, F64, F64) {
  found = @at(time)
  (found.x.round_to(3), found.y.round_to(3), found.position_error.round_to(3))
}

// The object is at 0 until time 9, and at 5000 from then on.
const jump: List<Fix> = List.filled_by(20, i => Fix(F64(i), if i < 10 { 0.0 } else { 5000.0 }))

test "nothing is known between a restart and the point before it" {
  settings = Settings { surprises_must_agree: each(false, true) }
  trip = Trip(jump, settings)
  for time in [9.5, 10.0, 11.0, 11.9] { expect trip.bank.smoothed_at(trip.track, time) is none }
  expect trip.rounded(9.0) == (0.0, 0.0, 3.181)
  expect (trip.at(12.0).x, trip.at(12.0).y) == (5000.0, 0.0)

  // Until the restart comes, it's a forecast.
  expect Trip(jump[..12], settings).rounded(11.0) == (0.0, 0.0, 8.097)
}

test "a van isn't carried straight on past a sharp turn" {
  trip = Trip(sharp_turn)
  expect trip.history().last_where(point => point.is_start)?.estimate.time == 23.0
  expect trip.bank.smoothed_at(trip.track, 21.0) is none
}

test "a restart at the same time as the point before it hides nothing" {
  trip = Trip(jump[..10] + List.filled(3, Fix(9.0, 5000.0)))
  expect trip.rounded(8.5) == (0.0, 0.0, 2.569) and trip.rounded(9.0) == (5000.0, 0.0, 4.0)
}

// With agreement on, the track restarts from one rival at time 12, and from another at 15.
fn restarted_twice(history_size: Size) -> Trip {
  east = List.filled_by(3, i => Fix(F64(10 + i), 1000.0 + 20.0 * F64(i)))
  west = List.filled_by(5, i => Fix(F64(13 + i), -1000.0 - 10.0 * F64(i)))
  Trip(parked() + east + west, Settings { history_size, surprises_must_agree: true })
}

test "two restarts in a row each have their own rival's state" {
  trip = restarted_twice(32)
  expect trip.times_of(:restarted) == [12.0, 15.0]
  for time in [11.0, 13.5] { expect trip.bank.smoothed_at(trip.track, time) is none }
  expect x_and_error(trip.at(12.0)) == (1039.831, 3.652)
  expect x_and_error(trip.at(15.0)) == (-1019.983, 2.094)
  expect x_and_error(trip.at(20.0)) == (-1069.986, 11.595)
  expect trip.bank.forecast(trip.track, 3.0) == trip.at(20.0)
}

test "a short history loses the first of two restarts, and so does its closest pass" {
  (history_size, expected) =
    each((32, (12.0, 39.831, 0.0, 2)), (4, (12.0, 39.831, 12.0, 1)), (3, (15.0, 2019.983, 15.0, 0)))

  trip = restarted_twice(history_size)
  pass = trip.pass(1000.0, 0.0)
  expect (pass.time, pass.distance.round_to(3), pass.since, pass.restarts) == expected
  expect (trip.bank.smoothed_at(trip.track, 12.0) is none) == (history_size == 3)
}

test "a gap is bridged from both ends" {
  // The object stops during the gap, so coasting alone would overshoot to 190.
  trip = Trip(drive(0, 10) + List.filled_by(10, i => Fix(F64(20 + i), 145.0, accuracy: 1.0)))
  expect trip.history().count(point => point.is_start) == 1
  expect (trip.at(19.0).x - 145.0).abs() < 2.0
  expect trip.at(14.5).position_error > 3.0 * trip.at(5.0).position_error
  for point in trip.history() {
    for nudge in [0.0, 1e-9] {
      near = trip.at(point.estimate.time + nudge)
      expect near.distance_to(point.estimate.x, 0.0) < 1e-6
      expect (near.position_error - point.estimate.position_error).abs() < 1e-6
    }
  }
}

test "nothing is known from before the history's first point" {
  trip = Trip(drive(0, 10), Settings { history_size: 4 })
  expect trip.bank.smoothed_at(trip.track, 5.9) is none and trip.at(6.0).time == 6.0
}

test "a new track doesn't inherit the history of a removed one" {
  var trip = Trip(drive(0, 10))
  expect trip.bank.remove(trip.track)
  newcomer = trip.bank.add()
  expect trip.bank.history(trip.track) is none and trip.bank.smoothed_at(trip.track, 5.0) is none
  expect trip.bank.history(newcomer)?.size == 0
}

test "a start whose state is kept has that state, wherever it falls in the trail" (seed: u32) {
  var rng = random.new(seed)
  history_size = [1, 2, 7, 32, 33, 90][rng.below(6)]
  chance_of_start = [0.05, 0.3, 1.0][rng.below(3)]
  rivals_every = each(1, 3)
  settings = Settings { history_size }
  var trails = Trails.new(history_size), cursor = cursors.empty, state = State {}
  var expected = List<Point>()
  trails.add_slot()
  for second in 0..rng.between(1, 120) {
    reading = Note { time: F64(second), x: rng.normal(), y: rng.normal(), accuracy: 1.0 }.reading()
    is_start = second == 0 or rng.chance(chance_of_start)
    var origin = if is_start { Origin.reading } else { Origin.correction }
    before = state
    state = if is_start {
      kalman.start(reading, settings)
    } else {
      state.predicted(reading.time, settings).corrected(reading)
    }

    // The first few starts are at their readings. Some or all of the others are from rivals, and
    // have a velocity of their own.
    if is_start and second >= 4 and second % rivals_every == 0 {
      state = State { ..state, vx: rng.normal(), slope: rng.float() }
      origin = :rival
    }

    cursor = trails.record(0, cursor, before, reading, state, origin)
    expected.push(Point { state, is_start })
  }

  for i in reverse 1..expected.size {
    if expected[i].is_start { continue }
    expected[i - 1].state =
      plain_smoother.smoothed(expected[i - 1].state, expected[i].state, settings)
  }

  expect points(trails.of(0, cursor, state), settings)
    == expected.last_items(history_size).map(point => {
      HistoryPoint { estimate: estimate.of_state(point.state), is_start: point.is_start }
    })
}
