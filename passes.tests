import random
import ./motion { Settings }
import ./tests/helpers { Fix, Trip, parked, sharp_turn, x_and_error }

// The time, x, y and distance, to three places.
fn Trip.rounded(self, x: F64, y: F64) -> (F64, F64, F64, F64) {
  pass = @pass(x, y)
  (pass.time.round_to(3), pass.x.round_to(3), pass.y.round_to(3), pass.distance.round_to(3))
}

// The time and distance, to three places, and then `since`, `until` and `restarts`.
fn Trip.searched(self, x: F64, y: F64) -> (F64, F64, F64, F64, Int) {
  pass = @pass(x, y)
  (pass.time.round_to(3), pass.distance.round_to(3), pass.since, pass.until, pass.restarts)
}

const road: List<Fix> = [
  Fix(0.0, 0.0, 0.0),
  Fix(10.0, 100.0, 0.0),
  Fix(20.0, 200.0, 0.0),
  Fix(30.0, 300.0, 0.0),
]

test "a pass can be between two readings" {
  expect Trip(road).rounded(150.0, 20.0) == (15.001, 150.0, 0.0, 20.0)
}

test "a pass is never beyond the history's ends" {
  var trip = Trip(road)
  _ = trip.bank.update(40.0, [])
  expect trip.rounded(400.0, 0.0) == (30.0, 299.999, 0.0, 100.001)
  expect trip.rounded(-30.0, 40.0) == (0.0, 0.022, 0.0, 50.013)
}

test "a corner is passed on a leg from inside, and at its point from outside" {
  trip = Trip([Fix(0.0, 0.0, 0.0), Fix(10.0, 100.0, 0.0), Fix(20.0, 100.0, 100.0)])
  expect trip.rounded(90.0, 40.0) == (13.935, 99.508, 39.828, 9.51)
  expect trip.rounded(130.0, -40.0) == (10.0, 98.811, 1.164, 51.645)
}

test "the nearer of the way out and the way back is found" {
  trip =
    Trip([Fix(0.0, 0.0, 0.0), Fix(10.0, 100.0, 0.0), Fix(20.0, 100.0, 30.0), Fix(30.0, 0.0, 30.0)])
  expect trip.rounded(40.0, 10.0) == (3.999, 40.089, 0.133, 9.867)
  expect trip.rounded(40.0, 20.0) == (26.001, 40.089, 29.867, 9.867)
}

test "a parked object is nearest at its history's first point" {
  fixes = parked()
  expect Trip(fixes).rounded(3.0, 4.0) == (0.0, 0.0, 0.0, 5.0)
  expect Trip(fixes, Settings { history_size: 4 }).rounded(3.0, 4.0) == (6.0, 0.0, 0.0, 5.0)
  expect Trip(fixes[7..8]).rounded(3.0, 4.0) == (7.0, 0.0, 0.0, 5.0)
  expect Trip(parked(123.4, -56.7)).pass(0.1, 0.2).time == 0.0
}

test "a long gap is crossed in a straight line, after a repeated message" {
  trip = Trip([
    Fix(0.0, 0.0, 0.0),
    Fix(10.0, 100.0, 0.0),
    Fix(10.0, 100.0, 0.0),
    Fix(310.0, 3100.0, 0.0),
  ])
  expect trip.rounded(1600.0, -25.0) == (160.0, 1600.0, 0.0, 25.0)
}

test "a rejected leap is no pass" {
  settings = Settings { surprises_must_agree: each(false, true) }
  trip = Trip(road[..2] + [Fix(15.0, 150.0, 3000.0)] + road[2..], settings)
  expect trip.rounded(150.0, 3000.0) == (15.001, 150.0, 0.0, 3000.0)
}

test "there's no pass without a history" {
  for trip in [Trip([]), Trip(road, Settings { history_size: 0 })] {
    expect trip.bank.closest_pass(trip.track, 150.0, 20.0) is none
  }

  var trip = Trip(road)
  removed = trip.track
  expect trip.bank.remove(removed)
  trip.track = trip.bank.add()
  trip.drive(road)
  expect trip.bank.closest_pass(removed, 150.0, 20.0) is none
  expect trip.rounded(150.0, 20.0) == (15.001, 150.0, 0.0, 20.0)
}

test "there's no pass of a place that's NaN or out of range" {
  trip = Trip(road)
  for bad in [F64.nan(), 2e15, -2e15, F64.infinity()] {
    expect trip.bank.closest_pass(trip.track, bad, 0.0) is none
    expect trip.bank.closest_pass(trip.track, 0.0, bad) is none
  }

  expect trip.rounded(1e15, 0.0).0 == 30.0 and trip.rounded(-1e15, 0.0).0 == 0.0
  expect trip.pass(0.0, 1e15).distance == 1e15 and trip.pass(0.0, -1e15).distance == 1e15
}

test "a shuttle's first pass wins its tie with the later ones" {
  (is_upright, offset) = (each(false, true), each(0.0, 0.3, -25.0))
  stops = [0.0, 100.0, 200.0, 110.0, 10.0, 90.0, 190.0]
  trip = Trip(List.filled_by(stops.size, i => {
    if is_upright { Fix(10.0 * F64(i), 7.1, stops[i]) } else { Fix(10.0 * F64(i), stops[i], 7.1) }
  }))

  expect trip.history().count(point => point.is_start) == 1
  for step in 0..200 {
    (along, across) = (20.0 + 0.77 * F64(step), 7.1 + offset)
    pass = if is_upright { trip.pass(across, along) } else { trip.pass(along, across) }
    expect pass.time < 20.0 and pass.distance == (across - 7.1).abs()
  }
}

// A van goes out and back along a slanting road that begins at (x, y).
fn out_and_back(x: F64, y: F64) -> List<Fix> {
  List.filled_by(7, i => {
    stop = F64(min(i, 6 - i))
    Fix(10.0 * F64(i), x + 80.0 * stop, y + 60.0 * stop)
  })
}

test "the way out wins its tie on a slanting road, wherever that is" {
  (x, y) = each((0.0, 0.0), (500_000.0, 5_000_000.0), (-40.0, -30.0))
  trip = Trip(out_and_back(x, y))
  expect trip.searched(x + 40.0, y + 30.0) == (5.018, 0.0, 0.0, 60.0, 0)
  expect trip.searched(x + 34.0, y + 38.0) == (5.018, 10.0, 0.0, 60.0, 0)
  for j in 1..=57 {
    expect trip.pass(x + F64(4 * j - 6), y + F64(3 * j + 8)).time < 30.0
  }
}

test "the way out wins its tie on any road, unless a point is nearer" (seed: u32) {
  var rng = random.new(seed)
  reach = [0.0, 100.0, 1e7, 1e8][rng.below(4)]
  (x, y) = (reach * (2.0 * rng.float() - 1.0), reach * (2.0 * rng.float() - 1.0))
  heading = 7.0 * rng.float()
  (east, north) = (heading.cos(), heading.sin())
  trip = Trip(List.filled_by(13, i => {
    along = 100.0 * F64(3 - (i % 6 - 3).abs())
    Fix(10.0 * F64(i), x + along * east, y + along * north)
  }))

  points = trip.history()
  for _ in 0..20 {
    (along, across) = (20.0 + 250.0 * rng.float(), [0.0, 10.0, 1000.0][rng.below(3)] * rng.normal())
    (door_x, door_y) = (x + along * east - across * north, y + along * north + across * east)
    pass = trip.pass(door_x, door_y)
    expect pass.distance.is_near(across.abs(), 1e-6)
    expect pass.time < 30.0
      or points.any(point => point.estimate.distance_to(door_x, door_y) < across.abs() + 1e-7)
  }

  // A place that's exactly at a point is passed at no distance, whichever way that is.
  for point in points {
    expect trip.pass(point.estimate.x, point.estimate.y).distance == 0.0
  }
}

test "passes tie if their distances differ by less than a millionth" {
  (shift, time) = each((0.9e-6, 5.018), (1.1e-6, 54.983))
  var fixes = out_and_back(0.0, 0.0)
  for edit fix in fixes[4..] {
    fix = Fix(fix.time, fix.x - 0.6 * shift, fix.y + 0.8 * shift)
  }

  expect Trip(fixes).rounded(34.0, 38.0).0 == time
}

test "a point just before a pass doesn't tie with it" {
  trip = Trip(road)
  point = trip.history()[1].estimate
  expect point.distance_to(point.x + 0.04, 1000.0) < 1000.0 + 1e-6
  expect trip.pass(point.x + 0.04, 1000.0).x == point.x + 0.04
}

test "a way back that's 5 mm nearer is no tie" {
  var fixes = out_and_back(500_000.0, 5_000_000.0)
  for edit fix in fixes[4..] { fix = Fix(fix.time, fix.x - 0.003, fix.y + 0.004) }
  expect Trip(fixes).searched(500_034.0, 5_000_038.0) == (54.983, 9.995, 0.0, 60.0, 0)
}

test "no leg crosses a restart, but the points and legs on both sides count" {
  var trip = Trip(parked(), Settings { surprises_must_agree: each(false, true) })
  trip.drive(List.filled_by(6, i => Fix(F64(10 + i), 5000.0, 10.0 * F64(i))))
  points = trip.history()
  expect points.find_last_where(point => point.is_start) == 10
  restart = points[10].estimate

  expect trip.rounded(2000.0, 0.0) == (0.0, 0.0, 0.0, 2000.0)
  expect trip.pass(3000.0, 0.0) == Pass {
    time: 12.0,
    x: 5000.0,
    y: restart.y,
    distance: restart.distance_to(3000.0, 0.0),
    since: 0.0,
    until: 15.0,
    restarts: 1,
  }

  after = trip.pass(5003.0, 25.0)
  expect 12.0 < after.time < 13.0 and after.distance == 3.0
}

test "only what was searched tells a door passed during a break from one that was never reached" {
  (turned, stayed_away) = (Trip(sharp_turn), Trip(sharp_turn[..21]))
  expect turned.rounded(400.0, 30.0) == stayed_away.rounded(400.0, 30.0)
  expect turned.searched(400.0, 30.0) == (20.0, 30.0, 0.0, 30.0, 1)
  expect stayed_away.searched(400.0, 30.0) == (20.0, 30.0, 0.0, 20.0, 0)
}

// A van goes east at 10 meters a second, and reports every ten seconds.
fn eastward(count: Size) -> List<Fix> {
  List.filled_by(count, i => Fix(10.0 * F64(i), 100.0 * F64(i), 0.0))
}

test "a pass says whether it's from the end of a trip or from all of it" {
  (history_size, since) = each((32, 280.0), (100, 0.0))
  trip = Trip(eastward(60), Settings { history_size })
  expect trip.searched(4050.0, 20.0) == (405.0, 20.0, since, 590.0, 0)
}

test "a restart counts unless it's the history's first point" {
  (history_size, expected) = each(
    (32, (20.0, 30.0, 0.0, 30.0, 1)),
    (9, (20.0, 30.0, 20.0, 30.0, 1)),
    (8, (23.0, 30.107, 23.0, 30.0, 0)),
  )

  expect Trip(sharp_turn, Settings { history_size }).searched(400.0, 30.0) == expected
}

test "a history of one point begins and ends there" {
  pass = Trip(sharp_turn, Settings { history_size: 1 }).pass(400.0, 30.0)
  expect (pass.since, pass.until, pass.restarts) == (30.0, 30.0, 0)
}

test "a restart counts even with no time before it" {
  trip = Trip(parked() + List.filled(3, Fix(9.0, 5000.0, 0.0)))
  expect trip.searched(0.0, 0.0) == (0.0, 0.0, 0.0, 9.0, 1)
}

test "a burst of leaps makes two breaks" {
  (surprises_must_agree, distance) = each((false, 298.511), (true, 300.0))
  var fixes = eastward(16)
  for i in 5..=7 { fixes[i].y = 3000.0 }
  pass = Trip(fixes, Settings { surprises_must_agree }).pass(700.0, 0.0)
  expect (pass.distance.round_to(3), pass.since, pass.until, pass.restarts)
    == (distance, 0.0, 150.0, 2)
}

test "a pass says when its history begins and ends, whatever the time is now" {
  (history_size, expected) =
    each((32, (280.0, 1800.0, 280.0, 590.0, 0)), (100, (100.0, 0.0, 0.0, 590.0, 0)))

  var trip = Trip(eastward(60), Settings { history_size })
  _ = trip.bank.update(700.0, [])
  expect trip.searched(1000.0, 0.0) == expected
}

test "a leap between readings that are far apart becomes part of the route" {
  var fixes = List.filled_by(12, i => Fix(60.0 * F64(i), 600.0 * F64(i)))
  fixes[5].y = 2000.0
  trip = Trip(fixes, Settings { surprises_must_agree: each(false, true) })
  expect trip.times_of(:outlier) == [360.0]
  expect trip.rounded(3000.0, 0.0).3 == 574.762 and trip.pass(3000.0, 0.0).restarts == 0
  expect trip.searched(3000.0, 2000.0) == (300.0, 0.236, 0.0, 660.0, 0)
}

test "a pass's time needn't be the arrival of a van that stops" {
  onward = eastward(10).map(fix => Fix(28_890.0 + fix.time, 900.0 + fix.x))
  pass = Trip(eastward(10) + onward).pass(900.0, 10.0)
  expect (pass.time.round(), pass.distance.round_to(3)) == (14_490.0, 10.0)
}

test "a pass looks exact when little is known, and smoothed_at has its error" {
  trip = Trip(eastward(10).map(fix => Fix { ..fix, y: 500.0, accuracy: 1000.0 }))
  expect trip.rounded(450.0, 500.0) == (45.712, 450.0, 500.0, 0.0)
  expect x_and_error(trip.at(45.0)) == (443.353, 333.189)
}

test "a pass is on the route, and no moment of the route is nearer" (seed: u32) {
  // A van wanders far from the origin, with gaps, repeated times and jumps.
  var rng = random.new(seed), time = 0.0, x = 5e5, y = -4e6, heading = 0.0
  var trip = Trip([], Settings { surprises_must_agree: each(false, true) })
  for _ in 0..rng.between(1, 50) {
    seconds = [0.0, 1.0, 10.0, 10.0, 60.0][rng.below(5)]
    heading += rng.normal()
    time += seconds
    x += 10.0 * seconds * heading.cos() + if rng.chance(0.05) { 1e5 } else { 0.0 }
    y += 10.0 * seconds * heading.sin()
    trip.drive([Fix(time, x + 4.0 * rng.normal(), y + 4.0 * rng.normal())])
  }

  points = trip.history()
  near = points[rng.below(points.size)].estimate
  spread = [0.0, 30.0, 1e5][rng.below(3)]
  (door_x, door_y) = (near.x + spread * rng.normal(), near.y + spread * rng.normal())
  pass = trip.pass(door_x, door_y)
  expect pass.distance == (pass.x - door_x).hypot(pass.y - door_y)
  expect points.all(point => pass.distance <= point.estimate.distance_to(door_x, door_y))

  expect not (any i in 1..points.size {
    points[i].is_start and points[i - 1].estimate.time < pass.time < points[i].estimate.time
  })

  var is_on_route = points.any(point => {
    (point.estimate.time, point.estimate.x, point.estimate.y) == (pass.time, pass.x, pass.y)
  })

  for i in 1..points.size {
    if points[i].is_start { continue }
    (from, to) = (points[i - 1].estimate, points[i].estimate)
    for step in 0..20 {
      expect pass.distance <= miss(from, to, F64(step) / 20.0, door_x, door_y) + 1e-6
    }

    fraction = (pass.time - from.time) / (to.time - from.time)
    if 0.0 <= fraction <= 1.0 and miss(from, to, fraction, pass.x, pass.y) < 1e-6 {
      is_on_route = true
    }
  }

  expect is_on_route
}

// How far an object is from a place, when it's this far through a leg.
fn miss(from: Estimate, to: Estimate, fraction: F64, x: F64, y: F64) -> F64 {
  (from.x + fraction * (to.x - from.x) - x).hypot(from.y + fraction * (to.y - from.y) - y)
}
