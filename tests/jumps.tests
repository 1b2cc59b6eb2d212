// How a bank counts surprises and finds a jump, when some readings are vague.

import random
import ../motion { Bank, Reading, Settings, TrackId }
import ./helpers { Crowd, Fix, Trip, at_rest, leap, parked, x_and_error }

test "vague readings between the sharp ones don't hide a jump" {
  var crowd = Crowd(parked())
  expect crowd.follow([leap, (1000.0, 500.0), leap, (1000.0, 500.0), leap])
    == "outlier corrected outlier corrected restarted"
  expect crowd.estimate() == at_rest(14.0, 1000.0)
}

test "a reading clears the count if the gate times its accuracy is under the miss" {
  var crowd = Crowd(parked())
  expect crowd.follow([leap, (0.0, 249.0), leap, (0.0, 249.0), leap])
    == "outlier corrected outlier corrected outlier"
  expect crowd.estimate().distance_to(0.0, 0.0) == 0.0
}

test "it doesn't if the two are equal" {
  var crowd = Crowd(parked())
  expect crowd.follow([leap, (0.0, 250.0), leap, (0.0, 250.0), leap])
    == "outlier corrected outlier corrected restarted"
}

test "a sharp reading still clears the count after a vague one" {
  var crowd = Crowd(parked())
  expect crowd.follow([leap, leap, (0.0, 500.0), (0.0, 4.0), leap, leap])
    == "outlier outlier corrected corrected outlier outlier"
}

test "only the latest surprise's miss matters" {
  (first, second, verdict) = each((5000.0, 1000.0, "restarted"), (1000.0, 5000.0, "outlier"))
  var crowd = Crowd(parked())
  expect crowd.follow([(first, 4.0), (second, 4.0), (0.0, 500.0), leap])
    == "outlier outlier corrected {verdict}"
}

test "vague readings can pull a track through a jump with no restart, and it overshoots" {
  fixes = List.filled_by(19, i => {
    time = 5.0 * F64(i)
    accuracy = if i is 11 | 13 | 15 | 17 { 240.0 } else { 4.0 }
    Fix(time, if time < 50.0 { 0.0 } else { 850.0 }, 0.0, accuracy)
  })

  trip = Trip(fixes, Settings { surprises_must_agree: each(false, true) })
  expect trip.times_of(:outlier) == [50.0, 60.0, 80.0, 90.0]
    and trip.times_of(:restarted).is_empty()
  expect x_and_error(trip.estimate()) == (1614.606, 134.152)
}

test "surprises don't expire while readings are vague" {
  (surprises_must_agree, x, vx) = each((false, -1000.0, 0.0), (true, -999.975, -30.491))
  fixes = List.filled_by(301, i => match i {
    100 | 300 => Fix(F64(i), -1000.0)
    200 => Fix(F64(i), 1000.0)
    0..=9 => Fix(F64(i), 0.0)
    else => Fix(F64(i), 0.0, accuracy: 300.0)
  })

  trip = Trip(fixes, Settings { surprises_must_agree })
  expect trip.times_of(:outlier) == [100.0, 200.0] and trip.times_of(:restarted) == [300.0]
  found = trip.estimate()
  expect (found.x.round_to(3), found.vx.round_to(3), found.vy) == (x, vx, 0.0)
}

// What a caller can work out about a track's surprises, from its forecasts and its verdicts.
type Watcher { track: TrackId, x: F64 = 0.0, y: F64 = 0.0, surprises: Int = 0, miss: F64 = 0.0 }

// The object sometimes jumps. Its reading has any accuracy, and may be a leap, late, early or
// broken.
fn Watcher.any_reading(edit self, edit rng: random.Rng, now: F64) -> Reading {
  if rng.chance(0.1) {
    (@x, @y) = (@x + 800.0 * rng.normal(), @y + 800.0 * rng.normal())
  }

  honest = Reading { track: @track, time: now, x: @x, y: @y, accuracy: 1000.0.pow(rng.float()) }
  match rng.below(20) {
    0..=2 => Reading { ..honest, y: @y + 3000.0 * rng.normal() }
    3 => Reading { ..honest, time: now - 50.0 }
    4 => Reading { ..honest, time: now + 50.0 }
    5 => Reading { ..honest, x: F64.nan() }
    else => honest
  }
}

test "enough surprises restart a track, and fewer never do, at any mix of accuracies" (seed: u32) {
  var rng = random.new(seed)
  settings = Settings { gate: 2.0 + 3.0 * rng.float(), surprises_to_restart: rng.between(1, 5) }
  var bank = Bank.new(settings)
  var watchers = List.filled_by(each(1, 9), _ => Watcher { track: bank.add() })
  for second in 0..60 {
    var readings = List<Reading>()
    for edit watcher in watchers { readings.push(watcher.any_reading(edit rng, F64(second))) }

    predictions = watchers.map(watcher => bank.forecast(watcher.track, 1.0))
    for i, verdict in bank.update(F64(second), readings).verdicts {
      edit watcher = watchers[i]
      reading = readings[i]
      if verdict is :outlier | :restarted {
        watcher.surprises += 1
        watcher.miss = (predictions[i] else panic("no forecast")).distance_to(reading.x, reading.y)
        expect (verdict == :restarted) == (watcher.surprises == settings.surprises_to_restart)
      }

      is_refuted = verdict == :corrected and settings.gate * reading.accuracy < watcher.miss
      if is_refuted or verdict == :restarted { watcher.surprises = 0 }
    }
  }
}
