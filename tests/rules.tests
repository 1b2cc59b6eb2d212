// The rules in NOTES.md, tried on a whole bank.

import random
import ../motion { Bank, Estimate, Reading, Settings, TrackId, Verdict }
import ../filter { Filter }
import ../models/plain
import ../models/textbook
import ./extremes { any_number, any_scale }

// An object that moves just as the filter assumes.
data Truth { x: F64 = 0.0, y: F64 = 0.0, vx: F64 = 0.0, vy: F64 = 0.0 }

fn Truth.advance_one_second(edit self, edit rng: random.Rng, drift: F64) {
  kick_x = drift * rng.normal()
  kick_y = drift * rng.normal()
  @x += @vx + kick_x / 2.0 + drift * rng.normal() / 12.0.sqrt()
  @y += @vy + kick_y / 2.0 + drift * rng.normal() / 12.0.sqrt()
  @vx += kick_x
  @vy += kick_y
}

fn Truth.reading(self, edit rng: random.Rng, track: TrackId, time: F64, accuracy: F64) -> Reading {
  Reading {
    track,
    time,
    x: @x + accuracy * rng.normal(),
    y: @y + accuracy * rng.normal(),
    accuracy,
  }
}

test "a textbook filter accepts and rejects the same readings" (seed: u32) {
  var rng = random.new(seed), bank = Bank.new(Settings { gate: 2.0 }), truth = Truth {}
  track = bank.add()
  first = truth.reading(edit rng, track, 0.0, 5.0)
  _ = bank.update(0.0, [first])
  var belief = textbook.first_belief(first, bank.settings), surprises = 0
  for second in 1..40 {
    truth.advance_one_second(edit rng, 2.0)
    if rng.chance(0.05) { truth.y += 300.0 }
    if rng.chance(0.2) { continue }

    reading = truth.reading(edit rng, track, F64(second), 5.0)
    prediction = belief.predicted(reading.time, bank.settings)
    var expected = Verdict.outlier
    if prediction.distance_to(reading) <= 2.0 {
      (belief, surprises, expected) = (prediction.corrected(reading), 0, :corrected)
    } else if surprises == 2 {
      (belief, surprises, expected) = (textbook.first_belief(reading, bank.settings), 0, :restarted)
    } else {
      surprises += 1
    }

    expect bank.update(reading.time, [reading]).verdicts == [expected]
    got = bank.estimate(track) else panic("no estimate")
    numbers = [got.x, got.y, got.vx, got.vy, got.position_error.powi(2), got.velocity_error.powi(2)]
    expect belief.predicted(reading.time, bank.settings).matches(numbers)
  }
}

test "the gate's edge is the plain filter's, to the last bit" (seed: u32) {
  var rng = random.new(seed), bank = Bank.new(), truth = Truth {}

  // Eight readings go through the lanes, and two don't.
  tracks = List.filled_by(each(2, 8), _ => bank.add())
  var filter = Filter { serial: 1 }
  for second in 0..6 {
    truth.advance_one_second(edit rng, 2.0)
    reading = truth.reading(edit rng, tracks[0], F64(second), 3.0)
    _ = bank.update(9.0, tracks.map(track => Reading { ..reading, track }))
    filter = plain.step(filter, reading, 9.0, bank.settings).0
  }

  // Halve the way to two neighboring floats, one on each side of the plain filter's gate.
  time = 5.0 + rng.float()
  y = filter.state.y + filter.state.vy * (time - filter.state.time)
  probe = Reading { track: tracks[0], time, x: 0.0, y, accuracy: 3.0 }
  var inside = filter.state.x + filter.state.vx * (time - filter.state.time), outside = 1e4
  while inside.nextafter(outside) != outside {
    x = (inside + outside) / 2.0
    verdict = plain.step(filter, Reading { ..probe, x }, 9.0, bank.settings).1
    if verdict == :corrected { inside = x } else { outside = x }
  }

  readings = List.filled_by(tracks.size, i => Reading {
    ..probe,
    track: tracks[i],
    x: [inside, outside][i % 2],
  })

  for i, verdict in bank.update(9.0, readings).verdicts {
    expect (verdict == :corrected) == (i % 2 == 0)
  }
}

test "a track among neighbors that come, go and misbehave is the same as one alone" (seed: u32) {
  settings = Settings { history_size: 6 }
  var rng = random.new(seed), crowd = Bank.new(settings), alone = Bank.new(settings)
  var neighbors = List.filled_by(rng.below(12), _ => crowd.add()), truth = Truth {}
  in_crowd = crowd.add()
  by_itself = alone.add()
  for second in 0..20 {
    now = F64(second)
    neighbors.push(crowd.add())
    _ = crowd.remove(neighbors[rng.below(neighbors.size)])

    truth.advance_one_second(edit rng, 8.0)
    own = List.filled_by(rng.below(2), _ => truth.reading(edit rng, in_crowd, now, 3.0))
    var readings = own + neighbors.flat_map(track => List.filled_by(rng.below(3), _ => {
      Reading { track, time: now, x: any_number(edit rng), y: 0.0, accuracy: 1.0 }
    }))

    rng.shuffle(edit readings)
    _ = crowd.update(now, readings)
    _ = alone.update(now, own.map(reading => Reading { ..reading, track: by_itself }))
    expect crowd.estimate(in_crowd) == alone.estimate(by_itself)
    expect crowd.history(in_crowd) == alone.history(by_itself)
  }
}

test "with one accuracy, a correction clears even the nearest possible surprise" (seed: u32) {
  var rng = random.new(seed)
  settings = Settings {
    velocity_drift: any_scale(edit rng),
    start_speed: any_scale(edit rng),
    gate: min(any_scale(edit rng), 1e7),
    surprises_to_restart: 2,
  }

  // Readings at one time narrow the gate. It and the accuracy are small enough for some valid
  // reading to be outside it.
  var bank = Bank.new(settings), filter = Filter { serial: 1 }
  tracks = List.filled_by(each(1, 9), _ => bank.add())
  accuracy = min(any_scale(edit rng), 1e7)
  still = Reading { track: tracks[0], time: 0.0, x: 0.0, y: 0.0, accuracy }
  for _ in 0..rng.between(1, 200) {
    _ = bank.update(0.0, tracks.map(track => Reading { ..still, track }))
    filter = plain.step(filter, still, 0.0, settings).0
  }

  var inside = 0.0, outside = 1e15
  while inside.nextafter(outside) != outside {
    x = (inside + outside) / 2.0
    is_outside = plain.is_outside_gate(filter.state, Reading { ..still, x }, settings)
    if is_outside { outside = x } else { inside = x }
  }

  for x in [outside, 0.0, outside] {
    verdicts = bank.update(0.0, tracks.map(track => Reading { ..still, track, x })).verdicts
    expect verdicts.all(verdict => verdict == if x == 0.0 { :corrected } else { :outlier })
  }
}

fn is_sound(estimate: Estimate) -> Bool {
  Estimate { time, x, y, vx, vy, position_error, velocity_error } = estimate
  [time, x, y, vx, vy, position_error, velocity_error].all(number => number.is_finite())
    and position_error > 0.0
    and velocity_error > 0.0
}

test "estimates stay finite under the most extreme settings and readings" (seed: u32) {
  // A crowd's readings go through the lanes, and a lone track's don't.
  (crowd, rounds) = each((1, 10), (9, 2))
  surprises_must_agree = each(false, true)
  var rng = random.new(seed)
  for _ in 0..rounds {
    var bank = Bank.new(Settings {
      velocity_drift: any_scale(edit rng),
      start_speed: any_scale(edit rng),
      gate: any_scale(edit rng),
      surprises_must_agree,
    })

    tracks = List.filled_by(crowd, _ => bank.add())
    times = tracks.map(_ => List.filled_by(20, _ => any_number(edit rng)).sorted_by(time => time))
    for batch in 0..20 {
      _ = bank.update(1e15, List.filled_by(crowd, i => Reading {
        track: tracks[i],
        time: times[i][batch],
        x: if rng.chance(0.5) { 0.0 } else { any_number(edit rng) },
        y: 0.0,
        accuracy: if rng.chance(0.8) { any_scale(edit rng) } else { any_number(edit rng) },
      }))

      for track in tracks {
        if bank.rival(track) is some(rival) { expect is_sound(rival.estimate) }
        for ahead in [0.0, 1e15] {
          if bank.forecast(track, ahead) is some(estimate) { expect is_sound(estimate) }
        }
      }
    }

    for track in tracks {
      points = bank.history(track) else []
      for point in points {
        expect is_sound(point.estimate)
        later = min(point.estimate.time + any_scale(edit rng), 1e15)
        is_in_a_break = points.first_where(next => next.estimate.time > later)?.is_start == true
          and points.all(other => other.estimate.time != later)
        expect bank.smoothed_at(track, later).map(is_sound)
          == if is_in_a_break { none } else { true }
      }
    }
  }
}

// Adds up how far some estimates were from the truth, and how far they said they would be.
type Tally { count: Int = 0, squared_miss: F64 = 0.0, variance: F64 = 0.0 }

fn Tally.add(edit self, estimate: Estimate?, truth: Truth) {
  found = estimate else panic("no estimate")
  @count += 1
  @squared_miss += found.distance_to(truth.x, truth.y).powi(2) / 2.0
  @variance += found.position_error.powi(2)
}

fn Tally.typical_miss(self) -> F64 { (@squared_miss / F64(@count)).sqrt() }

test "filtering beats the readings, smoothing beats filtering, and the errors are honest" {
  var rng = random.new(7), bank = Bank.new(Settings { velocity_drift: 0.5, history_size: 60 })
  var live = Tally {}, smoothed = Tally {}, forecast = Tally {}
  for _ in 0..150 {
    track = bank.add()
    var truth = Truth { vx: 10.0 }, path = List<Truth>(), ahead = List<Estimate?>()
    for second in 0..60 {
      truth.advance_one_second(edit rng, 0.5)
      var reading = truth.reading(edit rng, track, F64(second), 5.0)
      if second > 5 and second % 13 == 0 { reading.x += 2000.0 }
      is_skipped = second > 0 and rng.chance(0.2)
      _ = bank.update(F64(second), List.filled(Int(not is_skipped), reading))
      path.push(truth)
      ahead.push(bank.forecast(track, 3.0))
      if second >= 10 { live.add(bank.estimate(track), truth) }
    }

    for second in 10..57 {
      smoothed.add(bank.smoothed_at(track, F64(second)), path[second])
      forecast.add(ahead[second], path[second + 3])
    }
  }

  expect live.typical_miss() < 4.0 and smoothed.typical_miss() < 2.2
  for tally in [live, smoothed, forecast] { expect 0.9 < tally.squared_miss / tally.variance < 1.1 }
}

// `far_off` counts the estimates that were over 100 m from the truth.
type Outcome { bursts: Int = 0, restarts: Int = 0, far_off: Int = 0 }

// Follows vans whose positions leap in bursts of three to five.
fn follow_through_bursts(settings: Settings) -> Outcome {
  var rng = random.new(1), bank = Bank.new(settings), outcome = Outcome {}
  for _ in 0..10 {
    track = bank.add()
    var truth = Truth { vx: 10.0 }, leaps_left = 0
    for second in 0..600 {
      truth.advance_one_second(edit rng, 1.0)
      var reading = truth.reading(edit rng, track, F64(second), 4.0)
      if second > 10 and leaps_left == 0 and rng.chance(0.01) {
        leaps_left = rng.between(3, 5)
        outcome.bursts += 1
      }

      if leaps_left > 0 {
        leaps_left -= 1
        reading.x += 1000.0 * rng.normal()
        reading.y += 1000.0 * rng.normal()
      }

      outcome.restarts += bank.update(F64(second), [reading]).restarted().size
      found = bank.estimate(track) else panic("no estimate")
      outcome.far_off += Int(found.distance_to(truth.x, truth.y) > 100.0)
    }
  }

  outcome
}

test "agreement keeps bursts of leaps from restarting a track" {
  Outcome { bursts, restarts, far_off } = follow_through_bursts(Settings {})
  expect 0 < bursts <= min(restarts, far_off)
  expect follow_through_bursts(Settings { surprises_must_agree: true }) == Outcome { bursts }
}
