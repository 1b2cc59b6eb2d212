import random
import ./models/plain
import ./tests/helpers { Fix, Trip, cruising, reading_at, x_and_error }

test "a report lists the accepted, rejected and restarting readings" {
  var bank = Bank.new(Settings { surprises_to_restart: 2 })
  van = bank.add()
  bus = bank.add()
  outcome = bank.update(3.0, [
    reading_at(van, 0.0, 0.0),
    reading_at(van, 1.0, 9000.0),
    reading_at(bus, 1.0, 50.0),
    reading_at(van, 2.0, 9000.0),
    reading_at(bus, 0.5, 50.0),
    reading_at(bus, 3.0, 60.0),
  ])

  expect outcome.verdicts == [:started, :outlier, :started, :restarted, :late, :corrected]
  expect outcome.accepted() == [0, 2, 3, 5]
  expect outcome.rejected() == [1, 4]
  expect outcome.restarted() == [3]
}

test "an empty bank or batch is fine" {
  var bank = Bank.new(), other = Bank.new()
  expect bank.update(0.0, []).verdicts.is_empty()
  stranger = other.add()
  expect bank.update(0.0, [reading_at(stranger, 0.0, 0.0)]).verdicts == [:unknown_track]
  expect not bank.remove(stranger)
}

test "a removed id doesn't reach the track that takes its slot" {
  var bank = Bank.new()
  van = bank.add()
  _ = bank.update(0.0, [reading_at(van, 0.0, 5.0)])
  expect bank.remove(van)
  bus = bank.add()
  expect bus.slot == van.slot and bus != van

  readings = [reading_at(van, 1.0, 5.0), reading_at(bus, 1.0, 900.0), reading_at(van, 1.0, 900.0)]
  expect bank.update(1.0, readings).verdicts == [:unknown_track, :started, :unknown_track]
  expect not bank.has(van) and not bank.remove(van)
  expect bank.has(bus) and bank.size == 1
}

test "a steady turnover of tracks needs no more memory" {
  var bank = Bank.new()
  for _ in 0..100 { expect bank.remove(bank.add()) }
  expect bank.filters.states.size == 2  // One is the spare.
}

// A reading that's usually honest, and otherwise leaps, is badly dated or is broken.
fn any_reading(edit rng: random.Rng, track: TrackId, now: F64) -> Reading {
  time = now - 0.01 * rng.float()
  x = 100.0 * F64(track.serial) + 3.0 * time + 2.0 * rng.normal()
  honest = Reading { track, time, x, y: 2.0 * rng.normal(), accuracy: 0.5 + rng.float() }
  match rng.below(20) {
    0..=3 => Reading { ..honest, y: 1e4 * rng.normal() }
    4 => Reading { ..honest, time: now + 3.0 * rng.normal() }
    5 => Reading { ..honest, x: F64.nan() }
    6 => Reading { ..honest, accuracy: rng.normal() }
    else => honest
  }
}

// Takes random steps in a bank and in a Map of plain filters, and returns the verdicts it met.
fn compare_with_plain_filters(seed: Int, settings: Settings, steps: Size) -> Set<Verdict> {
  var rng = random.new(seed), bank = Bank.new(settings), model = Map<TrackId, Filter>()
  var ids = List<TrackId>(), seen = Set<Verdict>()
  for step in 0..steps {
    for _ in 0..rng.between(1, 3) {
      track = bank.add()
      expect not ids.has(track)
      ids.push(track)
      model[track] = Filter { serial: track.serial }
    }

    leaving = ids[rng.below(ids.size)]
    expect bank.remove(leaving) == (model.swap_remove(leaving) is not none)

    now = F64(step)
    count = rng.below(if rng.chance(0.3) { 4 } else { 4 * ids.size })
    readings = List.filled_by(count, _ => any_reading(edit rng, ids[rng.below(ids.size)], now))
    var expected = List<Verdict>()
    for reading in readings {
      (next, verdict) = plain.step(model.get(reading.track) else Filter {}, reading, now, settings)
      if model.has(reading.track) { model[reading.track] = next }
      expected.push(verdict)
    }

    expect bank.update(now, readings).verdicts == expected
    expect bank.size == model.size and Set.of(bank.tracks()) == Set.of(model.keys())
    for track in ids { expect bank.filter_of(track) == model.get(track) }
    seen.extend(expected)
  }

  seen
}

test "verdicts and states are the plain filter's exactly" (seed: u32, patience: u8) {
  clock_slack = [0.0, 2.0][seed % 2]
  settings = Settings { gate: 2.5, surprises_to_restart: 1 + patience % 4, clock_slack }
  _ = compare_with_plain_filters(seed, settings, 20)
}

test "a long comparison with the plain filter meets every verdict" {
  expect compare_with_plain_filters(1, Settings {}, 150) == Set.of(Verdict.all)
}

fn Bank.current(self, track: TrackId) -> Estimate { @estimate(track) else panic("no estimate") }

test "there's no estimate before the first reading or after removal" {
  var bank = Bank.new()
  van = bank.add()
  expect bank.has(van) and bank.estimate(van) is none and bank.last_seen(van) is none
  _ = bank.update(4.0, [reading_at(van, 4.0, 7.0)])
  expect bank.estimate(van) == Estimate {
    time: 4.0,
    x: 7.0,
    y: 0.0,
    vx: 0.0,
    vy: 0.0,
    position_error: 1.0,
    velocity_error: 30.0,
  }

  expect bank.remove(van)
  expect bank.estimate(van) is none and bank.forecast(van, 1.0) is none
}

test "a track coasts through a gap, just as it was forecast to" {
  Trip { bank: start, track: van, .. } = cruising()
  ahead = start.forecast(van, 5.0) else panic("no forecast")
  expect ahead.time == 25.0 and ahead.distance_to(250.0, 0.0) < 0.01
  expect ahead.position_error > 10.0 * start.current(van).position_error

  var bank = copy start
  for now in 21..=25 { _ = bank.update(F64(now), []) }
  expect bank.estimate(van) == ahead and bank.last_seen(van) == 20.0
}

test "every copy of a repeated message counts, if it's inside the gate" {
  (copies, expected, since) = each((1, (105.058, 3.18), 0.0), (100, (107.954, 0.399), 10.0))
  fixes =
    List.filled_by(10, i => Fix(F64(i), 10.0 * F64(i))) + List.filled(copies, Fix(10.0, 108.0))
  trip = Trip(fixes, Settings { surprises_must_agree: each(false, true) })
  expect trip.times_of(:corrected).count(time => time == 10.0) == copies
  expect x_and_error(trip.estimate()) == expected

  pass = trip.pass(0.0, 0.0)
  expect (pass.since, pass.until) == (since, 10.0)
}

test "a leap leaves the estimate where no reading at all would" (seed: u32) {
  var rng = random.new(seed)
  Trip { bank: start, track: van, .. } = cruising()
  var leaped = copy start, quiet = copy start
  leap = reading_at(van, 20.0 + rng.float(), 230.0 + 10.0.pow(14.0 * rng.float()))
  expect leaped.update(21.0, [leap]).rejected() == [0]
  _ = quiet.update(21.0, [])
  expect leaped.estimate(van) == quiet.estimate(van)
}

test "good readings bring back a track that leaps have restarted, though a near one takes longer" {
  // A restarted track's gate is wide, so it takes the way back from a near leap for a velocity.
  (leap, expected) = each(
    (5000.0, "outlier outlier restarted"),
    (300.0, "outlier outlier corrected outlier outlier restarted"),
  )

  Trip { bank: start, track: van, .. } = cruising()
  var bank = copy start
  on_road = List.filled_by(20, i => reading_at(van, F64(21 + i), 10.0 * F64(21 + i)))
  leaps = List.filled_by(3, i => Reading { ..on_road[i], y: [9e4, -7e4, leap][i] })
  expect bank.update(23.0, leaps).restarted() == [2]

  verdicts = bank.update(40.0, on_road[3..]).verdicts
  count = expected.words().count()
  expect verdicts[..count].map(verdict => verdict.name).join(" ") == expected
  expect verdicts[count..].all(verdict => verdict == :corrected)
  expect bank.current(van).distance_to(400.0, 0.0) < 0.1
}
