import random

test "removing any neighbor leaves a history alone, in the ring or in an archive" {
  var bank = Bank.new(motion.Settings { history_size: each(4, 32, 45) })
  tracks = List.filled_by(3, _ => bank.add())
  for second in 0..50 {
    time = F64(second)
    _ = bank.update(time, tracks.map(track => Reading {
      track,
      time,
      x: time * F64(track.serial),
      y: 0.0,
      accuracy: 1.0,
    }))
  }

  before = bank.history(tracks[1])
  question = Question { track: tracks[1], ahead: 5.0, time: 48.5, x: 95.0, y: 3.0 }
  remove_a_neighbor(edit bank, tracks[each(0, 2)], question)
  expect bank.history(tracks[1]) == before
}

// A reading for each track, which moves along x at 10 a second.
fn readings_at(tracks: [TrackId], time: F64) -> List<Reading> {
  tracks.map(track => Reading { track, time, x: 10.0 * time, y: 0.0, accuracy: 1.0 })
}

// Nine tracks, which is enough for the lanes, that have been followed until time 39.
fn cruising(settings: Settings) -> (Bank, List<TrackId>) {
  var bank = Bank.new(settings)
  tracks = List.filled_by(9, _ => bank.add())
  for second in 0..40 {
    _ = bank.update(F64(second), readings_at(tracks, F64(second)))
  }

  (bank, tracks)
}

test "a batch's last reading changes the answers just when it's accepted" {
  (y, surprises_to_restart, verdict) = each(
    (1.0, 3, motion.Verdict.corrected),
    (900.0, 3, motion.Verdict.outlier),
    (900.0, 1, motion.Verdict.restarted),
  )

  (start, tracks) = cruising(Settings { surprises_to_restart })
  var bank = copy start, readings = readings_at(tracks, 40.0)
  readings[8].y = y
  question = Question { track: tracks[8], ahead: 5.0, time: 39.5, x: 395.0, y: 3.0 }
  Comparison { report, without } = compare_last_reading(edit bank, 40.0, readings, question)
  expect report.verdicts[8] == verdict
  expect (answers(bank, question) != answers(without, question)) == verdict.is_accepted
}

test "a restart is marked, and leaves the points before it as they were" {
  (start, tracks) = cruising(Settings { surprises_to_restart: 1, history_size: each(8, 41) })
  var bank = copy start
  leaps = (readings_at(tracks, 40.0) + readings_at(tracks, 41.0)).map(reading => Reading {
    ..reading,
    y: 900.0,
  })

  expect carry_on_after_a_restart(edit bank, 41.0, leaps).verdicts[0] == :restarted

  (before, after) = (start.history(tracks[0]) else [], bank.history(tracks[0]) else [])
  expect after.last_items(2).map(point => point.is_start) == [true, false]
  expect after[..after.size - 2] == before.last_items(bank.settings.history_size - 2)
}

test "a track in the lanes ends up as it would alone, while its neighbors move on" {
  (start, tracks) = cruising(Settings {})
  var bank = copy start
  question = Question { track: tracks[3], ahead: 5.0, time: 39.5, x: 395.0, y: 3.0 }
  alone = compare_own_readings(edit bank, 40.0, readings_at(tracks, 40.0), question)
  expect answers(bank, question) == answers(alone, question) and alone.last_seen(tracks[3]) == 40.0
  expect bank.last_seen(tracks[4]) == 40.0 and alone.last_seen(tracks[4]) == 39.0
}

test "a good reading is used, and a restart leaves a moving track at rest on its reading" {
  (start, tracks) = cruising(Settings { surprises_to_restart: 1 })
  var bank = copy start
  good = readings_at(tracks, 40.0)[0]
  expect send_one_reading(edit bank, 40.0, good) == :corrected
  expect send_one_reading(edit bank, 45.0, Reading { ..good, y: 900.0 }) == :restarted
  expect bank.estimate(good.track) is some(found)
    and (found.time, found.x, found.y, found.vx, found.vy) == (45.0, 400.0, 900.0, 0.0, 0.0)
}

test "a jump restarts its track after any number of vague readings" {
  (start, tracks) = cruising(Settings {})
  var bank = copy start
  leap = Reading { ..readings_at(tracks, 40.0)[0], y: 900.0 }
  vague = List.filled(each(0, 1, 200), Reading { ..leap, accuracy: 2000.0 })
  readings = [leap] + vague + [leap] + vague + [leap]
  expect follow_a_jump(edit bank, 40.0, readings).restarted() == [readings.size - 1]
}

test "a rival is always the twin that's given its readings, and so is a restarted track" (
  seed: u32,
) {
  var rng = random.new(seed), y = 0.0
  settings = Settings {
    surprises_must_agree: true,
    surprises_to_restart: rng.between(1, 4),
    surprises_to_give_up: rng.between(1, 6),
  }

  var bank = Bank.new(settings), twin = Twin.new(settings)
  track = bank.add()
  for second in 0..60 {
    if rng.chance(0.3) { y = 3000.0 * rng.normal() }
    time = F64(second - rng.below(3))
    accuracy = if rng.chance(0.2) { 5000.0 } else { 4.0 }
    reading = Reading { track, time, x: 20.0 * time + rng.normal(), y, accuracy }
    if keep_a_twin(edit bank, F64(second), reading, edit twin) == :restarted {
      expect bank.estimate(track) == twin.bank.estimate(twin.track)
    }

    if bank.rival(track) is some(rival) { expect rival.readings == twin.readings }
  }
}

test "a rival changes no answer until its track restarts" {
  (start, tracks) = cruising(Settings { surprises_must_agree: true })
  var bank = copy start
  count = each(1, 2, 3)
  readings = List.filled_by(count, i => readings_at(tracks, F64(40 + i))).flat_map(batch => {
    batch.map(reading => Reading { ..reading, y: 900.0 })
      + batch.map(reading => Reading { ..reading, accuracy: 2000.0 })
  })

  question = Question { track: tracks[4], ahead: 5.0, time: 39.5, x: 395.0, y: 3.0 }
  without = compare_accepted_readings(edit bank, 43.0, readings, question).without
  expect (answers(bank, question) == answers(without, question)) == (count < 3)
}
