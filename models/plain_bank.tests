import random
import ../tests/extremes { any_scale, any_valid_number }

// A real bank and a plain one that are given the same calls. `ids` includes the removed ones.
type Pair { bank: Bank, model: PlainBank, ids: List<TrackId> = [] }

fn Pair.new(settings: Settings) -> Pair {
  Pair { bank: Bank.new(settings), model: PlainBank.new(settings) }
}

fn Pair.add(edit self) {
  track = @bank.add()
  @model.add(track)
  @ids.push(track)
}

fn Pair.remove(edit self, track: TrackId) {
  _ = @bank.remove(track)
  @model.remove(track)
}

fn Pair.update(edit self, now: Time, readings: [Reading]) {
  expect @bank.update(now, readings).verdicts == @model.update(now, readings)
}

fn Pair.compare(self, track: TrackId, time: Time) { expect @model.agrees_with(@bank, track, time) }

fn Pair.compare_pass(self, track: TrackId, x: F64, y: F64) {
  expect @model.agrees_on_pass(@bank, track, x, y)
}

// Half of the times are whole seconds, so some are ties. A fifth of the readings leap, and as many
// are vague.
fn any_reading(edit rng: random.Rng, track: TrackId, now: F64) -> Reading {
  time = if rng.chance(0.5) { now } else { now - rng.float() }
  y = if rng.chance(0.2) { 1e4 * rng.normal() } else { rng.normal() }
  x = if rng.chance(0.02) { F64.nan() } else { 9.0 * time + rng.normal() }
  accuracy = 1.0 + rng.float() * if rng.chance(0.2) { 1e4 } else { 1.0 }
  Reading { track, time, x, y, accuracy }
}

test "a changing fleet gets the plain bank's answers" (seed: u32, history_size: u8) {
  var rng = random.new(seed)
  var pair = Pair.new(Settings {
    history_size: history_size % 50,
    surprises_to_restart: rng.between(1, 3),
    surprises_must_agree: each(false, true),
    surprises_to_give_up: 1 + seed % 5,
  })

  for _ in 0..rng.between(1, 24) { pair.add() }
  for second in 0..25 {
    now = F64(second)
    if rng.chance(0.2) { pair.remove(pair.ids[rng.below(pair.ids.size)]) }
    if rng.chance(0.2) { pair.add() }
    readings = List.filled_by(
      rng.below(4 * pair.ids.size),
      _ => any_reading(edit rng, pair.ids[rng.below(pair.ids.size)], now),
    )

    pair.update(now, readings)
    pair.compare(pair.ids[rng.below(pair.ids.size)], now + 1.0 - 20.0 * rng.float())
  }

  for track in pair.ids {
    pair.compare(track, 20.0)
    pair.compare_pass(track, 250.0 * rng.float(), [3.0, 1e4][rng.below(2)] * rng.normal())
  }
}

test "a history of any size is the plain bank's after every reading" {
  // A crowd's readings go through the lanes, and a lone track's don't.
  crowd = each(1, 9)
  history_size = each(0, 1, 2, 3, 6, 7, 8, 27, 28, 31, 32, 33, 37, 38, 41, 90, 1 << 56)
  var rng = random.new(history_size)
  var pair = Pair.new(Settings { history_size, surprises_to_restart: 1 + history_size % 2 })
  for _ in 0..crowd { pair.add() }
  for second in 0..130 {
    pair.compare(pair.ids[0], F64(second - rng.below(min(history_size, second) + 3)))
    pair.update(F64(second), pair.ids.map(id => any_reading(edit rng, id, F64(second))))
  }
}

test "a history with many restarts from rivals is the plain bank's after every reading" {
  crowd = each(1, 9)
  history_size = each(1, 2, 3, 7, 32, 33, 41, 1 << 56)
  var rng = random.new(history_size), y = 0.0
  var pair =
    Pair.new(Settings { history_size, surprises_to_restart: 2, surprises_must_agree: true })
  for _ in 0..crowd { pair.add() }
  for second in 0..260 {
    // At first, every accepted reading is a restart.
    if (second < 90 and second % 2 == 1) or (second >= 90 and rng.chance(0.15)) { y += 1e4 }
    time = F64(second)
    pair.update(time, pair.ids.map(track => Reading {
      track,
      time,
      x: 9.0 * time + rng.normal(),
      y,
      accuracy: 1.0,
    }))

    pair.compare(pair.ids[0], time - 40.0 * rng.float())
  }

  // The slot's next track has none of those states.
  pair.remove(pair.ids[0])
  pair.add()
  pair.update(260.0, [any_reading(edit rng, pair.ids[crowd], 260.0)])
  pair.compare(pair.ids[crowd], 260.0)
}

test "a shuttle's passes are the plain bank's, however nearly they tie" (seed: u32) {
  var rng = random.new(seed), pair = Pair.new(Settings {})
  pair.add()
  track = pair.ids[0]
  wobble = [0.0, 1e-7, 1e-6, 1e-5][rng.below(4)]
  pair.update(300.0, List.filled_by(30, i => {
    stop = F64((i % 6 - 3).abs())
    y = 60.0 * stop + wobble * rng.normal()
    Reading { track, time: 10.0 * F64(i), x: 80.0 * stop, y, accuracy: 4.0 }
  }))

  for _ in 0..10 {
    pair.compare_pass(track, 240.0 * rng.float(), 180.0 * rng.float())
  }
}

test "extreme settings and readings get the plain bank's answers" (seed: u32) {
  surprises_must_agree = each(false, true)
  var rng = random.new(seed)
  for _ in 0..5 {
    var pair = Pair.new(Settings {
      velocity_drift: any_scale(edit rng),
      start_speed: any_scale(edit rng),
      gate: any_scale(edit rng),
      surprises_must_agree,
    })

    pair.add()
    track = pair.ids[0]
    var times = List.filled_by(rng.below(50), _ => any_valid_number(edit rng))
    times.sort_by(time => time)
    pair.update(1e15, times.map(time => Reading {
      track,
      time,
      x: if rng.chance(0.5) { 0.0 } else { any_valid_number(edit rng) },
      y: if rng.chance(0.5) { 0.0 } else { -0.0 },
      accuracy: any_scale(edit rng),
    }))

    for _ in 0..3 { pair.compare(track, any_valid_number(edit rng)) }
    pair.compare_pass(track, any_valid_number(edit rng), any_valid_number(edit rng))
  }
}
