// Times the bank beside plain filters on simulated fleets, and panics if their answers ever
// differ. With --agree, surprises must agree. With --passes, it times `closest_pass` beside
// `history` instead.

import random
import ./motion { Bank, Reading, Settings, TrackId }
import ./models/plain_bank { PlainBank }

const day = 86_400

// `share` is the chance that a track has a reading in a batch.
data Load { tracks: Size, share: F64, is_shuffled: Bool, history_size: Size }

fn batch_at(edit rng: random.Rng, load: Load, tracks: [TrackId], now: F64) -> List<Reading> {
  var readings = List<Reading>()
  for track in tracks {
    if not rng.chance(load.share) { continue }
    leap = if rng.chance(0.02) { 1e4 } else { 0.0 }
    x = 10.0 * now + rng.normal() + leap
    readings.push(Reading { track, time: now, x, y: rng.normal(), accuracy: 1.0 })
  }

  if load.is_shuffled { rng.shuffle(edit readings) }
  readings
}

// The median, since a shared machine stalls now and then.
fn typical(take nanoseconds: List<F64>) -> Text {
  nanoseconds.sort_by(time => time)
  nanoseconds[nanoseconds.size / 2].to_fixed(1).pad_start(9)
}

fn measure(load: Load, batches: Size, surprises_must_agree: Bool) -> Text {
  settings = Settings { history_size: load.history_size, surprises_must_agree }
  var rng = random.new(1), bank = Bank.new(settings)
  tracks = List.filled_by(load.tracks, _ => bank.add())
  var model = PlainBank.new(settings)
  for track in tracks { model.add(track) }

  var plain_times = List<F64>(), bank_times = List<F64>()
  for second in 0..batches {
    readings = batch_at(edit rng, load, tracks, F64(second))
    start = Clock.monotonic()
    expected = model.update(F64(second), readings)
    middle = Clock.monotonic()
    report = bank.update(F64(second), readings)
    end = Clock.monotonic()

    if report.verdicts != expected { panic("the verdicts differ in batch {second}") }
    for _ in 0..20 {
      track = tracks[rng.below(tracks.size)]
      time = F64(second) - 40.0 * rng.float()
      if not model.agrees_with(bank, track, time) { panic("a track differs in batch {second}") }
    }

    plain_times.push((middle - start).float_seconds() * 1e9 / F64(readings.size))
    bank_times.push((end - middle).float_seconds() * 1e9 / F64(readings.size))
  }

  typical(plain_times) + typical(bank_times)
}

// Follows a van that circles or is parked, with a reading a second, and asks about places near it.
fn measure_passes(history_size: Size, speed: F64) -> Text {
  settings = Settings { history_size }
  var rng = random.new(1), bank = Bank.new(settings), model = PlainBank.new(settings)
  track = bank.add()
  model.add(track)
  radius = 100.0 * speed
  readings = List.filled_by(day + 1000, second => {
    time = F64(second)
    x = radius * (time / 100.0).cos() + 4.0 * rng.normal()
    y = radius * (time / 100.0).sin() + 4.0 * rng.normal()
    Reading { track, time, x, y, accuracy: 4.0 }
  })

  now = F64(readings.size)
  if bank.update(now, readings).verdicts != model.update(now, readings) {
    panic("the verdicts differ")
  }

  // A short history is read many times over, so that it outlasts a tick of the clock.
  calls = day / history_size
  var history_times = List<F64>(), pass_times = List<F64>()
  for _ in 0..25 {
    Reading { x, y, .. } = readings[readings.size - 1 - rng.below(history_size)]
    var points = 0, passes = 0
    start = Clock.monotonic()
    for _ in 0..calls { points += bank.history(track)?.size else 0 }
    middle = Clock.monotonic()
    for call in 0..calls {
      passes += Int(
        bank.closest_pass(track, x + F64(call % 9), y) is some(pass) and pass.time > 0.0
      )
    }

    end = Clock.monotonic()
    if points != day or passes != calls { panic("a history or a pass is missing") }
    if not model.agrees_on_pass(bank, track, x, y) { panic("a pass differs") }
    history_times.push((middle - start).float_seconds() * 1e9 / F64(day))
    pass_times.push((end - middle).float_seconds() * 1e9 / F64(day))
  }

  typical(history_times) + typical(pass_times)
}

fn print_passes() {
  Console.print("Nanoseconds a point")
  Console.print("  points   speed  history     pass")
  for history_size in [32, day] {
    for speed in [0.0, 10.0] {
      label = history_size.text().pad_start(8) + "{speed}".pad_start(8)
      Console.print(label + measure_passes(history_size, speed))
    }
  }
}

fn main() {
  if Env.args().any(arg => arg == "--passes") {
    print_passes()
    return
  }

  is_quick = Env.args().any(arg => arg == "--quick")
  must_agree = Env.args().any(arg => arg == "--agree")
  Console.print("Nanoseconds a reading")
  Console.print("  tracks reporting    order history    plain     bank")
  for tracks in [2_000, 10_000, 100_000] {
    for (share, is_shuffled) in [(0.9, false), (0.9, true), (0.1, true)] {
      for history_size in [0, 32] {
        order = if is_shuffled { "random" } else { "by id" }
        cells = [tracks.text(), "{(100.0 * share).round()}%", order, history_size.text()]
        label = cells[0].pad_start(8)
          + cells[1].pad_start(10)
          + cells[2].pad_start(9)
          + cells[3].pad_start(8)
        batches = if is_quick { 40 } else if tracks > 10_000 { 100 } else { 800 }
        load = Load { tracks, share, is_shuffled, history_size }
        Console.print(label + measure(load, batches, must_agree))
      }
    }
  }
}
