// Follows a fleet of 20,000 vehicles for an hour, as a caller would, and times the package's share.
//
// The readings come as one batch a second for the first half, and as ten for the second. A summary
// of the answers goes to standard output, so that two builds can be compared, and the times go to
// standard error. To try another load, pass a number of vehicles and a number of seconds.

import motion { Bank, Estimate, Reading, TrackId }
import random

const map_size = 50_000.0

type Vehicle { track: TrackId, x: F64, y: F64, vx: F64, vy: F64, silent_until: Int = 0 }

type Fleet { rng: random.Rng, vehicles: List<Vehicle> = [] }

fn Fleet.new_vehicle(edit self, track: TrackId) -> Vehicle {
  Vehicle {
    track,
    x: map_size * @rng.float(),
    y: map_size * @rng.float(),
    vx: 10.0 * @rng.normal(),
    vy: 10.0 * @rng.normal(),
  }
}

fn Fleet.anyone(edit self) -> Int { @rng.below(@vehicles.size) }

// Moves every vehicle on by a second. One in a thousand jumps, and as many fall silent.
fn Fleet.drive(edit self, second: Int) {
  for edit vehicle in @vehicles {
    (kick_x, kick_y) = @rng.normal32_pair()
    vehicle.x += vehicle.vx
    vehicle.y += vehicle.vy
    vehicle.vx = 0.995 * vehicle.vx + F64(kick_x)
    vehicle.vy = 0.995 * vehicle.vy + F64(kick_y)
  }

  for _ in 0..@vehicles.size / 1000 {
    (jumper, quiet) = (@anyone(), @anyone())
    @vehicles[jumper].x = map_size * @rng.float()
    @vehicles[jumper].y = map_size * @rng.float()
    @vehicles[quiet].silent_until = second + 60
  }
}

// What a vehicle sends, this far into the second.
fn reading_of(edit rng: random.Rng, vehicle: Vehicle, second: Int, fraction: F64) -> Reading {
  accuracy = 2.0 + 8.0 * rng.float()
  (jitter_x, jitter_y) = rng.normal32_pair()
  honest = Reading {
    track: vehicle.track,
    time: F64(second) + fraction,
    x: vehicle.x + vehicle.vx * fraction + accuracy * F64(jitter_x),
    y: vehicle.y + vehicle.vy * fraction + accuracy * F64(jitter_y),
    accuracy,
  }

  match rng.below(200) {
    0..=3 => Reading { ..honest, x: map_size * rng.float(), y: map_size * rng.float() }
    4 => Reading { ..honest, time: honest.time - 10.0 }
    5 => Reading { ..honest, x: F64.nan() }
    else => honest
  }
}

// Fills each batch with the readings from its part of the second.
fn Fleet.send(edit self, second: Int, edit batches: [List<Reading>]) {
  for edit batch in batches { batch.clear() }

  // With 6% of the fleet silent, this makes 90% of it report.
  for vehicle in @vehicles {
    if second < vehicle.silent_until or not @rng.chance(0.955) { continue }
    at = @rng.below(batches.size)
    for _ in 0..1 + Int(@rng.chance(0.01)) {
      fraction = (F64(at) + @rng.float()) / F64(batches.size)
      batches[at].push(reading_of(edit @rng, vehicle, second, fraction))
    }
  }

  for edit batch in batches { @rng.shuffle(edit batch) }
}

// Uses every field, so that the compiler can't leave any out.
inline fn total_of(estimate: Estimate?) -> F64 {
  Estimate { time, x, y, vx, vy, position_error, velocity_error } = estimate else return 0.0
  (time + x) + (y + vx) + (vy + position_error + velocity_error)
}

fn read_estimates(bank: Bank, tracks: [TrackId]) -> F64 {
  var total = 0.0
  for track in tracks {
    total += total_of(bank.estimate(track)) + total_of(bank.forecast(track, 5.0))
  }

  total
}

fn read_history(bank: Bank, track: TrackId, fraction: F64) -> F64 {
  points = bank.history(track) else return 0.0
  first = (points.first() else return 0.0).estimate.time
  time = first + fraction * (points[points.size - 1].estimate.time - first)
  points.sum(point => total_of(point.estimate)) + total_of(bank.smoothed_at(track, time))
}

table Part {
  dense_batches
  sparse_batches
  lists
  estimates
  histories
  turnover
}

type Stopwatch { spent: List<Duration> = List.filled(Part.all.size, 0s) }

fn Stopwatch.time<T>(edit self, what: Part, work: fn() -> T) -> T {
  start = Clock.monotonic()
  answer = work()
  @spent[Int(what)] += Clock.monotonic() - start
  answer
}

fn main() {
  numbers = Env.args().map(arg => Size.of(arg.to_int() else -1) else panic("not a count"))
  (size, seconds) = (numbers.get(0) else 20_000, numbers.get(1) else 3600)
  var bank = Bank.new(), fleet = Fleet { rng: random.new(1) }, watch = Stopwatch {}
  var tracks = List.filled_by(size, _ => bank.add())
  fleet.vehicles = tracks.map(track => fleet.new_vehicle(track))

  var batches = List.filled(1, List<Reading>())
  var accepted = 0, rejected = 0, restarted = 0, estimates = 0.0, histories = 0.0
  for second in 0..seconds {
    if second == seconds / 2 { batches = List.filled(10, List<Reading>()) }
    fleet.drive(second)
    for _ in 0..size / 1000 {
      at = fleet.anyone()
      tracks[at] = watch.time(:turnover, () => {
        _ = bank.remove(tracks[at])
        bank.add()
      })

      fleet.vehicles[at] = fleet.new_vehicle(tracks[at])
    }

    fleet.send(second, edit batches)
    for at, batch in batches {
      now = F64(second) + F64(at + 1) / F64(batches.size)
      kind = if batches.size == 1 { Part.dense_batches } else { Part.sparse_batches }
      report = watch.time(kind, () => bank.update(now, batch))
      lists = watch.time(:lists, () => (report.accepted(), report.rejected(), report.restarted()))
      accepted += lists.0.sum()
      rejected += lists.1.sum()
      restarted += lists.2.size
    }

    estimates += watch.time(:estimates, () => read_estimates(bank, tracks))
    picks = List.filled_by(size.ceil_div(100), _ => (tracks[fleet.anyone()], fleet.rng.float()))
    histories += watch.time(:histories, () => {
      picks.sum(((track, fraction)) => read_history(bank, track, fraction))
    })
  }

  Console.print("{accepted} {rejected} {restarted} {estimates} {histories}")
  for what in Part.all { Log.line("{what} {watch.spent[Int(what)].ms()} ms") }
  Log.line("total {watch.spent.sum(time => time.micros()) / 1000} ms")
}
