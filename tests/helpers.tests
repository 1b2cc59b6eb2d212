// What the tests share: short ways to write readings, and banks to send them to.

import ../cursors
import ../filter { Filter }
import ../filters { Filters }
import ../motion { Bank, Estimate, HistoryPoint, Pass, Reading, Rival, Settings, TrackId, Verdict }
import ../trails { Trails }

// The track of a filter that's in no bank.
pub const lone = TrackId { slot: 0, serial: 1 }

pub fn reading_at(track: TrackId, time: F64, x: F64, y: F64 = 0.0, accuracy: F64 = 1.0) -> Reading {
  Reading { track, time, x, y, accuracy }
}

// A reading for whichever tracks a Trip or a Crowd has. Unlike one from `reading_at`, it's ± 4
// unless it says otherwise.
pub data Fix { time: F64, x: F64, y: F64, accuracy: F64 }

pub fn Fix.new(time: F64, x: F64, y: F64 = 0.0, accuracy: F64 = 4.0) -> Fix {
  Fix { time, x, y, accuracy }
}

fn Fix.reading(self, track: TrackId) -> Reading { reading_at(track, @time, @x, @y, @accuracy) }

pub fn fixes_at(times: [F64], x: F64) -> List<Fix> { times.map(time => Fix(time, x)) }

// An object stands still, and reports each second from time 0 to 9.
pub fn parked(x: F64 = 0.0, y: F64 = 0.0) -> List<Fix> {
  List.filled_by(10, i => Fix(F64(i), x, y))
}

// A van goes east until time 20, and then north. The reading at 23 restarts its track.
pub const sharp_turn: List<Fix> =
  List.filled_by(31, i => Fix(F64(i), 20.0 * F64(min(i, 20)), 20.0 * F64(max(i - 20, 0))))

// The estimate of a track that has just started at a Fix.
pub fn at_rest(time: F64, x: F64) -> Estimate {
  Estimate { time, x, y: 0.0, vx: 0.0, vy: 0.0, position_error: 4.0, velocity_error: 30.0 }
}

// To three places.
pub fn x_and_error(estimate: Estimate) -> (F64, F64) {
  (estimate.x.round_to(3), estimate.position_error.round_to(3))
}

// A bank with one track, and the time and verdict of each fix that it was sent.
pub data Trip { bank: Bank, track: TrackId, verdicts: List<(F64, Verdict)> = [] }

pub fn Trip.new(fixes: [Fix], settings: Settings = Settings {}) -> Trip {
  var bank = Bank.new(settings)
  track = bank.add()
  var trip = Trip { bank, track }
  trip.drive(fixes)
  trip
}

// Sends each fix by itself, at its own time.
pub fn Trip.drive(edit self, fixes: [Fix]) {
  for fix in fixes {
    report = @bank.update(fix.time, [fix.reading(@track)])
    @verdicts.push((fix.time, report.verdicts[0]))
  }
}

pub fn Trip.times_of(self, wanted: Verdict) -> List<F64> {
  @verdicts.filter_map(((time, verdict)) => if verdict == wanted { time } else { none })
}

pub fn Trip.estimate(self) -> Estimate { @bank.estimate(@track) else panic("no estimate") }

pub fn Trip.history(self) -> List<HistoryPoint> { @bank.history(@track) else panic("no track") }

pub fn Trip.at(self, time: F64) -> Estimate {
  @bank.smoothed_at(@track, time) else panic("no smoothed estimate")
}

pub fn Trip.pass(self, x: F64, y: F64) -> Pass {
  @bank.closest_pass(@track, x, y) else panic("no pass")
}

// The track has moved along x at 10 a second, until time 20.
pub fn cruising() -> Trip {
  var trip = Trip([])
  readings = List.filled_by(21, i => reading_at(trip.track, F64(i), 10.0 * F64(i)))
  _ = trip.bank.update(20.0, readings)
  trip
}

// Tracks that all get the same readings.
pub data Crowd { bank: Bank, tracks: List<TrackId>, is_batched: Bool }

// A test that calls this runs for a crowd, whose readings go through the lanes, and for a lone
// track, whose readings don't. Each gets them in one batch, and one at a time.
pub fn Crowd.new(fixes: [Fix], settings: Settings = Settings {}) -> Crowd {
  var bank = Bank.new(settings)
  tracks = List.filled_by(each(1, 9), _ => bank.add())
  var crowd = Crowd { bank, tracks, is_batched: each(false, true) }
  if fixes.last() is some(last) { _ = crowd.send(last.time, fixes) }
  crowd
}

// Returns the names of the verdicts, which have to be the same for every track.
pub fn Crowd.send(edit self, now: F64, fixes: [Fix]) -> Text {
  var names = List<Text>()
  for batch in fixes.chunks(if @is_batched { fixes.size } else { 1 }) {
    readings = batch.flat_map(fix => @tracks.map(track => fix.reading(track)))
    for verdicts in @bank.update(now, readings).verdicts.chunks(@tracks.size) {
      expect verdicts.all(verdict => verdict == verdicts[0])
      names.push(verdicts[0].name)
    }
  }

  names.join(" ")
}

// A step that's far outside a parked track's gate.
pub const leap = (1000.0, 4.0)

// Sends each x and accuracy, a second apart from time 10.
pub fn Crowd.follow(edit self, steps: [(F64, F64)]) -> Text {
  fixes = List.filled_by(steps.size, i => Fix(F64(10 + i), steps[i].0, accuracy: steps[i].1))
  @send(F64(9 + steps.size), fixes)
}

pub fn Crowd.estimate(self) -> Estimate { @bank.estimate(@tracks[0]) else panic("no estimate") }

// It has to be the same for every track.
pub fn Crowd.rival(self) -> Rival? {
  expect @tracks.all(track => @bank.rival(track) == @bank.rival(@tracks[0]))
  @bank.rival(@tracks[0])
}

// What a bank holds, for tests of the code below it.
pub data Parts { filters: Filters, trails: Trails, tracks: List<TrackId> }

// Each track begins as `first`, but with a serial of its own.
pub fn Parts.new(count: Size, first: Filter) -> Parts {
  var parts = Parts {
    filters: Filters {},
    trails: Trails.new(Settings {}.history_size),
    tracks: [],
  }

  parts.trails.add_slot()  // For the spare.
  for serial in 1..=count {
    parts.trails.add_slot()
    slot = parts.filters.add_slot()
    parts.filters.set(slot, Filter { ..first, serial }, cursors.empty)
    parts.tracks.push(TrackId { slot, serial })
  }

  parts
}
