// Smooths the noisy positions of many moving objects, with a Kalman filter for each.
//
// Add a track for each object, pass each batch of readings to `update`, and read the estimates.
// Positions are on a plane, in any one unit of length, and times are in seconds.

pub module

// Every index and conversion in the package has to be proved safe.
must only panic explicitly

import ./batch
import ./cursors
import ./estimate
import ./filter { Filter }
import ./filters { Filters, spare }
import ./history
import ./inputs { max_magnitude }
import ./kalman { State }
import ./passes
import ./models/plain { Replay }
import ./report
import ./snapshot { Snapshot }
import ./trails { Trail, Trails }

pub type Count = inputs.Count
pub type Reading = inputs.Reading
pub type Scale = inputs.Scale
pub type Seconds = inputs.Seconds
pub type Settings = inputs.Settings
pub type Time = inputs.Time
pub type TrackId = inputs.TrackId
pub type Estimate = estimate.Estimate
pub type Rival = estimate.Rival
pub type HistoryPoint = history.HistoryPoint
pub type Pass = passes.Pass
pub type Report = report.Report
pub type Verdict = report.Verdict

// A track keeps one slot for life. The first slot is a spare, which no track gets.
pub type Bank {
  pub readonly settings: Settings,
  // The number of tracks.
  pub readonly size: Size = 0,
  // As given to the last update.
  pub readonly now: Time = 0.0,
  filters: Filters = Filters {},
  trails: Trails,
  vacant_slots: List<Size> = [],
  // No two tracks ever get the same serial, so an old id can't match its slot's next track.
  last_serial: Size = 0,
}
  claim @snapshot().is_sound(@settings)
  claim every slot: Size { @snapshot().at(slot).is_in_order(@settings) }
  claim every tag in @filters.tags { tag.serial.abs() <= @last_serial }
  claim @size == @filters.track_count()
  // No slot is handed out while a track is in it.
  claim every slot in @vacant_slots {
    spare < slot < @filters.tags.size
      and @filters.tags[slot].serial == 0
      and @trails.is_vacant(slot)
  }
  claim every i in 0..@vacant_slots.size {
    every j in 0..i { @vacant_slots[i] != @vacant_slots[j] }
  }

pub fn Bank.new(settings: Settings = Settings {}) -> Bank {
  claim identical(result.settings, settings) and result.size == 0
  claim never panics
  claim terminates

  var trails = Trails.new(settings.history_size)
  trails.add_slot()  // For the spare.
  Bank { settings, trails }
}

// Adds a track, which starts at its first valid reading.
pub fn Bank.add(edit self) -> TrackId {
  claim @has(result) and not (old self).has(result) and @size == old @size + 1
  claim result.serial == @last_serial and @last_serial > old @last_serial
  claim every other: TrackId { other == result or @is_undisturbed(other, old self) }
  claim terminates

  slot = @vacant_slots.pop() else { @add_slot() }
  @last_serial += 1
  @filters.set(slot, Filter { serial: @last_serial }, cursors.empty)
  @size += 1
  TrackId { slot, serial: @last_serial }
}

fn Bank.add_slot(edit self) -> Size {
  claim spare < result < @filters.tags.size and @filters.tags[result].serial == 0
  claim @trails.is_vacant(result) and every slot in @vacant_slots { slot != result }
  claim every track: TrackId { @is_undisturbed(track, old self) }

  @trails.add_slot()
  @filters.add_slot()
}

// Forgets a track. Returns false if it had already been removed.
pub fn Bank.remove(edit self, track: TrackId) -> Bool {
  claim result == (old self).has(track) and not @has(track)
  claim @size == old @size - Int(result) and @last_serial == old @last_serial
  claim every other: TrackId { other == track or @is_undisturbed(other, old self) }
  claim never panics
  claim terminates

  if not @has(track) { return false }
  @filters.set(track.slot, Filter {}, cursors.empty)
  @trails.vacate(track.slot)
  @vacant_slots.push(track.slot)
  @size -= 1
  true
}

pub fn Bank.has(self, track: TrackId) -> Bool {
  claim never panics
  claim terminates

  @filters.has(track)
}

fn Bank.filter_of(self, track: TrackId) -> Filter? {
  if @has(track) { @filters.get(track.slot) } else { none }
}

// Applies a batch of readings, as if one at a time in the order given. A track may have any number
// of them. Take `now` from your own clock, and never from the readings, since it's what shows a
// timestamp to be wrong.
pub fn Bank.update(edit self, now: Time, readings: [Reading]) -> Report {
  spec replay = Replay { readings, now, settings: old @settings }

  // Every verdict and every filter is what plain filters give, taking one reading at a time.
  claim result.verdicts.size == readings.size
  claim every position, reading in readings {
    result.verdicts[position] == replay.verdict(position, (old @filters).at(reading.track.slot))
  }

  claim every track: TrackId {
    if (old self).filter_of(track) is some(first) {
      identical(@filter_of(track), some(replay.filter_after(readings.size, track.slot, first)))
    } else {
      not @has(track)
    }
  }

  // Each trail gains a point for each of its own accepted readings, and is otherwise untouched.
  claim every slot: Size {
    @snapshot().at(slot).has_reached(replay, readings.size, slot, (old self).snapshot().at(slot))
  }

  claim every track: TrackId { @has(track) == (old self).has(track) }
  claim identical((@now, @settings), (now, old @settings)) and @last_serial == old @last_serial
  claim never panics
  claim terminates

  @now = now
  verdicts = batch.run(edit @filters, edit @trails, readings, now, @settings)
  prove every slot: Size { @snapshot().at(slot).is_in_order(@settings) } by {
    @snapshot().at(slot).stays_in_order(replay, slot, (old self).snapshot().at(slot))
  }

  Report { verdicts }
}

// Where the object is as of the last update, or of its last accepted reading if that's later. It's
// none if the track has been removed, or hasn't had a valid reading yet.
pub fn Bank.estimate(self, track: TrackId) -> Estimate? {
  claim identical(result, @forecast(track, 0.0))
  claim never panics
  claim terminates

  @forecast(track, 0.0)
}

// Where the object will be this many seconds after its estimate, if it keeps its velocity.
pub fn Bank.forecast(self, track: TrackId, ahead: Seconds) -> Estimate? {
  // It's the plain filter's prediction.
  claim identical(
    result,
    if @filter_of(track) is some(found) and found.is_started {
      estimate.of_state(
        plain.predicted(found.state, max(@now, found.state.time) + ahead, @settings)
      )
    } else {
      none
    },
  )
  claim never panics
  claim terminates

  @forecast_from(try @state_of(track), ahead)
}

inline fn Bank.forecast_from(self, state: State, ahead: Seconds) -> Estimate {
  // The state is ahead of `now` if its reading used the slack, or the caller's clock was set back.
  estimate.of_state(state.predicted(max(@now, state.time) + ahead, @settings))
}

// The estimate that the track would become if it restarted, which shows that its own is in doubt.
// It's as of the last update, or of the rival's last reading if that's later. It's none unless
// surprises must agree, and the track has had one since its count was last cleared.
pub fn Bank.rival(self, track: TrackId) -> Rival? {
  // It's the plain filter's rival.
  claim identical(
    result,
    if @settings.surprises_must_agree and @filter_of(track)?.rival is some(found) {
      time = max(@now, found.state.time) + 0.0
      Rival {
        estimate: estimate.of_state(plain.predicted(found.state, time, @settings)),
        readings: found.readings,
      }
    } else {
      none
    },
  )
  claim never panics
  claim terminates

  if not @settings.surprises_must_agree { return none }
  found = try @filter_of(track)?.rival
  Rival { estimate: @forecast_from(found.state, 0.0), readings: found.readings }
}

// The time of the track's last accepted reading, which shows how long it has been coasting.
pub fn Bank.last_seen(self, track: TrackId) -> F64? {
  claim identical(
    result,
    if @filter_of(track) is some(found) and found.is_started { found.state.time } else { none },
  )
  claim never panics
  claim terminates

  @state_of(track)?.time
}

fn Bank.state_of(self, track: TrackId) -> State? {
  if @filters.has_started(track) { @filters.states[track.slot] } else { none }
}

// An estimate for each of the track's last accepted readings, oldest first. Each uses the readings
// after it as well as those before, so it's better than the estimate that was given at the time.
pub fn Bank.history(self, track: TrackId) -> List<HistoryPoint>? {
  spec trail = @snapshot().at(track.slot).trail

  // It has each point that the trail stands for, smoothed by the ones after it as far as a start.
  claim (result is not none) == @has(track)
  claim if result is some(points) {
    points.size == trail.count() and every back in 0..points.size {
      identical(points[points.size - 1 - back], history.history_point(trail, back, @settings))
    }
  }

  claim never panics
  claim terminates

  if @has(track) { history.points(@trail_in(track.slot), @settings) } else { none }
}

// The same for any time since the history's first point, such as the middle of a gap. Past the last
// point it's a forecast, and strictly between a restart and the point before it, it's none. Each
// call smooths all the points after `time`, so use `history` to go through a long one.
pub fn Bank.smoothed_at(self, track: TrackId, time: Time) -> Estimate? {
  spec trail = @snapshot().at(track.slot).trail

  claim identical(
    result,
    if @has(track) { history.estimate_at(trail, time, 0, @settings) } else { none },
  )
  claim never panics
  claim terminates

  if @has(track) { history.smoothed_at(@trail_in(track.slot), time, @settings) } else { none }
}

// When the track's history came nearest to a place. Passes that are within 1e-6 of the nearest tie,
// and the earliest wins, unless it's farther than a point of the history. The object is taken to
// move straight and steadily from each point to the next, unless that's a restart. It's none if
// there are no points, or a number is NaN or beyond ±1e15.
pub fn Bank.closest_pass(self, track: TrackId, x: F64, y: F64) -> Pass? {
  spec points = @history(track) else []

  claim (result is not none) == (points.size > 0 and -1e15 <= x <= 1e15 and -1e15 <= y <= 1e15)
  claim if result is some(pass) { passes.is_closest(pass, points, x, y) }

  // The distance is that of the position it gives, and no point of the history is nearer.
  claim if result is some(pass) {
    identical(pass.distance, (pass.x - x).hypot(pass.y - y))
      and every point in points { not point.estimate.distance_to(x, y) < pass.distance }
  }

  // It says what was searched.
  claim if result is some(pass) {
    identical(pass.since, points[0].estimate.time)
      and identical(pass.until, points[points.size - 1].estimate.time)
      and pass.restarts == points[1..].count(point => point.is_start)
  }

  claim never panics
  claim terminates

  if not (x.abs() <= max_magnitude and y.abs() <= max_magnitude) { return none }
  passes.closest(try @history(track), x, y)
}

inline fn Bank.trail_in(self, slot: Size) -> Trail {
  require slot < @filters.tags.size

  @trails.of(slot, @filters.cursor(slot), @filters.states[slot])
}

// All the tracks, in no particular order.
pub fn Bank.tracks(self) -> List<TrackId> {
  // It has each track once and nothing else, so `size` counts them.
  claim result.size == @size
  claim every track: TrackId { result.has(track) == @has(track) }
  claim every i in 0..result.size {
    every j in 0..i { result[j] != result[i] }
  }

  claim never panics
  claim terminates

  var tracks = List<TrackId>()
  for slot, tag in @filters.tags {
    invariant tracks.size == @filters.tags[..slot].count(earlier => earlier.serial != 0)
    invariant every track: TrackId { tracks.has(track) == (track.slot < slot and @has(track)) }

    if tag.serial != 0 { tracks.push(TrackId { slot, serial: tag.serial.abs() }) }
  }

  tracks
}

internal spec fn Bank.snapshot(self) -> Snapshot { Snapshot.of(@filters, @trails) }

// A track's filter and trail are as they were in an earlier bank, and so is all else that its
// estimates and history are made from.
internal spec fn Bank.is_undisturbed(self, track: TrackId, earlier: Bank) -> Bool {
  identical((@settings, @now, @has(track)), (earlier.settings, earlier.now, earlier.has(track)))
    and (not @has(track)
      or identical(@snapshot().at(track.slot), earlier.snapshot().at(track.slot)))
}

// The reading's track has started, and the reading is outside the plain filter's gate.
internal spec fn Bank.is_outside_gate(self, reading: Reading) -> Bool {
  @filter_of(reading.track) is some(found)
    and found.is_started
    and plain.is_outside_gate(found.state, reading, @settings)
}

// Fewer than 2^56 tracks have ever been added.
internal spec fn Bank.has_ids_left(self) -> Bool { @last_serial < 1 << 56 }

// The id was handed out and then removed.
internal spec fn Bank.has_retired(self, track: TrackId) -> Bool {
  track.serial <= @last_serial and not @has(track)
}
