// A whole bank written the plain way, with a filter and a list of past states for each track.
//
// Only tests and the benchmark use it, to see that the real bank gives the very same answers.

import ../filter { Filter }
import ../kalman { State }
import ../motion { Bank, Estimate, HistoryPoint, Reading, Rival, Settings, Time, TrackId, Verdict }
import ./plain
import ./plain_smoother

data Entry { state: State, is_start: Bool }

type Track { filter: Filter = Filter {}, past: Deque<Entry> = Deque() }

// It takes its ids from a real bank, and keeps each track at the id's slot.
pub type PlainBank { settings: Settings, now: Time = 0.0, tracks: List<Track> = [] }

pub fn PlainBank.new(settings: Settings) -> PlainBank { PlainBank { settings } }

pub fn PlainBank.add(edit self, track: TrackId) {
  @tracks.grow_to(track.slot + 1, Track {})
  @tracks[track.slot] = Track { filter: Filter { serial: track.serial } }
}

fn PlainBank.has(self, track: TrackId) -> Bool { @tracks[track.slot].filter.serial == track.serial }

pub fn PlainBank.remove(edit self, track: TrackId) {
  if @has(track) { @tracks[track.slot] = Track {} }
}

pub fn PlainBank.update(edit self, now: Time, readings: [Reading]) -> List<Verdict> {
  @now = now
  readings.map(reading => {
    edit track = @tracks[reading.track.slot]
    (next, verdict) = plain.step(track.filter, reading, now, @settings)
    track.filter = next
    if verdict.is_accepted and @settings.history_size > 0 {
      if track.past.size == @settings.history_size { _ = track.past.pop_front() }
      track.past.push_back(Entry { state: next.state, is_start: verdict != :corrected })
    }

    verdict
  })
}

fn estimate_of(state: State) -> Estimate {
  State { time, x, y, vx, vy, position_variance, slope, residual_variance } = state
  velocity_error = (residual_variance + slope * (slope * position_variance)).sqrt()
  Estimate { time, x, y, vx, vy, position_error: position_variance.sqrt(), velocity_error }
}

fn PlainBank.forecast(self, track: TrackId, ahead: F64) -> Estimate? {
  filter = @tracks[track.slot].filter
  if not @has(track) or not filter.is_started { return none }
  estimate_of(plain.predicted(filter.state, max(@now, filter.state.time) + ahead, @settings))
}

fn PlainBank.rival(self, track: TrackId) -> Rival? {
  if not @has(track) { return none }
  found = try @tracks[track.slot].filter.rival
  state = plain.predicted(found.state, max(@now, found.state.time) + 0.0, @settings)
  Rival { estimate: estimate_of(state), readings: found.readings }
}

// Improves each entry with the ones after it, as far as the next restart.
fn smooth(edit entries: [Entry], settings: Settings) {
  for i in reverse 1..entries.size {
    if entries[i].is_start { continue }
    entries[i - 1].state = plain_smoother.smoothed(entries[i - 1].state, entries[i].state, settings)
  }
}

fn PlainBank.history(self, track: TrackId) -> List<HistoryPoint>? {
  if not @has(track) { return none }
  var entries = @tracks[track.slot].past.map(entry => entry)
  smooth(edit entries, @settings)
  entries.map(entry => HistoryPoint {
    estimate: estimate_of(entry.state),
    is_start: entry.is_start,
  })
}

fn PlainBank.smoothed_at(self, track: TrackId, time: F64) -> Estimate? {
  if not @has(track) { return none }
  var entries = @tracks[track.slot].past.map(entry => entry)
  for i in 1..entries.size {
    if entries[i].is_start and entries[i - 1].state.time < time < entries[i].state.time {
      return none
    }
  }

  last_before = try entries.find_last_where(entry => entry.state.time <= time)

  // Treat that time as one more entry, which had no reading.
  entries[last_before].state = plain.predicted(entries[last_before].state, time, @settings)
  smooth(edit entries[last_before..], @settings)
  estimate_of(entries[last_before].state)
}

data Spot { time: F64, x: F64, y: F64, distance: F64 }

// Where the history has the object at a moment, which is this far from one point to another.
fn moment_between(from: Estimate, to: Estimate, fraction: F64, x: F64, y: F64) -> Spot {
  at_x = from.x + fraction * (to.x - from.x)
  at_y = from.y + fraction * (to.y - from.y)
  time = from.time + fraction * (to.time - from.time)
  Spot { time, x: at_x, y: at_y, distance: (at_x - x).hypot(at_y - y) }
}

// Each point of a history, and the nearest moment on the way to each that isn't a restart.
fn near_moments(points: [HistoryPoint], x: F64, y: F64) -> List<Spot> {
  var moments = List<Spot>()
  for i, point in points {
    to = point.estimate
    if i > 0 and not point.is_start {
      from = points[i - 1].estimate
      (dx, dy) = (to.x - from.x, to.y - from.y)
      fraction = ((x - from.x) * dx + (y - from.y) * dy) / (dx * dx + dy * dy)
      if 0.0 < fraction < 1.0 { moments.push(moment_between(from, to, fraction, x, y)) }
    }

    moments.push(moment_between(to, to, 0.0, x, y))
  }

  moments
}

// Whether the bank's closest pass is the first of those moments that's within 1e-6 of the nearest,
// and no farther than any point. The two round differently, so lengths may differ by 1e-14 of the
// largest coordinate, and times likewise.
pub fn PlainBank.agrees_on_pass(self, bank: Bank, track: TrackId, x: F64, y: F64) -> Bool {
  is_place = x.abs() <= 1e15 and y.abs() <= 1e15
  points = @history(track) else []
  moments = if is_place { near_moments(points, x, y) } else { [] }
  pass = bank.closest_pass(track, x, y) else return moments.is_empty()

  past = @tracks[track.slot].past
  breaks = past.count(entry => entry.is_start) - Int(past[0].is_start)
  searched = (past[0].state.time, past[past.size - 1].state.time, breaks)
  if (pass.since, pass.until, pass.restarts) != searched { return false }

  var largest = max(x.abs(), y.abs())
  for moment in moments { largest = max(largest, max(moment.x.abs(), moment.y.abs())) }
  rounding = 1e-14 * largest + F64.smallest_normal()

  var limit = F64.infinity()
  for point in points {
    limit = min(limit, (point.estimate.x - x).hypot(point.estimate.y - y))
  }

  if pass.distance > limit { return false }
  for moment in moments { limit = min(limit, moment.distance + 1e-6) }

  // The pass can't come after a moment that's surely near enough.
  last = moments.find_where(moment => moment.distance < limit - rounding) else { moments.size - 1 }
  pass.distance <= limit + rounding and moments[..=last].any(moment => {
    moment.time.is_near(pass.time, 1e-14 * moment.time.abs())
      and moment.x.is_near(pass.x, rounding)
      and moment.y.is_near(pass.y, rounding)
      and moment.distance.is_near(pass.distance, rounding)
  })
}

fn bits_of(estimate: Estimate?) -> List<u64>? {
  Estimate { time, x, y, vx, vy, position_error, velocity_error } = try estimate
  [time, x, y, vx, vy, position_error, velocity_error].map(number => number.bits())
}

fn bits_of_history(history: List<HistoryPoint>?) -> List<(List<u64>?, Bool)>? {
  history.map(points => points.map(point => (bits_of(point.estimate), point.is_start)))
}

// Whether the bank says the same of a track, to the last bit, now and as of another time.
pub fn PlainBank.agrees_with(self, bank: Bank, track: TrackId, time: Time) -> Bool {
  bank.has(track) == @has(track)
    and bits_of(bank.estimate(track)) == bits_of(@forecast(track, 0.0))
    and bits_of(bank.forecast(track, time.abs())) == bits_of(@forecast(track, time.abs()))
    and bits_of(bank.rival(track)?.estimate) == bits_of(@rival(track)?.estimate)
    and bank.rival(track)?.readings == @rival(track)?.readings
    and bits_of_history(bank.history(track)) == bits_of_history(@history(track))
    and bits_of(bank.smoothed_at(track, time)) == bits_of(@smoothed_at(track, time))
}
