// What a bank holds at one moment, a slot at a time. Only claims use it, so that they needn't say
// how a track is spread over the bank's lists.

import ./filter { Filter }
import ./filters { Filters, spare }
import ./inputs { Reading, Settings, Time }
import ./marks
import ./models/plain { Replay }
import ./report { Verdict }
import ./trails { Point, Trail, Trails }

pub spec data Snapshot { filters: Filters, trails: Trails }

pub spec fn Snapshot.of(filters: Filters, trails: Trails) -> Snapshot {
  Snapshot { filters, trails }
}

// All that a slot's estimates and history are made from.
pub spec data Track { filter: Filter, trail: Trail }

// The spare and the slots past the last are vacant.
pub spec fn Snapshot.at(self, slot: Size) -> Track {
  filter = @filters.at(slot)
  if not (spare < slot < @filters.tags.size) { return Track { filter, trail: trails.no_trail() } }
  Track { filter, trail: @trails.at(slot, marks.cursor_of(@filters.tags[slot].mark), filter.state) }
}

pub spec fn Snapshot.is_sound(self, settings: Settings) -> Bool {
  @filters.is_sound()
    and @trails.has_slots(@filters.tags.size)
    and @trails.history_size == settings.history_size
    and every slot: Size { @at(slot).trail.is_sound(settings) }
}

pub spec fn Snapshot.has_same_shape(self, earlier: Snapshot) -> Bool {
  @filters.is_sound()
    and @filters.has_same_tracks(earlier.filters)
    and @trails.has_same_shape(earlier.trails)
}

// The track has taken one reading as the plain filter does, and if that accepted it, its trail has
// one more point.
pub spec fn Track.has_taken(
  self,
  before: Track,
  reading: Reading,
  verdict: Verdict,
  now: Time,
  settings: Settings,
) -> Bool {
  identical((@filter, verdict), plain.step(before.filter, reading, now, settings))
    and @trail.extends(before.trail, points_of(@filter, verdict), settings)
}

// The same for the first `count` readings of a batch, of which only the slot's own play a part.
pub spec fn Track.has_reached(self, replay: Replay, count: Int, slot: Int, first: Track) -> Bool {
  require 0 <= count <= replay.readings.size

  identical(@filter, replay.filter_after(count, slot, first.filter))
    and @trail.extends(
      first.trail,
      points_after(replay, count, slot, first.filter),
      replay.settings,
    )
}

// What those readings add to the slot's history.
pub spec fn points_after(replay: Replay, count: Int, slot: Int, first: Filter) -> [Point] {
  require 0 <= count <= replay.readings.size
  decreases count
  claim if first.serial == 0 { result.is_empty() }

  if count == 0 { return [] }
  before = points_after(replay, count - 1, slot, first)
  if replay.readings[count - 1].track.slot != slot { return before }
  before + points_of(replay.filter_after(count, slot, first), replay.verdict(count - 1, first))
}

// What a reading adds to a history, given the filter and the verdict that it led to.
pub spec fn points_of(filter: Filter, verdict: Verdict) -> [Point] {
  if verdict.is_accepted {
    [Point { state: filter.state, is_start: verdict != :corrected }]
  } else {
    []
  }
}

// A track has no points until it starts, and none is dated after a newer one, or after its filter.
pub spec fn Track.is_in_order(self, settings: Settings) -> Bool {
  if not @filter.is_started { return @filter.serial == 0 or @trail.count() == 0 }
  not @filter.state.time.is_nan() and every back in 0..@trail.count() {
    time = @trail.point(back, settings).state.time
    time <= @filter.state.time
      and every newer in 0..back { time <= @trail.point(newer, settings).state.time }
  }
}

pub proof fn Track.stays_in_order(self, replay: Replay, slot: Int, first: Track) {
  require first.is_in_order(replay.settings)
  require @has_reached(replay, replay.readings.size, slot, first)
  claim @is_in_order(replay.settings)

  late_readings_add_nothing(replay, replay.readings.size, slot, first.filter)
}

proof fn late_readings_add_nothing(replay: Replay, count: Int, slot: Int, first: Filter) {
  spec points = points_after(replay, count, slot, first)
  spec last = replay.filter_after(count, slot, first)

  require 0 <= count <= replay.readings.size
    and not (first.is_started and first.state.time.is_nan())
  decreases count

  claim last.is_started == (first.is_started or not points.is_empty())
  claim if first.is_started { first.state.time <= last.state.time }
  claim every i, point in points {
    (not first.is_started or first.state.time <= point.state.time)
      and point.state.time <= last.state.time
      and every j in 0..i { points[j].state.time <= point.state.time }
  }

  if count > 0 { late_readings_add_nothing(replay, count - 1, slot, first) }
}

// Replaying an accepted reading's note gives just the state that the filter got from the reading.
// A restart from a rival is the exception, and its state is kept.
pub proof fn Track.reading_is_recorded(
  self,
  before: Track,
  reading: Reading,
  verdict: Verdict,
  now: Time,
  settings: Settings,
) {
  spec is_start = verdict != :corrected
  spec is_from_rival = verdict == :restarted and settings.surprises_must_agree
  spec note = trails.note_of(reading, is_start)

  require identical((@filter, verdict), plain.step(before.filter, reading, now, settings))
    and verdict.is_accepted
  require identical((@trail.latest, before.trail.latest), (@filter.state, before.filter.state))
  require before.trail.is_sound(settings) and @trail.has_recorded(before.trail, note, is_start)
  require before.filter.has_no_negative_variance()
  require if is_from_rival { @trail.keeps_starts() or @trail.has_no_history() }

  claim @trail.is_sound(settings) and @has_taken(before, reading, verdict, now, settings)

  prove reading.accuracy > 0.0 and (note.accuracy < 0.0) == is_start
  sign_is_squared_away(reading.accuracy)
  prove is_from_rival or identical(note.point(before.filter.state, settings), Point {
    state: @filter.state,
    is_start,
  })

  prove is_from_rival or not is_start or @filter.state.position_variance > 0.0
  @trail.point_is_added(before.trail, note, settings)
}

proof fn sign_is_squared_away(x: F64) {
  require x > 0.0
  claim identical((-x) * (-x), x * x)
}
