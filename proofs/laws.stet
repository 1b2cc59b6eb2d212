// The steps from what `update` claims of filters and trails to what a caller reads.

part of proved

// The first readings of a batch don't depend on what comes after them.
proof fn later_readings_wait(whole: Replay, start: Replay, count: Int, slot: Int, first: Filter) {
  require 0 <= count <= start.readings.size <= whole.readings.size
  require identical((whole.now, whole.settings), (start.now, start.settings))
  require every i, reading in start.readings { identical(whole.readings[i], reading) }
  decreases count
  claim identical(whole.filter_after(count, slot, first), start.filter_after(count, slot, first))
  claim identical(points_after(whole, count, slot, first), points_after(start, count, slot, first))

  if count > 0 { later_readings_wait(whole, start, count - 1, slot, first) }
}

proof fn only_own_readings_count(replay: Replay, count: Int, track: TrackId, first: Filter) {
  spec own = Replay {
    ..replay,
    readings: replay.readings[..count].filter(reading => reading.track == track),
  }

  require 0 <= count <= replay.readings.size and first.serial == track.serial
  decreases count

  claim identical(
    replay.filter_after(count, track.slot, first),
    own.filter_after(own.readings.size, track.slot, first),
  )
  claim identical(
    points_after(replay, count, track.slot, first),
    points_after(own, own.readings.size, track.slot, first),
  )

  if count == 0 { return }
  only_own_readings_count(replay, count - 1, track, first)
  fewer = Replay {
    ..replay,
    readings: replay.readings[..count - 1].filter(each => each.track == track),
  }

  later_readings_wait(own, fewer, fewer.readings.size, track.slot, first)
}

// Those of the first `count` readings that were accepted.
spec fn accepted_among(readings: [Reading], verdicts: [Verdict], count: Int) -> [Reading] {
  require 0 <= count <= min(readings.size, verdicts.size)
  decreases count
  claim result.size <= count

  if count == 0 { return [] }
  before = accepted_among(readings, verdicts, count - 1)
  if verdicts[count - 1].is_accepted { before + [readings[count - 1]] } else { before }
}

spec fn differ_only_in_surprises(a: Filter, b: Filter) -> Bool {
  identical((a.serial, a.is_started, a.state), (b.serial, b.is_started, b.state))
}

proof fn only_accepted_readings_count(
  replay: Replay,
  verdicts: [Verdict],
  count: Int,
  track: TrackId,
  first: Filter,
) {
  require 0 <= count <= replay.readings.size and verdicts.size == replay.readings.size

  spec kept = Replay { ..replay, readings: accepted_among(replay.readings, verdicts, count) }

  require first.serial == track.serial
  require every i, reading in replay.readings {
    (reading.track.slot != track.slot or verdicts[i] == replay.verdict(i, first))
      and (reading.track != track or verdicts[i] != :restarted)
  }

  decreases count

  claim differ_only_in_surprises(
    replay.filter_after(count, track.slot, first),
    kept.filter_after(kept.readings.size, track.slot, first),
  )
  claim identical(
    points_after(replay, count, track.slot, first),
    points_after(kept, kept.readings.size, track.slot, first),
  )

  if count == 0 { return }
  only_accepted_readings_count(replay, verdicts, count - 1, track, first)
  fewer = Replay { ..replay, readings: accepted_among(replay.readings, verdicts, count - 1) }
  later_readings_wait(kept, fewer, fewer.readings.size, track.slot, first)
}

// Two trails stand for the same points, though their rings may be laid out differently.
spec fn have_same_points(a: Trail, b: Trail, settings: Settings) -> Bool {
  a.count() == b.count()
    and every back in 0..a.count() { identical(a.point(back, settings), b.point(back, settings)) }
}

proof fn same_points_smooth_alike(a: Trail, b: Trail, count: Int, settings: Settings) {
  require have_same_points(a, b, settings) and 0 <= count <= a.count()
  decreases count
  claim every back in 0..count {
    identical(history.smoothed(a, back, settings), history.smoothed(b, back, settings))
  }

  if count > 0 { same_points_smooth_alike(a, b, count - 1, settings) }
}

proof fn same_points_estimate_alike(a: Trail, b: Trail, time: F64, back: Int, settings: Settings) {
  require have_same_points(a, b, settings) and 0 <= back <= a.count()
  decreases a.count() - back
  claim identical(
    history.estimate_at(a, time, back, settings),
    history.estimate_at(b, time, back, settings),
  )

  same_points_smooth_alike(a, b, a.count(), settings)
  if back < a.count() { same_points_estimate_alike(a, b, time, back + 1, settings) }
}

// The surprises and their rival are all that may differ, and no answer shows them.
proof fn same_points_same_answers(
  a: Bank,
  b: Bank,
  first: Trail,
  added: [Point],
  question: Question,
) {
  spec (in_a, in_b) = (a.snapshot().at(question.track.slot), b.snapshot().at(question.track.slot))

  require identical((a.settings, a.now), (b.settings, b.now))
  require differ_only_in_surprises(in_a.filter, in_b.filter)
  require in_a.trail.extends(first, added, a.settings)
    and in_b.trail.extends(first, added, a.settings)

  claim identical(answers(a, question), answers(b, question))

  same_points_smooth_alike(in_a.trail, in_b.trail, in_a.trail.count(), a.settings)
  same_points_estimate_alike(in_a.trail, in_b.trail, question.time, 0, a.settings)
  prove a.has(question.track) == b.has(question.track)

  prove identical(a.history(question.track), b.history(question.track))
}

// Each accepted reading adds one point, so the first that a batch adds is its restart's.
proof fn restart_comes_first(replay: Replay, verdicts: [Verdict], count: Int, first: Filter) {
  spec track = replay.readings[0].track
  spec points = points_after(replay, count, track.slot, first)

  require 1 <= count <= replay.readings.size and verdicts.size == replay.readings.size
  require every i, reading in replay.readings {
    reading.track.slot != track.slot or verdicts[i] == replay.verdict(i, first)
  }

  require verdicts[0] == :restarted
  decreases count

  claim points.size == accepted_count(replay.readings, verdicts, track, count)
  claim points.size > 0 and points[0].is_start

  if count > 1 { restart_comes_first(replay, verdicts, count - 1, first) }
}

// Smoothing stops at the start, so what's behind it is smoothed as it was before.
proof fn older_points_are_kept(
  trail: Trail,
  earlier: Trail,
  added: [Point],
  count: Int,
  settings: Settings,
) {
  require trail.extends(earlier, added, settings) and added.size > 0 and added[0].is_start
  require 0 <= count <= trail.count()
  decreases count
  claim every back in added.size..count {
    identical(
      history.history_point(trail, back, settings),
      history.history_point(earlier, back - added.size, settings),
    )
      and identical(
        history.smoothed(trail, back, settings),
        history.smoothed(earlier, back - added.size, settings),
      )
  }

  if count > 0 {
    older_points_are_kept(trail, earlier, added, count - 1, settings)
  }
}

// The points are in order, so the first that a walk back finds at or before a time is the only one
// whose successor can be after it.
proof fn only_breaks_are_unknown(
  track: Track,
  points: [HistoryPoint],
  time: Time,
  back: Int,
  settings: Settings,
) {
  spec trail = track.trail

  require track.is_in_order(settings) and track.filter.serial != 0
  require 0 <= back <= points.size and points.size == trail.count()
  require every i, point in points {
    identical(point, history.history_point(trail, points.size - 1 - i, settings))
  }

  require every newer in 0..back { time < trail.point(newer, settings).state.time }
  decreases points.size - back

  claim (history.estimate_at(trail, time, back, settings) is not none)
    == (points.size > 0 and points[0].estimate.time <= time and not is_in_a_break(points, time))

  if back < points.size and not points[points.size - 1 - back].estimate.time <= time {
    only_breaks_are_unknown(track, points, time, back + 1, settings)
  }
}

// Until something refutes them, every surprise stays in the count.
proof fn surprises_add_up(replay: Replay, verdicts: [Verdict], count: Int, first: Filter) {
  spec track = replay.readings[0].track
  spec filter = replay.filter_after(count, track.slot, first)

  require 1 <= count <= replay.readings.size and verdicts.size == replay.readings.size
  require every i, reading in replay.readings {
    reading.track == track and verdicts[i] == replay.verdict(i, first)
  }

  require is_unrefuted(replay, verdicts, count, first)
  decreases count

  claim filter.surprises == first.surprises + surprises_among(replay, verdicts, count, first)
  claim filter.surprises > 0 and identical(filter.miss, latest_miss(replay, verdicts, count, first))

  if count > 1 { surprises_add_up(replay, verdicts, count - 1, first) }
}

// However long it coasts, a track that's at rest stays where it is.
proof fn rest_stays_put(state: State, reading: Reading, time: F64, settings: Settings) {
  spec later = plain.predicted(state, time, settings)

  require identical((state.x, state.y, state.vx, state.vy), (reading.x, reading.y, 0.0, 0.0))
  require [reading.x, reading.y, state.time, time].all(number => number.abs() <= 1e15)

  claim (later.x, later.y, later.vx, later.vy) == (reading.x, reading.y, 0.0, 0.0)
}

// The state that a surprise has just led to: the rival's, or the track's own after a restart.
spec fn challenger(filter: Filter) -> State { filter.rival?.state else filter.state }

// A surprise does to the rival just what it would do to another track, `own`, that had the rival's
// state. If that track wouldn't accept it, it does what it would do to a new one.
proof fn rival_is_a_track(
  filter: Filter,
  reading: Reading,
  other: Filter,
  own: TrackId,
  now: Time,
  settings: Settings,
) {
  spec state = challenger(plain.step(filter, reading, now, settings).0)
  spec expected = Filter { serial: own.serial, is_started: true, state }
  spec taken = plain.step(other, Reading { ..reading, track: own }, now, settings)
  spec agrees = plain.agreeing_with(filter, reading, settings) > 0

  require settings.surprises_must_agree and plain.counts_as_surprise(filter, reading, now, settings)

  claim if filter.rival is some(rival)
      and identical(other, Filter { ..expected, state: rival.state }) {
    (taken.1 == :corrected) == agrees and (not agrees or identical(taken.0, expected))
  }

  claim if not agrees and other.serial == own.serial and not other.is_started {
    identical(taken.0, expected)
  }
}
