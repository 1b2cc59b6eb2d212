// That nothing is blended or guessed across a restart.

part of proved

// Applies a batch whose first reading may restart its track.
pub fn carry_on_after_a_restart(edit bank: Bank, now: Time, readings: [Reading]) -> Report {
  spec track = readings[0].track

  require not readings.is_empty()

  // If it does, nothing from then on is blended into the points from before. Each is just as it
  // was, until the history has no room for it.
  claim if result.verdicts[0] == :restarted
      and (old bank).history(track) is some(before)
      and bank.history(track) is some(after) {
    added = accepted_count(readings, result.verdicts, track, readings.size)
    after.size == min(before.size + added, bank.settings.history_size)
      and every back in added..after.size {
        identical(after[after.size - 1 - back], before[before.size - 1 - (back - added)])
      }
  }

  spec first = bank.snapshot().at(track.slot)
  spec replay = Replay { readings, now, settings: bank.settings }
  report = bank.update(now, readings)

  proof if report.verdicts[0] == :restarted {
    trail = bank.snapshot().at(track.slot).trail
    points = points_after(replay, readings.size, track.slot, first.filter)
    restart_comes_first(replay, report.verdicts, readings.size, first.filter)
    older_points_are_kept(trail, first.trail, points, trail.count(), bank.settings)
  }

  report
}

// How many of a batch's first `count` readings were the track's, and were accepted.
spec fn accepted_count(
  readings: [Reading],
  verdicts: [Verdict],
  track: TrackId,
  count: Int,
) -> Int {
  require 0 <= count <= min(readings.size, verdicts.size)

  range_list(0, count).count(i => readings[i].track == track and verdicts[i].is_accepted)
}

pub fn ask_about_the_past(bank: Bank, track: TrackId, time: Time) -> Estimate? {
  spec points = bank.history(track) else []

  // There's an answer for any time since the history began, except when nobody can know it.
  claim (result is not none)
    == (points.size > 0 and points[0].estimate.time <= time and not is_in_a_break(points, time))

  proof if bank.has(track) {
    only_breaks_are_unknown(bank.snapshot().at(track.slot), points, time, 0, bank.settings)
  }

  bank.smoothed_at(track, time)
}

// The time is strictly between a restart and the point before it.
spec fn is_in_a_break(points: [HistoryPoint], time: F64) -> Bool {
  any i in 1..points.size {
    points[i].is_start and points[i - 1].estimate.time < time < points[i].estimate.time
  }
}
