// Laws about a bank, in terms of the calls that its users make. This file is only here for its
// proofs, and the package's users can't import it.

part proofs/laws

import ./filter { Filter }
import ./history
import ./kalman { State }
import ./motion {
  Bank, Estimate, HistoryPoint, Pass, Reading, Report, Seconds, Settings, Time, TrackId, Verdict,
}
import ./models/plain { Replay }
import ./snapshot { Track, points_after }
import ./trails { Point, Trail }

// A caller's questions about one track, which may be any, and all that a bank answers of the
// track itself. Its rival isn't part of that.
pub data Question { track: TrackId, ahead: Seconds, time: Time, x: F64, y: F64 }

pub data Answers {
  estimate: Estimate?,
  forecast: Estimate?,
  last_seen: F64?,
  history: List<HistoryPoint>?,
  smoothed: Estimate?,
  pass: Pass?,
}

pub fn answers(bank: Bank, question: Question) -> Answers {
  Question { track, ahead, time, x, y } = question
  Answers {
    estimate: bank.estimate(track),
    forecast: bank.forecast(track, ahead),
    last_seen: bank.last_seen(track),
    history: bank.history(track),
    smoothed: bank.smoothed_at(track, time),
    pass: bank.closest_pass(track, x, y),
  }
}

// A batch's report, and the bank that there would have been without some of its readings.
pub data Comparison { report: Report, without: Bank }

pub fn remove_a_neighbor(edit bank: Bank, neighbor: TrackId, track: TrackId, ahead: Seconds) {
  require neighbor != track
  claim not bank.has(neighbor)
  claim identical(bank.estimate(track), (old bank).estimate(track))
  claim identical(bank.forecast(track, ahead), (old bank).forecast(track, ahead))
  claim identical(bank.history(track), (old bank).history(track))
  claim identical(bank.rival(track), (old bank).rival(track))
  claim every time: Time {
    identical(bank.smoothed_at(track, time), (old bank).smoothed_at(track, time))
  }

  claim every x: F64 {
    every y: F64 {
      identical(bank.closest_pass(track, x, y), (old bank).closest_pass(track, x, y))
    }
  }

  _ = bank.remove(neighbor)
}

// This isn't claimed by `add`, since it couldn't be proved in a program that reads no history.
pub fn add_a_blank_track(edit bank: Bank) -> TrackId {
  claim bank.estimate(result) is none and bank.rival(result) is none
  claim bank.history(result)?.size == 0

  bank.add()
}

pub fn add_a_neighbor(edit bank: Bank, question: Question) {
  claim bank.size == (old bank).size + 1
  claim if (old bank).has(question.track) {
    identical(answers(bank, question), answers(old bank, question))
      and identical(bank.rival(question.track), (old bank).rival(question.track))
  }

  _ = bank.add()
}

// Each of the other calls claims this itself, since it needs no condition.
pub fn add_without_a_panic(edit bank: Bank) -> TrackId {
  proved require bank.has_ids_left()
  claim never panics

  bank.add()
}

pub fn send_one_reading(edit bank: Bank, now: Time, reading: Reading) -> Verdict {
  spec must_agree = (old bank).settings.surprises_must_agree

  // A good reading is never thrown away, and never restarts its track.
  claim if is_good(old bank, now, reading) {
    result == if (old bank).last_seen(reading.track) is none { :started } else { :corrected }
  }

  // Only a reading that's dated after the slack is early.
  claim if result == :early { reading.time > now + (old bank).settings.clock_slack }

  // A track that begins anew is reported at that reading, at rest, wherever it was going before.
  // If surprises must agree, a restart is from the rival instead.
  claim if result == :started or (result == :restarted and not must_agree) {
    bank.estimate(reading.track) is some(found)
      and (found.x, found.y, found.vx, found.vy) == (reading.x, reading.y, 0.0, 0.0)
  }

  verdict = bank.update(now, [reading]).verdicts[0]

  proof if verdict == :started or (verdict == :restarted and not must_agree) {
    state = bank.snapshot().at(reading.track.slot).filter.state
    rest_stays_put(state, reading, max(now, state.time) + 0.0, bank.settings)
  }

  verdict
}

// None of README.md's reasons for rejecting a reading applies.
spec fn is_good(bank: Bank, now: Time, reading: Reading) -> Bool {
  bank.has(reading.track)
    and [reading.time, reading.x, reading.y].all(number => -1e15 <= number <= 1e15)
    and 1e-15 <= reading.accuracy <= 1e15
    and (bank.last_seen(reading.track) else reading.time) <= reading.time
    and reading.time <= now + bank.settings.clock_slack
    and not bank.is_outside_gate(reading)
}

// Applies a batch, and compares that with leaving out its last reading.
pub fn compare_last_reading(
  edit bank: Bank,
  now: Time,
  readings: [Reading],
  question: Question,
) -> Comparison {
  spec last = readings.size - 1

  require not readings.is_empty()

  // A reading outside the gate is rejected, unless it's reported as a restart.
  claim if result.without.is_outside_gate(readings[last]) {
    result.report.rejected().has(last) or result.report.restarted().has(last)
  }

  // A rejected reading changes no estimate, forecast or history, of any track.
  claim if result.report.rejected().has(last) {
    identical(answers(bank, question), answers(result.without, question))
  }

  // One that's dated after the slack is rejected, and doesn't even count as a surprise.
  claim if readings[last].time > now + (old bank).settings.clock_slack {
    slot = readings[last].track.slot
    result.report.verdicts[last] is :early | :invalid | :unknown_track
      and identical(bank.snapshot().at(slot).filter, result.without.snapshot().at(slot).filter)
  }

  // An accepted one ends its track's history, and is marked just if it began the track anew.
  claim if result.report.accepted().has(last) and (old bank).settings.history_size > 0 {
    bank.history(readings[last].track) is some(points)
      and points.last() is some(point)
      and identical(point.estimate.time, readings[last].time)
      and point.is_start == (result.report.verdicts[last] is :started | :restarted)
  }

  spec first = bank.snapshot()
  spec whole = Replay { readings, now, settings: bank.settings }
  spec start = Replay { ..whole, readings: readings[..last] }
  var without = copy bank
  _ = without.update(now, readings[..readings.size - 1])
  report = bank.update(now, readings)

  proof {
    own = readings[last].track.slot
    later_readings_wait(whole, start, last, own, first.at(own).filter)
    prove if without.is_outside_gate(readings[last]) {
      report.verdicts[last] == :restarted or not report.verdicts[last].is_accepted
    }

    newest = bank.snapshot().at(own).trail
    unfold newest.extends(
      first.at(own).trail,
      points_after(whole, readings.size, own, first.at(own).filter),
      bank.settings,
    )

    slot = question.track.slot
    later_readings_wait(whole, start, last, slot, first.at(slot).filter)
    if not report.verdicts[last].is_accepted {
      added = points_after(start, last, slot, first.at(slot).filter)
      same_points_same_answers(bank, without, first.at(slot).trail, added, question)
    }
  }

  Comparison { report, without }
}

// Applies a batch, and returns the bank that just one track's own readings would have left.
pub fn compare_own_readings(
  edit bank: Bank,
  now: Time,
  readings: [Reading],
  question: Question,
) -> Bank {
  // No other track's readings make any difference to it.
  claim identical(answers(bank, question), answers(result, question))
  claim identical(bank.rival(question.track), result.rival(question.track))

  spec first = bank.snapshot().at(question.track.slot)
  spec replay = Replay { readings, now, settings: bank.settings }
  var alone = copy bank
  _ = alone.update(now, readings.filter(reading => reading.track == question.track))
  _ = bank.update(now, readings)

  proof if (old bank).has(question.track) {
    only_own_readings_count(replay, readings.size, question.track, first.filter)
    added = points_after(replay, readings.size, question.track.slot, first.filter)
    same_points_same_answers(bank, alone, first.trail, added, question)
  } else {
    prove not bank.has(question.track) and not alone.has(question.track)
  }

  alone
}

// Applies a batch, and compares that with just its accepted readings, which begin no rival.
pub fn compare_accepted_readings(
  edit bank: Bank,
  now: Time,
  readings: [Reading],
  question: Question,
) -> Comparison {
  // Until a track's restart is reported, its surprises and their rival make no difference to it.
  claim if every i, reading in readings {
    reading.track != question.track or result.report.verdicts[i] != :restarted
  } {
    identical(answers(bank, question), answers(result.without, question))
  }

  spec first = bank.snapshot().at(question.track.slot)
  spec replay = Replay { readings, now, settings: bank.settings }
  var without = copy bank, accepted = List<Reading>()
  report = bank.update(now, readings)
  for i, reading in readings {
    invariant identical(accepted[..], accepted_among(readings, report.verdicts, i))

    if report.verdicts[i].is_accepted { accepted.push(reading) }
  }

  _ = without.update(now, accepted)

  proof if (old bank).has(question.track) and every i, reading in readings {
    reading.track != question.track or report.verdicts[i] != :restarted
  } {
    only_accepted_readings_count(
      replay, report.verdicts, readings.size, question.track, first.filter,
    )
    added = points_after(replay, readings.size, question.track.slot, first.filter)
    same_points_same_answers(bank, without, first.trail, added, question)
  }

  Comparison { report, without }
}

// Applies a batch whose first reading may restart its track.
pub fn carry_on_after_a_restart(edit bank: Bank, now: Time, readings: [Reading]) -> Report {
  spec track = readings[0].track

  require not readings.is_empty()

  // If it does, nothing from then on is blended into the points from before. Each is just as it
  // was, until the history has no room for it.
  claim if result.verdicts[0] == :restarted
      and (old bank).history(track) is some(before)
      and bank.history(track) is some(after) {
    added = accepted_count(readings, result.verdicts, track, readings.size)
    after.size == min(before.size + added, bank.settings.history_size)
      and every back in added..after.size {
        identical(after[after.size - 1 - back], before[before.size - 1 - (back - added)])
      }
  }

  spec first = bank.snapshot().at(track.slot)
  spec replay = Replay { readings, now, settings: bank.settings }
  report = bank.update(now, readings)

  proof if report.verdicts[0] == :restarted {
    trail = bank.snapshot().at(track.slot).trail
    points = points_after(replay, readings.size, track.slot, first.filter)
    restart_comes_first(replay, report.verdicts, readings.size, first.filter)
    older_points_are_kept(trail, first.trail, points, trail.count(), bank.settings)
  }

  report
}

pub fn ask_about_the_past(bank: Bank, track: TrackId, time: Time) -> Estimate? {
  spec points = bank.history(track) else []

  // There's an answer for any time since the history began, except when nobody can know it.
  claim (result is not none)
    == (points.size > 0 and points[0].estimate.time <= time and not is_in_a_break(points, time))

  proof if bank.has(track) {
    only_breaks_are_unknown(bank.snapshot().at(track.slot), points, time, 0, bank.settings)
  }

  bank.smoothed_at(track, time)
}

// The time is strictly between a restart and the point before it.
spec fn is_in_a_break(points: [HistoryPoint], time: F64) -> Bool {
  any i in 1..points.size {
    points[i].is_start and points[i - 1].estimate.time < time < points[i].estimate.time
  }
}

// How many of a batch's first `count` readings were the track's, and were accepted.
spec fn accepted_count(
  readings: [Reading],
  verdicts: [Verdict],
  track: TrackId,
  count: Int,
) -> Int {
  require 0 <= count <= min(readings.size, verdicts.size)

  range_list(0, count).count(i => readings[i].track == track and verdicts[i].is_accepted)
}

// Applies a batch of one track's readings, which begins with a surprise.
pub fn follow_a_jump(edit bank: Bank, now: Time, readings: [Reading]) -> Report {
  spec last = readings.size - 1
  spec first = (old bank).snapshot().at(readings[0].track.slot).filter
  spec replay = Replay { readings, now, settings: (old bank).settings }

  require readings.size >= 2 and readings.all(reading => reading.track == readings[0].track)

  // However many readings come between the surprises, if none is sharp enough to say that they were
  // wrong, then the one that reaches the limit restarts the track, and an earlier one doesn't.
  // If they must agree, there's one limit for those that do, and another for them all.
  claim if is_unrefuted(replay, result.verdicts, last, first)
      and counts(replay, result.verdicts, last, first) {
    settings = replay.settings
    surprises = first.surprises + surprises_among(replay, result.verdicts, last, first) + 1
    before = replay.filter_after(last, readings[0].track.slot, first)
    (result.verdicts[last] == :restarted)
      == if settings.surprises_must_agree {
        plain.agreeing_with(before, readings[last], settings) + 1 >= settings.surprises_to_restart
          or surprises >= max(settings.surprises_to_give_up, settings.surprises_to_restart)
      } else {
        surprises >= settings.surprises_to_restart
      }
  }

  report = bank.update(now, readings)

  proof if is_unrefuted(replay, report.verdicts, last, first) {
    surprises_add_up(replay, report.verdicts, last, first)
  }

  report
}

// The reading was reported as outside the gate, and was dated after the last of any rival's.
spec fn counts(replay: Replay, verdicts: [Verdict], i: Int, first: Filter) -> Bool {
  require 0 <= i < replay.readings.size and verdicts.size == replay.readings.size

  reading = replay.readings[i]
  verdicts[i] is :outlier | :restarted
    and not (replay.settings.surprises_must_agree
      and replay.filter_after(i, reading.track.slot, first).rival is some(rival)
      and reading.time <= rival.state.time)
}

spec fn surprises_among(replay: Replay, verdicts: [Verdict], count: Int, first: Filter) -> Int {
  require 0 <= count <= replay.readings.size and verdicts.size == replay.readings.size

  range_list(0, count).count(i => counts(replay, verdicts, i, first))
}

// The first `count` readings begin with a surprise. Each of the others was rejected too, or was a
// correction that's too vague to say that the latest surprise was wrong.
spec fn is_unrefuted(replay: Replay, verdicts: [Verdict], count: Int, first: Filter) -> Bool {
  require 1 <= count <= replay.readings.size and verdicts.size == replay.readings.size

  verdicts[0] == :outlier and counts(replay, verdicts, 0, first) and every i in 1..count {
    reach = replay.settings.gate * replay.readings[i].accuracy
    not verdicts[i].is_accepted
      or (verdicts[i] == :corrected and reach >= latest_miss(replay, verdicts, i, first))
  }
}

// The miss of the last surprise among the first `count` readings, which begin with one.
spec fn latest_miss(replay: Replay, verdicts: [Verdict], count: Int, first: Filter) -> F64 {
  require 1 <= count <= replay.readings.size and verdicts.size == replay.readings.size
  decreases count

  if count > 1 and not counts(replay, verdicts, count - 1, first) {
    return latest_miss(replay, verdicts, count - 1, first)
  }

  reading = replay.readings[count - 1]
  before = replay.filter_after(count - 1, reading.track.slot, first)
  plain.miss_of(before.state, reading, replay.settings)
}

// A track in a bank of its own, which has been given this many readings and accepted them all.
pub data Twin { bank: Bank, track: TrackId, readings: Int }

pub fn Twin.new(settings: Settings) -> Twin {
  claim identical(result.bank.settings, settings) and result.readings == 0
  claim result.filter().serial == result.track.serial and not result.filter().is_started

  var bank = Bank.new(settings)
  track = bank.add()
  Twin { bank, track, readings: 0 }
}

// Sends a reading, when surprises must agree. It also keeps the rival in the way that README.md
// describes it, as a new track that's given only the surprises that agree. Each call leaves what
// the next one requires, so this covers any run of readings from a time when there was no rival.
pub fn keep_a_twin(edit bank: Bank, now: Time, reading: Reading, edit twin: Twin) -> Verdict {
  spec track = reading.track
  spec settings = (old bank).settings
  spec surprises = (old bank).snapshot().at(track.slot).filter.surprises + 1
  spec is_surprise = result is :outlier | :restarted and is_after_rival(old bank, reading, old twin)

  require bank.settings.surprises_must_agree
  proved require twin.stands_for_rival(bank, track)
  claim twin.stands_for_rival(bank, track)

  // The track restarts exactly when enough surprises agree, or it gives up.
  claim (result == :restarted)
    == (is_surprise
      and (twin.readings >= settings.surprises_to_restart
        or surprises >= max(settings.surprises_to_give_up, settings.surprises_to_restart)))

  // It's then the twin, to the last bit, and has no rival.
  claim if result == :restarted {
    identical(bank.estimate(track), twin.bank.estimate(twin.track))
      and identical(bank.snapshot().at(track.slot).filter, Filter {
        ..twin.filter(),
        serial: track.serial,
      })
      and bank.rival(track) is none
  }

  // Until then, the twin is what `rival` shows.
  claim if is_surprise and result == :outlier {
    bank.rival(track) is some(rival)
      and rival.readings == twin.readings
      and identical(some(rival.estimate), twin.bank.estimate(twin.track))
  }

  // A copy or a straggler changes nothing, not even the count or the miss.
  claim if result == :outlier and not is_surprise {
    identical(bank.snapshot().at(track.slot), (old bank).snapshot().at(track.slot))
  }

  spec before = bank.snapshot().at(track.slot).filter
  had_rival = bank.rival(reading.track) is not none
  is_new = is_after_rival(bank, reading, twin)
  verdict = bank.update(now, [reading]).verdicts[0]
  spec after = bank.snapshot().at(track.slot).filter
  prove identical((after, verdict), plain.step(before, reading, now, settings))
  prove (verdict is :outlier | :restarted and is_new)
    == plain.counts_as_surprise(before, reading, now, settings)
  if verdict is :outlier | :restarted and is_new {
    prove had_rival == (before.rival is not none)
    spec (earlier, own) = (twin.filter(), twin.track)
    proof rival_is_a_track(before, reading, earlier, own, now, settings)
    if not had_rival or twin.send(now, reading) != :corrected {
      twin = Twin.new(bank.settings)
      proof rival_is_a_track(before, reading, twin.filter(), twin.track, now, settings)
      _ = twin.send(now, reading)
    }

    twin.readings += 1
    prove twin.readings == plain.agreeing_with(before, reading, settings) + 1
    prove identical(twin.filter(), Filter {
      serial: twin.track.serial,
      is_started: true,
      state: challenger(after),
    })
  }

  verdict
}

fn Twin.send(edit self, now: Time, reading: Reading) -> Verdict {
  claim identical(
    (@filter(), result),
    plain.step((old self).filter(), Reading { ..reading, track: @track }, now, @bank.settings),
  )
  claim identical((@bank.settings, @bank.now), (old @bank.settings, now))
  claim (@track, @readings) == (old @track, old @readings)

  @bank.update(now, [Reading { ..reading, track: @track }]).verdicts[0]
}

// The reading's track has no rival, or the reading is dated after the twin's last.
fn is_after_rival(bank: Bank, reading: Reading, twin: Twin) -> Bool {
  bank.rival(reading.track) is none
    or (twin.bank.last_seen(twin.track) is some(time) and not reading.time <= time)
}

spec fn Twin.filter(self) -> Filter { @bank.snapshot().at(@track.slot).filter }

// If the track has a rival, the twin is just the same.
spec fn Twin.stands_for_rival(self, bank: Bank, track: TrackId) -> Bool {
  if bank.has(track) and bank.snapshot().at(track.slot).filter.rival is some(rival) {
    identical(@bank.settings, bank.settings)
      and @readings == rival.readings
      and identical(@filter(), Filter {
        serial: @track.serial,
        is_started: true,
        state: rival.state,
      })
  }
}

pub type Change = add | remove(TrackId) | update(Time, List<Reading>)

// A removed id finds nothing, whatever happens to the bank afterward.
pub fn remove_then_change(edit bank: Bank, track: TrackId, changes: [Change]) {
  claim if (old bank).has(track) {
    not bank.has(track) and bank.estimate(track) is none and bank.rival(track) is none
  }

  if not bank.remove(track) { return }
  for change in changes {
    invariant bank.has_retired(track)

    match change {
      :add => _ = bank.add()
      :remove(other) => _ = bank.remove(other)
      :update(now, readings) => _ = bank.update(now, readings)
    }
  }
}
