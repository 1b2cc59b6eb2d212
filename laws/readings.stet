// Which readings are used, and that a rejected one changes no answer.

part of proved

pub fn send_one_reading(edit bank: Bank, now: Time, reading: Reading) -> Verdict {
  spec must_agree = (old bank).settings.surprises_must_agree

  // A good reading is never thrown away, and never restarts its track.
  claim if is_good(old bank, now, reading) {
    result == if (old bank).last_seen(reading.track) is none { :started } else { :corrected }
  }

  // Only a reading that's dated after the slack is early.
  claim if result == :early { reading.time > now + (old bank).settings.clock_slack }

  // A track that begins anew is reported at that reading, at rest, wherever it was going before.
  // If surprises must agree, a restart is from the rival instead.
  claim if result == :started or (result == :restarted and not must_agree) {
    bank.estimate(reading.track) is some(found)
      and (found.x, found.y, found.vx, found.vy) == (reading.x, reading.y, 0.0, 0.0)
  }

  verdict = bank.update(now, [reading]).verdicts[0]

  proof if verdict == :started or (verdict == :restarted and not must_agree) {
    state = bank.snapshot().at(reading.track.slot).filter.state
    rest_stays_put(state, reading, max(now, state.time) + 0.0, bank.settings)
  }

  verdict
}

// None of README.md's reasons for rejecting a reading applies.
spec fn is_good(bank: Bank, now: Time, reading: Reading) -> Bool {
  bank.has(reading.track)
    and [reading.time, reading.x, reading.y].all(number => -1e15 <= number <= 1e15)
    and 1e-15 <= reading.accuracy <= 1e15
    and (bank.last_seen(reading.track) else reading.time) <= reading.time
    and reading.time <= now + bank.settings.clock_slack
    and not bank.is_outside_gate(reading)
}

// Applies a batch, and compares that with leaving out its last reading.
pub fn compare_last_reading(
  edit bank: Bank,
  now: Time,
  readings: [Reading],
  question: Question,
) -> Comparison {
  spec last = readings.size - 1

  require not readings.is_empty()

  // A reading outside the gate is rejected, unless it's reported as a restart.
  claim if result.without.is_outside_gate(readings[last]) {
    result.report.rejected().has(last) or result.report.restarted().has(last)
  }

  // A rejected reading changes no estimate, forecast or history, of any track.
  claim if result.report.rejected().has(last) {
    identical(answers(bank, question), answers(result.without, question))
  }

  // One that's dated after the slack is rejected, and doesn't even count as a surprise.
  claim if readings[last].time > now + (old bank).settings.clock_slack {
    slot = readings[last].track.slot
    result.report.verdicts[last] is :early | :invalid | :unknown_track
      and identical(bank.snapshot().at(slot).filter, result.without.snapshot().at(slot).filter)
  }

  // An accepted one ends its track's history, and is marked just if it began the track anew.
  claim if result.report.accepted().has(last) and (old bank).settings.history_size > 0 {
    bank.history(readings[last].track) is some(points)
      and points.last() is some(point)
      and identical(point.estimate.time, readings[last].time)
      and point.is_start == (result.report.verdicts[last] is :started | :restarted)
  }

  spec first = bank.snapshot()
  spec whole = Replay { readings, now, settings: bank.settings }
  spec start = Replay { ..whole, readings: readings[..last] }
  var without = copy bank
  _ = without.update(now, readings[..readings.size - 1])
  report = bank.update(now, readings)

  proof {
    own = readings[last].track.slot
    later_readings_wait(whole, start, last, own, first.at(own).filter)
    prove if without.is_outside_gate(readings[last]) {
      report.verdicts[last] == :restarted or not report.verdicts[last].is_accepted
    }

    newest = bank.snapshot().at(own).trail
    unfold newest.extends(
      first.at(own).trail,
      points_after(whole, readings.size, own, first.at(own).filter),
      bank.settings,
    )

    slot = question.track.slot
    later_readings_wait(whole, start, last, slot, first.at(slot).filter)
    if not report.verdicts[last].is_accepted {
      added = points_after(start, last, slot, first.at(slot).filter)
      same_points_same_answers(bank, without, first.at(slot).trail, added, question)
    }
  }

  Comparison { report, without }
}
