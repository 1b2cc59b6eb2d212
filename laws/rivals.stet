// That a rival changes no answer until its restart, and is just what a new track would be.

part of proved

// Applies a batch, and compares that with just its accepted readings, which begin no rival.
pub fn compare_accepted_readings(
  edit bank: Bank,
  now: Time,
  readings: [Reading],
  question: Question,
) -> Comparison {
  // Until a track's restart is reported, its surprises and their rival make no difference to it.
  claim if every i, reading in readings {
    reading.track != question.track or result.report.verdicts[i] != :restarted
  } {
    identical(answers(bank, question), answers(result.without, question))
  }

  spec first = bank.snapshot().at(question.track.slot)
  spec replay = Replay { readings, now, settings: bank.settings }
  var without = copy bank, accepted = List<Reading>()
  report = bank.update(now, readings)
  for i, reading in readings {
    invariant identical(accepted[..], accepted_among(readings, report.verdicts, i))

    if report.verdicts[i].is_accepted { accepted.push(reading) }
  }

  _ = without.update(now, accepted)

  proof if (old bank).has(question.track) and every i, reading in readings {
    reading.track != question.track or report.verdicts[i] != :restarted
  } {
    only_accepted_readings_count(
      replay, report.verdicts, readings.size, question.track, first.filter,
    )
    added = points_after(replay, readings.size, question.track.slot, first.filter)
    same_points_same_answers(bank, without, first.trail, added, question)
  }

  Comparison { report, without }
}

// Sends a reading, when surprises must agree. It also keeps the rival in the way that README.md
// describes it, as a new track that's given only the surprises that agree. Each call leaves what
// the next one requires, so this covers any run of readings from a time when there was no rival.
pub fn keep_a_twin(edit bank: Bank, now: Time, reading: Reading, edit twin: Twin) -> Verdict {
  spec track = reading.track
  spec settings = (old bank).settings
  spec surprises = (old bank).snapshot().at(track.slot).filter.surprises + 1
  spec is_surprise = result is :outlier | :restarted and is_after_rival(old bank, reading, old twin)

  require bank.settings.surprises_must_agree
  proved require twin.stands_for_rival(bank, track)
  claim twin.stands_for_rival(bank, track)

  // The track restarts exactly when enough surprises agree, or it gives up.
  claim (result == :restarted)
    == (is_surprise
      and (twin.readings >= settings.surprises_to_restart
        or surprises >= max(settings.surprises_to_give_up, settings.surprises_to_restart)))

  // It's then the twin, to the last bit, and has no rival.
  claim if result == :restarted {
    identical(bank.estimate(track), twin.bank.estimate(twin.track))
      and identical(bank.snapshot().at(track.slot).filter, Filter {
        ..twin.filter(),
        serial: track.serial,
      })
      and bank.rival(track) is none
  }

  // Until then, the twin is what `rival` shows.
  claim if is_surprise and result == :outlier {
    bank.rival(track) is some(rival)
      and rival.readings == twin.readings
      and identical(some(rival.estimate), twin.bank.estimate(twin.track))
  }

  // A copy or a straggler changes nothing, not even the count or the miss.
  claim if result == :outlier and not is_surprise {
    identical(bank.snapshot().at(track.slot), (old bank).snapshot().at(track.slot))
  }

  spec before = bank.snapshot().at(track.slot).filter
  had_rival = bank.rival(reading.track) is not none
  is_new = is_after_rival(bank, reading, twin)
  verdict = bank.update(now, [reading]).verdicts[0]
  spec after = bank.snapshot().at(track.slot).filter
  prove identical((after, verdict), plain.step(before, reading, now, settings))
  prove (verdict is :outlier | :restarted and is_new)
    == plain.counts_as_surprise(before, reading, now, settings)
  if verdict is :outlier | :restarted and is_new {
    prove had_rival == (before.rival is not none)
    spec (earlier, own) = (twin.filter(), twin.track)
    proof rival_is_a_track(before, reading, earlier, own, now, settings)
    if not had_rival or twin.send(now, reading) != :corrected {
      twin = Twin.new(bank.settings)
      proof rival_is_a_track(before, reading, twin.filter(), twin.track, now, settings)
      _ = twin.send(now, reading)
    }

    twin.readings += 1
    prove twin.readings == plain.agreeing_with(before, reading, settings) + 1
    prove identical(twin.filter(), Filter {
      serial: twin.track.serial,
      is_started: true,
      state: challenger(after),
    })
  }

  verdict
}

// A track in a bank of its own, which has been given this many readings and accepted them all.
pub data Twin { bank: Bank, track: TrackId, readings: Int }

pub fn Twin.new(settings: Settings) -> Twin {
  claim identical(result.bank.settings, settings) and result.readings == 0
  claim result.filter().serial == result.track.serial and not result.filter().is_started

  var bank = Bank.new(settings)
  track = bank.add()
  Twin { bank, track, readings: 0 }
}

fn Twin.send(edit self, now: Time, reading: Reading) -> Verdict {
  claim identical(
    (@filter(), result),
    plain.step((old self).filter(), Reading { ..reading, track: @track }, now, @bank.settings),
  )
  claim identical((@bank.settings, @bank.now), (old @bank.settings, now))
  claim (@track, @readings) == (old @track, old @readings)

  @bank.update(now, [Reading { ..reading, track: @track }]).verdicts[0]
}

// The reading's track has no rival, or the reading is dated after the twin's last.
fn is_after_rival(bank: Bank, reading: Reading, twin: Twin) -> Bool {
  bank.rival(reading.track) is none
    or (twin.bank.last_seen(twin.track) is some(time) and not reading.time <= time)
}

spec fn Twin.filter(self) -> Filter { @bank.snapshot().at(@track.slot).filter }

// If the track has a rival, the twin is just the same.
spec fn Twin.stands_for_rival(self, bank: Bank, track: TrackId) -> Bool {
  if bank.has(track) and bank.snapshot().at(track.slot).filter.rival is some(rival) {
    identical(@bank.settings, bank.settings)
      and @readings == rival.readings
      and identical(@filter(), Filter {
        serial: @track.serial,
        is_started: true,
        state: rival.state,
      })
  }
}
