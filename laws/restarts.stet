// That a track restarts exactly when its surprises reach the limit.

part of proved

// Applies a batch of one track's readings, which begins with a surprise.
pub fn follow_a_jump(edit bank: Bank, now: Time, readings: [Reading]) -> Report {
  spec last = readings.size - 1
  spec first = (old bank).snapshot().at(readings[0].track.slot).filter
  spec replay = Replay { readings, now, settings: (old bank).settings }

  require readings.size >= 2 and readings.all(reading => reading.track == readings[0].track)

  // However many readings come between the surprises, if none is sharp enough to say that they were
  // wrong, then the one that reaches the limit restarts the track, and an earlier one doesn't.
  // If they must agree, there's one limit for those that do, and another for them all.
  claim if is_unrefuted(replay, result.verdicts, last, first)
      and counts(replay, result.verdicts, last, first) {
    settings = replay.settings
    surprises = first.surprises + surprises_among(replay, result.verdicts, last, first) + 1
    before = replay.filter_after(last, readings[0].track.slot, first)
    (result.verdicts[last] == :restarted)
      == if settings.surprises_must_agree {
        plain.agreeing_with(before, readings[last], settings) + 1 >= settings.surprises_to_restart
          or surprises >= max(settings.surprises_to_give_up, settings.surprises_to_restart)
      } else {
        surprises >= settings.surprises_to_restart
      }
  }

  report = bank.update(now, readings)

  proof if is_unrefuted(replay, report.verdicts, last, first) {
    surprises_add_up(replay, report.verdicts, last, first)
  }

  report
}

// The reading was reported as outside the gate, and was dated after the last of any rival's.
spec fn counts(replay: Replay, verdicts: [Verdict], i: Int, first: Filter) -> Bool {
  require 0 <= i < replay.readings.size and verdicts.size == replay.readings.size

  reading = replay.readings[i]
  verdicts[i] is :outlier | :restarted
    and not (replay.settings.surprises_must_agree
      and replay.filter_after(i, reading.track.slot, first).rival is some(rival)
      and reading.time <= rival.state.time)
}

spec fn surprises_among(replay: Replay, verdicts: [Verdict], count: Int, first: Filter) -> Int {
  require 0 <= count <= replay.readings.size and verdicts.size == replay.readings.size

  range_list(0, count).count(i => counts(replay, verdicts, i, first))
}

// The first `count` readings begin with a surprise. Each of the others was rejected too, or was a
// correction that's too vague to say that the latest surprise was wrong.
spec fn is_unrefuted(replay: Replay, verdicts: [Verdict], count: Int, first: Filter) -> Bool {
  require 1 <= count <= replay.readings.size and verdicts.size == replay.readings.size

  verdicts[0] == :outlier and counts(replay, verdicts, 0, first) and every i in 1..count {
    reach = replay.settings.gate * replay.readings[i].accuracy
    not verdicts[i].is_accepted
      or (verdicts[i] == :corrected and reach >= latest_miss(replay, verdicts, i, first))
  }
}

// The miss of the last surprise among the first `count` readings, which begin with one.
spec fn latest_miss(replay: Replay, verdicts: [Verdict], count: Int, first: Filter) -> F64 {
  require 1 <= count <= replay.readings.size and verdicts.size == replay.readings.size
  decreases count

  if count > 1 and not counts(replay, verdicts, count - 1, first) {
    return latest_miss(replay, verdicts, count - 1, first)
  }

  reading = replay.readings[count - 1]
  before = replay.filter_after(count - 1, reading.track.slot, first)
  plain.miss_of(before.state, reading, replay.settings)
}
