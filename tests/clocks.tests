// What a bank does when a device's clock is fast, or the caller's is wrong.

import ../motion { Reading, Settings, Verdict }
import ./helpers { Crowd, Fix, Trip, at_rest, cruising, fixes_at, parked, reading_at, x_and_error }

test "a reading within the slack is used, and the estimate is at its time" {
  var crowd = Crowd([], Settings { clock_slack: 2.0 })
  expect crowd.send(10.0, fixes_at([12.0, 12.5, 11.0], 5.0)) == "started early late"
  expect crowd.estimate() == at_rest(12.0, 5.0)
  expect crowd.bank.forecast(crowd.tracks[0], 1.0)?.time == 13.0
}

test "a history can be ahead of now" {
  var crowd = Crowd([], Settings { clock_slack: 2.0 })
  expect crowd.send(18.0, [Fix(0.0, 0.0), Fix(10.0, 100.0), Fix(20.0, 200.0)])
    == "started corrected corrected"
  expect crowd.bank.closest_pass(crowd.tracks[0], 190.0, 5.0) is some(pass)
    and (pass.time.round_to(3), pass.distance.round_to(3), pass.until) == (19.0, 5.0, 20.0)
  expect crowd.bank.smoothed_at(crowd.tracks[0], 19.0).map(x_and_error) == (190.017, 4.665)
}

test "there's no slack by default" {
  var crowd = Crowd([])
  expect crowd.send(10.0, fixes_at([12.0, 12.5, 11.0], 5.0)) == "early early early"
}

test "a surprise counts within the slack, and not after it" {
  var crowd = Crowd(parked(), Settings { clock_slack: 2.0 })
  expect crowd.send(10.0, fixes_at([10.0, 11.0, 12.5, 12.0], 1000.0))
    == "outlier outlier early restarted"
}

test "the slack's end is on time, to the last bit" {
  clock_slack = each(0.0, 0.1, 2.0, 1e15)
  var crowd = Crowd(parked(), Settings { clock_slack })
  end = 10.0 + clock_slack
  if end > 1e15 {
    // No slack makes a time valid that's out of range.
    expect crowd.send(10.0, fixes_at([end, 1e15], 0.0)) == "invalid corrected"
  } else {
    expect crowd.send(10.0, fixes_at([end.nextafter(2e15), end], 0.0)) == "early corrected"
  }
}

test "a reading dated far in the future doesn't block the ones after it" {
  Trip { bank: start, track: van, .. } = cruising()
  var bank = copy start
  readings = [reading_at(van, 4e9, 210.0), reading_at(van, 21.0, 210.0)]
  expect bank.update(21.0, readings).verdicts == [:early, :corrected]
}

test "setting the clock back doesn't run a filter backward" {
  Trip { bank: start, track: van, .. } = cruising()
  var bank = copy start
  expect bank.update(5.0, [reading_at(van, 5.0, 200.0)]).verdicts == [:late]
  expect bank.estimate(van) == start.estimate(van)
}

test "a track that a far-future now has frozen can be spotted and replaced" {
  Trip { bank: start, track: van, .. } = cruising()
  var bank = copy start
  expect bank.update(4e9, [reading_at(van, 4e9, 210.0)]).accepted() == [0]
  good = List.filled_by(10, i => reading_at(van, F64(21 + i), 10.0 * F64(21 + i)))
  expect bank.update(30.0, good).verdicts == List.filled(10, Verdict.late)
  expect bank.last_seen(van) is some(time) and time > 30.0 + bank.settings.clock_slack

  expect bank.remove(van)
  track = bank.add()
  expect bank.update(30.0, good.map(reading => Reading { ..reading, track })).rejected().is_empty()
  expect bank.estimate(track) is some(found) and found.distance_to(300.0, 0.0) < 0.1
}
