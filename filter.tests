import ./inputs { TrackId }
import ./tests/helpers { lone, reading_at }

fn judge(filter: Filter, reading: Reading, settings: Settings = Settings {}) -> (Filter, Verdict) {
  step(filter, reading, 100.0, settings)
}

fn Filter.offer(edit self, reading: Reading, settings: Settings = Settings {}) -> Verdict {
  (next, verdict) = judge(self, reading, settings)
  self = next
  verdict
}

// A filter that has seen its object stand at 0 until time 9.
fn settled() -> Filter {
  var filter = Filter { serial: 1 }
  for time in 0..10 { _ = filter.offer(reading_at(lone, F64(time), 0.0)) }
  filter
}

test "the first reading starts a track, wherever and whenever it is" {
  var filter = Filter { serial: 1 }
  expect filter.offer(reading_at(lone, -50.0, 7e6)) == :started
  expect filter.state.x == 7e6 and filter.state.vx == 0.0 and filter.state.time == -50.0
}

test "surprises leave the estimate alone, until one too many restarts the track" {
  limit = each(1, 2, 3, 10)
  settings = Settings { surprises_to_restart: limit }
  var filter = settled()
  for i in 1..limit {
    expect filter.offer(reading_at(lone, F64(9 + i), 5000.0), settings) == :outlier
    expect filter.state == settled().state
  }

  expect filter.offer(reading_at(lone, 20.0, 5000.0), settings) == :restarted
  expect filter.state.x == 5000.0 and filter.state.vx == 0.0 and filter.surprises == 0
  expect filter.offer(reading_at(lone, 21.0, 5010.0), settings) == :corrected
}

test "a good reading clears the count of surprises" {
  var filter = settled()
  for i in 0..12 {
    (x, verdict) = if i % 3 == 2 { (0.0, Verdict.corrected) } else { (5000.0, Verdict.outlier) }
    expect filter.offer(reading_at(lone, F64(10 + i), x)) == verdict
  }
}

test "the gate widens during a gap" {
  expect judge(settled(), reading_at(lone, 10.0, 200.0)).1 == :outlier
  expect judge(settled(), reading_at(lone, 40.0, 200.0)).1 == :corrected
}

test "an unusable reading changes nothing, even the count of surprises" {
  good = reading_at(lone, 10.0, 0.0)
  bad = each(F64.nan(), F64.infinity(), -F64.infinity(), 2e15, -2e15)
  (reading, verdict) = each(
    (Reading { ..good, time: bad }, Verdict.invalid),
    (Reading { ..good, x: bad }, Verdict.invalid),
    (Reading { ..good, y: bad }, Verdict.invalid),
    (Reading { ..good, accuracy: bad }, Verdict.invalid),
    (Reading { ..good, accuracy: 0.0 }, Verdict.invalid),
    (Reading { ..good, accuracy: -1.0 }, Verdict.invalid),
    (Reading { ..good, time: 8.9 }, Verdict.late),
    (Reading { ..good, time: 100.1 }, Verdict.early),
    (Reading { ..good, track: TrackId { slot: 0, serial: 2 } }, Verdict.unknown_track),
  )

  filter = Filter { ..settled(), surprises: 2 }
  expect judge(filter, reading) == (filter, verdict)
}

test "a reading may be as old as the last one, and as new as now" {
  expect judge(settled(), reading_at(lone, each(9.0, 100.0), 0.0)).1 == :corrected
}
