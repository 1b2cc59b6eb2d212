import random
import ./inputs { TrackId }

test "each lane follows its own plain filter, and a masked lane's stays as it was" (
  seed: u32,
  masks: [u8; 12],
) {
  var rng = random.new(seed), store = Filters {}, window = Window {}
  tracks = List.filled_by(lanes, lane => TrackId { slot: store.add_slot(), serial: lane + 1 })
  for track in tracks {
    state = State { position_variance: 1.0, residual_variance: 4.0 }
    store.set(
      track.slot,
      filter.Filter { serial: track.serial, is_started: true, state },
      trails.empty,
    )
  }

  for time, mask in masks {
    // The masked lanes have readings too, which would be accepted if their ids weren't stale.
    readings = List.filled_by(lanes, lane => Reading {
      track: if ((mask >> lane) & 1) == 1 {
        tracks[lane]
      } else {
        TrackId { ..tracks[lane], serial: 99 }
      },
      time: F64(time),
      x: rng.normal() + if rng.chance(0.3) { 1e4 } else { 0.0 },
      y: rng.normal(),
      accuracy: 1.0,
    })

    before = tracks.map(track => store.get(track.slot))
    window.fill(readings, edit store, trails.successors[0], Settings {})
    corrected = window.step(edit store.states, [], 20.0, Settings {})
    for lane, track in tracks {
      (next, verdict) = plain.step(before[lane], readings[lane], 20.0, Settings {})
      expect (((corrected >> lane) & 1) == 1) == (verdict == :corrected)
      expect store.states[track.slot] == next.state
    }
  }
}

// The proofs would still hold if the lanes left every reading, and only the speed would show it.
test "the lanes leave only an outlier and a track's second reading" {
  // The readings are dated before `now`, or within the slack after it.
  (now, clock_slack) = each((9.0, 0.0), (-0.5, 2.5))
  settings = Settings { clock_slack }
  var store = Filters {}, log = Trails.new(settings.history_size), window = Window.new()
  log.add_slot()
  tracks = List.filled_by(window_size - 1, i => TrackId { slot: store.add_slot(), serial: i + 1 })
  for track in tracks {
    log.add_slot()
    state = State { position_variance: 1.0, residual_variance: 4.0 }
    store.set(track.slot, Filter { serial: track.serial, is_started: true, state }, trails.empty)
  }

  for second in 0..3 {
    var readings = (tracks + [tracks[5]]).map(track => Reading {
      track,
      time: F64(second),
      x: 0.0,
      y: 0.0,
      accuracy: 1.0,
    })

    readings[20].x = 1e4

    // A track that has had a surprise keeps its lane, for a vague reading and for a sharp one.
    if second == 0 { readings[30].x = 1e4 }
    if second == 1 { readings[30].accuracy = 1e5 }
    left = window.run_lanes(readings, [], edit store, edit log, now, settings)
    expect left == (u64(1) << 20) | (u64(Int(second == 0)) << 30) | (u64(1) << 63)
  }
}
