import random
import ./inputs { TrackId }
import ./tests/helpers { Parts, reading_at }

const at_origin = Filter {
  is_started: true,
  state: State { position_variance: 1.0, residual_variance: 4.0 },
}

test "each lane follows its own plain filter, and a masked lane's stays as it was" (
  seed: u32,
  masks: [u8; 12],
) {
  var rng = random.new(seed), parts = Parts(lanes, at_origin), window = Window {}
  tracks = parts.tracks
  for time, mask in masks {
    // The masked lanes have readings too, which would be accepted if their ids weren't stale.
    readings = List.filled_by(lanes, lane => Reading {
      track: if ((mask >> lane) & 1) == 1 {
        tracks[lane]
      } else {
        TrackId { ..tracks[lane], serial: 99 }
      },
      time: F64(time),
      x: rng.normal() + if rng.chance(0.3) { 1e4 } else { 0.0 },
      y: rng.normal(),
      accuracy: 1.0,
    })

    before = tracks.map(track => parts.filters.get(track.slot))
    window.fill(readings, edit parts.filters, cursors.successors[0], Settings {})
    corrected = window.step(edit parts.filters.states, [], 20.0, Settings {})
    for lane, track in tracks {
      (next, verdict) = plain.step(before[lane], readings[lane], 20.0, Settings {})
      expect (((corrected >> lane) & 1) == 1) == (verdict == :corrected)
      expect parts.filters.states[track.slot] == next.state
    }
  }
}

// The proofs would still hold if the lanes left every reading, and only the speed would show it.
test "the lanes leave only an outlier and a track's second reading" {
  // The readings are dated before `now`, or within the slack after it.
  (now, clock_slack) = each((9.0, 0.0), (-0.5, 2.5))
  settings = Settings { clock_slack }
  var parts = Parts(window_size - 1, at_origin), window = Window.new()
  tracks = parts.tracks + [parts.tracks[5]]
  for second in 0..3 {
    var readings = tracks.map(track => reading_at(track, F64(second), 0.0))
    readings[20].x = 1e4

    // A track that has had a surprise keeps its lane, for a vague reading and for a sharp one.
    if second == 0 { readings[30].x = 1e4 }
    if second == 1 { readings[30].accuracy = 1e5 }
    left = window.run_lanes(readings, [], edit parts.filters, edit parts.trails, now, settings)
    expect left == (u64(1) << 20) | (u64(Int(second == 0)) << 30) | (u64(1) << 63)
  }
}
