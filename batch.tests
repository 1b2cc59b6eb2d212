import ./inputs { TrackId }

test "a stamp that comes around again changes no answer" {
  settings = Settings {}
  var store = Filters {}, log = Trails.new(32), expected = List<filter.Filter>()
  log.add_slot()
  tracks = List.filled_by(2 * lanes, i => TrackId { slot: store.add_slot(), serial: i + 1 })
  for track in tracks {
    log.add_slot()
    expected.push(filter.Filter { serial: track.serial })
    store.set(track.slot, filter.Filter { serial: track.serial }, trails.empty)
  }

  for second in 0..6 {
    // Every window gets the same stamp, which is the one after the wrap.
    store.stamp = 0xffff_fe00
    readings = (tracks + tracks).map(track => Reading {
      track,
      time: F64(second),
      x: 0.0,
      y: 1.0,
      accuracy: 1.0,
    })

    verdicts = run(edit store, edit log, readings, 9.0, settings)
    for i, reading in readings {
      (next, verdict) = plain.step(expected[i % tracks.size], reading, 9.0, settings)
      expected[i % tracks.size] = next
      expect verdicts[i] == verdict
    }

    expect tracks.map(track => store.get(track.slot)) == expected
  }
}
