import ./tests/helpers { Parts, reading_at }

test "a stamp that comes around again changes no answer" {
  settings = Settings {}
  var parts = Parts(2 * lanes, Filter {})
  tracks = parts.tracks
  var expected = tracks.map(track => Filter { serial: track.serial })
  for second in 0..6 {
    // Every window gets the same stamp, which is the one after the wrap.
    parts.filters.stamp = 0xffff_fe00
    readings = (tracks + tracks).map(track => reading_at(track, F64(second), 0.0, 1.0))
    verdicts = run(edit parts.filters, edit parts.trails, readings, 9.0, settings)
    for i, reading in readings {
      (next, verdict) = plain.step(expected[i % tracks.size], reading, 9.0, settings)
      expected[i % tracks.size] = next
      expect verdicts[i] == verdict
    }

    expect tracks.map(track => parts.filters.get(track.slot)) == expected
  }
}
