test "removing any neighbor leaves a history alone, in the ring or in an archive" {
  var bank = Bank.new(motion.Settings { history_size: each(4, 32, 45) })
  tracks = List.filled_by(3, _ => bank.add())
  for second in 0..50 {
    time = F64(second)
    _ = bank.update(time, tracks.map(track => Reading {
      track,
      time,
      x: time * F64(track.serial),
      y: 0.0,
      accuracy: 1.0,
    }))
  }

  before = bank.history(tracks[1])
  remove_a_neighbor(edit bank, tracks[each(0, 2)], tracks[1], 5.0)
  expect bank.history(tracks[1]) == before
}
