import random

test "each lane follows its own plain filter, and a masked lane stays as it was" (
  seed: u32,
  masks: [u8; 12],
) {
  var rng = random.new(seed), block = Block.new()
  var expected = List.filled_by(lanes, lane => Filter { serial: lane + 1 })
  for lane in 0..lanes { block.set(lane, expected[lane]) }

  for time, mask in masks {
    var inbox = Inbox {}, readings = List<Reading>()
    for lane in reverse 0..lanes {
      // The masked lanes' readings are in the batch too, and would be accepted if they were used.
      if ((mask >> lane) & 1) == 1 { inbox.put(lane, readings.size) }
      x = rng.normal() + if rng.chance(0.3) { 1e4 } else { 0.0 }
      track = TrackId { slot: lane, serial: lane + 1 }
      readings.push(Reading { track, time: F64(time), x, y: rng.normal(), accuracy: 1.0 })
    }

    codes = block.step(inbox, readings, 20.0, Settings {})
    for lane in 0..lanes {
      if ((mask >> lane) & 1) == 1 {
        (next, verdict) = plain.step(expected[lane], readings[lanes - 1 - lane], 20.0, Settings {})
        expected[lane] = next
        expect filter.verdict_of(codes[lane]) == verdict
      }

      expect block.get(lane) == expected[lane]
    }
  }
}
