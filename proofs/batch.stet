// What stays true while a batch is partly done. `done` counts the readings that have been put in
// inboxes, whether or not their blocks have been stepped since.

part of batch

// Each reading in the inbox is one of the batch's, and is in its own lane.
spec fn is_sound(inbox: Inbox, readings: [Reading]) -> Bool {
  (every k in lanes..64 { not has_bit(inbox.mask, k) }) and every lane in 0..lanes {
    position = inbox.positions[lane]
    if has_bit(inbox.mask, lane) {
      position < readings.size and readings[position].track.slot % lanes == lane
    } else {
      position == 0
    }
  }
}

spec fn is_queued(inbox: Inbox, reading: Reading, position: Int) -> Bool {
  lane = reading.track.slot % lanes
  has_bit(inbox.mask, lane) and inbox.positions[lane] == position
}

// Each lane of block `at` is where its plain filter is, or is behind by just its inbox's reading.
spec fn is_caught_up(
  replay: Replay,
  done: Int,
  at: Int,
  first: Block,
  block: Block,
  inbox: Inbox,
) -> Bool {
  0 <= done <= replay.readings.size
    and is_sound(inbox, replay.readings)
    and every lane in 0..lanes {
      slot = at * lanes + lane
      position = inbox.positions[lane]
      target = replay.filter_after(done, slot, first.get(lane))
      if has_bit(inbox.mask, lane) {
        position < done
          and replay.readings[position].track.slot == slot
          and identical(block.get(lane), replay.filter_after(position, slot, first.get(lane)))
          and identical(
            target,
            plain.step(block.get(lane), replay.readings[position], replay.now, replay.settings).0,
          )
      } else {
        identical(block.get(lane), target)
      }
    }
}

// A reading has the plain filter's verdict, unless it's still to come or is in an inbox.
spec fn is_judged(
  replay: Replay,
  done: Int,
  position: Int,
  first: [Block],
  inboxes: [Inbox],
  verdict: Verdict,
) -> Bool {
  require 0 <= position < replay.readings.size

  reading = replay.readings[position]
  at = reading.track.slot / lanes
  if at >= inboxes.size { return verdict == :unknown_track }
  position >= done
    or is_queued(inboxes[at], reading, position)
    or verdict == replay.verdict(position, filter_in(first, reading.track.slot))
}
