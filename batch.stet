// Runs a batch of readings through the blocks, with the result of taking them one at a time.
//
// Each reading waits in its block's inbox, and a block is stepped once for all that it has
// collected. If a second reading comes for a lane, the block is stepped first, which keeps each
// track's readings in order. Blocks that get no readings aren't touched.

import masks
import cpu/simd
import ./block { Block, Inbox, lanes }
import ./filter
import ./inputs { Reading, Settings, Time }
import ./report { Verdict }
import ./trail { Trail }

// How many blocks ahead to start loading memory.
const lookahead = 2

// There's an inbox for each block, and they're all empty before and after.
pub simd fn run(
  edit blocks: [Block],
  edit inboxes: [Inbox],
  edit trails: [Trail],
  readings: [Reading],
  now: Time,
  settings: Settings,
) -> List<Verdict> {
  require inboxes.size == blocks.size, trails.size == blocks.size * lanes

  simd.enable_gathers()
  var verdicts = List.filled(readings.size, Verdict.unknown_track), waiting = List<Size>()
  for position, reading in readings {
    at = reading.track.slot / lanes
    lane = reading.track.slot % lanes
    if at >= blocks.size { continue }

    if inboxes[at].mask == 0 {
      waiting.push(at)
    } else if inboxes[at].has(lane) {
      flush(
        edit blocks[at],
        edit inboxes[at],
        edit trails[at * lanes..(at + 1) * lanes],
        edit verdicts,
        readings,
        now,
        settings,
      )
    }

    inboxes[at].put(lane, position)
  }

  for i, at in waiting {
    if waiting.get(i + lookahead) is some(soon) {
      blocks.prefetch(soon)
      if settings.history_size > 0 { prefetch_trails(trails[soon * lanes..], inboxes[soon].mask) }
    }

    flush(
      edit blocks[at],
      edit inboxes[at],
      edit trails[at * lanes..(at + 1) * lanes],
      edit verdicts,
      readings,
      now,
      settings,
    )
  }

  verdicts
}

inline fn flush(
  edit block: Block,
  edit inbox: Inbox,
  edit trails: [Trail],
  edit verdicts: [Verdict],
  readings: [Reading],
  now: Time,
  settings: Settings,
) {
  codes = block.step(inbox, readings, now, settings)
  var left = inbox.mask
  while left != 0 {
    lane = masks.first_set_bit(left)
    left = masks.clear_first_set_bit(left)
    verdict = filter.verdict_of(codes[lane])
    verdicts[inbox.positions[lane]] = verdict
    if settings.history_size > 0 and verdict.is_accepted {
      trails[lane].record(block.get(lane).state, verdict != :corrected, settings.history_size)
    }
  }

  inbox = Inbox {}
}

// Each trail is a separate list, so without this nearly every entry would wait for a cache miss.
inline fn prefetch_trails(trails: [Trail], mask: u64) {
  var left = mask
  while left != 0 {
    trails[masks.first_set_bit(left)].prefetch()
    left = masks.clear_first_set_bit(left)
  }
}
