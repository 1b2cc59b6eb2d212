// Runs a batch of readings through the blocks, with the result of taking them one at a time.
//
// Each reading waits in its block's inbox, and a block is stepped once for all that it has
// collected. If a second reading comes for a lane, the block is stepped first, which keeps each
// track's readings in order. Blocks that get no readings aren't touched.

import masks

part proofs/batch

import cpu/simd
import ./block { Block, Inbox, filter_in, lanes }
import ./filter
import ./inputs { Reading, Settings, Time }
import ./plain { Replay }
import ./report { Verdict }
import ./trail { Trail }

// How many blocks ahead to start loading memory.
const lookahead = 2

// There's an inbox for each block, and they're all empty before and after.
pub simd fn run(
  edit blocks: [Block],
  edit inboxes: [Inbox],
  edit trails: [Trail],
  readings: [Reading],
  now: Time,
  settings: Settings,
) -> List<Verdict> {
  require inboxes.size == blocks.size, trails.size == blocks.size * lanes
  proved require every inbox in inboxes { inbox == Inbox {} }

  spec first = old blocks
  spec replay = Replay { readings, now, settings }

  claim every inbox in inboxes { inbox == Inbox {} }
  claim result.size == readings.size
  claim every position, reading in readings {
    result[position] == replay.verdict(position, filter_in(first, reading.track.slot))
  }

  claim every slot: Size {
    identical(
      filter_in(blocks, slot),
      replay.filter_after(readings.size, slot, filter_in(first, slot)),
    )
  }

  // Without this, loading the lanes' readings makes the whole step about a third slower on AVX-512.
  simd.enable_gathers()
  var verdicts = List.filled(readings.size, Verdict.unknown_track), waiting = List<Size>()
  for position, reading in readings {
    invariant verdicts.size == readings.size
    invariant every k in 0..blocks.size {
      is_caught_up(replay, position, k, first[k], blocks[k], inboxes[k])
    }

    invariant every j in 0..readings.size {
      is_judged(replay, position, j, first, inboxes, verdicts[j])
    }

    invariant every k in 0..blocks.size { inboxes[k] == Inbox {} or waiting.has(k) }

    at = reading.track.slot / lanes
    lane = reading.track.slot % lanes
    if at >= blocks.size { continue }

    if inboxes[at].mask == 0 {
      waiting.push(at)
    } else if inboxes[at].has(lane) {
      flush(
        edit blocks[at],
        edit inboxes[at],
        edit trails[at * lanes..(at + 1) * lanes],
        edit verdicts,
        readings,
        now,
        settings,
      )
    }

    inboxes[at].put(lane, position)
  }

  for i, at in waiting {
    invariant every k in 0..blocks.size {
      is_caught_up(replay, readings.size, k, first[k], blocks[k], inboxes[k])
    }

    invariant every j in 0..readings.size {
      is_judged(replay, readings.size, j, first, inboxes, verdicts[j])
    }

    invariant every k in 0..blocks.size { inboxes[k] == Inbox {} or waiting[i..].has(k) }

    if waiting.get(i + lookahead) is some(soon) {
      blocks.prefetch(soon)
      if settings.history_size > 0 { prefetch_trails(trails[soon * lanes..], inboxes[soon].mask) }
    }

    flush(
      edit blocks[at],
      edit inboxes[at],
      edit trails[at * lanes..(at + 1) * lanes],
      edit verdicts,
      readings,
      now,
      settings,
    )
  }

  verdicts
}

inline fn flush(
  edit block: Block,
  edit inbox: Inbox,
  edit trails: [Trail],
  edit verdicts: [Verdict],
  readings: [Reading],
  now: Time,
  settings: Settings,
) {
  proved require verdicts.size == readings.size, readings.size > 0, is_sound(inbox, readings)

  spec before = old block
  spec queued = old inbox

  claim inbox == Inbox {}
  claim every lane in 0..lanes {
    identical(
      block.get(lane),
      if has_bit(queued.mask, lane) {
        plain.step(before.get(lane), readings[queued.positions[lane]], now, settings).0
      } else {
        before.get(lane)
      },
    )
  }

  claim every j, reading in readings {
    verdicts[j]
      == if is_queued(queued, reading, j) {
        plain.step(before.get(reading.track.slot % lanes), reading, now, settings).1
      } else {
        (old verdicts)[j]
      }
  }

  codes = block.step(inbox, readings, now, settings)
  var left = inbox.mask
  while left != 0 {
    invariant every k in 0..64 {
      if has_bit(left, k) { has_bit(inbox.mask, k) }
    }

    invariant every j, reading in readings {
      verdicts[j]
        == if is_queued(inbox, reading, j) and not has_bit(left, reading.track.slot % lanes) {
          filter.verdict_of(codes[reading.track.slot % lanes])
        } else {
          (old verdicts)[j]
        }
    }

    lane = masks.first_set_bit(left)
    left = masks.clear_first_set_bit(left)
    verdict = filter.verdict_of(codes[lane])
    verdicts[inbox.positions[lane]] = verdict
    if settings.history_size > 0 and verdict.is_accepted {
      trails[lane].record(block.get(lane).state, verdict != :corrected, settings.history_size)
    }
  }

  inbox = Inbox {}
}

// Each trail is a separate list, so without this nearly every entry would wait for a cache miss.
inline fn prefetch_trails(trails: [Trail], mask: u64) {
  var left = mask
  while left != 0 {
    trails[masks.first_set_bit(left)].prefetch()
    left = masks.clear_first_set_bit(left)
  }
}
