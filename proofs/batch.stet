// Why a batch comes out as if its readings were taken one at a time, though the lanes go first.
//
// A reading only gets a lane if it's its track's first in the window. So until the single readings
// catch up with it, its track is simply further through the window than the others are.

part of batch

// The reading's slot has taken it, and no other slot has changed.
spec fn is_one_step(
  reading: Reading,
  now: Time,
  settings: Settings,
  verdict: Verdict,
  after: Snapshot,
  before: Snapshot,
) -> Bool {
  own = reading.track.slot
  after.at(own).has_taken(before.at(own), reading, verdict, now, settings)
    and every slot: Size { slot == own or identical(after.at(slot), before.at(slot)) }
}

// Each reading that isn't one of the `singles` is the first for a track that the bank has.
spec fn are_lanes_first(replay: Replay, singles: u64, first: Snapshot) -> Bool {
  every i, reading in replay.readings {
    has_bit(singles, i)
      or (first.filters.at(reading.track.slot).serial == reading.track.serial
        and is_first(replay.readings, i))
  }
}

// The position just after the slot's lane, among the first `count` readings. It's 0 if it has none.
spec fn after_lane(readings: [Reading], singles: u64, slot: Int, count: Int) -> Int {
  require 0 <= count <= readings.size
  decreases count
  claim 0 <= result <= count
  claim result == 0
    or (not has_bit(singles, result - 1) and readings[result - 1].track.slot == slot)
  claim every i in result..count { has_bit(singles, i) or readings[i].track.slot != slot }

  if count == 0 or (not has_bit(singles, count - 1) and readings[count - 1].track.slot == slot) {
    return count
  }

  after_lane(readings, singles, slot, count - 1)
}

// How far through the window a slot is, once the lanes and the readings before `from` are done.
spec fn progress(replay: Replay, singles: u64, from: Int, slot: Int) -> Int {
  max(from, after_lane(replay.readings, singles, slot, replay.readings.size))
}

spec fn is_under_way(
  replay: Replay,
  singles: u64,
  from: Int,
  after: Snapshot,
  first: Snapshot,
) -> Bool {
  require 0 <= from <= replay.readings.size

  are_lanes_first(replay, singles, first) and every slot: Size {
    after.at(slot).has_reached(replay, progress(replay, singles, from, slot), slot, first.at(slot))
  }
}

// Readings for other tracks leave a slot as it was, even if their ids once had that slot.
proof fn others_change_nothing(replay: Replay, from: Int, to: Int, slot: Int, first: Filter) {
  require 0 <= from <= to <= replay.readings.size
  require every i in from..to {
    replay.readings[i].track.slot != slot or replay.readings[i].track.serial != first.serial
  }

  decreases to
  claim identical(replay.filter_after(to, slot, first), replay.filter_after(from, slot, first))
  claim identical(points_after(replay, to, slot, first), points_after(replay, from, slot, first))

  if from < to { others_change_nothing(replay, from, to - 1, slot, first) }
}

// A track that has got as far as one of its readings, and takes it, gets one further.
proof fn takes_next(
  replay: Replay,
  i: Int,
  verdict: Verdict,
  after: Track,
  before: Track,
  first: Track,
) {
  spec slot = replay.readings[i].track.slot

  require 0 <= i < replay.readings.size and before.has_reached(replay, i, slot, first)
  require after.has_taken(before, replay.readings[i], verdict, replay.now, replay.settings)

  claim after.has_reached(replay, i + 1, slot, first) and verdict == replay.verdict(i, first.filter)
}

// The same for every slot, in a batch that has no lanes.
proof fn apply_next(
  replay: Replay,
  i: Int,
  verdict: Verdict,
  after: Snapshot,
  before: Snapshot,
  first: Snapshot,
) {
  require 0 <= i < replay.readings.size
  require every slot: Size { before.at(slot).has_reached(replay, i, slot, first.at(slot)) }
  require is_one_step(replay.readings[i], replay.now, replay.settings, verdict, after, before)
  claim every slot: Size {
    after.at(slot).has_reached(replay, i + 1, slot, first.at(slot))
  }

  claim verdict == verdict_on(replay, i, first)

  own = replay.readings[i].track.slot
  takes_next(replay, i, verdict, after.at(own), before.at(own), first.at(own))
}

proof fn lanes_go_first(replay: Replay, singles: u64, after: Snapshot, first: Snapshot) {
  spec readings = replay.readings

  require window.has_run_lanes(readings, replay.now, replay.settings, singles, after, first)

  claim is_under_way(replay, singles, 0, after, first)
  claim every i in 0..readings.size {
    has_bit(singles, i) or verdict_on(replay, i, first) == :corrected
  }

  prove are_lanes_first(replay, singles, first)
  prove every i, reading in readings {
    slot = reading.track.slot
    if not has_bit(singles, i) {
      after.at(slot).has_reached(replay, i + 1, slot, first.at(slot))
        and verdict_on(replay, i, first) == :corrected
    }
  } by {
    slot = reading.track.slot
    others_change_nothing(replay, 0, i, slot, first.at(slot).filter)
    takes_next(replay, i, :corrected, after.at(slot), first.at(slot), first.at(slot))
  }
}

// The readings from `from` to `to` all had lanes, so they're done already.
proof fn skip_lanes(
  replay: Replay,
  singles: u64,
  from: Int,
  to: Int,
  after: Snapshot,
  first: Snapshot,
) {
  require 0 <= from <= to <= replay.readings.size
    and is_under_way(replay, singles, from, after, first)
  require every i in from..to { not has_bit(singles, i) }
  claim is_under_way(replay, singles, to, after, first)

  prove every slot: Size {
    after.at(slot).has_reached(replay, progress(replay, singles, to, slot), slot, first.at(slot))
  } by {
    others_change_nothing(
      replay,
      progress(replay, singles, from, slot),
      progress(replay, singles, to, slot),
      slot,
      first.at(slot).filter,
    )
  }
}

// If a single reading's slot is ahead of it, the reading is for a removed track, and does nothing.
proof fn apply_single(
  replay: Replay,
  singles: u64,
  i: Int,
  verdict: Verdict,
  after: Snapshot,
  before: Snapshot,
  first: Snapshot,
) {
  require 0 <= i < replay.readings.size and has_bit(singles, i)
  require is_under_way(replay, singles, i, before, first)
  require is_one_step(replay.readings[i], replay.now, replay.settings, verdict, after, before)
  claim is_under_way(replay, singles, i + 1, after, first)
  claim verdict == verdict_on(replay, i, first)

  track = replay.readings[i].track
  if progress(replay, singles, i, track.slot) == i {
    takes_next(
      replay,
      i,
      verdict,
      after.at(track.slot),
      before.at(track.slot),
      first.at(track.slot),
    )
  } else {
    prove first.at(track.slot).filter.serial != track.serial
    prove verdict == :unknown_track and identical(after.at(track.slot), before.at(track.slot))
  }

  prove after.at(track.slot).has_reached(
    replay,
    progress(replay, singles, i + 1, track.slot),
    track.slot,
    first.at(track.slot),
  )
}

// Replaying a window from where the batch has got to is the same as carrying on with the batch.
proof fn replays_join(replay: Replay, start: Int, end: Int, count: Int, slot: Int, first: Filter) {
  spec piece = Replay { ..replay, readings: replay.readings[start..end] }
  spec middle = replay.filter_after(start, slot, first)

  require 0 <= start <= end <= replay.readings.size and 0 <= count <= end - start
  decreases count

  claim identical(
    piece.filter_after(count, slot, middle),
    replay.filter_after(start + count, slot, first),
  )
  claim identical(
    points_after(replay, start, slot, first) + points_after(piece, count, slot, middle),
    points_after(replay, start + count, slot, first),
  )

  if count > 0 { replays_join(replay, start, end, count - 1, slot, first) }
}

proof fn tracks_join(
  replay: Replay,
  start: Int,
  end: Int,
  slot: Int,
  after: Track,
  before: Track,
  first: Track,
) {
  spec piece = Replay { ..replay, readings: replay.readings[start..end] }

  require 0 <= start <= end <= replay.readings.size
  require before.has_reached(replay, start, slot, first)
    and after.has_reached(piece, end - start, slot, before)

  claim after.has_reached(replay, end, slot, first)

  replays_join(replay, start, end, end - start, slot, first.filter)
}

proof fn windows_join(
  replay: Replay,
  start: Int,
  end: Int,
  earlier: [Verdict],
  verdicts: [Verdict],
  first: Snapshot,
  before: Snapshot,
  after: Snapshot,
) {
  spec piece = Replay { ..replay, readings: replay.readings[start..end] }

  require 0 <= start <= end <= replay.readings.size
    and verdicts.size == replay.readings.size
    and earlier.size == verdicts.size
  require has_applied(replay, start, earlier, before, first)
  require every position in 0..start { verdicts[position] == earlier[position] }
  require has_applied(piece, end - start, verdicts[start..end], after, before)

  claim has_applied(replay, end, verdicts, after, first)

  prove every slot: Size {
    after.at(slot).has_reached(replay, end, slot, first.at(slot))
  } by {
    tracks_join(replay, start, end, slot, after.at(slot), before.at(slot), first.at(slot))
  }

  prove every position in start..end {
    verdicts[position] == verdict_on(replay, position, first)
  } by {
    slot = replay.readings[position].track.slot
    prove before.at(slot).has_reached(replay, start, slot, first.at(slot))
    replays_join(replay, start, end, position - start, slot, first.at(slot).filter)
  }
}
