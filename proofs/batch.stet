// Why a batch comes out as if its readings were taken one at a time, though the lanes go first.
//
// A reading only gets a lane if it's its track's first in the window. So until the single readings
// catch up with it, its track is simply further through the window than the others are.

part of batch

// The reading has done to its slot what the plain filter does, and nothing to any other.
spec fn is_one_step(
  reading: Reading,
  now: Time,
  settings: Settings,
  verdict: Verdict,
  store: Filters,
  before: Filters,
) -> Bool {
  own = reading.track.slot
  identical((store.at(own), verdict), plain.step(before.at(own), reading, now, settings))
    and every slot: Size { slot == own or identical(store.at(slot), before.at(slot)) }
}

// Each reading that isn't one of the `singles` is the first for a track that the bank has.
spec fn are_lanes_first(replay: Replay, singles: u64, first: Filters) -> Bool {
  every i, reading in replay.readings {
    has_bit(singles, i)
      or (first.at(reading.track.slot).serial == reading.track.serial
        and is_first(replay.readings, i))
  }
}

// The position just after the slot's lane, among the first `count` readings. It's 0 if it has none.
spec fn after_lane(readings: [Reading], singles: u64, slot: Int, count: Int) -> Int {
  require 0 <= count <= readings.size
  decreases count
  claim 0 <= result <= count
  claim result == 0
    or (not has_bit(singles, result - 1) and readings[result - 1].track.slot == slot)
  claim every i in result..count { has_bit(singles, i) or readings[i].track.slot != slot }

  if count == 0 or (not has_bit(singles, count - 1) and readings[count - 1].track.slot == slot) {
    return count
  }

  after_lane(readings, singles, slot, count - 1)
}

// How far through the window a slot is, once the lanes and the readings before `from` are done.
spec fn progress(replay: Replay, singles: u64, from: Int, slot: Int) -> Int {
  max(from, after_lane(replay.readings, singles, slot, replay.readings.size))
}

spec fn is_under_way(
  replay: Replay,
  singles: u64,
  from: Int,
  store: Filters,
  first: Filters,
) -> Bool {
  require 0 <= from <= replay.readings.size

  are_lanes_first(replay, singles, first) and every slot: Size {
    identical(
      store.at(slot),
      replay.filter_after(progress(replay, singles, from, slot), slot, first.at(slot)),
    )
  }
}

// Readings for other tracks leave a slot as it was, even if their ids once had that slot.
proof fn others_change_nothing(replay: Replay, from: Int, to: Int, slot: Int, first: Filter) {
  require 0 <= from <= to <= replay.readings.size
  require every i in from..to {
    replay.readings[i].track.slot != slot or replay.readings[i].track.serial != first.serial
  }

  decreases to
  claim identical(replay.filter_after(to, slot, first), replay.filter_after(from, slot, first))

  if from < to { others_change_nothing(replay, from, to - 1, slot, first) }
}

proof fn lanes_go_first(replay: Replay, singles: u64, store: Filters, first: Filters) {
  spec readings = replay.readings

  require window.has_run_lanes(readings, replay.now, replay.settings, singles, store, first)

  claim is_under_way(replay, singles, 0, store, first)
  claim every i in 0..readings.size {
    has_bit(singles, i) or verdict_on(replay, i, first) == :corrected
  }

  prove every i, reading in readings {
    slot = reading.track.slot
    if not has_bit(singles, i) {
      identical(replay.filter_after(i, slot, first.at(slot)), first.at(slot))
    }
  } by {
    others_change_nothing(replay, 0, i, reading.track.slot, first.at(reading.track.slot))
  }
}

// The readings from `from` to `to` all had lanes, so they're done already.
proof fn skip_lanes(
  replay: Replay,
  singles: u64,
  from: Int,
  to: Int,
  store: Filters,
  first: Filters,
) {
  require 0 <= from <= to <= replay.readings.size
    and is_under_way(replay, singles, from, store, first)
  require every i in from..to { not has_bit(singles, i) }
  claim is_under_way(replay, singles, to, store, first)

  prove every slot: Size {
    identical(
      store.at(slot),
      replay.filter_after(progress(replay, singles, to, slot), slot, first.at(slot)),
    )
  } by {
    others_change_nothing(
      replay,
      progress(replay, singles, from, slot),
      progress(replay, singles, to, slot),
      slot,
      first.at(slot),
    )
  }
}

// If a single reading's slot is ahead of it, the reading is for a removed track, and does nothing.
proof fn apply_single(
  replay: Replay,
  singles: u64,
  i: Int,
  verdict: Verdict,
  store: Filters,
  before: Filters,
  first: Filters,
) {
  require 0 <= i < replay.readings.size and has_bit(singles, i)
  require is_under_way(replay, singles, i, before, first)
  require is_one_step(replay.readings[i], replay.now, replay.settings, verdict, store, before)
  claim is_under_way(replay, singles, i + 1, store, first)
  claim verdict == verdict_on(replay, i, first)

  track = replay.readings[i].track
  prove progress(replay, singles, i, track.slot) == i or first.at(track.slot).serial != track.serial
}

// Replaying a window from where the batch has got to is the same as carrying on with the batch.
proof fn replays_join(replay: Replay, start: Int, end: Int, count: Int, slot: Int, first: Filter) {
  spec piece = Replay { ..replay, readings: replay.readings[start..end] }

  require 0 <= start <= end <= replay.readings.size and 0 <= count <= end - start
  decreases count

  claim identical(
    piece.filter_after(count, slot, replay.filter_after(start, slot, first)),
    replay.filter_after(start + count, slot, first),
  )

  if count > 0 { replays_join(replay, start, end, count - 1, slot, first) }
}

proof fn windows_join(
  replay: Replay,
  start: Int,
  end: Int,
  earlier: [Verdict],
  verdicts: [Verdict],
  first: Filters,
  before: Filters,
  store: Filters,
) {
  spec piece = Replay { ..replay, readings: replay.readings[start..end] }

  require 0 <= start <= end <= replay.readings.size
    and verdicts.size == replay.readings.size
    and earlier.size == verdicts.size
  require has_applied(replay, start, earlier, before, first)
  require every position in 0..start { verdicts[position] == earlier[position] }
  require has_applied(piece, end - start, verdicts[start..end], store, before)

  claim has_applied(replay, end, verdicts, store, first)

  prove every slot: Size {
    identical(store.at(slot), replay.filter_after(end, slot, first.at(slot)))
  } by {
    replays_join(replay, start, end, end - start, slot, first.at(slot))
  }

  prove every position in start..end {
    verdicts[position] == verdict_on(replay, position, first)
  } by {
    slot = replay.readings[position].track.slot
    replays_join(replay, start, end, position - start, slot, first.at(slot))
    prove verdicts[start..end][position - start] == verdict_on(piece, position - start, before)
  }
}
