// That a new id names a blank track, and a removed one names nothing.

part of proved

// This isn't claimed by `add`, since it couldn't be proved in a program that reads no history.
pub fn add_a_blank_track(edit bank: Bank) -> TrackId {
  claim bank.estimate(result) is none and bank.rival(result) is none
  claim bank.history(result)?.size == 0

  bank.add()
}

// Each of the other calls claims this itself, since it needs no condition.
pub fn add_without_a_panic(edit bank: Bank) -> TrackId {
  proved require bank.has_ids_left()
  claim never panics

  bank.add()
}

pub type Change = add | remove(TrackId) | update(Time, List<Reading>)

// A removed id finds nothing, whatever happens to the bank afterward.
pub fn remove_then_change(edit bank: Bank, track: TrackId, changes: [Change]) {
  claim if (old bank).has(track) {
    not bank.has(track) and bank.estimate(track) is none and bank.rival(track) is none
  }

  if not bank.remove(track) { return }
  for change in changes {
    invariant bank.has_retired(track)

    match change {
      :add => _ = bank.add()
      :remove(other) => _ = bank.remove(other)
      :update(now, readings) => _ = bank.update(now, readings)
    }
  }
}
