// Laws about a bank, in terms of the calls that its users make. This file is only here for its
// proofs, and the package's users can't import it.

import ./motion { Bank, Reading, Report, Seconds, Time, TrackId }

pub fn remove_a_neighbor(edit bank: Bank, neighbor: TrackId, track: TrackId, ahead: Seconds) {
  require neighbor != track
  claim not bank.has(neighbor)
  claim identical(bank.estimate(track), (old bank).estimate(track))
  claim identical(bank.forecast(track, ahead), (old bank).forecast(track, ahead))
  claim identical(bank.history(track), (old bank).history(track))
  claim every time: Time {
    identical(bank.smoothed_at(track, time), (old bank).smoothed_at(track, time))
  }

  _ = bank.remove(neighbor)
}

pub type Change = add | remove(TrackId) | update(Time, List<Reading>)

// A removed id finds nothing, whatever happens to the bank afterward.
pub fn remove_then_change(edit bank: Bank, track: TrackId, changes: [Change]) {
  claim if (old bank).has(track) { not bank.has(track) and bank.estimate(track) is none }

  if not bank.remove(track) { return }
  for change in changes {
    invariant bank.has_retired(track)

    match change {
      :add => _ = bank.add()
      :remove(other) => _ = bank.remove(other)
      :update(now, readings) => _ = bank.update(now, readings)
    }
  }
}
