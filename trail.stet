// One track's recent states, and the smoothed history that they give.

import ./estimate { Estimate }
import ./inputs { Settings }
import ./kalman { State }
import ./smoother

pub data HistoryPoint {
  estimate: Estimate,
  // The track started or restarted here, so don't join this point to the one before it.
  is_start: Bool,
}

data Entry { state: State, is_start: Bool }

// A ring that grows to its capacity, and then overwrites its oldest entry.
pub type Trail { entries: List<Entry> = [], next: Size = 0 } where next <= entries.size

pub fn Trail.new() -> Trail { Trail {} }

// Every call on one trail has to give the same capacity.
pub inline fn Trail.record(edit self, state: State, is_start: Bool, capacity: Size) {
  require capacity > 0

  entry = Entry { state, is_start }
  if @next == @entries.size { @entries.push(entry) } else { @entries[@next] = entry }
  @next = if @next + 1 == capacity { 0 } else { @next + 1 }
}

// Starts to load the memory that `record` will write.
pub inline fn Trail.prefetch(self) { @entries.prefetch(@next) }

fn Trail.oldest_first(self) -> List<Entry> { @entries[@next..] + @entries[..@next] }

// Improves each entry with the ones after it, as far as the next restart.
fn smooth(edit entries: [Entry], settings: Settings) {
  for i in reverse 1..entries.size {
    if entries[i].is_start { continue }
    entries[i - 1].state = smoother.smoothed(entries[i - 1].state, entries[i].state, settings)
  }
}

pub fn Trail.history(self, settings: Settings) -> List<HistoryPoint> {
  var entries = @oldest_first()
  smooth(edit entries, settings)
  entries.map(entry => HistoryPoint {
    estimate: estimate.of_state(entry.state),
    is_start: entry.is_start,
  })
}

pub fn Trail.smoothed_at(self, time: F64, settings: Settings) -> Estimate? {
  var entries = @oldest_first()
  last_before = try entries.find_last_where(entry => entry.state.time <= time)

  // Treat that time as one more entry, which had no reading.
  entries[last_before].state = entries[last_before].state.predicted(time, settings)
  smooth(edit entries[last_before..], settings)
  estimate.of_state(entries[last_before].state)
}
