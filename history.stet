// Works out a track's smoothed history from its trail.

import ./estimate { Estimate }
import ./inputs { Settings }
import ./kalman { State }
import ./smoother
import ./trails { Trail, points_per_segment }

pub data HistoryPoint {
  estimate: Estimate,
  // The track started or restarted here, so don't join this point to the one before it.
  is_start: Bool,
}

data Entry { state: State, is_start: Bool }

// Runs the filter again from each checkpoint, which gives exactly the states that it had.
fn oldest_first(trail: Trail, settings: Settings) -> List<Entry> {
  if trail.size() == 0 { return [] }
  var entries = List<Entry>()
  for age in reverse 0..(trail.size() - trail.newest_size() + 9) / points_per_segment {
    segment = trail.segment(age)
    variance = segment.checkpoint.position_variance
    var state = State { ..segment.checkpoint, position_variance: variance.abs() }
    entries.push(Entry { state, is_start: variance < 0.0 })
    for note in segment.notes.first_items(if age == 0 { trail.newest_size() - 1 } else { 4 }) {
      reading = note.reading()
      state = if note.accuracy < 0.0 {
        kalman.start(reading, settings)
      } else {
        state.predicted(note.time, settings).corrected(reading)
      }

      entries.push(Entry { state, is_start: note.accuracy < 0.0 })
    }
  }

  entries.remove_range(0, entries.size - trail.size())
  entries
}

// Improves each entry with the ones after it, as far as the next restart.
fn smooth(edit entries: [Entry], settings: Settings) {
  for i in reverse 1..entries.size {
    if entries[i].is_start { continue }
    entries[i - 1].state = smoother.smoothed(entries[i - 1].state, entries[i].state, settings)
  }
}

pub fn points(trail: Trail, settings: Settings) -> List<HistoryPoint> {
  var entries = oldest_first(trail, settings)
  smooth(edit entries, settings)
  entries.map(entry => HistoryPoint {
    estimate: estimate.of_state(entry.state),
    is_start: entry.is_start,
  })
}

pub fn smoothed_at(trail: Trail, time: F64, settings: Settings) -> Estimate? {
  var entries = oldest_first(trail, settings)
  last_before = try entries.find_last_where(entry => entry.state.time <= time)

  // Treat that time as one more entry, which had no reading.
  entries[last_before].state = entries[last_before].state.predicted(time, settings)
  smooth(edit entries[last_before..], settings)
  estimate.of_state(entries[last_before].state)
}
