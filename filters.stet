// Every track's filter, split up so that an ordinary reading touches as little memory as it can.

import ./filter { Filter }
import ./inputs { TrackId }
import ./kalman { State }
import ./marks { Mark, surprised }
import ./trails { Cursor }

// This slot never has a track. A masked lane reads and writes it in place of a real one.
pub const spare = 0

// Each list has an item for each slot.
pub data Filters {
  // The spare's time makes every reading late.
  states: List<State> = [State { time: F64.infinity(), position_variance: 1.0 }],
  // The track's serial, which is negated until it has started. It's 0 where there's no track.
  serials: List<Int> = [0],
  marks: List<Mark> = [0],
  // Only meaningful where the mark says `surprised`, so that clearing one needn't touch this list.
  surprises: List<Int> = [0],
  // The last window's.
  stamp: Mark = 0,
}

pub fn Filters.add_slot(edit self) -> Size {
  @states.push(State {})
  @serials.push(0)
  @marks.push(0)
  @surprises.push(0)
  @states.size - 1
}

pub inline fn Filters.has(self, track: TrackId) -> Bool {
  track.slot < @serials.size and @serials[track.slot].abs() == track.serial
}

pub inline fn Filters.has_started(self, track: TrackId) -> Bool {
  track.slot < @serials.size and @serials[track.slot] == track.serial
}

pub inline fn Filters.get(self, slot: Size) -> Filter {
  Filter {
    serial: @serials[slot].abs(),
    is_started: @serials[slot] > 0,
    surprises: if (@marks[slot] & surprised) == 0 { 0 } else { @surprises[slot] },
    state: @states[slot],
  }
}

pub inline fn Filters.cursor(self, slot: Size) -> Cursor { marks.cursor_of(@marks[slot]) }

pub inline fn Filters.set(edit self, slot: Size, value: Filter, cursor: Cursor) {
  @states[slot] = value.state
  @serials[slot] = if value.is_started { value.serial } else { -value.serial }
  @marks[slot] = Mark(cursor) | if value.surprises == 0 { 0 } else { surprised }
  if value.surprises != 0 { @surprises[slot] = value.surprises }
}

// The filter in a slot. Those past the last are vacant.
pub spec fn Filters.at(self, slot: Size) -> Filter {
  if slot < @serials.size { @get(slot) } else { Filter {} }
}

// The lists agree in size, and the spare is vacant.
pub spec fn Filters.is_sound(self) -> Bool {
  size = @serials.size
  @states.size == size
    and @marks.size == size
    and @surprises.size == size
    and size > spare
    and @serials[spare] == 0
    and @states[spare].time == F64.infinity()
}
