// Every track's filter, split up so that an ordinary reading touches as little memory as it can.

import ./cursors { Cursor }
import ./filter { Filter, RivalFilter }
import ./inputs { Count, TrackId }
import ./kalman { State }
import ./marks { Mark, surprised }

// This slot never has a track. A masked lane reads and writes it in place of a real one.
pub const spare = 0

type SignedSerial = Int where -(1 << 56) <= it <= 1 << 56

// What has to be looked at before a reading can have a lane.
pub data Tag {
  // The track's serial, which is negated until it has started. It's 0 where there's no track.
  serial: SignedSerial = 0,
  mark: Mark = 0,
}

// A filter's count of surprises, and the latest one's miss.
pub data Surprises { count: Count = 1, miss: F64 = 0.0 }

// Each list but `rivals` has an item for each slot.
pub data Filters {
  // A State fills a cache line exactly. The spare's time makes every reading late.
  states: List<State> = [State { time: F64.infinity(), position_variance: 1.0 }],
  tags: List<Tag> = [Tag {}],
  // Only meaningful where the mark says `surprised`, so that clearing one needn't touch this list.
  surprises: List<Surprises> = [Surprises {}],
  // The same goes for these. The list only grows to take in a slot once that has a rival.
  rivals: List<RivalFilter?> = [],
  // The last window's.
  stamp: Mark = 0,
} where states.size == tags.size and surprises.size == tags.size

pub fn Filters.add_slot(edit self) -> Size {
  claim result == old @tags.size and @tags.size == result + 1

  @states.push(State {})
  @tags.push(Tag {})
  @surprises.push(Surprises {})
  @states.size - 1
}

pub inline fn Filters.has(self, track: TrackId) -> Bool {
  track.slot < @tags.size and @tags[track.slot].serial.abs() == track.serial
}

pub inline fn Filters.has_started(self, track: TrackId) -> Bool {
  track.slot < @tags.size and @tags[track.slot].serial == track.serial
}

pub inline fn Filters.get(self, slot: Size) -> Filter {
  require slot < @tags.size
  claim if spare < slot { identical(result, @at(slot)) }

  Filter {
    serial: @tags[slot].serial.abs(),
    is_started: @tags[slot].serial > 0,
    surprises: if (@tags[slot].mark & surprised) == 0 { 0 } else { @surprises[slot].count },
    miss: if (@tags[slot].mark & surprised) == 0 { 0.0 } else { @surprises[slot].miss },
    state: @states[slot],
    rival: if (@tags[slot].mark & surprised) == 0 or slot >= @rivals.size {
      none
    } else {
      @rivals[slot]
    },
  }
}

pub inline fn Filters.cursor(self, slot: Size) -> Cursor {
  require slot < @tags.size

  marks.cursor_of(@tags[slot].mark)
}

pub inline fn Filters.set(edit self, slot: Size, value: Filter, cursor: Cursor) {
  require slot < @tags.size

  @states[slot] = value.state
  @tags[slot].serial = if value.is_started { value.serial } else { -value.serial }
  @tags[slot].mark = Mark(cursor) | if value.surprises == 0 { 0 } else { surprised }
  if value.surprises != 0 {
    @surprises[slot] = Surprises { count: value.surprises, miss: value.miss }
    if value.rival is not none { @rivals.grow_to(slot + 1, none) }
    if slot < @rivals.size { @rivals[slot] = value.rival }
  }
}

// The filter in a slot. The spare and those past the last are vacant.
pub spec fn Filters.at(self, slot: Int) -> Filter {
  if not (spare < slot < @tags.size) { return Filter {} }
  Tag { serial, mark } = @tags[slot]
  Filter {
    serial: serial.abs(),
    is_started: serial > 0,
    surprises: if (mark & surprised) == 0 { 0 } else { @surprises[slot].count },
    miss: if (mark & surprised) == 0 { 0.0 } else { @surprises[slot].miss },
    state: @states[slot],
    rival: if (mark & surprised) == 0 or slot >= @rivals.size { none } else { @rivals[slot] },
  }
}

// The spare is vacant and takes no reading, a stamp leaves a mark's other bits alone, and any rival
// is fit to become its track.
pub spec fn Filters.is_sound(self) -> Bool {
  @tags.size > spare
    and @tags[spare].serial == 0
    and @states[spare].time == F64.infinity()
    and marks.is_stamp(@stamp)
    and every kept in @rivals {
      if kept is some(rival) { rival.state.has_no_negative_variance() }
    }
}

// Each slot has the track that it had, if any.
pub spec fn Filters.has_same_tracks(self, earlier: Filters) -> Bool {
  @tags.size == earlier.tags.size
    and every slot, tag in @tags { tag.serial.abs() == earlier.tags[slot].serial.abs() }
}

pub spec fn Filters.track_count(self) -> Int { @tags.count(tag => tag.serial != 0) }
