// What each stage of a window has done, in the words that their claims use.

part of window

spec fn Window.has_reading(self, i: Lane64, reading: Reading) -> Bool {
  identical(
    (@time[i], @x[i], @y[i], @accuracy[i]),
    (reading.time, reading.x, reading.y, reading.accuracy),
  )
}

// One of these lanes has the slot.
spec fn Window.has_slot(self, from: Int, to: Int, slot: Int) -> Bool {
  require 0 <= from and to <= window_size

  any i in from..to { @slot[i] == slot }
}

// Each lane has one of this many slots, and only masked lanes share one.
spec fn Window.has_own_slots(self, slots: Int) -> Bool {
  (every i in 0..@groups * lanes { @slot[i] < slots }) and every i in 0..@groups * lanes {
    every j in 0..i { @slot[i] == spare or @slot[i] != @slot[j] }
  }
}

// The first `count` readings are in their lanes, and only the marks of unmasked ones have changed.
spec fn Window.is_filled(
  self,
  count: Int,
  readings: [Reading],
  tags: [Tag],
  filters: Filters,
  stamp: Mark,
  successors: [u8; 256],
  settings: Settings,
) -> Bool {
  require 0 <= count <= readings.size <= window_size

  earlier = filters.tags
  tags.size == earlier.size
    and (every slot, tag in tags { tag.serial == earlier[slot].serial })
    and (every slot, tag in tags {
      (slot != spare and @has_slot(0, count, slot)) or tag == earlier[slot]
    })
    and every i in 0..count {
      slot = @slot[i]
      @has_reading(i, readings[i])
        and (slot == spare
          or (slot == readings[i].track.slot
            and slot < tags.size
            and is_first(readings, i)
            and earlier[slot].serial == readings[i].track.serial
            and @mark[i] == earlier[slot].mark
            and tags[slot].mark
              == corrected_mark(filters, readings[i], stamp, successors, settings)))
    }
}

// The mark that the reading's track has if the reading corrects it.
spec fn corrected_mark(
  filters: Filters,
  reading: Reading,
  stamp: Mark,
  successors: [u8; 256],
  settings: Settings,
) -> Mark {
  require reading.track.slot < filters.tags.size

  slot = reading.track.slot
  mark = filters.tags[slot].mark
  cleared = marks.stamped(stamp, successors[cursor_of(mark)])
  keeps = (mark & marks.surprised) != 0
    and not filter.refutes(reading.accuracy, filters.surprises[slot].miss, settings)
  if keeps { marks.with_surprises(cleared) } else { cleared }
}

// What a lane's reading does to a state, and whether that's a correction.
spec fn Window.outcome(
  self,
  i: Lane64,
  state: State,
  now: Time,
  settings: Settings,
) -> (State, Bool) {
  opaque

  claim result.1 or identical(result.0, state)
  claim if state.time == F64.infinity() { not result.1 }

  filter.try_to_correct(state, @note(i).reading(), now, settings)
}

// The first `count` lanes have taken their readings, and nothing else has changed.
spec fn Window.has_stepped(
  self,
  count: Int,
  corrected: u64,
  states: [State],
  earlier: [State],
  now: Time,
  settings: Settings,
) -> Bool {
  require 0 <= count <= window_size

  states.size == earlier.size
    and (every i in 0..count {
      @slot[i] < states.size
        and identical(@state[i], earlier[@slot[i]])
        and identical(
          (states[@slot[i]], has_bit(corrected, i)),
          @outcome(i, earlier[@slot[i]], now, settings),
        )
    })
    and (every i in count..window_size { not has_bit(corrected, i) })
    and every slot in 0..states.size {
      @has_slot(0, count, slot) or identical(states[slot], earlier[slot])
    }
}

spec fn Window.planned_segment(self, i: Lane64, ring_size: cursors.RingSize) -> Int {
  if cursors.needs_note(@cursor(i)) {
    cursors.segment_at(@slot[i], @cursor(i), ring_size)
  } else {
    0
  }
}

// The first `count` lanes have their segments, and their bits in the two masks.
spec fn Window.is_planned(
  self,
  count: Int,
  notes: u64,
  checkpoints: u64,
  ring_size: cursors.RingSize,
) -> Bool {
  require 0 <= count <= window_size

  (every i in 0..count { @segment[i] == @planned_segment(i, ring_size) })
    and every i in 0..window_size {
      has_bit(notes, i) == (i < count and cursors.needs_note(@cursor(i)))
        and has_bit(checkpoints, i) == (i < count and cursors.needs_checkpoint(@cursor(i)))
    }
}

// A masked lane keeps the mark from an earlier window, which has to be one that it can prefetch
// for.
pub spec fn Window.has_cursors_in(self, ring_size: cursors.RingSize) -> Bool {
  ring_size == 0 or every i in 0..window_size { cursors.is_in_ring(@cursor(i), ring_size) }
}

// Every lane that's in use has one of this many segments.
spec fn Window.can_prefetch(self, segments: Int) -> Bool {
  (every i in 0..@groups * lanes { 0 <= @segment[i] < segments })
    and every i in @groups * lanes..window_size { not has_bit(@needs_checkpoint, i) }
}

// Each lane in the mask has its cursor in a ring that no other has.
spec fn Window.has_own_rings(self, mask: u64, trails: Trails) -> Bool {
  every i in 0..window_size {
    if has_bit(mask, i) {
      i < @groups * lanes
        and trails.has_ring(@slot[i])
        and cursors.is_in_ring(@cursor(i), trails.ring_size)
        and every j in 0..i { not has_bit(mask, j) or @slot[j] != @slot[i] }
    }
  }
}

// Each lane in the mask has one of this many segments, which no other has.
spec fn Window.has_own_segments(self, mask: u64, segments: Int) -> Bool {
  every i in 0..window_size {
    if has_bit(mask, i) {
      0 <= @segment[i] < segments
        and every j in 0..i { not has_bit(mask, j) or @segment[j] != @segment[i] }
    }
  }
}

// The mask's lanes before `count` have archived what they'll overwrite, and nothing else has
// changed.
spec fn Window.has_made_room(self, mask: u64, count: Int, trails: Trails, earlier: Trails) -> Bool {
  require 0 <= count <= window_size

  trails.has_same_shape(earlier)
    and trails.has_same_starts(earlier)
    and identical(trails.segments, earlier.segments)
    and (every i in 0..count {
      if has_bit(mask, i) { trails.has_made_room(@slot[i], @cursor(i), earlier) }
    })
    and every slot: Size {
      (any i in 0..count { has_bit(mask, i) and @slot[i] == slot })
        or trails.has_same_archive(slot, earlier)
    }
}

spec type Part = notes | checkpoints | both

// The mask's lanes before `count` have written one part of their segments, and nothing else.
spec fn Window.has_written(
  self,
  mask: u64,
  count: Int,
  written: Part,
  segments: [Segment],
  earlier: [Segment],
) -> Bool {
  require 0 <= count <= window_size

  segments.size == earlier.size
    and (every i in 0..count {
      at = @segment[i]
      if has_bit(mask, i) {
        0 <= at < segments.size and identical(segments[at], @with_part(i, written, earlier[at]))
      }
    })
    and every at, segment in segments {
      (any i in 0..count { has_bit(mask, i) and @segment[i] == at })
        or identical(segment, earlier[at])
    }
}

spec fn Window.with_part(self, i: Lane64, written: Part, earlier: Segment) -> Segment {
  match written {
    :notes => earlier.with_note(@note(i), @cursor(i))
    :checkpoints => earlier.with_checkpoint(@state[i], @cursor(i))
    :both => earlier.after(@cursor(i), @state[i], @note(i))
  }
}

// Each corrected lane's trail has had the writes for its reading, and no other trail has changed.
spec fn Window.has_recorded(self, corrected: u64, trails: Trails, earlier: Trails) -> Bool {
  trails.has_same_starts(earlier)
    and (every i in 0..window_size {
      if has_bit(corrected, i) {
        trails.has_written(@slot[i], @cursor(i), @state[i], @note(i), earlier)
      }
    })
    and every slot: Size {
      (any i in 0..window_size { has_bit(corrected, i) and @slot[i] == slot })
        or trails.is_unchanged(slot, earlier)
    }
}

// A lane's segment is in its own slot's ring, and so in no other's.
proof fn Window.segments_are_apart(self, corrected: u64, notes: u64, trails: Trails) {
  require @has_own_rings(corrected, trails)
    and @has_planned_notes(corrected, notes, trails.ring_size)
  claim @has_own_segments(notes, trails.segments.size)
}

spec fn Window.has_planned_notes(
  self,
  corrected: u64,
  notes: u64,
  ring_size: cursors.RingSize,
) -> Bool {
  every i in 0..window_size {
    has_bit(notes, i) == (has_bit(corrected, i) and cursors.needs_note(@cursor(i)))
      and (not has_bit(notes, i)
        or @segment[i] == cursors.segment_at(@slot[i], @cursor(i), ring_size))
  }
}

// The two passes together do to a lane's segment what recording one reading does.
proof fn Window.passes_combine(
  self,
  notes: u64,
  checkpoints: u64,
  segments: [Segment],
  noted: [Segment],
  earlier: [Segment],
) {
  require @has_own_segments(notes, earlier.size)
  require every i in 0..window_size {
    has_bit(checkpoints, i) == (has_bit(notes, i) and cursors.needs_checkpoint(@cursor(i)))
      and (not has_bit(notes, i) or cursors.needs_note(@cursor(i)))
  }

  require @has_written(notes, window_size, :notes, noted, earlier)
  require @has_written(checkpoints, window_size, :checkpoints, segments, noted)
  claim @has_written(notes, window_size, :both, segments, earlier)
}

proof fn Window.writes_are_recorded(
  self,
  corrected: u64,
  notes: u64,
  trails: Trails,
  earlier: Trails,
) {
  require @has_own_rings(corrected, earlier)
    and @has_planned_notes(corrected, notes, earlier.ring_size)
  require trails.has_same_shape(earlier)
    and trails.has_same_starts(earlier)
    and @has_written(notes, window_size, :both, trails.segments, earlier.segments)
  require every i in 0..window_size {
    if has_bit(corrected, i) { trails.has_made_room(@slot[i], @cursor(i), earlier) }
  }

  require every slot: Size {
    (any i in 0..window_size { has_bit(corrected, i) and @slot[i] == slot })
      or trails.has_same_archive(slot, earlier)
  }

  claim @has_recorded(corrected, trails, earlier)
}

// What the stages do to a corrected lane's state, mark and trail adds up to one plain step.
proof fn Window.lane_is_one_step(
  self,
  i: Lane64,
  reading: Reading,
  after: Snapshot,
  before: Snapshot,
  now: Time,
  settings: Settings,
) {
  spec slot = @slot[i]
  spec ring_size = before.trails.ring_size

  require before.is_sound(settings) and after.has_same_shape(before)
  require spare < slot < before.filters.tags.size and @has_reading(i, reading)
  require before.filters.tags[slot].serial == reading.track.serial
    and after.filters.tags[slot].serial == reading.track.serial
  require @mark[i] == before.filters.tags[slot].mark
    and identical(@state[i], before.filters.states[slot])
  require slot == reading.track.slot
    and after.filters.tags[slot].mark == corrected_mark(
      before.filters,
      reading,
      after.filters.stamp,
      cursors.successors[ring_size],
      settings,
    )
  require identical(after.filters.surprises, before.filters.surprises)
    and identical(after.filters.rivals, before.filters.rivals)
    and after.trails.has_same_starts(before.trails)
  require identical((after.filters.states[slot], true), @outcome(i, @state[i], now, settings))
  require ring_size == 0
    or after.trails.has_written(slot, @cursor(i), @state[i], @note(i), before.trails)

  claim after.at(slot).trail.is_sound(settings)
  claim after.at(slot).has_taken(before.at(slot), reading, :corrected, now, settings)

  prove identical(
    (after.filters.at(slot), :corrected),
    plain.step(before.filters.at(slot), reading, now, settings),
  )

  prove cursor_of(after.filters.tags[slot].mark)
    == trails.cursor_after(@cursor(i), ring_size, false)
  prove after.at(slot).trail.has_recorded(before.at(slot).trail, @note(i), false)
  after.at(slot).reading_is_recorded(before.at(slot), reading, :corrected, now, settings)
}
