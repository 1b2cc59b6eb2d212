// What each stage of a window has done, in the words that their claims use.

part of window

spec fn Window.has_reading(self, i: Lane64, reading: Reading) -> Bool {
  identical(
    (@time[i], @x[i], @y[i], @accuracy[i]),
    (reading.time, reading.x, reading.y, reading.accuracy),
  )
}

// One of these lanes has the slot.
spec fn Window.has_slot(self, from: Int, to: Int, slot: Int) -> Bool {
  require 0 <= from and to <= window_size

  any i in from..to { @slot[i] == slot }
}

// Each lane has one of this many slots, and only masked lanes share one.
spec fn Window.has_own_slots(self, slots: Int) -> Bool {
  (every i in 0..@groups * lanes { @slot[i] < slots }) and every i in 0..@groups * lanes {
    every j in 0..i { @slot[i] == spare or @slot[i] != @slot[j] }
  }
}

// The first `count` readings are in their lanes, and only the marks of unmasked ones have changed.
spec fn Window.is_filled(
  self,
  count: Int,
  readings: [Reading],
  tags: [Tag],
  earlier: [Tag],
  stamp: Mark,
  successors: [u8; 256],
) -> Bool {
  require 0 <= count <= readings.size <= window_size

  tags.size == earlier.size
    and (every slot, tag in tags { tag.serial == earlier[slot].serial })
    and (every slot, tag in tags {
      (slot != spare and @has_slot(0, count, slot)) or tag == earlier[slot]
    })
    and every i in 0..count {
      slot = @slot[i]
      @has_reading(i, readings[i])
        and (slot == spare
          or (slot == readings[i].track.slot
            and slot < tags.size
            and is_first(readings, i)
            and earlier[slot].serial == readings[i].track.serial
            and @mark[i] == earlier[slot].mark
            and tags[slot].mark == marks.stamped(stamp, successors[cursor_of(earlier[slot].mark)])))
    }
}

// What a lane's reading does to a state, and whether that's a correction.
spec fn Window.outcome(
  self,
  i: Lane64,
  state: State,
  now: Time,
  settings: Settings,
) -> (State, Bool) {
  opaque

  claim if state.time == F64.infinity() { identical(result, (state, false)) }

  filter.try_to_correct(state, @note(i).reading(), now, settings)
}

proof fn Window.outcome_is_plain(
  self,
  i: Lane64,
  before: Filter,
  reading: Reading,
  now: Time,
  settings: Settings,
) {
  spec outcome = @outcome(i, before.state, now, settings)
  claim if before.is_started
      and before.serial == reading.track.serial
      and @has_reading(i, reading)
      and outcome.1 {
    identical(
      plain.step(before, reading, now, settings),
      (Filter { ..before, surprises: 0, state: outcome.0 }, :corrected),
    )
  }

  claim outcome.1 or identical(outcome.0, before.state)

  unfold @outcome(i, before.state, now, settings)
}

// The first `count` lanes have taken their readings, and nothing else has changed.
spec fn Window.has_stepped(
  self,
  count: Int,
  corrected: u64,
  states: [State],
  earlier: [State],
  now: Time,
  settings: Settings,
) -> Bool {
  require 0 <= count <= window_size

  states.size == earlier.size
    and (every i in 0..count {
      @slot[i] < states.size
        and identical(@state[i], earlier[@slot[i]])
        and identical(
          (states[@slot[i]], has_bit(corrected, i)),
          @outcome(i, earlier[@slot[i]], now, settings),
        )
    })
    and (every i in count..window_size { not has_bit(corrected, i) })
    and every slot in 0..states.size {
      @has_slot(0, count, slot) or identical(states[slot], earlier[slot])
    }
}
