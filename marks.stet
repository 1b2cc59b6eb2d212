// The few bits about a track that change with every reading. They share one small number, so that
// a single write updates them all, and a whole fleet's stay in the cache.

import ./cursors { Cursor }

// From the low bits up: the cursor of the track's trail, the `surprised` flag, and a stamp.
pub type Mark = u32

// The track's count of surprises isn't 0.
pub const surprised: Mark = 0x100

pub inline fn cursor_of(mark: Int) -> Cursor { mark & 0xff }

// A stamp says which window last gave the track a lane. This is the gap between two of them.
const stamp_step: Mark = 0x200

pub spec fn is_stamp(stamp: Mark) -> Bool { stamp % stamp_step == 0 }

// Stamps are meant to wrap. An old one that happens to match only keeps a reading out of the lanes.
pub inline fn next_stamp(stamp: Mark) -> Mark {
  claim if is_stamp(stamp) { is_stamp(result) }

  stamp +% stamp_step
}

// The mark of a track that has no surprises.
pub inline fn stamped(stamp: Mark, cursor: u8) -> Mark {
  claim if is_stamp(stamp) {
    has_stamp(result, stamp) and cursor_of(result) == cursor and (result & surprised) == 0
  }

  stamp | Mark(cursor)
}

// The same mark, for a track that has some.
pub inline fn with_surprises(mark: Mark) -> Mark {
  claim cursor_of(result) == cursor_of(mark) and (result & surprised) != 0
  claim every stamp: Mark { has_stamp(result, stamp) == has_stamp(mark, stamp) }

  mark | surprised
}

pub inline fn has_stamp(mark: Mark, stamp: Mark) -> Bool { (mark ^ stamp) < stamp_step }
