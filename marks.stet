// The few bits about a track that change with every reading. They share one small number, so that
// a single write updates them all, and a whole fleet's stay in the cache.

import ./trails { Cursor }

// From the low bits up: the cursor of the track's trail, the `surprised` flag, and a stamp.
pub type Mark = u32

// The track's count of surprises isn't 0.
pub const surprised: Mark = 0x100

pub inline fn cursor_of(mark: Int) -> Cursor { mark & 0xff }

// A stamp says which window last gave the track a lane. This is the gap between two of them.
const stamp_step: Mark = 0x200

// Stamps are meant to wrap. An old one that happens to match only keeps a reading out of the lanes.
pub inline fn next_stamp(stamp: Mark) -> Mark { stamp +% stamp_step }

pub inline fn has_stamp(mark: Mark, stamp: Mark) -> Bool { (mark ^ stamp) < stamp_step }
