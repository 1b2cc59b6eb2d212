// Eight filters side by side, with a row for each field, so that one vector holds a field of all
// of them.

import ./filter { Code, Filter }
import ./inputs { Count, Reading, Settings, Time, TrackId }
import ./kalman { State }
import ./plain

pub const lanes = 8

pub type Lane = Int where 0 <= it < lanes

type Row = [F64; lanes]

pub type Block {
  serial: [Int; lanes] = [0; lanes],
  surprises: [Int; lanes] = [0; lanes],
  time: Row = [0.0; lanes],
  x: Row = [0.0; lanes],
  y: Row = [0.0; lanes],
  vx: Row = [0.0; lanes],
  vy: Row = [0.0; lanes],
  position_variance: Row = [0.0; lanes],
  slope: Row = [0.0; lanes],
  residual_variance: Row = [0.0; lanes],
  // 0 or 1. A row of Bools would be narrower than the rest, and would be handled a lane at a time.
  is_started: [Int; lanes] = [0; lanes],
}

// The readings that are waiting for a block, at most one for each lane.
pub data Inbox {
  // Has a bit for each lane that has a reading.
  mask: u64 = 0,
  // Where each lane's reading is in the batch. The other lanes read the batch's first one, and
  // their results are masked out.
  positions: [Size; lanes] = [0; lanes],
}

pub inline fn Inbox.has(self, lane: Lane) -> Bool {
  claim result == has_bit(@mask, lane)

  ((@mask >> lane) & 1) == 1
}

pub inline fn Inbox.put(edit self, lane: Lane, position: Size) {
  claim every k in 0..64 { has_bit(@mask, k) == (has_bit(old @mask, k) or k == lane) }
  claim @mask != 0
  claim every k in 0..lanes {
    @positions[k] == if k == lane { position } else { old @positions[k] }
  }

  @mask |= u64(1) << lane
  @positions[lane] = position
}

pub fn Block.new() -> Block { Block {} }

pub inline fn Block.get(self, lane: Lane) -> Filter {
  Filter {
    serial: @serial[lane],
    is_started: @is_started[lane] != 0,
    surprises: @surprises[lane],
    state: State {
      time: @time[lane],
      x: @x[lane],
      y: @y[lane],
      vx: @vx[lane],
      vy: @vy[lane],
      position_variance: @position_variance[lane],
      slope: @slope[lane],
      residual_variance: @residual_variance[lane],
    },
  }
}

pub inline fn Block.set(edit self, lane: Lane, value: Filter) {
  @serial[lane] = value.serial
  @is_started[lane] = Int(value.is_started)
  @surprises[lane] = value.surprises
  @time[lane] = value.state.time
  @x[lane] = value.state.x
  @y[lane] = value.state.y
  @vx[lane] = value.state.vx
  @vy[lane] = value.state.vy
  @position_variance[lane] = value.state.position_variance
  @slope[lane] = value.state.slope
  @residual_variance[lane] = value.state.residual_variance
}

// Steps all the lanes at once, and returns their verdicts. A lane with no reading stays as it was,
// and its verdict means nothing. Call this from a `simd fn`.
pub inline fn Block.step(
  edit self,
  inbox: Inbox,
  readings: [Reading],
  now: Time,
  settings: Settings,
) -> [Code; lanes] {
  proved require every lane in 0..lanes { inbox.positions[lane] < readings.size }

  claim every lane in 0..lanes {
    if inbox.has(lane) {
      identical(
        (@get(lane), filter.verdict_of(result[lane])),
        plain.step((old self).get(lane), readings[inbox.positions[lane]], now, settings),
      )
    } else {
      identical(@get(lane), (old self).get(lane))
    }
  }

  var serials: [Count; lanes] = [1; lanes]
  var times = [0.0; lanes]
  var xs = [0.0; lanes]
  var ys = [0.0; lanes]
  var accuracies = [0.0; lanes]
  for lane in 0..lanes {
    at = inbox.positions[lane]
    serials[lane] = readings[at].track.serial
    times[lane] = readings[at].time
    xs[lane] = readings[at].x
    ys[lane] = readings[at].y
    accuracies[lane] = readings[at].accuracy
  }

  var codes: [Code; lanes] = [0; lanes]
  for lane in 0..lanes {
    // The slot has already done its job of choosing this lane.
    reading = Reading {
      track: TrackId { slot: 0, serial: serials[lane] },
      time: times[lane],
      x: xs[lane],
      y: ys[lane],
      accuracy: accuracies[lane],
    }

    (after, code) = filter.step(@get(lane), inbox.has(lane), reading, now, settings)
    @set(lane, after)
    codes[lane] = code
  }

  codes
}

// The filter in a slot. Those past the last block are vacant.
pub spec fn filter_in(blocks: [Block], slot: Size) -> Filter {
  if slot / lanes < blocks.size { blocks[slot / lanes].get(slot % lanes) } else { Filter {} }
}
