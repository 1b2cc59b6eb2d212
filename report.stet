// What the bank did with each reading.

import masks
import cpu/simd512

pub table Verdict | is_accepted: Bool {
  // It was inside the gate, and was blended into the estimate.
  corrected       | true
  // It was its track's first reading.
  started         | true
  // It was one surprise too many, so the track began again from it.
  restarted       | true
  // It was outside the gate, and only counted as a surprise.
  outlier         | false
  // It's older than its track's last accepted reading.
  late            | false
  // It's dated after the update's `now`. If it had been accepted, then one wrong timestamp would
  // make all of the track's later readings late.
  early           | false
  // It has a number that's NaN or beyond 1e15 either way, or an accuracy under 1e-15.
  invalid         | false
  // Its track has been removed.
  unknown_track   | false
}

// Has a verdict for each reading of a batch. Its lists hold positions in that batch, in order.
pub data Report { verdicts: List<Verdict> }

pub fn Report.accepted(self) -> List<Size> {
  tested claim every i: Size {
    result.has(i) == (i < @verdicts.size and @verdicts[i] is :corrected | :started | :restarted)
  }

  @positions_where(verdict => comes_before_outlier(verdict))
}

pub fn Report.rejected(self) -> List<Size> {
  tested claim every i: Size {
    result.has(i) == (i < @verdicts.size and not @verdicts[i].is_accepted)
  }

  @positions_where(verdict => not comes_before_outlier(verdict))
}

// The readings that restarted their tracks. These count as accepted too.
pub fn Report.restarted(self) -> List<Size> {
  tested claim every i: Size {
    result.has(i) == (i < @verdicts.size and @verdicts[i] == :restarted)
  }

  @positions_where(verdict => verdict == :restarted)
}

// The same as `is_accepted`, which is a lookup that wouldn't be vectorized.
inline fn comes_before_outlier(verdict: Verdict) -> Bool {
  claim result == verdict.is_accepted

  u8(Int(verdict)) < u8(Int(Verdict.outlier))
}

simd fn Report.positions_where(self, matches: pure fn(Verdict) -> Bool) -> List<Size> {
  tested claim every i: Size {
    result.has(i) == (i < @verdicts.size and matches(@verdicts[i]))
  }

  tested claim every k in 1..result.size { result[k - 1] < result[k] }

  simd512.enable()
  verdicts = @verdicts[..]
  whole = verdicts.size / 64 * 64
  var positions = List<Size>()
  positions.reserve_exact(verdicts.count(matches) + 8)
  for at in 0..whole by 64 {
    push_set_bits(edit positions, masks.bitmask_x64(k => matches(verdicts[at + k])), at)
  }

  for position in whole..verdicts.size {
    if matches(verdicts[position]) { positions.push(position) }
  }

  positions
}

// Pushes `start` plus the position of each bit that's set.
inline fn push_set_bits(edit positions: List<Size>, mask: u64, start: Size) {
  if mask.count_ones() < 16 {
    var left = mask
    while left != 0 {
      positions.push(start + masks.first_set_bit(left))
      left = masks.clear_first_set_bit(left)
    }

    return
  }

  // Write a whole vector for each byte, and then drop what's too many.
  for at in 0..8 {
    byte = Int((mask >> (8 * at)) & 255)
    var row: [Size; 8] = [0; 8]
    for k in 0..8 { row[k] = start + 8 * at + Int(set_bits[byte][k]) }
    size = positions.size
    positions.extend(row)
    positions.truncate(size + Int(u8(byte).count_ones()))
  }
}

// For each byte, the positions of the bits that are set, and then zeros.
const set_bits: List<[u8; 8]> = List.filled_by(256, byte => {
  var found = [u8(0); 8], count = 0
  for bit in 0..8 {
    if ((byte >> bit) & 1) == 0 { continue }
    found[count] = u8(bit)
    count += 1
  }

  found
})
