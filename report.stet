// What the bank did with each reading.

import masks
import cpu/simd512

pub table Verdict | is_accepted: Bool {
  // It was inside the gate, and was blended into the estimate.
  corrected       | true
  // It was its track's first reading.
  started         | true
  // It was one surprise too many, so the track began again from it, or from its rival.
  restarted       | true
  // It was outside the gate, and at most counted as a surprise.
  outlier         | false
  // It's older than its track's last accepted reading.
  late            | false
  // It's dated after the update's `now` plus `clock_slack`. If it had been accepted, then one wrong
  // timestamp would make all of the track's later readings late.
  early           | false
  // It has a number that's NaN or beyond 1e15 either way, or an accuracy under 1e-15.
  invalid         | false
  // Its track has been removed.
  unknown_track   | false
}

// Has a verdict for each reading of a batch. Its lists hold positions in that batch, in order.
pub data Report { verdicts: List<Verdict> }

pub fn Report.accepted(self) -> List<Size> {
  claim every i: Size {
    result.has(i) == (i < @verdicts.size and @verdicts[i] is :corrected | :started | :restarted)
  }

  claim is_ascending(result)
  claim never panics
  claim terminates

  @positions_where(verdict => comes_before_outlier(verdict))
}

pub fn Report.rejected(self) -> List<Size> {
  claim every i: Size {
    result.has(i) == (i < @verdicts.size and not @verdicts[i].is_accepted)
  }

  claim is_ascending(result)
  claim never panics
  claim terminates

  @positions_where(verdict => not comes_before_outlier(verdict))
}

// The readings that restarted their tracks. These count as accepted too.
pub fn Report.restarted(self) -> List<Size> {
  claim every i: Size {
    result.has(i) == (i < @verdicts.size and @verdicts[i] == :restarted)
  }

  claim is_ascending(result)
  claim never panics
  claim terminates

  @positions_where(verdict => verdict == :restarted)
}

spec fn is_ascending(positions: [Size]) -> Bool {
  every k in 1..positions.size { positions[k - 1] < positions[k] }
}

// The same as `is_accepted`, which is a lookup that wouldn't be vectorized.
inline fn comes_before_outlier(verdict: Verdict) -> Bool {
  claim result == verdict.is_accepted

  u8(Int(verdict)) < u8(Int(Verdict.outlier))
}

simd fn Report.positions_where(self, matches: pure fn(Verdict) -> Bool) -> List<Size> {
  claim every i: Size {
    result.has(i) == (i < @verdicts.size and matches(@verdicts[i]))
  }

  claim is_ascending(result)

  simd512.enable()
  verdicts = @verdicts[..]
  whole = verdicts.size / 64 * 64
  var positions = List<Size>()
  positions.reserve_exact(verdicts.count(matches) + 8)
  for block in 0..verdicts.size / 64 {
    invariant every i: Size {
      positions.has(i) == (i < 64 * block and matches(verdicts[i]))
    }

    at = 64 * block
    push_set_bits(edit positions, masks.bitmask_x64(k => matches(verdicts[at + k])), at)
  }

  for position in whole..verdicts.size {
    invariant every i: Size { positions.has(i) == (i < position and matches(verdicts[i])) }

    if matches(verdicts[position]) { positions.push(position) }
  }

  positions
}

// `positions` is `earlier`, and then `start` plus each of the first `count` bits that's set.
spec fn adds_bits(positions: [Size], earlier: [Size], mask: u64, start: Int, count: Int) -> Bool {
  is_ascending(positions)
    and (every position in positions { position < start + count })
    and every i: Size {
      positions.has(i) == (earlier.has(i) or (i < start + count and has_bit(mask, i - start)))
    }
}

// Pushes `start` plus the position of each bit that's set.
inline fn push_set_bits(edit positions: List<Size>, mask: u64, start: Size) {
  require start + 64 <= 1 << 56
  proved require is_ascending(positions) and every position in positions { position < start }
  claim adds_bits(positions, old positions, mask, start, 64)

  if mask.count_ones() < 16 {
    var left = mask
    spec var from = 0
    while left != 0 {
      invariant 0 <= from <= 64 and adds_bits(positions, old positions, mask, start, from)
      invariant every k in 0..64 { has_bit(left, k) == (k >= from and has_bit(mask, k)) }

      positions.push(start + masks.first_set_bit(left))
      spec from = masks.first_set_bit(left) + 1
      left = masks.clear_first_set_bit(left)
    }

    return
  }

  for at in 0..8 {
    invariant adds_bits(positions, old positions, mask, start, 8 * at)

    byte = u8.wrap(mask >> (8 * at))
    prove every k in 0..8 { has_bit(byte, k) == has_bit(mask, 8 * at + k) }
    push_byte(edit positions, byte, start + 8 * at)
  }
}

// The same for one byte. It writes a whole vector, and then drops what's too many.
inline fn push_byte(edit positions: List<Size>, byte: u8, start: Size) {
  require start + 8 <= 1 << 56
  proved require is_ascending(positions) and every position in positions { position < start }
  claim adds_bits(positions, old positions, byte, start, 8)

  prove is_row_of(set_bits[byte], byte)
  var row: [Size; 8] = [0; 8]
  for k in 0..8 {
    invariant every j in 0..k { row[j] == start + set_bits[byte][j] }

    row[k] = start + Int(set_bits[byte][k])
  }

  size = positions.size
  positions.extend(row)
  positions.truncate(size + Int(byte.count_ones()))
  prove positions == old positions + row[..byte.count_ones()]
  prove every bit in 0..8 {
    if has_bit(byte, bit) { positions[size + rank(byte, bit)] == start + bit }
  }
}

// The build checks this, and the proof of `push_byte` relies on it.
type BitTable = List<[u8; 8]>
  where it.size == 256 and every byte in 0..256 { is_row_of(it[byte], u8(byte)) }

// For each byte, the positions of the bits that are set, and then zeros.
const set_bits: BitTable = List.filled_by(256, byte => {
  var found = [u8(0); 8], count = 0
  for bit in 0..8 {
    if ((byte >> bit) & 1) == 0 { continue }
    found[count] = u8(bit)
    count += 1
  }

  found
})

type Bit = Int where 0 <= it < 8

// How many of the bits below this one are set.
fn rank(byte: u8, bit: Bit) -> Int { (byte & ((u8(1) << bit) - 1)).count_ones() }

// The row begins with each bit that's set, in order, and with no other.
fn is_row_of(row: [u8; 8], byte: u8) -> Bool {
  count = Int(byte.count_ones())
  (every k in 0..8 { row[k] < 8 })
    and (every k in 0..count { ((byte >> row[k]) & 1) == 1 })
    and (every k in 1..count { row[k - 1] < row[k] })
    and every bit in 0..8 {
      ((byte >> bit) & 1) == 0 or (rank(byte, bit) < count and row[rank(byte, bit)] == bit)
    }
}
