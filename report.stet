// What the bank did with each reading.

pub table Verdict | is_accepted: Bool {
  // It was inside the gate, and was blended into the estimate.
  corrected       | true
  // It was its track's first reading.
  started         | true
  // It was one surprise too many, so the track began again from it.
  restarted       | true
  // It was outside the gate, and only counted as a surprise.
  outlier         | false
  // It's older than its track's last accepted reading.
  late            | false
  // It's dated after the update's `now`. If it had been accepted, then one wrong timestamp would
  // make all of the track's later readings late.
  early           | false
  // It has a number that's NaN or beyond 1e15 either way, or an accuracy under 1e-15.
  invalid         | false
  // Its track has been removed.
  unknown_track   | false
}

// Has a verdict for each reading of a batch. Its lists hold positions in that batch, in order.
pub data Report { verdicts: List<Verdict> }

pub fn Report.accepted(self) -> List<Size> {
  claim every i: Size {
    result.has(i) == (i < @verdicts.size and @verdicts[i] is :corrected | :started | :restarted)
  }

  @positions_where(verdict => verdict.is_accepted)
}

pub fn Report.rejected(self) -> List<Size> {
  claim every i: Size {
    result.has(i) == (i < @verdicts.size and not @verdicts[i].is_accepted)
  }

  @positions_where(verdict => not verdict.is_accepted)
}

// The readings that restarted their tracks. These count as accepted too.
pub fn Report.restarted(self) -> List<Size> {
  claim every i: Size {
    result.has(i) == (i < @verdicts.size and @verdicts[i] == :restarted)
  }

  @positions_where(verdict => verdict == :restarted)
}

fn Report.positions_where(self, matches: pure fn(Verdict) -> Bool) -> List<Size> {
  claim every i: Size {
    result.has(i) == (i < @verdicts.size and matches(@verdicts[i]))
  }

  claim every k in 1..result.size { result[k - 1] < result[k] }

  var positions = List<Size>()
  for position, verdict in @verdicts {
    if matches(verdict) { positions.push(position) }
  }

  positions
}
