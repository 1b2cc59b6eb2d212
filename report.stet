// What the bank did with each reading.

pub table Verdict | is_accepted: Bool {
  // It was inside the gate, and was blended into the estimate.
  corrected       | true
  // It was its track's first reading.
  started         | true
  // It was one surprise too many, so the track began again from it.
  restarted       | true
  // It was outside the gate, and only counted as a surprise.
  outlier         | false
  // It's older than its track's last accepted reading.
  late            | false
  // It's dated after the update's `now`. If it had been accepted, then one wrong timestamp would
  // make all of the track's later readings late.
  early           | false
  // It has a number that's NaN or beyond 1e15 either way, or an accuracy under 1e-15.
  invalid         | false
  // Its track has been removed.
  unknown_track   | false
}
