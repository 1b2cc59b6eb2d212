// What callers give the bank: its settings, and readings of their objects.

// These limits are far beyond any physical use. They're here so that the filter's largest product,
// which has eight such factors, can't overflow an F64.
pub const max_magnitude = 1e15
pub const min_scale = 1e-15

// Seconds on whichever clock the caller uses.
pub type Time = F64 where -max_magnitude <= it <= max_magnitude
pub type Seconds = F64 where 0.0 <= it <= max_magnitude
pub type Scale = F64 where min_scale <= it <= max_magnitude
pub type Count = Int where it >= 1

// The defaults suit road vehicles whose positions are in meters.
pub data Settings {
  // How much velocity typically changes in one second, along each axis. A larger value follows
  // turns more closely, and smooths less.
  velocity_drift: Scale = 2.0,
  // How fast an object might be going when its track starts. One that's more than `gate` times as
  // fast keeps restarting.
  start_speed: Scale = 30.0,
  // How many standard deviations a reading may lie from the prediction. At 4, about one honest
  // reading in 3,000 is outside.
  gate: Scale = 4.0,
  // The track restarts at this many readings outside the gate. A correction clears the count, if
  // `gate` times its accuracy is less than the distance by which the latest of them missed. If they
  // must agree, it restarts once its rival is made from this many.
  surprises_to_restart: Count = 3,
  // How many accepted readings each track's history holds, at 40 to 90 bytes each. 0 keeps none.
  history_size: Size = 32,
  // How far after `now` a reading may be dated, for a device whose clock runs ahead of yours.
  clock_slack: Seconds = 0.0,
  // Surprises then build up a rival estimate, which the track becomes when it restarts. Turn it on
  // if positions leap in bursts. It ignores copies of a surprise, but copies inside the gate still
  // count, so drop repeated messages yourself.
  surprises_must_agree: Bool = false,
  // If surprises must agree, this many restart the track even though they don't. If it's less than
  // `surprises_to_restart`, it acts as that.
  surprises_to_give_up: Count = 10,
}

type Serial = Size where it >= 1

// Names one object. Use it only with the bank that it came from, since in another it may name some
// other object.
pub type TrackId { internal slot: Size, internal serial: Serial }

pub TrackId is Equal

// Readings come from outside, so they may hold any numbers, and the bank rejects the bad ones.
pub data Reading {
  track: TrackId,
  time: F64,
  x: F64,
  y: F64,
  // The standard deviation of the reading's error, along each axis.
  accuracy: F64,
}
