// Laws about a bank, in terms of the calls that its users make. This module is only here for its
// proofs, and the package's users can't import it.
//
// Each subject has a part in laws/, which README.md names beside what it proves. This file has what
// they share, and proofs/laws.stet has their lemmas.

part laws/readings, laws/restarts, laws/rivals, laws/neighbors, laws/ids, laws/past, proofs/laws

import ./filter { Filter }
import ./history
import ./kalman { State }
import ./motion {
  Bank, Estimate, HistoryPoint, Pass, Reading, Report, Seconds, Settings, Time, TrackId, Verdict,
}
import ./models/plain { Replay }
import ./snapshot { Track, points_after }
import ./trails { Point, Trail }

// A caller's questions about one track, which may be any, and all that a bank answers of the
// track itself. Its rival isn't part of that.
pub data Question { track: TrackId, ahead: Seconds, time: Time, x: F64, y: F64 }

pub data Answers {
  estimate: Estimate?,
  forecast: Estimate?,
  last_seen: F64?,
  history: List<HistoryPoint>?,
  smoothed: Estimate?,
  pass: Pass?,
}

pub fn answers(bank: Bank, question: Question) -> Answers {
  Question { track, ahead, time, x, y } = question
  Answers {
    estimate: bank.estimate(track),
    forecast: bank.forecast(track, ahead),
    last_seen: bank.last_seen(track),
    history: bank.history(track),
    smoothed: bank.smoothed_at(track, time),
    pass: bank.closest_pass(track, x, y),
  }
}

// A batch's report, and the bank that there would have been without some of its readings.
pub data Comparison { report: Report, without: Bank }
