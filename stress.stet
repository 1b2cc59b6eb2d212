// Runs fleets with long histories, extreme settings and extreme readings beside the plain bank, and
// panics if an answer differs or isn't finite. Tests run vector code a lane at a time, so
// test/stress.sh builds this to try the real instructions.

import random
import ./motion { Bank, Estimate, Reading, Settings, TrackId, Verdict }
import ./models/plain_bank { PlainBank }
import ./tests/extremes { any_number, any_scale }

// These are on both sides of where the ring grows, an archive begins and a replay needs more lanes.
const history_sizes: List<Size> = [0, 1, 3, 8, 32, 33, 37, 38, 41, 90, 1 << 56]

const batches = 150

// An extreme reading is usually at the origin, since few others would be inside the gate.
fn any_reading(edit rng: random.Rng, track: TrackId, time: F64, is_extreme: Bool) -> Reading {
  if not is_extreme {
    y = rng.normal() + if rng.chance(0.1) { 1e4 } else { 0.0 }
    accuracy = 1.0 + rng.float() * if rng.chance(0.2) { 1e4 } else { 1.0 }
    return Reading { track, time, x: 9.0 * time + rng.normal(), y, accuracy }
  }

  Reading {
    track,
    time: if rng.chance(0.98) { time } else { any_number(edit rng) },
    x: if rng.chance(0.7) { 0.0 } else { any_number(edit rng) },
    y: if rng.chance(0.9) { -0.0 } else { any_number(edit rng) },
    accuracy: if rng.chance(0.9) { any_scale(edit rng) } else { any_number(edit rng) },
  }
}

fn is_finite(estimate: Estimate?) -> Bool {
  Estimate { time, x, y, vx, vy, position_error, velocity_error } = estimate else return true
  [time, x, y, vx, vy, position_error, velocity_error].all(number => number.is_finite())
}

// What the fleets have met, which shows that they tried what they were meant to.
type Seen { verdicts: Set<Verdict> = Set(), longest_history: Size = 0, largest_rival: Int = 0 }

// Follows one fleet, whose tracks come and go.
fn follow(seed: Int, history_size: Size, is_extreme: Bool, must_agree: Bool, edit seen: Seen) {
  var rng = random.new(seed), places = random.new(-seed - 1)
  var settings = Settings { history_size, surprises_to_restart: rng.between(1, 3) }
  settings.clock_slack = [0.0, 0.5, 2.0, 1e15][seed % 4]
  settings.surprises_must_agree = must_agree
  settings.surprises_to_give_up = [1, 4, 10][seed % 3]
  var times = List.filled_by(batches, second => F64(second))
  if is_extreme {
    settings.velocity_drift = any_scale(edit rng)
    settings.start_speed = any_scale(edit rng)
    settings.gate = any_scale(edit rng)
    times = times.map(_ => [-1.0, 1.0][rng.below(2)] * any_scale(edit rng)).sorted_by(time => time)
  }

  var bank = Bank.new(settings), model = PlainBank.new(settings)
  var ids = List.filled_by(rng.between(8, 100), _ => bank.add())
  for track in ids { model.add(track) }

  for batch, now in times {
    place = "in batch {batch} of seed {seed}"
    if rng.chance(0.2) {
      leaving = ids[rng.below(ids.size)]
      _ = bank.remove(leaving)
      model.remove(leaving)
      ids.push(bank.add())
      model.add(ids[ids.size - 1])
    }

    readings = List.filled_by(
      rng.below(2 * ids.size),
      _ => any_reading(edit rng, ids[rng.below(ids.size)], now, is_extreme),
    )

    // An ordinary fleet's devices are ahead of the caller by all of the slack.
    clock = if is_extreme { now } else { now - settings.clock_slack }
    verdicts = bank.update(clock, readings).verdicts
    if verdicts != model.update(clock, readings) { panic("the verdicts differ {place}") }
    seen.verdicts.extend(verdicts)

    for _ in 0..8 {
      (track, time) = (ids[rng.below(ids.size)], times[rng.below(batches)])
      if not model.agrees_with(bank, track, time) { panic("a track differs {place}") }

      history = bank.history(track) else []
      seen.longest_history = max(seen.longest_history, history.size)
      rival = bank.rival(track)
      seen.largest_rival = max(seen.largest_rival, rival?.readings else 0)
      estimates = [
        bank.estimate(track),
        bank.forecast(track, 1e15),
        bank.smoothed_at(track, time),
        rival?.estimate,
      ]
      if not (estimates.all(is_finite) and history.all(point => is_finite(point.estimate))) {
        panic("an estimate isn't finite {place}")
      }

      // A pass that isn't finite is near none of the plain bank's moments.
      Reading { x, y, .. } = any_reading(edit places, track, time, is_extreme)
      if not model.agrees_on_pass(bank, track, x, y) { panic("a pass differs {place}") }
      if bank.closest_pass(track, x, y) is some(pass)
          and not history[0].estimate.time <= pass.time <= history[history.size - 1].estimate.time {
        panic("a pass is outside its history {place}")
      }
    }
  }
}

fn main() {
  for (is_extreme, must_agree) in [(false, false), (true, false), (false, true), (true, true)] {
    var seen = Seen {}
    for seed in 0..20 * history_sizes.size {
      follow(seed, history_sizes[seed % history_sizes.size], is_extreme, must_agree, edit seen)
    }

    kind = if is_extreme { "extreme" } else { "ordinary" }
    counts = "{seen.verdicts.size} verdicts, {seen.longest_history} points"
    Console.print("{kind}: {counts}, rivals of {seen.largest_rival}")
  }
}
