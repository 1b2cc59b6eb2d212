import random
import ./models/textbook
import ./tests/helpers { lone, reading_at }

fn State.numbers(self) -> [F64; 6] { [@x, @y, @vx, @vy, @position_variance, @velocity_variance()] }

test "two equally good readings at one time are averaged" {
  state = start(reading_at(lone, 0.0, 0.0, 10.0, 2.0), Settings {})
  expect state.corrected(reading_at(lone, 0.0, 4.0, 0.0, 2.0)).numbers()
    == [2.0, 5.0, 0.0, 0.0, 2.0, 900.0]
}

test "a reading exactly on the gate is inside it" {
  // The two errors, 3 and 4, combine to 5, so the gate's radius is 20.
  state = start(reading_at(lone, 0.0, 0.0, 0.0, 3.0), Settings {})
  expect state.is_in_gate(reading_at(lone, 0.0, 12.0, -16.0, 4.0), Settings {})
  expect not state.is_in_gate(reading_at(lone, 0.0, 12.0, -16.000001, 4.0), Settings {})
}

test "it agrees with the textbook's matrices" (seed: u32) {
  var rng = random.new(seed)
  settings = Settings { velocity_drift: 0.2 + 3.0 * rng.float(), gate: 0.5 + 3.0 * rng.float() }
  first = reading_at(lone, 0.0, rng.normal(), rng.normal(), 2.0)
  var state = start(first, settings), belief = textbook.first_belief(first, settings)
  for _ in 0..12 {
    time = state.time + if rng.chance(0.2) { 0.0 } else { 5.0 * rng.float() }
    state = state.predicted(time, settings)
    belief = belief.predicted(time, settings)
    expect belief.matches(state.numbers())

    reading =
      reading_at(lone, time, 9.0 * time + 5.0 * rng.normal(), rng.normal(), 0.5 + rng.float())
    expect state.is_in_gate(reading, settings) == (belief.distance_to(reading) <= settings.gate)

    state = state.corrected(reading)
    belief = belief.corrected(reading)
    expect belief.matches(state.numbers())
  }
}

test "two precise readings a year apart leave the right variance" {
  settings = Settings { velocity_drift: 1e-15, start_speed: 1e3 }
  year = 3e7
  first = start(reading_at(lone, 0.0, 0.0, 0.0, 1e-3), settings)
  state = first.predicted(year, settings).corrected(reading_at(lone, year, 3.0, 0.0, 1e-3))

  // This is the variance of a slope through two points, plus the drift. Subtracting would get it
  // as the difference of two numbers near 1e6.
  expected = 2e-6 / (year * year) + 1e-30 * year / 3.0
  expect (state.velocity_variance() / expected - 1.0).abs() < 1e-9
}
