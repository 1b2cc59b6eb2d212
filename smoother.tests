import random
import ./models/textbook
import ./tests/helpers { lone, reading_at }

const accuracy = 1.5

test "it agrees with the textbook's smoother" (seed: u32) {
  var rng = random.new(seed)
  settings = Settings { velocity_drift: 0.2 + 3.0 * rng.float(), start_speed: 10.0 }
  first = reading_at(lone, 0.0, rng.normal(), rng.normal(), accuracy)
  var states: List<State> = [kalman.start(first, settings)]
  var beliefs: List<textbook.Belief> = [textbook.first_belief(first, settings)]
  for i in 0..8 {
    time = states[i].time + if rng.chance(0.2) { 0.0 } else { 4.0 * rng.float() }
    reading =
      reading_at(lone, time, 9.0 * time + 2.0 * rng.normal(), 2.0 * rng.normal() - time, accuracy)
    states.push(states[i].predicted(time, settings).corrected(reading))
    beliefs.push(beliefs[i].predicted(time, settings).corrected(reading))
  }

  for i in reverse 0..8 {
    states[i] = smoothed(states[i], states[i + 1], settings)
    beliefs[i] = beliefs[i].smoothed(beliefs[i + 1], settings)
    State { x, y, vx, vy, position_variance, .. } = states[i]
    expect beliefs[i].matches([x, y, vx, vy, position_variance, states[i].velocity_variance()])
  }
}

test "the first state gets the velocity that the second reading revealed" {
  settings = Settings { velocity_drift: 1e-6, start_speed: 1e6 }
  first = kalman.start(reading_at(lone, 0.0, 0.0, 0.0, accuracy), settings)
  second = first.predicted(10.0, settings).corrected(reading_at(lone, 10.0, 50.0, -20.0, accuracy))
  state = smoothed(first, second, settings)
  expect (state.vx - 5.0).abs() < 1e-9 and (state.vy + 2.0).abs() < 1e-9

  // That's the variance of a slope through two points.
  expect (state.velocity_variance() - 2.0 * accuracy * accuracy / 100.0).abs() < 1e-9
}

test "a third is rounded just as a division would round it" (seed: u32) {
  var rng = random.new(seed)
  for _ in 0..200 {
    // Few digits, or nearly all ones, are the likeliest to round differently.
    digits = [rng.float(), F64(rng.below(64)) / 64.0, 1.0 - F64(rng.below(9)) * F64.epsilon()]
    x = (1.0 + digits[rng.below(3)]) * 2.0.powi(rng.between(-1015, 1000))
    expect third(x) == x / 3.0 and third(-x) == -x / 3.0
  }
}
