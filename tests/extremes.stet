// Draws extreme numbers for the tests and for stress.stet, which can't import a .tests file.

import random

// A valid setting or accuracy, often at one end of its range.
pub fn any_scale(edit rng: random.Rng) -> F64 {
  [1e-15, 1e15, 1.0, 10.0.pow(29.0 * rng.float() - 14.5)][rng.below(4)]
}

// A valid time or coordinate, so it's never NaN or beyond ±1e15.
pub fn any_valid_number(edit rng: random.Rng) -> F64 {
  tiny = [0.0, 0.0, 5e-324, 1e-200]
  size = if rng.chance(0.3) { tiny[rng.below(tiny.size)] } else { any_scale(edit rng) }
  if rng.chance(0.5) { size } else { -size }
}

// A number that may also be out of range, infinite or NaN.
pub fn any_number(edit rng: random.Rng) -> F64 {
  odd = [0.0, 5e-324, 1e-200, 1e300, F64.infinity(), F64.nan()]
  size = if rng.chance(0.2) { odd[rng.below(odd.size)] } else { any_scale(edit rng) }
  if rng.chance(0.5) { size } else { -size }
}
