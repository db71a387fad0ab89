// Tests count in nanoseconds, as the scheduler does.
import framesched { Period }
import random

pub const us = 1000
pub const ms = 1000 * us
pub const second = 1000 * ms

// A period from anywhere in the range, with short ones as likely as long ones.
pub fn any_period(edit rng: random.Rng) -> Period {
  rng.between(100 * us, max(100 * us, second >> rng.below(14)))
}

// Whether README.md lets this change of period be followed gradually, as drift, when the old rate
// has had `age` refreshes. The younger a fit is, the faster it moves.
pub fn may_pass_for_drift(before: Int, after: Int, age: Int) -> Bool {
  parts_in_10_000 = if age >= 16 { 40 } else if age is 8..=9 { 67 } else { 60 }
  (after - before).abs() <= before * parts_in_10_000 / 10_000
}
