// Unannounced changes of rate that come soon after a first guess or a statement.
import random
import ./helpers/host { Host }
import ./helpers/times { may_pass_for_drift, ms, second, us }

test "a wrong first guess doesn't spoil a change after it has been corrected" {
  var host = Host(second / 60, work: 12 * ms)
  _ = host.run(second / 75, 22)
  expect host.run(second / 72, 300).missed <= 8
}

test "nor does it on a fast display" {
  var host = Host(second / 165)
  _ = host.run(second / 219, 26)
  expect host.run(second / 211, 300).missed <= 8
}

test "nor does a wrong statement" {
  var host = Host(second / 75, work: 12 * ms)
  _ = host.run(second / 75, 1000)
  host.state_period(host.last_refresh() + ms, second / 60)
  _ = host.run(second / 75, 22)
  expect host.run(second / 72, 300).missed <= 8
}

test "a change costs no more for coming soon after a right guess or statement" {
  var host = Host(second / 90, work: 12 * ms)
  if each(true, false) {
    _ = host.run(second / 90, 100)
    host.state_period(host.last_refresh() + ms, second / 90)
  }

  _ = host.run(second / 90, 6)
  expect host.run(second / 80, 300).missed <= 8
}

// Any rate from 10 to 240 Hz, or a period that's near this one, or in a simple ratio to it.
fn other_period(edit rng: random.Rng, period: Int) -> Int {
  match rng.below(4) {
    0 => second / rng.between(10, 240)
    1 => period * rng.between(2, 4) / rng.between(2, 4)
    else => period + (rng.between(-period / 3, period / 3) >> rng.below(6))
  }
}

// The old rate has `age` refreshes after the guess, which is a new scheduler's or a statement. The
// change comes at any phase, and the chain may need all of the new period.
fn expect_change_followed(edit rng: random.Rng, guess: Int, before: Int, age: Int) {
  after = other_period(edit rng, before)
  if may_pass_for_drift(before, after, age) { return }

  room = after - 200 * us
  work = if rng.below(2) == 0 { room } else { rng.between(1200 * us, room) }
  is_stated = rng.below(2) == 0
  var host = Host(if is_stated { before } else { guess }, work)
  if is_stated {
    _ = host.run(before, 20)
    host.state_period(host.last_refresh(), guess)
  }

  _ = host.run(before, age)
  first = host.run(if rng.below(2) == 0 { after } else { rng.between(ms, before + after) }, 1)
  expect first.missed + host.run(after, 60).missed <= 8
}

test "from 16 refreshes after any wrong guess, a change costs at most 8" (seed: u32) {
  var rng = random.new(seed)
  for _ in 0..20 {
    before = second / rng.between(10, 240)
    guess = other_period(edit rng, before)
    age = rng.between(16, 40)
    expect_change_followed(edit rng, guess, before, age)
  }
}

test "however soon after a right guess, a change costs at most 8" (seed: u32) {
  var rng = random.new(seed)
  for age in 1..=16 {
    before = second / rng.between(10, 240)
    expect_change_followed(edit rng, before, before, age)
  }
}
