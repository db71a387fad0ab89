import random

const second = 1_000_000_000

// Feeds in evenly spaced stamps that follow `start`, and returns the last one's true time.
fn Rhythm.follow(edit self, start: Int, period: Int, count: Int, noise: Int = 0) -> Int {
  var rng = random.new(start)
  for n in 1..=count { @observe(start + n * period + rng.between(-noise, noise)) }
  start + count * period
}

fn Rhythm.error_after(self, refresh: Int, period: Int) -> Int {
  (@next_after(refresh + period / 4) - (refresh + period)).abs()
}

test "the rhythm finds a new rate within 16 refreshes" {
  before = second / each(24, 60, 120, 240)
  after = second / each(1, 30, 59, 60, 61, 90, 120, 144, 360, 10_000)
  var rhythm = Rhythm(0, before)
  change = rhythm.follow(0, before, 100)
  end = rhythm.follow(change, after, 16)
  expect rhythm.period() == after and rhythm.error_after(end, after) == 0
  expect rhythm.uncertainty() == 0
}

test "the rhythm finds the rate from noisy stamps and a wrong first guess" {
  period = second / each(30, 60, 144)
  var rhythm = Rhythm(0, second / each(1, 50, 60, 120, 1000))
  end = rhythm.follow(0, period, 100, noise: 300_000)
  expect (rhythm.period() - period).abs() < 5_000 and rhythm.error_after(end, period) < 150_000
}

test "a wrong first guess leaves no allowance for noise that the stamps don't have" (seed: u32) {
  var rng = random.new(seed)
  period = second / rng.between(2, 240)
  guess = rng.between(period * 3 / 4, period * 3 / 2)
  noise = rng.below(2) * (guess - period).abs() / 1000
  var rhythm = Rhythm(0, guess)
  _ = rhythm.follow(0, period, 15, noise)
  expect rhythm.uncertainty() is some(spread) and spread <= 6 * noise
}

test "whatever the first guess, exact stamps are soon predicted to the nanosecond" (seed: u32) {
  var rng = random.new(seed)
  period = second / rng.between(2, 240)
  var rhythm = Rhythm(0, period + (rng.between(-period / 2, period) >> rng.below(24)))
  end = rhythm.follow(0, period, 15)
  expect rhythm.error_after(end, period) == 0
}

test "after the display sleeps, the rhythm is in doubt until it has the new phase" {
  period = second / 60
  var rhythm = Rhythm(0, period)
  asleep = rhythm.follow(0, period, 100)
  awake = rhythm.follow(asleep + each(0, 3600 * 60 * period) + each(1..16) * 1_000_000, period, 2)
  expect rhythm.uncertainty() is none
  end = rhythm.follow(awake, period, 6)
  expect rhythm.uncertainty() == 0 and rhythm.error_after(end, period) == 0
}

test "a stray or a lost stamp now and then changes nothing" {
  period = second / 60
  var rhythm = Rhythm(0, period), time = 0
  has_strays = each(true, false)
  for _ in 0..20 {
    time = rhythm.follow(time, period, 10) + period
    if has_strays { rhythm.observe(time + 3_000_000) }
    expect rhythm.period() == period and rhythm.error_after(time, period) == 0
  }
}

test "two stamps after an early stray, predictions are back within a fifth of a period" {
  period = second / 60
  stray_at = each(0..8)
  delay = period * each(1..50) / 100
  var rhythm = Rhythm(if stray_at == 0 { delay } else { 0 }, period)
  for n in 1..=20 {
    rhythm.observe(n * period + if n == stray_at { delay } else { 0 })
    if n >= stray_at + 2 { expect rhythm.error_after(n * period, period) < period / 5 }
  }
}

test "a burst of strays doesn't put a worse fit in the place of a good one" {
  period = second / 60
  for seed in 0..1000 {
    var rng = random.new(seed), rhythm = Rhythm(0, period)
    var time = rhythm.follow(0, period, 20)

    // Five strays are mixed in with the next three good stamps.
    var is_stray: List<Bool> = [true, true, true, true, true, false, false, false]
    rng.shuffle(edit is_stray)
    for is_late in is_stray {
      time += period
      rhythm.observe(time + if is_late { rng.between(period / 20, period / 2) } else { 0 })
      expect rhythm.period() == period and rhythm.error_after(time, period) == 0
    }
  }
}

test "the rhythm's uncertainty widens when a clean display turns noisy" {
  period = second / 60
  var rhythm = Rhythm(0, period)
  change = rhythm.follow(0, period, 100)
  _ = rhythm.follow(change, period, 100, noise: 1_000_000)
  expect rhythm.uncertainty() is some(spread) and 1_000_000 < spread < 2_500_000
}

test "the rhythm recovers from any stamps at all" (gaps: List<u32>, guess: Period) {
  period = second / 60
  var rhythm = Rhythm(0, guess), time = 0
  for gap in gaps {
    time += gap
    rhythm.observe(time)
  }

  end = rhythm.follow(time, period, 600)
  expect rhythm.error_after(end, period) < 10_000
}

test "a new rate is taken up once, at its 8th stamp" {
  before = second / each(1, 60, 240)
  after = second / each(10, 59, 120)
  var rhythm = Rhythm(0, before)
  change = rhythm.follow(0, before, 100)
  for n in 1..=20 {
    rhythm.observe(change + n * after)
    expect rhythm.has_new_rate == (n == 8)
  }
}

test "a jump in phase isn't a new rate, even with noise" {
  period = second / 60
  noise = each(0, 300_000)
  var rhythm = Rhythm(0, period)
  var time = rhythm.follow(0, period, 100, noise) + each(3..14) * 1_000_000
  for _ in 0..20 {
    time = rhythm.follow(time, period, 1, noise)
    expect not rhythm.has_new_rate
  }

  expect rhythm.error_after(time, period) <= noise
}

test "a jump in phase isn't a new rate when the period moves by a nanosecond, or by 0.1%" {
  period = second / 60
  after = period + each(-1, 1, period / 1000)
  var rhythm = Rhythm(0, period)
  var time = rhythm.follow(0, period, 100) + 5_000_000
  for _ in 0..20 {
    time = rhythm.follow(time, after, 1)
    expect not rhythm.has_new_rate
  }

  expect rhythm.period() == after
}

test "a steady display's noise is never taken for a new rate" {
  period = second / each(24, 60, 144)
  noise = period / each(1000, 100, 20)
  for seed in 0..20 {
    var rng = random.new(seed), rhythm = Rhythm(period + rng.between(-noise, noise), period)
    for n in 2..1000 {
      rhythm.observe(n * period + rng.between(-noise, noise))
      expect not rhythm.has_new_rate
    }
  }
}

test "a small change is taken up at its 8th stamp, though its 5th falls on an old refresh" {
  var rhythm = Rhythm(0, 191_422)
  change = rhythm.follow(0, 191_422, 9) + 186_419
  rhythm.observe(change)
  _ = rhythm.follow(change, 192_500, 7)
  expect rhythm.has_new_rate and rhythm.period() == 192_500
}

fn expect_small_change_followed(seed: u32) {
  var rng = random.new(seed)
  before = second / rng.between(2, 240)
  slip = rng.between(before / 240, before / (20 << rng.below(4))) * (2 * rng.below(2) - 1)
  var rhythm = Rhythm(0, before)

  // The new refreshes pass the old ones somewhere between the 2nd stamp and the 8th.
  lead = slip * rng.between(100, 700) / 100
  age = rng.between(8, 80)
  change = rhythm.follow(0, before, age) + before - lead
  rhythm.observe(change)
  end = rhythm.follow(change, before + slip, 7)

  // A young fit moves fast enough to follow the smallest of these as drift.
  if age < 16 and slip.abs() < before / 150 and not rhythm.has_new_rate {
    expect rhythm.error_after(end, before + slip) < before / 50
  } else {
    expect rhythm.has_new_rate and rhythm.period() == before + slip
  }
}

test "a change of 0.4% to 5% is followed, wherever it crosses the old rhythm" (seed: u32) {
  expect_small_change_followed(seed)
}

test "a small change that a young fit takes for drift is still followed" {
  expect_small_change_followed(16_777_220)
}

// A period that the host has stated.

test "a restart forgets the old rhythm, along with any rival and any doubt" {
  period = second / each(10, 60, 120)
  var rhythm = Rhythm(0, second / 60)
  change = rhythm.follow(0, second / 60, 100, noise: 200_000)
  time = rhythm.follow(change, second / 90, 5) + second
  rhythm.resume(time)
  rhythm.restart(time, period)
  expect Rhythm { ..rhythm, has_new_rate: false } == Rhythm(time, period)
}

test "a restart is a new rate only if the period moves by over 0.2%" {
  (change, is_new) = each((0, false), (20_000, false), (20_001, true))
  var rhythm = Rhythm(0, 10_240_000)
  time = rhythm.follow(0, 10_240_000, each(0, 3, 100))
  rhythm.restart(time + each(3_000_000, 10_240_000), 10_240_000 + each(-1, 1) * change)
  expect rhythm.has_new_rate == is_new
}

test "a noisy display's own period is no new rate, however young the fit is" {
  period = second / 60
  noise = each(200_000, 1_000_000)
  age = each(1..20)
  for start in 0..50 {
    var rhythm = Rhythm(start, period)
    rhythm.restart(rhythm.follow(start, period, age, noise) + period, period)
    expect not rhythm.has_new_rate
  }
}

test "a noisy display's own period is no new rate, once it's learned from a wrong first guess" {
  period = second / 60
  age = each(16..30)
  for start in 0..50 {
    var rhythm = Rhythm(start, second)
    rhythm.restart(rhythm.follow(start, period, age, noise: 1_000_000) + period, period)
    expect not rhythm.has_new_rate
  }
}

test "the error of a wrong first guess doesn't hide a new rate" {
  var rhythm = Rhythm(0, 10_000_000)
  time = rhythm.follow(0, 8_000_000, each(1..40))
  rhythm.restart(time + 3_000_000, each(3_000_000, 8_020_000))
  expect rhythm.has_new_rate
}
